// All the works with their release years, to search, filter and sort.
import fields
import extra/data_table { Query, ServerPage }
import extra/text_order
import server/backend { Now, User }
import ../share/copyright { Status, status }
import ../share/years { Span, dutch_year }
import ./access
import ./rights
import ./search
import ./state { Kind, State, Work }
import ./table_query
import ./works { maker_names }

pub data WorkRow {
  key id: Text,
  number: Text,
  title: Text,
  kind: Kind,
  makers: Text,
  release: Span,
  status: Status,
}

pub WorkRow is fields.Fields

pub fn row(db: State, id: Str, work: Work, this_year: Int) -> WorkRow {
  claim rights.are_release_years(result.release, db, work)
  claim (result.status is :free) == rights.every_term_has_passed(db, work, this_year)
  claim (result.status is :protected) == rights.is_surely_in_term(db, work, this_year)

  (details, release) = (work.details, rights.release_years(db, work))
  WorkRow {
    id,
    number: details.number,
    title: details.title,
    kind: details.kind,
    makers: maker_names(db, details),
    release,
    status: status(release, this_year),
  }
}

// The rows of the works that are wanted, in the order of their titles.
pub fn rows(
  db: State,
  user: User,
  this_year: Int,
  is_wanted: fn(WorkRow) -> Bool,
) -> List<WorkRow> {
  var listed = List<WorkRow>()
  for it in access.works(db, user) {
    work = row(db, it.key(), it.value(), this_year)
    if is_wanted(work) { listed.push(work) }
  }

  by_title(listed)
}

pub fn by_title(take works: List<WorkRow>) -> List<WorkRow> {
  text_order.sort_by(edit works, work => work.title)
  works
}

export query list(user: User, db: State, now: Now, query: Query) -> ServerPage<WorkRow> {
  (statuses, kinds) = (table_query.ticked(query, "status"), table_query.ticked(query, "kind"))
  var found = rows(db, user, dutch_year(now), work => {
    (statuses.is_empty() or statuses.has(work.status.name))
      and (kinds.is_empty() or kinds.has(work.kind.name))
      and search.matches("{work.title} {work.makers} {work.number}", query.search)
  })

  order = table_query.order(query, "title")
  match order.field {
    "release" => found.sort_by(work => work.release.sort_key())
    "status" => found.sort_by(work => Int(work.status))
    "kind" => found.sort_by(work => work.kind.title)
    else => {}
  }

  if order.is_descending { found.reverse() }
  query.page_of(found)
}

export query by_maker(
  user: User,
  db: State,
  now: Now,
  id: Text,
  query: Query = Query {},
) -> ServerPage<WorkRow> {
  this_year = dutch_year(now)
  theirs = access.works_by(db, user, id).map(it => row(db, it.key(), it.value(), this_year))
  query.page_of(by_title(theirs))
}
