// All the works with their release years, to search, filter and sort.
import fields
import extra/data_table { Query, ServerPage }
import extra/text_order
import server/backend { Now, User }
import ../share/copyright { Status, status }
import ../share/years { Span, dutch_year }
import ./access
import ./rights
import ./search
import ./state { Kind, State, Work }
import ./table_query
import ./works { maker_names }

pub data WorkRow {
  key id: Text,
  number: Text,
  title: Text,
  kind: Kind,
  makers: Text,
  release: Span,
  status: Status,
}

pub WorkRow is fields.Fields

pub fn row(db: State, id: Str, work: Work, this_year: Int) -> WorkRow {
  claim rights.are_release_years(result.release, db, work)
  claim (result.status is :free) == rights.every_term_has_passed(db, work, this_year)
  claim (result.status is :protected) == rights.is_surely_in_term(db, work, this_year)

  (details, release) = (work.details, rights.release_years(db, work))
  WorkRow {
    id,
    number: details.number,
    title: details.title,
    kind: details.kind,
    makers: maker_names(db, details),
    release,
    status: status(release, this_year),
  }
}

// The rows for these works, in the order of their titles.
pub fn rows(db: State, works: Map<Text, Work>, this_year: Int) -> List<WorkRow> {
  var listed = works.map((id, work) => row(db, id, work, this_year))
  text_order.sort_by(edit listed, work => work.title)
  listed
}

export query list(user: User, db: State, now: Now, query: Query) -> ServerPage<WorkRow> {
  (statuses, kinds) = (table_query.ticked(query, "status"), table_query.ticked(query, "kind"))
  var found = rows(db, access.works(db, user), dutch_year(now))
  found.retain(work => statuses.is_empty() or statuses.has(work.status.name))
  found.retain(work => kinds.is_empty() or kinds.has(work.kind.name))
  found.retain(work => search.matches("{work.title} {work.makers} {work.number}", query.search))

  order = table_query.order(query, "title")
  match order.field {
    "release" => found.sort_by(work => work.release.sort_key())
    "status" => found.sort_by(work => Int(work.status))
    "kind" => found.sort_by(work => work.kind.title)
    else => {}
  }

  if order.is_descending { found.reverse() }
  query.page_of(found)
}

export query by_maker(user: User, db: State, now: Now, id: Text) -> List<WorkRow> {
  rows(db, access.works_by(db, user, id), dutch_year(now))
}
