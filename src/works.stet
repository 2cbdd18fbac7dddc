// One work: what's known of it, and how catalogers add, edit and remove it.
import calls { Edit, Seen }
import server/backend { Now, Tx, User }
import ../share/copyright { Status, status }
import ../share/years { Span, dutch_year }
import ./access
import ./history
import ./history { Change }
import ./makers { Credit, credit }
import ./rights
import ./state { Maker, State, Work, number_key }

pub type WorkDetails = state.WorkDetails
pub type Kind = state.Kind

pub data Listing { key id: Text, details: WorkDetails, picture_id: Text? = none }

fn listing(id: Str, work: Work) -> Listing {
  Listing { id, details: work.details, picture_id: work.picture?.id }
}

pub data WorkPage {
  work: Listing,
  makers: List<Credit>,
  release: Span,
  status: Status,
  history: List<Change>,
}

export query page(user: User, db: State, now: Now, id: Text) -> WorkPage {
  claim succeeds == (db.works.row(id) is not none)
  claim if succeeds and db.works.row(id) is some(saved) {
    rights.are_release_years(result.release, db, saved)
      and (result.status is :free) == rights.every_term_has_passed(db, saved, dutch_year(now))
      and (result.status is :protected) == rights.is_surely_in_term(db, saved, dutch_year(now))
  }

  work = access.work(db, user, id, :read)
  release = rights.release_years(db, work)
  WorkPage {
    work: listing(id, work),
    makers: work.details.maker_ids.map(it => credit(it, rights.credited_maker(db, it))),
    release,
    status: status(release, dutch_year(now)),
    history: history.of(db, user, id),
  }
}

// Whether this work now has these details, down to each maker, and no other work's years can
// differ.
spec fn is_saved(before: State, after: State, id: Text, details: WorkDetails) -> Bool {
  after.works.row(id)?.details == details
    and after.works.differs_only_at(before.works, id)
    and identical(after.makers, before.makers)
    and after.term == before.term
}

export mutation add(user: User, edit db: State, edit tx: Tx, details: WorkDetails) -> Text {
  claim if succeeds { is_saved(old db, db, result, details) }

  access.permit(user, :catalog)
  id = tx.new_id()
  check_details(db, id, details)
  note: Text = "By {dated_names(db, details)}."
  db.works.insert(id, Work { details })
  history.record(edit db, edit tx, id, details.title, :added, note)
  id
}

export mutation update(
  user: User,
  edit db: State,
  edit tx: Tx,
  id: Text,
  change: Edit<WorkDetails>,
) -> WorkDetails {
  claim if succeeds {
    (old db).works.row(id) is some(was)
      and change.over(was.details) returns typed
      and is_saved(old db, db, id, typed)
  }

  claim rights.no_work_is_free_sooner(old db, db)

  saved = access.work(db, user, id, :catalog)
  details = change.over(saved.details)
  if details == saved.details { return details }

  check_details(db, id, details)
  note = describe_new_makers(db, saved.details, details)
  db.works.put(id, Work { ..saved, details })
  history.record(edit db, edit tx, id, details.title, :edited, note)
  details
}

export mutation remove(user: User, edit db: State, edit tx: Tx, seen: Seen<Listing>) {
  id = seen.value.id
  saved = access.work(db, user, id, :catalog)
  seen.check_unchanged(listing(id, saved))
  db.works.remove(id)
  history.record(edit db, edit tx, id, saved.details.title, :removed)
}

fn check_details(db: State, id: Str, details: WorkDetails) {
  same_number = db.works.all_with_key(it => it.number, number_key(details.number)).to_list()
  if same_number.first_where(((other_id, _)) => other_id != id) is some((_, other)) {
    fail calls.invalid("“{other.details.title}” already has that number.", field: "number")
  }

  ids = details.maker_ids
  if ids.is_empty() { fail calls.invalid("Choose at least one maker.") }
  if Set.of(ids).size != ids.size { fail calls.invalid("Choose each maker only once.") }
  if not ids.all(it => db.makers.has(it)) {
    fail calls.invalid("One of those makers is no longer in the catalog.")
  }
}

pub fn maker_names(db: State, details: WorkDetails) -> Text {
  details.maker_ids.map(id => Text(rights.credited_maker(db, id).details.name)).join(", ")
}

// A change of makers can free a work, so the history spells it out.
fn describe_new_makers(db: State, before: WorkDetails, after: WorkDetails) -> Text {
  if before.maker_ids == after.maker_ids { return "" }
  "It was by {dated_names(db, before)}, and is now by {dated_names(db, after)}."
}

fn dated_names(db: State, details: WorkDetails) -> Text {
  details.maker_ids.map(id => dated_name(rights.credited_maker(db, id))).join(", ")
}

fn dated_name(maker: Maker) -> Text { "{maker.details.name} († {maker.dating.possible().label()})" }
