// One work: what's known of it, and how catalogers add, edit and remove it.
import calls { Edit, Seen }
import server/backend { Now, Tx, User }
import ../share/copyright { Status, status }
import ../share/years { Span, dutch_year }
import ./access
import ./history
import ./history { Change }
import ./makers { Credit, credit, dated_names }
import ./requests
import ./requests { Pending }
import ./rights
import ./state { Reason, State, Work, number_key }

pub type WorkDetails = state.WorkDetails
pub type Kind = state.Kind

pub data Listing { key id: Text, details: WorkDetails, picture_id: Text? = none }

fn listing(id: Str, work: Work) -> Listing {
  Listing { id, details: work.details, picture_id: work.picture?.id }
}

pub data WorkPage {
  work: Listing,
  makers: List<Credit>,
  release: Span,
  status: Status,
  request: Pending?,
  history: List<Change>,
}

export query page(user: User, db: State, now: Now, id: Text) -> WorkPage {
  claim succeeds == (db.works.row(id) is not none)
  claim if succeeds and db.works.row(id) is some(saved) {
    rights.are_release_years(result.release, db, saved)
      and (result.status is :free) == rights.every_term_has_passed(db, saved, dutch_year(now))
      and (result.status is :protected) == rights.is_surely_in_term(db, saved, dutch_year(now))
  }

  claim if succeeds {
    match result.request {
      some(shown) => shown.opened.work_id == id and requests.is_still_open(db, shown.opened)
      none => db.requests.row(id) is none
    }
  }

  work = access.work(db, user, id, :read)
  release = rights.release_years(db, work)
  WorkPage {
    work: listing(id, work),
    makers: work.details.maker_ids.map(it => credit(it, rights.credited_maker(db, it))),
    release,
    status: status(release, dutch_year(now)),
    request: requests.pending(db, user, id, work, dutch_year(now)),
    history: history.of(db, user, id),
  }
}

// Whether this work now has these details, down to each maker, and no other work's years can
// differ.
spec fn is_saved(before: State, after: State, id: Text, details: WorkDetails) -> Bool {
  after.works.row(id)?.details == details
    and after.works.differs_only_at(before.works, id)
    and identical(after.makers, before.makers)
    and after.term == before.term
}

export mutation add(user: User, edit db: State, edit tx: Tx, details: WorkDetails) -> Text {
  claim if succeeds { is_saved(old db, db, result, details) }

  access.permit(user, :catalog)
  create(edit db, edit tx, details)
}

pub fn create(edit db: State, edit tx: Tx, details: WorkDetails) -> Text {
  id = tx.new_id()
  check_details(db, id, details)
  note: Text = "By {dated_names(db, details.maker_ids)}."
  db.works.insert(id, Work { details })
  history.record(edit db, edit tx, id, details.title, :added, note)
  id
}

// A maker who is left out of `details` stays on the work, and `reason` goes with a request to take
// them off. It's part of the edit so that the form's draft keeps it through a reload. It has no
// limit here, since a draft also keeps one that's no longer asked for, and that's ignored.
pub data WorkEdit { details: WorkDetails, reason: Text? = none }

export mutation update(
  user: User,
  edit db: State,
  edit tx: Tx,
  id: Text,
  change: Edit<WorkEdit>,
) -> WorkEdit {
  claim if succeeds {
    (old db).works.row(id) is some(was)
      and change.over(WorkEdit { details: was.details }) returns sent
      and is_saved(old db, db, id, result.details)
      and result.details == WorkDetails { ..sent.details, maker_ids: result.details.maker_ids }
      and are_joined(result.details.maker_ids, was.details.maker_ids, sent.details.maker_ids)
      and is_requested(
        old db,
        db,
        id,
        left_out(was.details, sent.details),
        (old tx).user_id,
        sent.reason,
      )
  }

  claim rights.no_work_is_free_sooner(old db, db)

  saved = access.work(db, user, id, :catalog)
  WorkEdit { details: typed, reason } = change.over(WorkEdit { details: saved.details })
  if typed == saved.details { return WorkEdit { details: typed } }

  check_details(db, id, typed)
  details = WorkDetails { ..typed, maker_ids: joined(saved.details.maker_ids, typed.maker_ids) }
  if details != saved.details {
    note = describe_new_makers(db, saved.details.maker_ids, details.maker_ids)
    db.works.put(id, Work { ..saved, details })
    history.record(edit db, edit tx, id, details.title, :edited, note)
  }

  leaving = saved.details.maker_ids.filter(it => not typed.maker_ids.has(it))
  if not leaving.is_empty() {
    requests.ask(edit db, edit tx, id, details.title, leaving, checked_reason(reason))
  } else if details.maker_ids != saved.details.maker_ids {
    requests.renew(edit db, id)
  }

  WorkEdit { details }
}

fn checked_reason(typed: Text?) -> Reason {
  text = typed else fail calls.invalid("Say why a maker should come off.", field: "reason")
  Reason.of(text)
    else fail calls.invalid("Explain this, in up to 2,000 characters.", field: "reason")
}

// Each maker who was left out keeps their place, so that visitors can't tell from the order.
fn joined(saved: [Text], typed: [Text]) -> List<Text> {
  claim are_joined(result, saved, typed)

  var ids: List<Text> = typed
  for at, id in saved {
    if not typed.has(id) { ids.insert(at, id) }
  }

  ids
}

// Whether these are the typed makers, in their order, and the saved ones, and nobody else.
spec fn are_joined(ids: [Text], saved: [Text], typed: [Text]) -> Bool {
  ids.filter(id => typed.has(id)) == typed
    and every id: Text { ids.has(id) == (saved.has(id) or typed.has(id)) }
}

spec fn left_out(was: WorkDetails, typed: WorkDetails) -> [Text] {
  was.maker_ids.filter(id => not typed.maker_ids.has(id))
}

// Whether this author now asks for just these makers to come off, with a reason. If there are none,
// any request that was waiting still is.
spec fn is_requested(
  before: State,
  after: State,
  id: Text,
  leaving: [Text],
  author_id: Text,
  reason: Text?,
) -> Bool {
  (was, now) = (before.requests.row(id), after.requests.row(id))
  after.requests.differs_only_at(before.requests, id)
    and if leaving.is_empty() {
      now?.leaving == was?.leaving and now?.author_id == was?.author_id
    } else {
      reason is some(text)
        and Reason.of(text) is not none
        and now is some(request)
        and request.leaving == leaving
        and request.author_id == author_id
    }
}

export mutation remove(user: User, edit db: State, edit tx: Tx, seen: Seen<Listing>) {
  claim if succeeds { db.requests.row(seen.value.id) is none }

  id = seen.value.id
  saved = access.work(db, user, id, :catalog)
  seen.check_unchanged(listing(id, saved))
  note: Text = match db.requests.get(id) {
    some(request) => "That ended the request to take off {dated_names(db, request.leaving)}."
    none => ""
  }

  db.works.remove(id)
  db.requests.remove(id)
  history.record(edit db, edit tx, id, saved.details.title, :removed, note)
}

pub fn check_details(db: State, id: Str, details: WorkDetails) {
  same_number = db.works.all_with_key(it => it.number, number_key(details.number)).to_list()
  if same_number.first_where(((other_id, _)) => other_id != id) is some((_, other)) {
    fail calls.invalid("“{other.details.title}” already has that number.", field: "number")
  }

  ids = details.maker_ids
  if ids.is_empty() { fail calls.invalid("Choose at least one maker.") }
  if Set.of(ids).size != ids.size { fail calls.invalid("Choose each maker only once.") }
  if not ids.all(it => db.makers.has(it)) {
    fail calls.invalid("One of those makers is no longer in the catalog.")
  }
}

pub fn maker_names(db: State, details: WorkDetails) -> Text {
  details.maker_ids.map(id => Text(rights.credited_maker(db, id).details.name)).join(", ")
}

// Its makers decide when a work is free, so the history spells them out.
pub fn describe_new_makers(db: State, before: List<Text>, after: List<Text>) -> Text {
  if before == after { return "" }
  "It was by {dated_names(db, before)}, and is now by {dated_names(db, after)}."
}
