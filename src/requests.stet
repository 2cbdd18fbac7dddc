// A cataloger asks to take makers off a work, and may withdraw that. They stay on it meanwhile.
import calls { Seen }
import server/backend { Tx, User }
import ../share/copyright { Status, status }
import ../share/years { Span }
import ./access
import ./history
import ./history { Change }
import ./makers
import ./makers { Profile, dated_names, profile }
import ./rights
import ./state { Reason, Request, State, Work, WorkDetails }

// A request as someone saw it, with all of its work's makers. A mutation that ends the request
// takes this back, and refuses if any of it has changed since.
pub data OpenedRequest { work_id: Text, revision: Int, leaving: List<Text>, makers: List<Profile> }

fn as_opened(db: State, id: Str, work: Work, request: Request) -> OpenedRequest {
  makers = work.details.maker_ids.map(it => profile(it, rights.credited_maker(db, it)))
  OpenedRequest { work_id: id, revision: request.revision, leaving: request.leaving, makers }
}

// Whether the request, the work's makers and their years are just what someone opened, down to each
// revision.
pub spec fn is_still_open(db: State, opened: OpenedRequest) -> Bool {
  db.works.row(opened.work_id) is some(work)
    and db.requests.row(opened.work_id) is some(request)
    and request.revision == opened.revision
    and request.leaving == opened.leaving
    and opened.makers.size == work.details.maker_ids.size
    and every i in 0..opened.makers.size {
      opened.makers[i].id == work.details.maker_ids[i] and makers.is_as_opened(db, opened.makers[i])
    }
}

// Returns the work's request, as long as it's still the one that was opened.
pub fn still_open(db: State, work: Work, seen: Seen<OpenedRequest>) -> Request {
  id = seen.value.work_id
  request = db.requests.get(id) else fail calls.invalid("That request is no longer waiting.")
  seen.check_unchanged(
    as_opened(db, id, work, request),
    "This request or its work's makers have changed since you opened it, so nothing was saved.",
  )
  request
}

pub data Outlook { release: Span, status: Status }

fn outlook(db: State, work: Work, this_year: Int) -> Outlook {
  release = rights.release_years(db, work)
  Outlook { release, status: status(release, this_year) }
}

spec fn is_outlook(shown: Outlook, db: State, work: Work, this_year: Int) -> Bool {
  rights.are_release_years(shown.release, db, work)
    and (shown.status is :free) == rights.every_term_has_passed(db, work, this_year)
    and (shown.status is :protected) == rights.is_surely_in_term(db, work, this_year)
}

// A waiting request, as staff are shown it. `version` is for its address, and changes whenever the
// request, the work's makers or their years do.
pub data Pending {
  opened: OpenedRequest,
  version: Text,
  title: Text,
  asked: Change,
  today: Outlook,
  if_approved: Outlook,
  may_approve: Bool,
}

pub fn pending(db: State, user: User, id: Str, work: Work, this_year: Int) -> Pending? {
  claim if result is some(shown) {
    db.requests.row(id) is some(request)
      and is_outlook(shown.today, db, work, this_year)
      and is_outlook(shown.if_approved, db, if_approved(work, request), this_year)
  }

  request = try db.requests.get(id)
  opened = as_opened(db, id, work, request)
  Pending {
    version: "{opened.revision}-{opened.makers.sum(maker => maker.revision)}",
    opened,
    title: work.details.title,
    asked: asking(db, user, id),
    today: outlook(db, work, this_year),
    if_approved: outlook(db, if_approved(work, request), this_year),
    may_approve: access.may_approve_request(user, request),
  }
}

// The entry in which the work's waiting request was made.
pub fn asking(db: State, user: User, id: Str) -> Change {
  history.of(db, user, id).first_where(change => change.event is :asked_to_take_off(_))
    else panic("each request is in the history")
}

// This replaces any request that the work had.
pub fn ask(edit db: State, edit tx: Tx, id: Str, title: Str, leaving: List<Text>, reason: Reason) {
  history.record(edit db, edit tx, id, title, :asked_to_take_off(dated_names(db, leaving)), reason)
  revision = db.history.count_under(id)
  db.requests.put(id, Request { leaving, author_id: tx.user_id, revision })
}

// Call this once a change of the work's makers is in its history.
pub fn renew(edit db: State, id: Str) {
  request = db.requests.get(id) else return
  db.requests.put(id, Request { ..request, revision: db.history.count_under(id) })
}

// Whether this work's request has gone, and nothing else in the catalog has changed.
pub spec fn is_dropped(before: State, after: State, id: Text) -> Bool {
  after.requests.row(id) is none
    and after.requests.differs_only_at(before.requests, id)
    and identical(after.works, before.works)
    and identical(after.makers, before.makers)
    and after.term == before.term
}

export mutation withdraw(user: User, edit db: State, edit tx: Tx, seen: Seen<OpenedRequest>) {
  claim succeeds == (access.may(user, :catalog) and is_still_open(old db, seen.value))
  claim if succeeds { is_dropped(old db, db, seen.value.work_id) }

  id = seen.value.work_id
  work = access.work(db, user, id, :catalog)
  names = dated_names(db, still_open(db, work, seen).leaving)
  db.requests.remove(id)
  history.record(edit db, edit tx, id, work.details.title, :withdrew_request(names))
}

// The work as it would be if the request were approved.
pub fn if_approved(work: Work, request: Request) -> Work {
  maker_ids = work.details.maker_ids.filter(id => not request.leaving.has(id))
  Work { ..work, details: WorkDetails { ..work.details, maker_ids } }
}
