// Who may see and do what. Queries and mutations get their rows from these functions, and don't
// test the user themselves.
import calls
import server/backend { User }
import server/private_rows { Private }
import server/store
import ./rights
import ./roles
import ./roles { Duty, Role }
import ./state { Entry, Maker, Request, State, Work }

pub fn may(user: User, duty: Duty) -> Bool {
  claim result == match duty {
    :read => true
    :catalog => user.role == Role.cataloger.rank() or user.role == Role.admin.rank()
    :decide => user.role == Role.officer.rank() or user.role == Role.admin.rank()
  }

  roles.with_rank(user.role).may(duty)
}

pub fn permit(user: User, duty: Duty) {
  if not may(user, duty) { fail calls.forbidden(refusal(duty)) }
}

table refusal(duty: Duty) -> Str {
  :read    => "Only the museum's staff can see that."
  :catalog => "Only a cataloger can do that."
  :decide  => "Only a rights officer can do that."
}

// Anyone who has an account may read the catalog. It can be too large for a request to copy, so
// this and `works` give one row at a time.
pub fn makers(db: State, _user: User) -> store.Iter<Text, Maker> { db.makers.all() }

pub fn maker(db: State, user: User, id: Str, duty: Duty) -> Maker {
  permit(user, duty)
  db.makers.get(id) else fail calls.not_found("That maker isn't in the catalog.")
}

pub fn find_maker(db: State, _user: User, id: Str) -> Maker? { db.makers.get(id) }

pub fn works(db: State, _user: User) -> store.Iter<Text, Work> { db.works.all() }

// A proof knows which rows these are, and in what order.
pub fn work_ids(db: State, _user: User) -> List<Text> { db.works.all().keys() }

pub type WorksOfMaker = store.Iter<Text, Work, store.InMemory, store.ByIndex<Text>>

pub fn works_by(db: State, _user: User, maker_id: Str) -> WorksOfMaker {
  db.works.all_with_key(it => it.maker, maker_id)
}

pub fn work(db: State, user: User, id: Str, duty: Duty) -> Work {
  permit(user, duty)
  db.works.get(id) else fail calls.not_found("That work isn't in the catalog.")
}

// The ids of the makers who have a range waiting.
pub fn makers_with_proposals(db: State, user: User) -> List<Text> {
  var ids = List<Text>()
  for row in makers(db, user) {
    if row.read(maker => maker.dating.proposal is not none) { ids.push(row.key()) }
  }

  ids
}

// The ids of the works that have a request waiting.
pub fn works_with_requests(db: State, _user: User) -> List<Text> { db.requests.all().keys() }

// An admin may both propose and approve, but each range or request needs two people.
pub fn may_approve(user: User, saved: Maker) -> Bool {
  may(user, :decide) and saved.dating.proposal is some(proposal) and proposal.author_id != user.id
}

pub fn may_approve_request(user: User, request: Request) -> Bool {
  may(user, :decide) and request.author_id != user.id
}

// This is the only way to read the history. It takes a User, which a visitor's query doesn't have.
pub fn entry(_user: User, stored: Private<Entry>) -> Entry {
  stored.read(private_rows.read_as(stored.owner)) else panic("it's read as its owner")
}

// ## Visitors

pub spec fn has_free_work(db: State, id: Str, this_year: Int) -> Bool {
  db.works.row(id) is some(saved) and rights.every_term_has_passed(db, saved, this_year)
}

// The free works and their ids, in the order of those.
pub spec fn free_rows(db: State, this_year: Int) -> List<(Text, Work)> {
  db.works.entries().filter(((_, saved)) => rights.every_term_has_passed(db, saved, this_year))
}

pub fn free_ids(db: State, this_year: Int) -> List<Text> {
  claim result == free_rows(db, this_year).map(it => it.0)
  claim every id: Text { result.has(id) == has_free_work(db, id, this_year) }

  var free = List<Text>()
  for at, id in db.works.all().keys() {
    invariant free
      == db.works.entries()[..at]
        .filter(((_, saved)) => rights.every_term_has_passed(db, saved, this_year))
        .map(it => it.0)

    if db.works.get(id) is some(saved) and rights.is_free(db, saved, this_year) { free.push(id) }
  }

  free
}

// A work that isn't free is refused just as one that doesn't exist is.
pub fn free_work(db: State, id: Str, this_year: Int) -> Work {
  claim succeeds == has_free_work(db, id, this_year)
  claim if succeeds { db.works.row(id) == result }
  claim if fails problem { identical(problem, not_free()) }

  if db.works.get(id) is some(saved) and rights.is_free(db, saved, this_year) { return saved }
  fail not_free()
}

pub fn not_free() -> calls.CallError { calls.not_found("That isn't one of our free works.") }
