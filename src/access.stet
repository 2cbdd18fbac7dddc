// Who may see and do what. Queries and mutations get their rows from these functions, and don't
// test the user themselves.
import calls
import server/backend { User }
import server/private_rows { Private }
import ./rights
import ./roles
import ./roles { Duty, Role }
import ./state { Entry, Maker, State, Work }

pub fn may(user: User, duty: Duty) -> Bool {
  claim result == match duty {
    :read => true
    :catalog => user.role == Role.cataloger.rank() or user.role == Role.admin.rank()
    :decide => user.role == Role.officer.rank() or user.role == Role.admin.rank()
  }

  roles.with_rank(user.role).may(duty)
}

pub fn permit(user: User, duty: Duty) {
  if not may(user, duty) { fail calls.forbidden(refusal(duty)) }
}

table refusal(duty: Duty) -> Str {
  :read    => "Only the museum's staff can see that."
  :catalog => "Only a cataloger can do that."
  :decide  => "Only a rights officer can do that."
}

// Every maker, by id. Anyone who has an account may read the catalog.
pub fn makers(db: State, _user: User) -> Map<Text, Maker> { db.makers.all().to_map() }

pub fn maker(db: State, user: User, id: Str, duty: Duty) -> Maker {
  permit(user, duty)
  db.makers.get(id) else fail calls.not_found("That maker isn't in the catalog.")
}

pub fn works(db: State, _user: User) -> Map<Text, Work> { db.works.all().to_map() }

pub fn works_by(db: State, _user: User, maker_id: Str) -> Map<Text, Work> {
  db.works.all_with_key(it => it.maker, maker_id).to_map()
}

pub fn work(db: State, user: User, id: Str, duty: Duty) -> Work {
  permit(user, duty)
  db.works.get(id) else fail calls.not_found("That work isn't in the catalog.")
}

// An admin may both propose and approve, but each range needs two people.
pub fn may_approve(user: User, saved: Maker) -> Bool {
  may(user, :decide) and saved.dating.proposal is some(proposal) and proposal.author_id != user.id
}

// This is the only way to read the history. It takes a User, which a visitor's query doesn't have.
pub fn entry(_user: User, stored: Private<Entry>) -> Entry {
  stored.read(private_rows.read_as(stored.owner)) else panic("it's read as its owner")
}

// ## Visitors

pub fn free_works(db: State, this_year: Int) -> Map<Text, Work> {
  claim every _, shown in result { rights.every_term_has_passed(db, shown, this_year) }

  var free = db.works.all().to_map()
  free.retain((_, saved) => rights.is_free(db, saved, this_year))
  free
}

// A work that isn't free is refused just as one that doesn't exist is.
pub fn free_work(db: State, id: Str, this_year: Int) -> Work {
  claim succeeds
    == (db.works.row(id) is some(asked) and rights.every_term_has_passed(db, asked, this_year))
  claim if succeeds { db.works.row(id) == result }

  if db.works.get(id) is some(saved) and rights.is_free(db, saved, this_year) { return saved }
  fail calls.not_found("That isn't one of our free works.")
}
