// How long copyright lasts, which the rights officer sets.
import calls { Edit }
import server/backend { Now, Tx, User }
import ../share/copyright { Term, release_years, status }
import ../share/years { dutch_year }
import ./access
import ./history
import ./history { Change }
import ./rights
import ./state { Reason, State, term_id }

// What every work is judged by. The year is the server's, since a reader's clock may be wrong.
pub data Law { term: Term, year: Int }

export query current(db: State, now: Now) -> Law by anyone {
  Law { term: db.term, year: dutch_year(now) }
}

export query changes(user: User, db: State) -> List<Change> { history.of(db, user, term_id) }

// How many more works would be free today under another term. It's negative for fewer.
export query preview(user: User, db: State, now: Now, term: Term) -> Int {
  this_year = dutch_year(now)
  var gained = 0
  for row in access.works(db, user) {
    work = row.value()
    if status(release_years(rights.deaths(db, work), term), this_year) is :free { gained += 1 }
    if rights.is_free(db, work, this_year) { gained -= 1 }
  }

  gained
}

export mutation set(
  user: User,
  edit db: State,
  edit tx: Tx,
  change: Edit<Term>,
  reason: Reason,
) -> Term {
  // It saves just the term that she typed, as long as the old one is what she saw.
  claim succeeds
    == (access.may(user, :decide)
      and change.over(old db.term) returns typed
      and typed != old db.term)
  claim if succeeds { change.over(old db.term) returns typed and db.term == typed }
  claim identical(db.makers, old db.makers) and identical(db.works, old db.works)

  access.permit(user, :decide)
  (previous, term) = (db.term, change.over(db.term))
  if term == previous { fail calls.invalid("That's already the term.") }

  db.term = term
  history.record(edit db, edit tx, term_id, "the term", :set_term(previous, term), reason)
  term
}
