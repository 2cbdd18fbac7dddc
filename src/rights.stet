// Applies the rules of copyright to the saved catalog.
import ../share/copyright
import ../share/years { Death, Span }
import ./state { Maker, State, Work }

pub fn credited_maker(db: State, id: Str) -> Maker {
  db.makers.get(id) else panic("a maker who has works is never removed")
}

// The possible death years of each of the work's makers, in the order that they're credited.
pub fn deaths(db: State, work: Work) -> List<Death> {
  work.details.maker_ids.map(id => credited_maker(db, id).dating.possible())
}

pub fn release_years(db: State, work: Work) -> Span {
  copyright.release_years(deaths(db, work), db.term)
}

pub fn is_free(db: State, work: Work, this_year: Int) -> Bool {
  claim result == every_term_has_passed(db, work, this_year)

  copyright.status(release_years(db, work), this_year) is :free
}

// The museum's rule, written from the saved rows without any of the code that applies it. Each
// maker needs an approved latest year whose term has passed, and no waiting proposal may cast doubt
// on that.
pub spec fn every_term_has_passed(db: State, work: Work, this_year: Int) -> Bool {
  every id in work.details.maker_ids {
    db.makers.row(id) is some(maker)
      and has_passed(maker.dating.approved, db.term, this_year)
      and (if maker.dating.proposal is some(waiting) {
        has_passed(waiting.death, db.term, this_year)
      })
  }
}

spec fn has_passed(death: Span, term: Int, this_year: Int) -> Bool {
  death.latest is some(died) and this_year > died + term
}
