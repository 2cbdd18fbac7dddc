// Applies the rules of copyright to the saved catalog.
import ../share/copyright
import ../share/years { Death, Span }
import ./state { Maker, State, Work }

pub fn credited_maker(db: State, id: Str) -> Maker {
  db.makers.get(id) else panic("a maker who has works is never removed")
}

// The possible death years of each of the work's makers, in the order that they're credited.
pub fn deaths(db: State, work: Work) -> List<Death> {
  work.details.maker_ids.map(id => credited_maker(db, id).dating.possible())
}

pub fn release_years(db: State, work: Work) -> Span {
  claim are_release_years(result, db, work)

  copyright.release_years(deaths(db, work), db.term)
}

pub fn is_free(db: State, work: Work, this_year: Int) -> Bool {
  claim result == every_term_has_passed(db, work, this_year)

  copyright.status(release_years(db, work), this_year) is :free
}

// ## The rules, written from the saved rows without any of the code that applies them

// Each maker needs an approved latest year whose term has passed, and no waiting proposal may cast
// doubt on that.
pub spec fn every_term_has_passed(db: State, work: Work, this_year: Int) -> Bool {
  every id in work.details.maker_ids {
    db.makers.row(id) is some(maker)
      and has_passed(maker.dating.approved, db.term, this_year)
      and (if maker.dating.proposal is some(waiting) {
        has_passed(waiting.death, db.term, this_year)
      })
  }
}

spec fn has_passed(death: Span, term: Int, this_year: Int) -> Bool {
  death.latest is some(died) and this_year > died + term
}

// Whether some maker's term is still running, however early they died.
pub spec fn is_surely_in_term(db: State, work: Work, this_year: Int) -> Bool {
  any id in work.details.maker_ids {
    earliest_death(db, id) is some(died) and this_year <= died + db.term
  }
}

// At each end, the last maker to die sets the year. The latest is known once every maker's is, and
// the earliest once any maker's is.
pub spec fn are_release_years(release: Span, db: State, work: Work) -> Bool {
  ids = work.details.maker_ids
  is_latest = match release.latest {
    some(year) =>
      every_term_has_passed(db, work, year) and not every_term_has_passed(db, work, year - 1)
    none => any id in ids { latest_death(db, id) is none }
  }

  is_earliest = match release.earliest {
    some(year) => (every id in ids {
      if earliest_death(db, id) is some(died) { died + db.term < year }
    })
      and (any id in ids {
        earliest_death(db, id) is some(died) and died + db.term + 1 == year
      })
    none => every id in ids { earliest_death(db, id) is none }
  }

  is_latest and is_earliest
}

// These two allow for the approved range, and for any that's waiting.
spec fn earliest_death(db: State, id: Str) -> Int? {
  dating = (try db.makers.row(id)).dating
  waiting = dating.proposal else return dating.approved.earliest
  min(try dating.approved.earliest, try waiting.death.earliest)
}

pub spec fn latest_death(db: State, id: Str) -> Int? {
  dating = (try db.makers.row(id)).dating
  waiting = dating.proposal else return dating.approved.latest
  max(try dating.approved.latest, try waiting.death.latest)
}

// Whether each work that's in both is free in no year in which it wasn't before. That's to say that
// its latest release year is no earlier.
pub spec fn no_work_is_free_sooner(before: State, after: State) -> Bool {
  every id: Text {
    every year: Int {
      if before.works.row(id) is some(was) and after.works.row(id) is some(now) {
        if every_term_has_passed(after, now, year) { every_term_has_passed(before, was, year) }
      }
    }
  }
}

// Whether each work is still there, with the release years that it had or narrower ones.
pub spec fn no_work_widens(before: State, after: State) -> Bool {
  identical(after.works, before.works) and every work: Work { is_no_wider(before, after, work) }
}

spec fn is_no_wider(before: State, after: State, work: Work) -> Bool {
  every was: Span {
    every now: Span {
      if are_release_years(was, before, work) and are_release_years(now, after, work) {
        now.is_within(was)
      }
    }
  }
}
