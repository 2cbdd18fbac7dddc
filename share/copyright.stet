// When a work becomes free. A work's release year is the one on whose 1 January that happens. The
// server decides with these functions, and the page uses them to preview what's being typed.
import fields
import ./years { Death, Span }

// How many years copyright lasts after the year in which the last maker dies.
pub type Term = Int where 1 <= it <= 200, "Enter a number of years from 1 to 200."

pub table Status | title: Str {
  free           | "Free"
  uncertain      | "Possibly free"
  protected      | "In copyright"
}

pub Status is fields.Fields

// The earliest and latest release year of a work whose makers died in these years. A work with no
// makers could be released in any year, and so is never called free.
pub fn release_years(deaths: [Death], term: Term) -> Span {
  claim never panics

  // The latest year is known once every maker's is, and the last of them sets it.
  claim (result.latest is none)
    == (deaths.is_empty() or (any death in deaths { death.latest is none }))
  claim if result.latest is some(year) {
    (every death in deaths { death.latest is some(died) and died + term < year })
      and (any death in deaths { death.latest is some(died) and died + term + 1 == year })
  }

  // The earliest year is known once any maker's is, and again the last of them sets it.
  claim (result.earliest is none) == (every death in deaths { death.earliest is none })
  claim if result.earliest is some(year) {
    (every death in deaths {
      if death.earliest is some(died) { died + term < year }
    }) and (any death in deaths { death.earliest is some(died) and died + term + 1 == year })
  }

  var last = deaths.first() else return Span {}
  for death in deaths { last = later_of(last, death) }
  Span {
    earliest: last.earliest.map(year => year_after_term(year, term)),
    latest: last.latest.map(year => year_after_term(year, term)),
  }
}

// The term counts from the end of the year of death, and runs out on a 31 December.
fn year_after_term(died: Int, term: Term) -> Int { died + term + 1 }

// The years in which the second of two deaths may have happened.
fn later_of(a: Death, b: Death) -> Death {
  Span {
    earliest: if a.earliest is some(year) { max(year, b.earliest else year) } else { b.earliest },
    latest: if a.latest is some(x) and b.latest is some(y) { max(x, y) } else { none },
  }
}

pub fn status(release: Span, this_year: Int) -> Status {
  claim (result is :free) == (release.latest is some(last) and last <= this_year)
  claim (result is :protected) == (release.earliest is some(first) and first > this_year)

  if release.latest is some(year) and year <= this_year { return :free }
  if release.earliest is some(year) and year > this_year { return :protected }
  :uncertain
}

// Whether a work that has these release years is waiting on the maker who has this range.
pub fn holds_back(death: Death, release: Span, term: Term, this_year: Int) -> Bool {
  claim never panics

  status(release, this_year) is not :free
    and not release.is_exact()
    and death.latest.map(year => year_after_term(year, term)) == release.latest
}

// ## What follows from that

pub proof fn free_just_when_every_term_has_passed(deaths: [Death], term: Term, this_year: Int) {
  claim (status(release_years(deaths, term), this_year) is :free)
    == (not deaths.is_empty()
      and every death in deaths { death.latest is some(died) and this_year > died + term })
}

pub proof fn narrowing_never_widens(wide: [Death], narrow: [Death], term: Term) {
  require narrow.size == wide.size and every i in 0..wide.size { narrow[i].is_within(wide[i]) }
  claim release_years(narrow, term).is_within(release_years(wide, term))
}

// In whichever year of their range a maker really died, their heirs get the whole term.
pub proof fn no_heir_loses_a_year(
  deaths: [Death],
  maker: Size,
  died: Int,
  term: Term,
  this_year: Int,
) {
  require maker < deaths.size and deaths[maker].has(died) and this_year <= died + term
  claim status(release_years(deaths, term), this_year) is not :free
}

// A maker whose year is known is never blamed, and someone is whenever doubt delays a work.
pub proof fn only_uncertain_makers_hold_back(deaths: [Death], term: Term, this_year: Int) {
  require not deaths.is_empty()

  spec release = release_years(deaths, term)
  claim every death in deaths {
    if holds_back(death, release, term, this_year) { not death.is_exact() }
  }

  claim if status(release, this_year) is not :free and not release.is_exact() {
    any death in deaths { holds_back(death, release, term, this_year) }
  }
}

// Nobody is blamed for a work that's free or whose year is certain, or while another of its makers
// may have died later. Everyone else is.
pub proof fn only_the_last_to_die_hold_back(
  deaths: [Death],
  maker: Size,
  term: Term,
  this_year: Int,
) {
  require maker < deaths.size

  spec release = release_years(deaths, term)
  spec may_be_last = if deaths[maker].latest is some(own) {
    every other in deaths { other.latest is some(theirs) and theirs <= own }
  }

  claim holds_back(deaths[maker], release, term, this_year)
    == (may_be_last and status(release, this_year) is not :free and not release.is_exact())
}
