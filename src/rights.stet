// Applies the rules of copyright to the saved catalog.
import ../share/copyright
import ../share/years { Span }
import ./state { Maker, State, Work }

pub fn credited_maker(db: State, id: Str) -> Maker {
  db.makers.get(id) else panic("a maker who has works is never removed")
}

// The possible death years of each of the work's makers, in the order that they're credited.
pub fn deaths(db: State, work: Work) -> List<Span> {
  work.details.maker_ids.map(id => credited_maker(db, id).dating.possible())
}

pub fn release_years(db: State, work: Work) -> Span {
  copyright.release_years(deaths(db, work), db.term)
}
