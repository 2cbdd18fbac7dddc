// Works out whom each row of an import means, and which years become proposals.
import ../share/years { Death, Span }
import ./dating { Dating }
import ./import_cells { Problem, Statement, problem }
import ./import_changes { Changes, NewMaker, NewRange, Who }
import ./ranges { check_later_death_stays }
import ./rights
import ./state { MakerDetails, Name, Reason, State, number_key }

// Adds the new makers and the ranges to `changes`, and returns each row's maker. That's none if the
// row names nobody, or has a problem.
pub fn plan_makers(
  db: State,
  rows: [Statement],
  edit changes: Changes,
  edit problems: List<Problem>,
) -> List<Who?> {
  var namesakes = Namesakes.of(db, rows), makers = List<Who?>()
  for row in rows {
    makers.push(namesakes.identify(row, edit changes.new_makers, edit problems))
  }

  for who, said in gather_years(rows, makers, edit problems) {
    match who {
      :saved(id) => if new_range(rights.credited_maker(db, id).dating, said, edit problems)
          is some(range) {
        changes.ranges[id] = range
      }
      :added(place) => changes.new_makers[place].range = new_range(Dating(), said, edit problems)
    }
  }

  makers
}

// ## Who is meant

// Makers by the key of their name, and then of their description. One whom the file adds has a
// description here from the start, and is listed under it once a row has meant them.
type Namesakes { makers: Map<Text, Map<Text, List<Who>>> = Map() }

// A row with no description counts the makers that later rows add, so those are noted first.
fn Namesakes.of(db: State, rows: [Statement]) -> Namesakes {
  var makers = Map<Text, Map<Text, List<Who>>>()
  for saved in db.makers.all() {
    (id, maker) = (saved.key(), saved.value())
    makers
      .get_or_insert(number_key(maker.details.name), Map())
      .get_or_insert(number_key(maker.details.about), [])
      .push(:saved(id))
  }

  for row in rows {
    (some(name), some(about)) = (row.name, row.about) else continue
    _ = makers.get_or_insert(number_key(name), Map()).get_or_insert(number_key(about), [])
  }

  Namesakes { makers }
}

fn Namesakes.identify(
  edit self,
  row: Statement,
  edit added: List<NewMaker>,
  edit problems: List<Problem>,
) -> Who? {
  name = try row.name
  if row.written.fills(:about) and row.about is none { return none }

  edit by_description = @makers.get_or_insert(number_key(name), Map())
  if row.about is none and by_description.size > 1 { return fits_several(row, name, edit problems) }
  description: Text = match row.about {
    some(about) => number_key(about)
    none => if by_description.is_empty() { "" } else { by_description.key_at(0) }
  }

  edit fitting = by_description.get_or_insert(description, [])
  if fitting.size > 1 { return fits_several(row, name, edit problems) }
  if fitting.is_empty() {
    fitting.push(:added(added.size))
    added.push(NewMaker { details: MakerDetails { name } })
  }

  if fitting[0] is :added(place) and added[place].details.about.is_empty() {
    added[place].details.about = row.about else ""
  }

  fitting[0]
}

fn fits_several(row: Statement, name: Name, edit problems: List<Problem>) -> Who? {
  reason = if row.about is none {
    "Several makers are called {name}. Say which in Maker description."
  } else {
    "Several makers called {name} have that description. Give them different ones in the catalog first."
  }

  problems.push(problem(row.written.number, :maker, reason))
  none
}

// ## Their years

// What the file says of one maker's years, and the row that first gave them. A source that's too
// long has been reported already, so `has_source` counts it.
data Years { death: Death? = none, row: Int = 0, source: Reason? = none, has_source: Bool = false }

fn gather_years(
  rows: [Statement],
  makers: [Who?],
  edit problems: List<Problem>,
) -> Map<Who, Years> {
  var gathered = Map<Who, Years>()
  for i, row in rows {
    edit said = gathered.get_or_insert(makers[i] else continue, Years {})
    if not said.has_source {
      (said.source, said.has_source) = (row.source, row.written.fills(:source))
    }

    death = row.death else continue
    match said.death {
      none => (said.death, said.row) = (death, row.written.number)
      some(first) => if death != first {
        reason = "Row {said.row} gives this maker other years: {first.label()}."
        problems.push(
          problem(
            row.written.number,
            if death.earliest != first.earliest { :earliest } else { :latest },
            reason,
          )
        )
      }
    }
  }

  gathered
}

fn new_range(dating: Dating, said: Years, edit problems: List<Problem>) -> NewRange? {
  death = try said.death
  waiting = dating.proposal?.death
  if death == dating.approved or death == waiting { return none }

  if not said.has_source {
    problems.push(problem(said.row, :source, "Give a source for these years."))
  }

  check_later_death_stays(dating, death) catch refusal {
    problems.push(problem(said.row, :latest, refusal.message))
    return none
  }

  NewRange { death, source: try said.source, approved: dating.approved, waiting }
}
