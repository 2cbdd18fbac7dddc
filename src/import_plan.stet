// Works out what importing a file would change in the catalog.
import ../share/import_format { Column }
import ./import_cells { Problem, Statement, problem, read_cells }
import ./import_changes { Amendment, Changes, NewWork, Swap, Who }
import ./import_file { Sheet }
import ./import_makers { plan_makers }
import ./state { Description, Kind, Line, ObjectNumber, State, Title, WorkDetails, number_key }

// `problems` is in the order of the rows, and if there are any, the rest is incomplete. `omitted`
// has every saved work that the file names, by id, with those of its makers whom the file doesn't.
pub data Plan {
  changes: Changes = Changes {},
  omitted: Map<Text, List<Text>> = Map(),
  problems: List<Problem> = [],
}

pub fn plan_import(db: State, sheet: Sheet, this_year: Int) -> Plan {
  var plan = Plan {}, rows = List<Statement>()
  for row in sheet.rows { rows.push(read_cells(row, this_year, edit plan.problems)) }
  makers = plan_makers(db, rows, edit plan.changes, edit plan.problems)

  var works = Map<Text, Gathered>()
  for i, row in rows {
    number = row.number else continue
    key = number_key(number)
    if db.works.count_by(it => it.number, key) > 1 {
      reason = "Several works have that number. Give them different ones in the catalog first."
      plan.problems.push(problem(row.written.number, :number, reason))
      continue
    }

    works.get_or_insert(key, Gathered { number, row: row.written.number })
      .add(row, makers[i], edit plan.problems)
  }

  for key, work in works {
    match db.works.all_with_key(it => it.number, key).to_list().first() {
      some((id, saved)) => plan.amend(id, saved.details, work)
      none => plan.add(work)
    }
  }

  plan.problems.sort_by(it => it.row)
  plan
}

// A value, and the row that first gave it.
data Said<T> { value: T, row: Int }

// What the rows that share a number say, starting at `row`. A cell that's wrong has been reported
// already, so `has_title` and `has_maker` count it.
data Gathered {
  number: ObjectNumber,
  row: Int,
  title: Said<Title>? = none,
  kind: Said<Kind>? = none,
  dated: Said<Line>? = none,
  description: Said<Description>? = none,
  makers: Set<Who> = Set(),
  has_title: Bool = false,
  has_maker: Bool = false,
}

fn Gathered.add(edit self, row: Statement, maker: Who?, edit problems: List<Problem>) {
  at = row.written.number
  agree(edit @title, row.title, at, :title, edit problems)
  agree(edit @kind, row.kind, at, :kind, edit problems)
  agree(edit @dated, row.dated, at, :dated, edit problems)
  agree(edit @description, row.description, at, :description, edit problems)
  if maker is some(who) { @makers.add(who) }
  @has_title = @has_title or row.written.fills(:title)
  @has_maker = @has_maker or row.written.is_about_maker()
}

fn agree<T: Equal + Copy>(
  edit said: Said<T>?,
  cell: T?,
  row: Int,
  column: Column,
  edit problems: List<Problem>,
) {
  from cell

  value = cell else return
  match said {
    none => said = Said { value, row }
    some(first) => if value != first.value {
      problems.push(
        problem(
          row,
          column,
          "Row {first.row} gives this work another {column.heading.lower_ascii()}.",
        )
      )
    }
  }
}

fn Plan.add(edit self, work: Gathered) {
  if not work.has_title {
    @problems.push(problem(work.row, :title, "A new work needs a title."))
  }

  if not work.has_maker {
    @problems.push(problem(work.row, :maker, "A new work needs a maker."))
  }

  details = WorkDetails {
    number: work.number,
    title: work.title?.value else return,
    kind: work.kind?.value else :other,
    dated: work.dated?.value else "",
    description: work.description?.value else "",
  }

  @changes.new_works.push(NewWork { details, makers: work.makers.keys() })
}

fn Plan.amend(edit self, id: Str, saved: WorkDetails, work: Gathered) {
  own = Set.of(saved.maker_ids)
  amendment = Amendment {
    title: swap(saved.title, work.title),
    kind: swap(saved.kind, work.kind),
    dated: swap(saved.dated, work.dated),
    description: swap(saved.description, work.description),
    joining: work.makers.keys().filter(who => not (who is :saved(maker) and own.has(maker))),
  }

  if amendment != Amendment {} { @changes.amendments[id] = amendment }
  @omitted[id] = saved.maker_ids.filter(maker => not work.makers.has(Who.saved(maker)))
}

fn swap<T: Equal + Copy>(was: T, said: Said<T>?) -> Swap<T>? {
  now = (try said).value
  if now == was { none } else { Swap { was, now } }
}
