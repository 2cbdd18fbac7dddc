// Holds each cell of a row to the forms' limits.
import fields
import ../share/import_format { Column }
import ../share/years { Death, Year }
import ./import_file { Row }
import ./ranges { checked_range }
import ./state { Description, Kind, Line, Name, ObjectNumber, Reason, Title, number_key }

pub data Problem { row: Int, column: Text, reason: Text }

pub Problem is fields.Fields

pub fn problem(row: Int, column: Column, reason: Str) -> Problem {
  Problem { row, column: column.heading, reason }
}

// What a row says. A cell that's empty or wrong is none.
pub data Statement {
  written: Row,
  number: ObjectNumber?,
  title: Title?,
  kind: Kind?,
  dated: Line?,
  description: Description?,
  name: Name?,
  about: Line?,
  death: Death?,
  source: Reason?,
}

pub fn read_cells(row: Row, this_year: Int, edit problems: List<Problem>) -> Statement {
  if not row.fills(:number) {
    problems.push(problem(row.number, :number, "Every row needs an object number."))
  }

  if row.is_about_maker() and not row.fills(:maker) {
    problems.push(problem(row.number, :maker, "Name the maker whom this row is about."))
  }

  // This is often the only sign that a cell was split in two.
  if row.stray_at is some(place) {
    reason = "The header has no such column. Put quotes around a cell that has the separator in it."
    problems.push(Problem { row: row.number, column: "Column {place}", reason })
  }

  Statement {
    written: row,
    number: read_cell(row, :number, edit problems, cell => ObjectNumber.of(cell)),
    title: read_cell(row, :title, edit problems, cell => Title.of(cell)),
    kind: read_cell(row, :kind, edit problems, kind_named),
    dated: read_cell(row, :dated, edit problems, cell => Line.of(cell)),
    description: read_cell(row, :description, edit problems, cell => Description.of(cell)),
    name: read_cell(row, :maker, edit problems, cell => Name.of(cell)),
    about: read_cell(row, :about, edit problems, cell => Line.of(cell)),
    death: read_death(row, this_year, edit problems),
    source: read_cell(row, :source, edit problems, cell => Reason.of(cell)),
  }
}

fn read_cell<T>(
  row: Row,
  column: Column,
  edit problems: List<Problem>,
  parse: fn(Str) -> T?,
) -> T? {
  cell = row.cell(column)
  if cell.is_empty() { return none }
  value = parse(cell)
  if value is none { problems.push(problem(row.number, column, limit(column))) }
  value
}

fn limit(column: Column) -> Text {
  match column {
    :number => "Keep this to 50 characters."
    :maker => "Keep this to 100 characters."
    :dated | :about => "Keep this to 200 characters."
    :title => "Keep this to 300 characters."
    :description | :source => "Keep this to 2,000 characters."
    :earliest | :latest => "Enter a year with four digits."
    :kind => "Use one of these kinds: {Kind.all.map(kind => kind.title).join(", ")}."
  }
}

const kinds_by_key: Map<Text, Kind> = Map.of(Kind.all, kind => (number_key(kind.title), kind))

fn kind_named(cell: Str) -> Kind? { kinds_by_key.get(number_key(cell)) }

fn read_year(cell: Str) -> Year? { Year.of(try cell.to_int()) }

// One year alone leaves the other end unknown.
fn read_death(row: Row, this_year: Int, edit problems: List<Problem>) -> Death? {
  count = problems.size
  earliest = read_cell(row, :earliest, edit problems, read_year)
  latest = read_cell(row, :latest, edit problems, read_year)
  if problems.size > count or (earliest is none and latest is none) { return none }

  checked_range(earliest, latest, this_year) catch refusal {
    column: Column = if refusal.field == "earliest" { :earliest } else { :latest }
    problems.push(problem(row.number, column, refusal.message))
    return none
  }
}
