// Reads a file to import into rows of trimmed cells, or refuses it and says why.
import calls
import csv
import unicode
import ../share/import_format { Column, max_bytes, max_rows, too_large }
import ../share/lines { on_one_line }
import ./state { number_key }

// `number` is what a spreadsheet shows beside the row, and `cells` has one for each Column.
// `stray_at` is the place of a filled cell that's past the header's end, counting from 1.
pub data Row { number: Int, cells: List<Text>, stray_at: Int? = none }

pub fn Row.cell(self, column: Column) -> Str { @cells[Int(column)] }

pub fn Row.fills(self, column: Column) -> Bool { not @cell(column).is_empty() }

pub fn Row.is_about_maker(self) -> Bool {
  [Column.maker, :about, :earliest, :latest, :source].any(column => @fills(column))
}

// `ignored` has the headings of the columns that weren't read.
pub data Sheet { rows: List<Row>, ignored: List<Text> }

// `places` says where in a row each column is.
data Header { places: Map<Column, Int>, width: Int, ignored: List<Text> }

const required: List<Column> = [:number, :title, :maker]

pub fn read_sheet(file: [u8]) -> Sheet {
  if file.size > max_bytes { fail calls.invalid(too_large) }
  whole = file.utf8() else fail calls.invalid(
    "That file isn't UTF-8 text. In your spreadsheet, save it as “CSV UTF-8”."
  )
  text = whole.strip_prefix("\u{feff}") else whole
  separator: csv.Separator = if known_headings(text, ';') > known_headings(text, ',') {
    ';'
  } else {
    ','
  }

  strict = repaired(text, separator)
  var reader = csv.reader(strict, separator)
  if not next_row(edit reader) { fail calls.invalid("That file is empty.") }

  header = read_header(reader.row)
  var rows = List<Row>()
  while next_row(edit reader) {
    row = header.pick(reader.row_number, reader.row)
    if row.cells.all(cell => cell.is_empty()) and row.stray_at is none { continue }
    if rows.size == max_rows {
      fail calls.invalid("That file has more than 20,000 rows. Split it, and import each part.")
    }

    rows.push(row)
  }

  Sheet { rows, ignored: header.ignored }
}

// Cells are trimmed, so there may be spaces around one that's quoted.
fn repaired(text: Str, separator: csv.Separator) -> Text {
  csv.repair(text, separator, csv.Leniency { trim_around_quotes: true })
}

// How many of our columns the header would have with this separator. A cell may be full of either,
// so the rest of the file is no guide.
fn known_headings(text: Str, separator: csv.Separator) -> Int {
  strict = repaired(text, separator)
  var reader = csv.reader(strict, separator)
  _ = next_row(edit reader) catch _ { return 0 }
  reader.row.count(heading => column_named(heading) is not none)
}

// Goes to the next row that isn't blank, if there is one.
fn next_row(edit reader: csv.Reader) -> Bool {
  loop {
    has_row = reader.next() catch problem {
      fail calls.invalid(
        "That file isn't valid CSV. Look at line {problem.line}: {problem.kind.message()}."
      )
    }

    if not has_row { return false }
    if not reader.row.all(is_invisible) { return true }
  }
}

fn read_header(headings: [Text]) -> Header {
  var places = Map<Column, Int>(), ignored = Set<Text>()
  for at, heading in headings {
    if column_named(heading) is some(column) {
      if places.has(column) {
        fail calls.invalid("That file has two {column.heading} columns.")
      }

      places[column] = at
    } else {
      ignored.add(if is_invisible(heading) { "(no name)" } else { unicode.trim(heading) })
    }
  }

  if places.is_empty() {
    fail calls.invalid(
      "That file's first row has to name its columns, separated by commas or semicolons, and include Number, Title and Maker."
    )
  }

  missing = required.filter(column => not places.has(column))
  if not missing.is_empty() {
    fail calls.invalid("That file has no {missing.map(it => it.heading).join(" or ")} column.")
  }

  Header { places, width: headings.size, ignored: ignored.into_list() }
}

const columns_by_key: Map<Text, Column> = Map.of(Column.all, it => (number_key(it.heading), it))

fn column_named(heading: Str) -> Column? { columns_by_key.get(number_key(heading)) }

fn Header.pick(self, number: Int, cells: [Text]) -> Row {
  picked: List<Text> = Column.all.map(column => {
    if @places.get(column) is some(at) and at < cells.size { tidied(cells[at], column) } else { "" }
  })

  stray = cells[min(@width, cells.size)..].find_where(cell => not is_invisible(cell))
  Row { number, cells: picked, stray_at: stray.map(at => @width + at + 1) }
}

fn tidied(cell: Str, column: Column) -> Text {
  if is_invisible(cell) { return "" }
  match column {
    // A form saves a line break as LF, so a CR LF would look like a change.
    :description | :source => unicode.trim(cell).replace("\r\n", "\n")
    else => on_one_line(unicode.trim(cell))
  }
}

fn is_invisible(cell: Str) -> Bool {
  cell.chars.all(it => it.is_space() or unicode.is_default_ignorable(it))
}
