import ../share/years { span }

// Reads a row that has a number, a maker and these cells.
fn read_row(filled: [(Column, Text)]) -> (Statement, List<Text>) {
  var cells: List<Text> =
    Column.all.map(column => if column is :number | :maker { "x" } else { "" })
  for (column, cell) in filled { cells[Int(column)] = cell }
  var problems = List<Problem>()
  statement = read_cells(Row { number: 2, cells }, 2027, edit problems)
  (statement, problems.map(it => "{it.column}: {it.reason}"))
}

fn errors(filled: [(Column, Text)]) -> List<Text> { read_row(filled).1 }

test "each cell has its form's limit, in characters" {
  limits: List<(Column, Int)> = [
    (:number, 50), (:title, 300), (:dated, 200), (:description, 2_000), (:maker, 100),
    (:about, 200), (:source, 2_000),
  ]
  (column, most) = each(limits)
  expect errors([(column, "é".repeat(most))]).is_empty()
  expect errors([(column, "é".repeat(most + 1))])
    == ["{column.heading}: Keep this to {most.with_commas()} characters."]
}

test "kinds go by their names on screen, in any case" {
  expect read_row([(:kind, each("Applied art", "APPLIED ART"))]).0.kind == :design
  expect errors([(:kind, each("design", "Fresco"))]) == [
    "Kind: Use one of these kinds: Painting, Drawing, Print, Poster, Photograph, Sculpture, Applied art, Book, Other.",
  ]
}

test "one year alone leaves the other end unknown, and none says nothing" {
  expect read_row([(:earliest, "2027")]).0.death == span(2027, none)
  expect read_row([(:latest, "2050")]).0.death == span(none, 2050)
  expect read_row([]).0.death is none
}

test "years have four digits, are in order, and don't begin in the future" {
  (statement, wrong) = read_row([(:earliest, "1940"), (:latest, each("195", "19500", "c. 1950"))])
  expect statement.death is none and wrong == ["Latest death: Enter a year with four digits."]
  expect errors([(:earliest, "1950"), (:latest, "1949")])
    == ["Latest death: The latest year can't be before the earliest."]
  expect errors([(:earliest, "2028")])
    == ["Earliest death: The earliest year can't be in the future."]
}

test "a row needs a number, and a maker if it says anything about one" {
  expect errors([(:number, "")]) == ["Number: Every row needs an object number."]
  expect errors([(:maker, "")]).is_empty()
  expect errors([(:maker, ""), (each(Column.about, :earliest, :latest, :source), "1950")])
    == ["Maker: Name the maker whom this row is about."]
}
