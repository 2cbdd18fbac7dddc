import ../share/import_format { sample }

// Each row's number, and then its filled cells in the order of the columns.
fn rows_of(file: Str) -> List<Text> {
  read_sheet(file).rows
    .map(row => "{row.number}: {row.cells.filter(it => not it.is_empty()).join("|")}")
}

fn refusal(file: [u8]) -> Text {
  _ = read_sheet(file) catch problem { return problem.message }
  "none"
}

test "either separator is read, with or without a mark, and with any line ending" {
  lines = ["maker¦ NUMBER ¦\"Title\"", "Daniël¦N-1¦ \"Ice; skaters, at dusk\" "]
  file = each("", "\u{feff}") + lines.join(each("\n", "\r\n", "\r")).replace("¦", each(",", ";"))
  expect rows_of(file) == ["2: N-1|Ice; skaters, at dusk|Daniël"]
}

test "the header decides the separator, whatever the cells hold" {
  expect rows_of("Number;Title;Maker;a,b,c,d,e\n1;a,b,c,d,e;Vos, D.") == ["2: 1|a,b,c,d,e|Vos, D."]
  expect rows_of("Number,Title,Maker,a;b;c;d;e\n1,a;b;c;d;e,Vos") == ["2: 1|a;b;c;d;e|Vos"]
}

test "blank rows are skipped, and rows are numbered as in a spreadsheet" {
  file =
    "Number,Title,Maker,Room\n\n1,\"Two\r\nlines\",\u{a0}Vos \n,,,\n \u{200b},,,3\n2,\u{200b}\n"
  expect rows_of(file) == ["3: 1|Two lines|Vos", "6: 2"]
}

test "other columns are named, and a cell past the last one is noticed" {
  sheet =
    read_sheet("Room,Number,Title,Maker, Shelf ,Room,\n2,1,Mill,Vos,a,b,c,,\n2,2,Ice,Vos,a,b,c,,d")
  expect sheet.ignored == ["Room", "Shelf", "(no name)"]
  expect sheet.rows.map(row => row.stray_at) == [none, some(9)]
}

test "the sample has every column" {
  sheet = read_sheet(sample)
  expect sheet.ignored.is_empty() and sheet.rows.size == 3
  expect sheet.rows[0].cells.all(cell => not cell.is_empty())
}

test "anything else is refused, with the reason" {
  expect refusal(each("", "\u{feff}", " \n,,\n")) == "That file is empty."
  expect refusal("Number,Title\nN-1,Mill") == "That file has no Maker column."
  expect refusal("Title;Makers") == "That file has no Number or Maker column."
  expect refusal("Number,Title,Maker,title") == "That file has two Title columns."
  expect refusal("Number\tTitle\tMaker").contains("separated by commas or semicolons")
  expect refusal("Number,Title,Maker\n1,Mill,Vos\n2,\"Ice,Vos\n")
    == "That file isn't valid CSV. Look at line 3: a quote isn't closed."

  windows_1252 = concat(["Number,Title,Maker\nN-2,Ice,Dani", [u8(0xeb)], "l"])
  expect refusal(windows_1252).starts_with("That file isn't UTF-8 text.")
}

test "a file may have 20,000 rows and 5 MB, and no more" {
  set_time_limit(2m)
  full = "Number,Title,Maker\n" + "1,a,b\n,,\n".repeat(20_000)
  expect read_sheet(full).rows.size == 20_000
  expect refusal(full + "1,a,b").starts_with("That file has more than 20,000 rows.")

  large = "Number,Title,Maker,Notes\n1,a,b,".pad_end(5_000_000, 'x')
  expect read_sheet(large).rows.size == 1
  expect refusal(large + "x").starts_with("That file is larger than 5 MB.")
}
