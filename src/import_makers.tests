import ../share/years { span }
import ./dating { Proposal }
import ./import_cells { read_cells }
import ./import_file { read_sheet }
import ./state { Maker }

// Anna has 1900–1910 approved and 1960–1965 waiting. Nothing tells the two Wims apart.
fn catalog() -> State {
  var db = State {}
  approved = Dating().with_proposal(Proposal(span(1900, 1910), "cas")).with_approval()
  dating = approved.with_proposal(Proposal(span(1960, 1965), "cas"))
  db.makers.insert("anna", Maker { details: MakerDetails { name: "Anna" }, dating })
  db.makers.insert("painter", Maker {
    details: MakerDetails { name: "Jan Smit", about: "painter" },
  })

  db.makers.insert("printer", Maker {
    details: MakerDetails { name: "Jan Smit", about: "printer" },
  })

  for id in ["wim", "other wim"] {
    db.makers.insert(id, Maker { details: MakerDetails { name: "Wim", about: "potter" } })
  }

  db
}

data Outcome { makers: List<Who?>, changes: Changes, errors: List<Text> }

// Each line has a maker, their description, their two years and a source, or the first few of
// those.
fn outcome(lines: [Str]) -> Outcome {
  header = "Number,Title,Maker,Maker description,Earliest death,Latest death,Source"
  sheet = read_sheet(header + lines.map(line => "\nN-1,,{line}").join(""))
  var changes = Changes {}, problems = List<Problem>(), rows = List<Statement>()
  for row in sheet.rows { rows.push(read_cells(row, 2027, edit problems)) }
  makers = plan_makers(catalog(), rows, edit changes, edit problems)
  Outcome { makers, changes, errors: problems.map(it => "{it.row} {it.column}: {it.reason}") }
}

test "a description tells namesakes apart, and a name that fits several is an error" {
  expect outcome(["Jan Smit"]).errors
    == ["2 Maker: Several makers are called Jan Smit. Say which in Maker description."]
  expect outcome(["jan \u{a0}SMIT,Printer"]).makers == [some(Who.saved("printer"))]
  potter = outcome(["Jan Smit,potter"])
  expect potter.makers == [some(Who.added(0))]
  expect potter.changes.new_makers
    == [NewMaker { details: MakerDetails { name: "Jan Smit", about: "potter" } }]
  expect outcome([each("Wim", "Wim,potter")]).errors.map(it => it[..7]) == ["2 Maker"]
}

test "a row with no description counts the makers whom the file adds, even later" {
  els = outcome(["Els Bakker", "els bakker,weaver", "Els Bakker,WEAVER"])
  expect els.makers == List.filled(3, some(Who.added(0)))
  expect els.changes.new_makers
    == [NewMaker { details: MakerDetails { name: "Els Bakker", about: "weaver" } }]
  expect outcome(["Els", "Els,weaver", "Els,potter"]).errors.map(it => it[..7]) == ["2 Maker"]
  expect outcome(["Anna", "Anna,weaver"]).errors.map(it => it[..7]) == ["2 Maker"]
}

test "years that are approved or waiting change nothing, and need no source" {
  same = outcome([each("Anna,,1900,1910", "Anna,,1960,1965", "Anna,,,,RKD")])
  expect same.changes == Changes {} and same.errors.is_empty()
}

test "other years are a proposal, with the first source that's given" {
  later = outcome(["Anna,,1961", "Anna,,,,RKD", "Anna,,1961,,A letter"])
  expect later.errors.is_empty()
  expect later.changes.ranges["anna"] == NewRange {
    death: span(1961, none),
    source: "RKD",
    approved: span(1900, 1910),
    waiting: span(1960, 1965),
  }

  expect outcome(["Els", "Els,,1930,1935", "Els,,1930,1935"]).errors
    == ["3 Source: Give a source for these years."]
  expect outcome(["Anna,,1905,1905,RKD"]).errors == [
    "2 Latest death: “1960–1965” ends later than the approved range, so the rights officer has to send it back first.",
  ]
}

test "rows have to agree on both ends of a maker's years, even saved ones" {
  expect outcome(["Els,,1930,1935,RKD", "Els,,1930"]).errors
    == ["3 Latest death: Row 2 gives this maker other years: 1930–1935."]
  expect outcome(["Anna,,1900,1910", "Anna,,1960,1965"]).errors
    == ["3 Earliest death: Row 2 gives this maker other years: 1900–1910."]
}
