import ./import_file { read_sheet }
import ./state { Maker, MakerDetails, Work }

// Harbor is by Anna and Ben. The two dunes were saved before their numbers counted as the same.
fn catalog() -> State {
  var db = State {}
  for name in ["Anna", "Ben", "Cor"] {
    db.makers.insert(name, Maker { details: MakerDetails { name } })
  }

  details = WorkDetails {
    number: "H-1",
    title: "Harbor",
    kind: :print,
    dated: "1905",
    maker_ids: ["Anna", "Ben"],
  }

  db.works.insert("harbor", Work { details })
  db.works.insert("dunes", Work { details: WorkDetails { ..details, number: "D 1" } })
  db.works.insert("more dunes", Work { details: WorkDetails { ..details, number: "D  1" } })
  db
}

fn planned(lines: [Str]) -> Plan {
  plan_import(
    catalog(),
    read_sheet("Number,Title,Maker,Kind,Date,Description\n" + lines.join("\n")),
    2027,
  )
}

fn errors(lines: [Str]) -> List<Text> {
  planned(lines).problems.map(it => "{it.row} {it.column}: {it.reason}")
}

test "rows that share a number are one work, with each maker once and in row order" {
  plan =
    planned(["n-1,,Cor", "N-2,Ice,Ben", "N-1,Mill,Els,,1900", "N-1,Mill,cor", "N-1,,,,,A mill"])
  expect plan.problems.is_empty()
  expect plan.changes.new_works[0] == NewWork {
    details: WorkDetails {
      number: "n-1",
      title: "Mill",
      kind: :other,
      dated: "1900",
      description: "A mill",
    },
    makers: [:saved("Cor"), :added(0)],
  }

  expect plan.changes.new_works.size == 2
}

test "a saved work takes the cells that differ, and the makers that it lacks" {
  plan = planned(["h-1,Harbor,Cor,Poster,,At dusk", "H-1,,Ben"])
  expect plan.changes.amendments["harbor"] == Amendment {
    kind: Swap { was: Kind.print, now: Kind.poster },
    description: Swap<Description> { was: "", now: "At dusk" },
    joining: [:saved("Cor")],
  }

  expect plan.omitted["harbor"] == ["Anna"]

  same = planned([each("h-1,Harbor,ben,print,1905", "H-1,,Ben")])
  expect same.changes == Changes {} and same.omitted["harbor"] == ["Anna"]
}

test "a disagreement belongs to the later row" {
  expect errors([
    "H-1,Harbor,Ben,Print,1905,Calm", "N-1,Mill,Cor", "H-1,harbor,Ben,Book,1906,Rough",
  ])
    == [
      "4 Title: Row 2 gives this work another title.",
      "4 Kind: Row 2 gives this work another kind.",
      "4 Date: Row 2 gives this work another date.",
      "4 Description: Row 2 gives this work another description.",
    ]
}

test "a new work needs a title and a maker, and a number may fit only one work" {
  expect errors(["N-1,,Cor", "N-1,,Ben", "N-2,Ice", "d 1,Dunes,Ben"]) == [
    "2 Title: A new work needs a title.",
    "4 Maker: A new work needs a maker.",
    "5 Number: Several works have that number. Give them different ones in the catalog first.",
  ]
}

test "a cell that's wrong is reported once, and isn't called missing too" {
  long = "x".repeat(301)
  expect errors(["N-1,{long},{long}"])
    == ["2 Title: Keep this to 300 characters.", "2 Maker: Keep this to 100 characters."]
}
