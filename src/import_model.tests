// Imports generated files into the catalog and into a plain model, which is written from the
// ticket, and compares the two after each. Names, numbers and titles are small numbers here.
import server/saved_state
import ../share/years { Span, span }
import ./capacity
import ./dating { Dating, Proposal }
import ./import_file { read_sheet }
import ./import_plan { plan_import }
import ./import_preview { summarize }
import ./import_save
import ./roles { Role }
import ./state { Maker, MakerDetails, State, Work, WorkDetails }

type Which = Int where 0 <= it <= 2

// It's 2027, so a work is free if its makers had died by the end of 1956.
table Years | span: Span {
  early     | Span { earliest: 1950, latest: 1950 }
  by_1956   | Span { latest: 1956 }
  late      | Span { earliest: 1950, latest: 1957 }
  from_1950 | Span { earliest: 1950 }
}

data Line {
  number: Which,
  title: Which?,
  name: Which,
  about: Which?,
  years: Years?,
  lacks_source: Bool,
  is_shouted: Bool,
}

type Lines = List<Line> where it.size <= 4
type Files = List<Lines> where it.size <= 8

fn written(lines: [Line]) -> Text {
  var file = "Number,Title,Maker,Maker description,Earliest death,Latest death,Source"
  for line in lines {
    years = line.years?.span else Span {}
    (number, maker) = ("no {line.number}", "maker {line.name},{cell("about ", line.about)}")
    file += if line.is_shouted { "\n {number.upper_ascii()}" } else { "\n{number}" }
    file += ",{cell("", line.title)},{if line.is_shouted { maker.upper_ascii() } else { maker }}"
    file += ",{cell("", years.earliest)},{cell("", years.latest)},{if line.lacks_source { "" } else { "RKD" }}"
  }

  file
}

fn cell(start: Str, value: Int?) -> Text { value.map(it => "{start}{it}") else "" }

// ## The model

data ModelMaker { name: Int, about: Int?, approved: Span = Span {}, waiting: Span? = none }
data ModelWork { number: Int, title: Int, makers: List<Int> }
data Model { makers: List<ModelMaker>, works: List<ModelWork> }

fn last(years: Span?) -> Int {
  if years is some(known) { known.latest else 100_000 } else { 0 }
}

fn Model.fitting(self, line: Line) -> List<Int> {
  List
    .filled_by(@makers.size, i => i)
    .filter(
      i => @makers[i].name == line.name and (line.about is none or @makers[i].about == line.about)
    )
}

// Returns none if the file has an error.
fn Model.with_file(self, lines: [Line]) -> Model? {
  var next = copy self
  for line in lines.filter(it => it.about is not none) + lines {
    if next.fitting(line).is_empty() {
      next.makers.push(ModelMaker { name: line.name, about: line.about })
    }
  }

  if lines.any(line => next.fitting(line).size > 1) { return none }
  for line in lines {
    maker = next.fitting(line)[0]
    same_maker = lines.filter(it => next.fitting(it) == [maker])
    if line.years is some(years) {
      if same_maker.any(it => (it.years else years) != years) { return none }
      saved = @makers.get(maker) else ModelMaker { name: line.name, about: none }
      if years.span != saved.approved and years.span != saved.waiting {
        if same_maker.all(it => it.lacks_source) { return none }
        if last(saved.waiting) > max(last(saved.approved), last(years.span)) { return none }
        next.makers[maker].waiting = years.span
      }
    }

    titles = lines.filter(it => it.number == line.number).filter_map(it => it.title)
    if titles.any(it => it != titles[0]) { return none }
    if not next.works.any(it => it.number == line.number) {
      next.works.push(ModelWork { number: line.number, title: try titles.first(), makers: [] })
    }

    for edit work in next.works {
      if work.number != line.number { continue }
      work.title = titles.first() else work.title
      if not work.makers.has(maker) { work.makers.push(maker) }
    }
  }

  next
}

fn Model.last_death(self, work: ModelWork) -> Int {
  work.makers.map(it => max(last(@makers[it].approved), last(@makers[it].waiting))).max()
    else panic("it has a maker")
}

fn Model.gallery(self) -> List<Text> {
  @works.filter(it => @last_death(it) <= 1956).map(it => "no {it.number}")
}

// ## The catalog

fn ModelMaker.details(self) -> MakerDetails {
  MakerDetails { name: "maker {@name}", about: cell("about ", @about) }
}

fn Model.saved(self) -> State {
  var db = State {}
  for i, maker in @makers {
    var dating = Dating().with_proposal(Proposal(maker.approved, "cas")).with_approval()
    if maker.waiting is some(years) { dating = dating.with_proposal(Proposal(years, "cas")) }
    db.makers.insert("-{i}", Maker { details: maker.details(), dating })
  }

  for i, work in @works {
    maker_ids: List<Text> = work.makers.map(it => "-{it}")
    db.works.insert("-{i}", Work {
      details: WorkDetails { number: "no {work.number}", title: "{work.title}", maker_ids },
    })
  }

  db
}

fn described(maker: Maker) -> Text {
  "{maker.details.name} ({maker.details.about}) {maker.dating.approved.label()}, {maker.dating.proposal?.death.label() else "none"} waiting".lower_ascii()
}

fn contents(db: State) -> List<Text> {
  works = db.works.all().values().map(work => {
    makers = work.details.maker_ids.map(id => db.makers.get(id).map(described) else "nobody")
    "{work.details.number.lower_ascii()} {work.details.title} by {makers.join("; ")}"
  })

  (works + db.makers.all().values().map(described)).sorted()
}

const opening = Model {
  makers: [
    ModelMaker { name: 0, about: none, approved: Span { earliest: 1950, latest: 1950 } },
    ModelMaker {
      name: 1,
      about: 0,
      approved: Span { earliest: 1950, latest: 1957 },
      waiting: Span { latest: 1956 },
    },
    ModelMaker {
      name: 1,
      about: 1,
      approved: Span { earliest: 1950, latest: 1950 },
      waiting: Span { earliest: 1950, latest: 1957 },
    },
  ],
  works: [ModelWork { number: 0, title: 0, makers: [0] }],
}

fn compare(files: [Lines]) {
  var model = copy opening, db = opening.saved()
  var tx = saved_state.fake_tx("ann", Moment.epoch(), Role.admin.rank())
  for lines in files {
    sheet = read_sheet(written(lines))
    (plan, expected) = (plan_import(db, sheet, 2027), model.with_file(lines))
    expect plan.problems.is_empty() == (expected is not none)
    next = expected else continue

    summary = summarize(db, plan, 2027)
    named = model.works.count(work => lines.any(it => it.number == work.number))
    changed = model.works.count(work => not next.works.has(work))
    expect (summary.new_works, summary.changed_works, summary.unchanged_works)
      == (next.works.size - model.works.size, changed, named - changed)
    expect summary.new_makers == next.makers.size - model.makers.size
    expect summary.proposals
      == next.makers.count(it => it.waiting is not none and not model.makers.has(it))
    expect summary.entering.map(it => it.number.lower_ascii())
      == next.gallery().filter(it => not model.gallery().has(it))
    expect summary.leaving.map(it => it.number.lower_ascii()).sorted()
      == model.gallery().filter(it => not next.gallery().has(it)).sorted()

    before = copy db
    _ = import_save.save(edit db, edit tx, plan.changes)
    saved_state.run_rules(before, db, edit tx)
    expect tx.broken_rule is none and contents(db) == contents(next.saved())
    expect capacity.used(db) - capacity.used(before) == plan.changes.growth()
    expect db.history.size() - before.history.size()
      == summary.new_works + changed + summary.new_makers + summary.proposals

    (again, entries) = (plan_import(db, sheet, 2027), db.history.size())
    expect again.problems.is_empty() and summarize(db, again, 2027).changes.is_empty()
    _ = import_save.save(edit db, edit tx, again.changes)
    expect db.history.size() == entries and contents(db) == contents(next.saved())
    model = next
  }
}

test "imports agree with a plain model, do as previewed, and change nothing when repeated" (
  files: Files,
) {
  set_time_limit(2m)
  compare(files)
}

// Generated files seldom give one maker two ranges in a row.
test "so does each range that follows another" {
  line = Line {
    number: 1,
    title: 0,
    name: each(0, 2),
    about: none,
    years: each(Years.all),
    lacks_source: false,
    is_shouted: false,
  }

  compare([[line], [Line { ..line, years: each(Years.all) }]])
}
