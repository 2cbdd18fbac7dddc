// The cases of the ticket that asked for imports, and others like them.
import server/scenarios { TestClient, anonymous }
import ../share/import_format { sample }
import ./account { signed_in }
import ./main { play }
import ./makers { MakerDetails, seen_maker }
import ./people { invited }
import ./ranges { propose_range }
import ./history { Change }
import ./import_preview { WorkNote }
import ./small_museum { add_approved }
import ./works { WorkDetails }

with scenarios

// Anna (1900–1910), Ben (1990) and Cor (1950) are approved. H-1 "Harbor" is by Anna and Ben, and
// M-1 "Meadow" is by Anna. Cas and Dirk are catalogers, and Olga is the officer.
pub data Catalog {
  cas: TestClient,
  dirk: TestClient,
  olga: TestClient,
  anna: Text,
  ben: Text,
  cor: Text,
  harbor: Text,
}

pub fn open_catalog() -> Catalog {
  (cas, olga) = (invited("cas", :cataloger), invited("olga", :officer))
  anna = add_approved(cas, olga, "Anna", 1900, 1910)
  ben = add_approved(cas, olga, "Ben", 1990, 1990)
  cor = add_approved(cas, olga, "Cor", 1950, 1950)
  harbor = cas.send(Server.works.add(WorkDetails {
    number: "H-1",
    title: "Harbor",
    kind: :print,
    description: "Boats",
    maker_ids: [anna, ben],
  }))

  _ = cas.send(Server.works.add(WorkDetails { number: "M-1", title: "Meadow", maker_ids: [anna] }))
  Catalog { cas, dirk: invited("dirk", :cataloger), olga, anna, ben, cor, harbor }
}

pub const three_works = """
  \u{feff}Number;Title;Maker;Earliest death;Latest death;Source;Room
  N-1;Mill;anna;;;;2
  N-2;"Ice; skaters";Daniël Vos;1940;1950;RKD;2
  N-3;Tulips;Cor;;;;3
  n-2;;Cor;;;;3
  """

pub const harbor_at_dusk = "Number,Title,Maker\nh-1,Harbor at dusk,Cor"

pub fn barn(earliest: Int, latest: Int) -> Text {
  "Number,Title,Maker,Earliest death,Latest death,Source\nN-4,Barn,Anna,{earliest},{latest},A letter"
}

pub const four_errors = """
  Number,Title,Kind,Maker,Earliest death,Latest death,Source
  N-1,Mill,applied art,Anna,,,
  N-2,Ice,,Eva,,195,RKD
  N-3,Tulips,Fresco,Cor,,,
  N-4,Barn,,Fien,1930,1935,
  N-1,Windmill,,Cor,,,
  """

pub fn previewed(cataloger: TestClient, file: Str) -> Summary {
  :ready(summary) =
    cataloger.send(Server.imports.preview(file.bytes)).verdict else panic("it has errors")
  summary
}

pub fn errors_in(cataloger: TestClient, file: Str) -> List<Problem> {
  :blocked(_, first) = cataloger.send(Server.imports.preview(file.bytes)).verdict else return []
  first
}

// New, changed and unchanged works, new makers and proposals.
fn counts(it: Summary) -> List<Int> {
  [it.new_works, it.changed_works, it.unchanged_works, it.new_makers, it.proposals]
}

fn listed(summary: Summary) -> List<Text> {
  summary.changes.map(it => "{it.subject}: {it.what}: {it.was} → {it.now}")
}

fn noted(notes: [WorkNote]) -> List<Text> { notes.map(it => "{it.number} {it.title}: {it.note}") }

fn Catalog.history(self) -> List<Change> { @olga.send(Server.history.recent(none)).changes }

// ## The preview

test "a preview lists what's new and what would enter the gallery, and saves nothing" {
  play(() => {
    catalog = open_catalog()
    history = catalog.history()
    expect catalog.cas.send(Server.imports.preview(three_works.bytes)).ignored == ["Room"]
    summary = previewed(catalog.cas, three_works)
    expect counts(summary) == [3, 0, 0, 1, 1]
    expect listed(summary) == [
      "Mill: New work:  → Other\nBy Anna",
      "Ice; skaters: New work:  → Other\nBy Daniël Vos, Cor",
      "Tulips: New work:  → Other\nBy Cor",
      "Daniël Vos: New maker:  → Daniël Vos",
      "Daniël Vos: Proposed death years: Unknown → 1940–1950\nSource: RKD",
    ]
    expect noted(summary.entering) == ["N-1 Mill: 1971–1981", "N-3 Tulips: 2021"]
    expect summary.leaving.is_empty() and summary.staying.is_empty()
    expect catalog.history() == history
  })
}

test "a preview gives old and new values, and names the makers who stay" {
  play(() => {
    catalog = open_catalog()
    summary = previewed(catalog.cas, harbor_at_dusk)
    expect counts(summary) == [0, 1, 0, 0, 0]
    expect listed(summary)
      == ["Harbor: Title: Harbor → Harbor at dusk", "Harbor: Makers added:  → Cor"]
    expect noted(summary.staying) == ["H-1 Harbor: Anna, Ben"]

    propose_range(catalog.dirk, catalog.cor, 1949, 1949)
    rest = previewed(
      catalog.cas,
      "Number,Title,Maker,Kind,Date,Description,Latest death,Source\nH-1,,Cor,Book,1905,Ships,1948,RKD",
    )
    expect listed(rest) == [
      "Harbor: Kind: Print → Book",
      "Harbor: Date:  → 1905",
      "Harbor: Description: Boats → Ships",
      "Harbor: Makers added:  → Cor",
      "Cor: Proposed death years: 1950 (approved)\n1949 (waiting, and will be replaced) → 1948 or earlier\nSource: RKD",
    ]

    unchanged = previewed(catalog.cas, "Number,Title,Maker\nH-1,Harbor,Anna")
    expect counts(unchanged) == [0, 0, 1, 0, 0] and noted(unchanged.staying) == ["H-1 Harbor: Ben"]
  })
}

test "a preview lists the works that would leave the gallery, even outside the file" {
  play(() => {
    cas = open_catalog().cas
    later = previewed(cas, barn(1960, 1965))
    expect noted(later.leaving) == ["M-1 Meadow: 1971–2036"] and later.entering.is_empty()
    expect noted(previewed(cas, "Number,Title,Maker\nM-1,,Ben").leaving) == ["M-1 Meadow: 2061"]
  })
}

test "each error has its row and column, and the first 100 are given" {
  play(() => {
    cas = open_catalog().cas
    expect errors_in(cas, four_errors).map(it => "{it.row} {it.column}")
      == ["3 Latest death", "4 Kind", "5 Source", "6 Title"]

    // The missing titles are found last, but come first.
    file = "Number,Title,Maker\n" + List.filled_by(100, i => "N-{i},,Cor\n").join("") + ",Mill,Cor"
    expect cas.send(Server.imports.preview(file.bytes)).verdict is :blocked(101, first)
      and first.map(it => it.row) == List.filled_by(100, i => i + 2)
  })
}

test "only a cataloger or an admin may preview" {
  play(() => {
    call = Server.imports.preview(sample.bytes)
    for other in [invited("olga", :officer), invited("rita", :reader)] {
      expect other.send(call) fails e and e.kind is :forbidden
    }

    expect anonymous().send(call) fails e and e.kind is :signed_out
    expect counts(previewed(signed_in("admin"), sample)) == [2, 0, 0, 2, 2]
  })
}
