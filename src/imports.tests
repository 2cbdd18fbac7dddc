// The cases of the ticket that asked for imports, and others like them.
import tasks
import test_tabs { BrowserTab, css }
import extra/data_table { Query }
import server/scenarios { TestClient, anonymous, becomes_true, kill, start }
import ../share/import_format { sample }
import ../share/years { span }
import ./account { signed_in }
import ./main { play }
import ./makers { MakerDetails, add_maker, seen_maker }
import ./people { invited }
import ./ranges { propose_range }
import ./collection
import ./gallery { free_titles }
import ./requests { seen_request }
import ./review
import ./roster
import ./history { Change }
import ./import_preview { WorkNote }
import ./small_museum { add_approved }
import ./works { WorkDetails, add_work, choose_makers, edit_of }

with scenarios

// Anna (1900–1910), Ben (1990) and Cor (1950) are approved. H-1 "Harbor" is by Anna and Ben, and
// M-1 "Meadow" is by Anna. Cas and Dirk are catalogers, and Olga is the officer.
pub data Catalog {
  cas: TestClient,
  dirk: TestClient,
  olga: TestClient,
  anna: Text,
  ben: Text,
  cor: Text,
  harbor: Text,
}

pub fn open_catalog() -> Catalog {
  (cas, olga) = (invited("cas", :cataloger), invited("olga", :officer))
  anna = add_approved(cas, olga, "Anna", 1900, 1910)
  ben = add_approved(cas, olga, "Ben", 1990, 1990)
  cor = add_approved(cas, olga, "Cor", 1950, 1950)
  harbor = cas.send(Server.works.add(WorkDetails {
    number: "H-1",
    title: "Harbor",
    kind: :print,
    description: "Boats",
    maker_ids: [anna, ben],
  }))

  _ = cas.send(Server.works.add(WorkDetails { number: "M-1", title: "Meadow", maker_ids: [anna] }))
  Catalog { cas, dirk: invited("dirk", :cataloger), olga, anna, ben, cor, harbor }
}

pub const three_works = """
  \u{feff}Number;Title;Maker;Earliest death;Latest death;Source;Room
  N-1;Mill;anna;;;;2
  N-2;"Ice; skaters";Daniël Vos;1940;1950;RKD;2
  N-3;Tulips;Cor;;;;3
  n-2;;Cor;;;;3
  """

pub const harbor_at_dusk = "Number,Title,Maker\nh-1,Harbor at dusk,Cor"

pub fn barn(earliest: Int, latest: Int) -> Text {
  "Number,Title,Maker,Earliest death,Latest death,Source\nN-4,Barn,Anna,{earliest},{latest},A letter"
}

pub const four_errors = """
  Number,Title,Kind,Maker,Earliest death,Latest death,Source
  N-1,Mill,applied art,Anna,,,
  N-2,Ice,,Eva,,195,RKD
  N-3,Tulips,Fresco,Cor,,,
  N-4,Barn,,Fien,1930,1935,
  N-1,Windmill,,Cor,,,
  """

pub fn previewed(cataloger: TestClient, file: Str) -> Summary {
  :ready(summary, _) =
    cataloger.send(Server.imports.preview(file.bytes)).verdict else panic("it has errors")
  summary
}

pub fn errors_in(cataloger: TestClient, file: Str) -> List<Problem> {
  :blocked(_, first) = cataloger.send(Server.imports.preview(file.bytes)).verdict else return []
  first
}

pub fn fingerprint_of(cataloger: TestClient, file: Str) -> Text {
  :ready(_, fingerprint) =
    cataloger.send(Server.imports.preview(file.bytes)).verdict else panic("it has errors")
  fingerprint
}

pub fn import_all(cataloger: TestClient, file: Str) {
  cataloger.send(Server.imports.confirm(file.bytes, fingerprint_of(cataloger, file)))
}

// New, changed and unchanged works, new makers and proposals.
fn counts(it: Summary) -> List<Int> {
  [it.new_works, it.changed_works, it.unchanged_works, it.new_makers, it.proposals]
}

fn listed(summary: Summary) -> List<Text> {
  summary.changes.map(it => "{it.subject}: {it.what}: {it.was} → {it.now}")
}

fn noted(notes: [WorkNote]) -> List<Text> { notes.map(it => "{it.number} {it.title}: {it.note}") }

fn Catalog.history(self) -> List<Change> { @olga.send(Server.history.recent(none)).changes }

fn Catalog.works(self) -> List<Text> {
  @olga.send(Server.collection.list(Query {})).rows
    .map(it => "{it.number} {it.title}, {it.kind.title}, by {it.makers}: {it.release.label()}")
}

fn Catalog.edit_harbor(self, change: fn(WorkDetails) -> WorkDetails) {
  was = @dirk.send(Server.works.page(@harbor)).work.details
  _ = @dirk.send(Server.works.update(@harbor, edit_of(was, change(was))))
}

// ## The preview

test "a preview lists what's new and what would enter the gallery, and saves nothing" {
  play(() => {
    catalog = open_catalog()
    history = catalog.history()
    expect catalog.cas.send(Server.imports.preview(three_works.bytes)).ignored == ["Room"]
    summary = previewed(catalog.cas, three_works)
    expect counts(summary) == [3, 0, 0, 1, 1]
    expect listed(summary) == [
      "Mill: New work:  → Other\nBy Anna",
      "Ice; skaters: New work:  → Other\nBy Daniël Vos, Cor",
      "Tulips: New work:  → Other\nBy Cor",
      "Daniël Vos: New maker:  → Daniël Vos",
      "Daniël Vos: Proposed death years: Unknown → 1940–1950\nSource: RKD",
    ]
    expect noted(summary.entering) == ["N-1 Mill: 1971–1981", "N-3 Tulips: 2021"]
    expect summary.leaving.is_empty() and summary.staying.is_empty()
    expect catalog.history() == history
  })
}

test "a preview gives old and new values, and names the makers who stay" {
  play(() => {
    catalog = open_catalog()
    summary = previewed(catalog.cas, harbor_at_dusk)
    expect counts(summary) == [0, 1, 0, 0, 0]
    expect listed(summary)
      == ["Harbor: Title: Harbor → Harbor at dusk", "Harbor: Makers added:  → Cor"]
    expect noted(summary.staying) == ["H-1 Harbor: Anna, Ben"]

    propose_range(catalog.dirk, catalog.cor, 1949, 1949)
    rest = previewed(
      catalog.cas,
      "Number,Title,Maker,Kind,Date,Description,Latest death,Source\nH-1,,Cor,Book,1905,Ships,1948,RKD",
    )
    expect listed(rest) == [
      "Harbor: Kind: Print → Book",
      "Harbor: Date:  → 1905",
      "Harbor: Description: Boats → Ships",
      "Harbor: Makers added:  → Cor",
      "Cor: Proposed death years: 1950 (approved)\n1949 (waiting, and will be replaced) → 1948 or earlier\nSource: RKD",
    ]

    unchanged = previewed(catalog.cas, "Number,Title,Maker\nH-1,Harbor,Anna")
    expect counts(unchanged) == [0, 0, 1, 0, 0] and noted(unchanged.staying) == ["H-1 Harbor: Ben"]
  })
}

test "a preview lists the works that would leave the gallery, even outside the file" {
  play(() => {
    cas = open_catalog().cas
    later = previewed(cas, barn(1960, 1965))
    expect noted(later.leaving) == ["M-1 Meadow: 1971–2036"] and later.entering.is_empty()
    expect noted(previewed(cas, "Number,Title,Maker\nM-1,,Ben").leaving) == ["M-1 Meadow: 2061"]
  })
}

test "each error has its row and column, and the first 100 are given" {
  play(() => {
    cas = open_catalog().cas
    expect errors_in(cas, four_errors).map(it => "{it.row} {it.column}")
      == ["3 Latest death", "4 Kind", "5 Source", "6 Title"]

    // The missing titles are found last, but come first.
    file = "Number,Title,Maker\n" + List.filled_by(100, i => "N-{i},,Cor\n").join("") + ",Mill,Cor"
    expect cas.send(Server.imports.preview(file.bytes)).verdict is :blocked(101, first)
      and first.map(it => it.row) == List.filled_by(100, i => i + 2)
  })
}

test "only a cataloger or an admin may preview or confirm" {
  play(() => {
    admin = signed_in("admin")
    preview = Server.imports.preview(sample.bytes)
    confirm = Server.imports.confirm(sample.bytes, fingerprint_of(admin, sample))
    for other in [invited("olga", :officer), invited("rita", :reader)] {
      expect other.send(preview) fails e and e.kind is :forbidden
      expect other.send(confirm) fails e and e.kind is :forbidden
    }

    expect anonymous().send(preview) fails e and e.kind is :signed_out
    expect anonymous().send(confirm) fails e and e.kind is :signed_out
    expect counts(previewed(admin, sample)) == [2, 0, 0, 2, 2]
    admin.send(confirm)
    waiting = admin.send(Server.review.queue(1)).rows
    expect waiting.map(it => it.maker.details.name) == ["Daniël Vos", "Els Bakker"]
    expect admin.send(Server.review.approve(calls.Seen.of(waiting[0].maker))) fails e
      and e.kind is :forbidden
  })
}

// ## Confirming

fn Catalog.import_again(self) {
  (summary, history) = (previewed(@cas, three_works), @history())
  expect counts(summary) == [0, 0, 3, 0, 0] and summary.changes.is_empty()
  import_all(@cas, three_works)
  expect @history() == history
}

test "an import is saved as if by hand, and the same file then changes nothing" {
  play(() => {
    catalog = open_catalog()
    (cas, olga) = (catalog.cas, catalog.olga)
    import_all(cas, three_works)
    expect catalog.works() == [
      "H-1 Harbor, Print, by Anna, Ben: 2061",
      "N-2 Ice; skaters, Other, by Daniël Vos, Cor: 2021 or later",
      "M-1 Meadow, Painting, by Anna: 1971–1981",
      "N-1 Mill, Other, by Anna: 1971–1981",
      "N-3 Tulips, Other, by Cor: 2021",
    ]
    expect free_titles() == "Tulips, Meadow, Mill"
    expect catalog.history()[..5].map(it => (it.author, it.event, "{it.subject}: {it.note}")) == [
      ("cas", :added, "Tulips: By Cor († 1950)."),
      ("cas", :added, "Ice; skaters: By Daniël Vos († Unknown), Cor († 1950)."),
      ("cas", :added, "Mill: By Anna († 1900–1910)."),
      ("cas", :proposed(span(1940, 1950)), "Daniël Vos: RKD"),
      ("cas", :added, "Daniël Vos: "),
    ]

    opened = calls.Seen.of(olga.send(Server.review.queue(1)).rows[0].maker)
    catalog.import_again()
    olga.send(Server.review.approve(opened))
    expect catalog.works()[1] == "N-2 Ice; skaters, Other, by Daniël Vos, Cor: 2021"
    expect free_titles().contains("Ice; skaters")
    catalog.import_again()
  })
}

test "a saved work keeps its makers and its request, which has to be opened again" {
  play(() => {
    catalog = open_catalog()
    (olga, harbor) = (catalog.olga, catalog.harbor)
    choose_makers(catalog.dirk, harbor, [catalog.anna])
    opened = seen_request(olga, harbor)
    import_all(catalog.cas, harbor_at_dusk)
    expect catalog.works()[0] == "H-1 Harbor at dusk, Print, by Anna, Ben, Cor: 2061"

    page = olga.send(Server.works.page(harbor))
    expect page.work.details.description == "Boats"
    expect page.request?.opened.leaving == [catalog.ben] and page.request?.asked.author == "dirk"
    expect (page.history[0].author, page.history[0].event) == ("cas", :edited)
    expect page.history[0].note
      == "It was by Anna († 1900–1910), Ben († 1990), and is now by Anna († 1900–1910), Ben († 1990), Cor († 1950)."
    expect olga.send(Server.review.approve_request(opened)) fails e
      and e.code == "changed_elsewhere"

    // As with the form, a new title alone doesn't stop a decision.
    reopened = seen_request(olga, harbor)
    import_all(catalog.cas, "Number,Title,Maker\nH-1,Harbor at dawn,Ben")
    olga.send(Server.review.approve_request(reopened))
    expect catalog.works()[0] == "H-1 Harbor at dawn, Print, by Anna, Cor: 2021"
  })
}

test "an imported later death hides works at once, and no import undoes it" {
  play(() => {
    catalog = open_catalog()
    cas = catalog.cas
    import_all(cas, barn(1960, 1965))
    expect catalog.works()[0] == "N-4 Barn, Other, by Anna: 1971–2036"
    expect catalog.works()[2] == "M-1 Meadow, Painting, by Anna: 1971–2036" and free_titles() == ""
    expect errors_in(cas, barn(1905, 1905)) is [only]
      and only.reason.contains("has to send it back first")

    history = catalog.history()
    import_all(cas, barn(1900, 1910))
    expect catalog.history() == history
    expect seen_maker(cas, catalog.anna).value.proposed == span(1960, 1965)
  })
}

test "a description chooses among namesakes, or makes a new one" {
  play(() => {
    catalog = open_catalog()
    cas = catalog.cas
    for about in ["painter", "printer"] {
      _ = cas.send(Server.makers.add(MakerDetails { name: "Jan Smit", about }))
    }

    header = "Number,Title,Maker,Maker description\n"
    expect errors_in(cas, header + "N-1,Mill,Jan Smit,").map(it => it.column) == ["Maker"]
    import_all(
      cas,
      header
        + "N-1,Mill,Jan Smit,Printer\nN-2,Pot,Jan Smit,potter\nN-3,Rug,Els Bakker,\nN-4,Mat,Els Bakker,weaver",
    )
    expect cas.send(Server.roster.list(Query {})).rows[3..]
        .map(it => "{it.name}, {it.about}: {it.works}")
      == [
        "Els Bakker, weaver: 2",
        "Jan Smit, painter: 0",
        "Jan Smit, printer: 1",
        "Jan Smit, potter: 1",
      ]
  })
}

test "a file with an error can't be confirmed, even with the fingerprint of the rest of it" {
  play(() => {
    catalog = open_catalog()
    (cas, history, good) = (catalog.cas, catalog.history(), "Number,Title,Maker\nN-1,Mill,Cor")
    file = each(four_errors, good + "\nN-1,Windmill,Cor")
    expect cas.send(Server.imports.confirm(file.bytes, fingerprint_of(cas, good))) fails e
      and e.kind is :invalid
    expect catalog.history() == history
  })
}

// ## Colleagues

test "a colleague's other work doesn't stop an import, and isn't undone by it" {
  play(() => {
    catalog = open_catalog()
    (cas, dirk) = (catalog.cas, catalog.dirk)
    (first, second) = (fingerprint_of(cas, three_works), fingerprint_of(cas, harbor_at_dusk))
    wim = add_maker(dirk, "Wim")
    _ = add_work(dirk, "Quay", [catalog.cor])
    catalog.edit_harbor(was => WorkDetails { ..was, kind: :book, maker_ids: was.maker_ids + [wim] })
    cas.send(Server.imports.confirm(three_works.bytes, first))
    cas.send(Server.imports.confirm(harbor_at_dusk.bytes, second))
    expect catalog.works().size == 6
    expect catalog.works()[0] == "H-1 Harbor at dusk, Book, by Anna, Ben, Wim, Cor: 2061 or later"
  })
}

type Meanwhile =
  | same_number
  | same_maker
  | namesake
  | third_title
  | same_credit
  | other_range
  | approval

test "confirming is refused if the file would now change or replace something else" {
  play(() => {
    catalog = open_catalog()
    (dirk, anna, meanwhile) = (catalog.dirk, catalog.anna, each(Meanwhile.all))
    file: Text = match meanwhile {
      :same_number | :same_maker | :namesake => three_works
      :third_title | :same_credit => harbor_at_dusk
      :other_range | :approval => barn(1960, 1965)
    }

    propose_range(dirk, anna, 1905, 1905)
    confirm = Server.imports.confirm(file.bytes, fingerprint_of(catalog.cas, file))
    match meanwhile {
      :same_number => _ = dirk.send(Server.works.add(WorkDetails {
        number: "N-3",
        title: "Tulips",
        maker_ids: [catalog.cor],
      }))
      :same_maker => _ = add_maker(dirk, "Daniël Vos")
      :namesake => _ = add_maker(dirk, "Cor")
      :third_title => catalog.edit_harbor(was => WorkDetails { ..was, title: "The port" })
      :same_credit => choose_makers(dirk, catalog.harbor, [anna, catalog.ben, catalog.cor])
      :other_range => propose_range(dirk, anna, 1906, 1906)
      :approval => catalog.olga.send(Server.review.approve(seen_maker(dirk, anna)))
    }

    (works, history) = (catalog.works(), catalog.history())
    expect catalog.cas.send(confirm) fails e and e.code == out_of_date
    expect (catalog.works(), catalog.history()) == (works, history)
  })
}

test "when two imports and a new work race, just one is saved" {
  play(() => {
    catalog = open_catalog()
    confirm = Server.imports.confirm(three_works.bytes, fingerprint_of(catalog.cas, three_works))
    tulips = WorkDetails { number: "N-3", title: "Roses", maker_ids: [catalog.ben] }
    racers = [
      catalog.cas.new_call(confirm),
      catalog.dirk.new_call(confirm),
      catalog.dirk.new_call(Server.works.add(tulips)),
    ]
    replies = simulate(only: [], () => tasks.map_index(3, i => racers[i].send()))
    expect replies.map(reply => reply.status()).sorted() == [200, 400, 400]
    expect catalog.works().size == if replies[2].status() == 200 { 3 } else { 5 }
  })
}

test "a crash leaves all of an import or none, and a repeat saves it once" {
  play(() => {
    catalog = open_catalog()
    (same_call, entries) =
      (catalog.cas.with_header("idempotency-key", "k1"), catalog.history().size)
    confirm = Server.imports.confirm(three_works.bytes, fingerprint_of(catalog.cas, three_works))
    _ = simulate(() => same_call.post_call(confirm))
    kill()
    start([])
    expect (catalog.works().size, catalog.history().size - entries) is (2, 0) | (5, 5)
    same_call.send(confirm)
    expect (catalog.works().size, catalog.history().size - entries) == (5, 5)
  })
}

// ## The screen

pub fn choose(tab: BrowserTab, file: [u8]) {
  tab.add_file("works.csv", "text/csv", file)
  tab.type(css("input[type=file]"), "works.csv")
}

test "a cataloger previews a file and confirms it, and it then has nothing to save" with test_tabs {
  play(() => {
    catalog = open_catalog()
    tab = catalog.cas.open_tab("/works")
    tab.click("Import")
    choose(tab, three_works)
    expect tab.texts(css(".stats dt"))
      == ["New works", "Changed works", "Unchanged works", "New makers", "Proposals"]
    expect tab.texts(css(".stats dd")) == ["3", "0", "0", "1", "1"]
    expect tab.is_visible("These columns are ignored: Room.")
    expect tab.texts(css(".entering strong")) == ["Mill", "Tulips"]
    expect tab.is_visible("Nothing would leave it.") and catalog.works().size == 2

    tab.click("Confirm import")
    expect tab.address() == "/works" and tab.is_visible("Ice; skaters")
    tab.click("Import")
    choose(tab, three_works)
    expect tab.texts(css(".stats dd")) == ["0", "0", "3", "0", "0"]
    expect tab.is_visible("The catalog already has all of this, so there's nothing to save.")
    expect not tab.is_visible("Confirm import")

    choose(tab, barn(1960, 1965))
    expect tab.texts(css(".leaving strong")) == ["Meadow", "Mill"]
    expect tab.is_visible("Nothing would enter it.") and tab.count(css(".ignored")) == 0
  })
}

test "a preview that's out of date is refused, and can be made again" with test_tabs {
  play(() => {
    catalog = open_catalog()
    tab = catalog.cas.open_tab("/works/import")
    choose(tab, harbor_at_dusk)
    expect tab.texts(css(".stats dd")) == ["0", "1", "0", "0", "0"]
    expect tab.texts(css(".changes .description"))
      == ["Title", "Harbor", "Harbor at dusk", "Makers added", "", "Cor"]
    expect tab.has_text(css(".staying tbody"), "Anna, Ben")

    catalog.edit_harbor(was => WorkDetails { ..was, title: "The port" })
    tab.click("Confirm import")
    expect tab.has_text(css("main .alert"), "Nothing was saved.")
      and not tab.is_visible("Confirm import")
    tab.click("Preview again")
    expect tab.texts(css(".changes .description"))[..3] == ["Title", "The port", "Harbor at dusk"]
    tab.set_network(:lost_reply(1))
    tab.click("Confirm import")
    expect becomes_true(30s, () => tab.address() == "/works")
    expect catalog.works()[0] == "H-1 Harbor at dusk, Print, by Anna, Ben, Cor: 2061"
  })
}

test "the screen shows errors and refusals, and then offers nothing to confirm" with test_tabs {
  play(() => {
    tab = open_catalog().cas.open_tab("/works/import")
    choose(tab, three_works)
    choose(tab, four_errors)
    expect tab.is_visible("4 errors") and not tab.is_visible("Confirm import")
    expect tab.count(css(".errors tbody tr")) == 4
    expect tab.texts(css(".errors tbody td"))[..3]
      == ["3", "Latest death", "Enter a year with four digits."]

    choose(tab, "Number,Title,Maker\n" + ",Mill,Cor\n".repeat(101))
    expect tab.is_visible("101 errors") and tab.count(css(".errors tbody tr")) == 100
    expect tab.has_text(css(".errors .alert"), "These are the first 100.")

    choose(tab, "Number,Title\nN-1,Mill")
    expect tab.is_visible("That file has no Maker column.") and tab.count(css(".errors")) == 0
    choose(tab, concat(["Number,Title,Maker\nN-2,Ice,Dani", [u8(0xeb)], "l"]))
    expect tab.has_text(css("main .alert"), "That file isn't UTF-8 text.")
    choose(tab, "x".repeat(5_000_001))
    expect tab.has_text(css("main .alert"), "That file is larger than 5 MB.")
  })
}

test "the changes and the gallery's works are in pages" with test_tabs {
  play(() => {
    tab = open_catalog().cas.open_tab("/works/import")
    choose(
      tab,
      "Number,Title,Maker" + List.filled_by(27, i => "\nN-{i},Study {i + 1},Cor").join(""),
    )
    for (part, pages) in [(".changes", "changes"), (".entering", "works that would enter")] {
      expect tab.count(css("{part} strong")) == 25
      tab.click(css("[aria-label='Pages of {pages}'] button", text: "2"))
      expect tab.texts(css("{part} strong")) == ["Study 26", "Study 27"]
    }
  })
}

test "the screen offers a sample, and isn't offered to an officer" with test_tabs {
  play(() => {
    tab = invited("cas", :cataloger).open_tab("/works/import")
    tab.click("Download a sample")
    expect tab.downloads() is [file] and file.body == sample.bytes

    other = invited("olga", :officer).open_tab("/works")
    expect not other.is_visible("Import")
    other.visit("/works/import")
    expect other.is_visible("Only a cataloger can do that.")
      and not other.is_visible("Choose a file")
  })
}
