// Line breaks in what a form shows on one line: a title, a number, a date, and a maker's name and
// description.
import test_tabs { BrowserTab, css }
import extra/data_table { Query }
import server/scenarios { TestClient, wait }
import ../share/import_format { Column }
import ./collection
import ./import_file { read_sheet }
import ./imports { errors_in, import_all, open_catalog, previewed }
import ./main { play }
import ./makers { MakerDetails, seen_maker }
import ./people { invited }
import ./works { WorkDetails, edit_of }

with scenarios, test_tabs

fn add_to(tab: BrowserTab, label: Str, more: Str) { tab.type(label, tab.value(label) + more) }

fn saved_work(cas: TestClient, id: Str) -> WorkDetails {
  cas.send(Server.works.page(id)).work.details
}

test "an import reads a line break as a space, except in a description" {
  play(() => {
    cas = open_catalog().cas
    file = "Number,Title,Date,Description,Maker\n"
      + "N-1,\"Mill \n\nat dusk\",\"c.\n1905\",\"One\nTwo\",\"Els\nde Wit\"\n"
      + "N-1,Mill at dusk,,,Anna"
    expect previewed(cas, file).changes.map(it => "{it.subject}: {it.now}")
      == ["Mill at dusk: Other\nBy Els de Wit, Anna\nc. 1905\nOne\nTwo", "Els de Wit: Els de Wit"]

    import_all(cas, file)
    row = copy cas.send(Server.collection.list(Query { search: "N-1" })).rows[0]
    saved = saved_work(cas, row.id)
    expect (saved.title, saved.dated, saved.description) == ("Mill at dusk", "c. 1905", "One\nTwo")
    expect row.makers == "Els de Wit, Anna" and previewed(cas, file).changes.is_empty()

    tab = cas.open_tab("/works/{row.id}")
    tab.click("Edit")
    add_to(tab, "Title", " II")
    tab.click("Save")
    expect saved_work(cas, row.id) == WorkDetails { ..saved, title: "Mill at dusk II" }
  })
}

test "a title that was saved with a line break is shown, and edited, with its words apart" {
  play(() => {
    catalog = open_catalog()
    details = WorkDetails { number: "N-1", title: "Mill\nat dusk", maker_ids: [catalog.anna] }
    id = catalog.cas.send(Server.works.add(details))
    tab = catalog.cas.open_tab("/works/{id}/edit")
    expect tab.value("Title") == "Mill at dusk"
    add_to(tab, "Title", " II")
    if each(false, true) { tab.reload() }
    tab.click("Save")
    expect saved_work(catalog.cas, id).title == "Mill at dusk II"
  })
}

test "showing such a title doesn't undo a colleague's change to it" {
  play(() => {
    catalog = open_catalog()
    was = WorkDetails { number: "N-1", title: "Mill\nat dusk", maker_ids: [catalog.anna] }
    id = catalog.cas.send(Server.works.add(was))
    tab = catalog.cas.open_tab("/works/{id}/edit")
    tab.type("Date", "1905")
    _ = catalog.dirk.send(Server.works.update(id, edit_of(was, WorkDetails {
      ..was,
      title: "Barn",
    })))

    wait(5s)
    if each(false, true) { tab.reload() }
    expect tab.value("Title") == "Barn" and tab.value("Date") == "1905"
    tab.click("Save")

    // The first press points out the change.
    if tab.address() != "/works/{id}" { tab.click("Save") }
    expect saved_work(catalog.cas, id) == WorkDetails { ..was, title: "Barn", dated: "1905" }
  })
}

test "if a colleague has changed the title that she's editing, she's asked whose to keep" {
  play(() => {
    catalog = open_catalog()
    was = WorkDetails { number: "N-1", title: "Mill\nat dusk", maker_ids: [catalog.anna] }
    id = catalog.cas.send(Server.works.add(was))
    tab = catalog.cas.open_tab("/works/{id}/edit")
    add_to(tab, "Title", " II")
    _ = catalog.dirk.send(Server.works.update(id, edit_of(was, WorkDetails {
      ..was,
      title: "Barn",
    })))

    wait(5s)
    tab.click("Save")
    expect tab.value("Title") == "Mill at dusk II" and saved_work(catalog.cas, id).title == "Barn"
    tab.click("Use theirs")
    expect tab.value("Title") == "Barn"
  })
}

test "a maker's dialog that's canceled starts again from what's saved" {
  play(() => {
    cas = invited("cas", :cataloger)
    id = cas.send(Server.makers.add(MakerDetails { name: "Els\nde Wit" }))
    tab = cas.open_tab("/makers/{id}")
    tab.click("Edit")
    add_to(tab, "Name", " II")
    tab.click("Cancel")
    tab.click("Edit")
    expect tab.value("Name") == "Els de Wit"
    tab.click("Save")
    expect tab.texts(css(".history p")) == ["cas added Els de Wit"]
  })
}

test "a limit applies to a cell once it's on one line" {
  play(() => {
    cas = open_catalog().cas
    for (rest, errors) in [(295, 0), (296, 1)] {
      file = "Number,Title,Maker\nN-1,\"Mill \r\n\r\n {"x".repeat(rest)}\",Anna"
      expect errors_in(cas, file).size == errors
    }
  })
}

// ## Whatever is between the words

table Gap   | written: Str  | on_one_line: Str {
  space     | " "           | " "
  wide      | " \u{a0}"     | " \u{a0}"
  unix      | "\n"          | " "
  windows   | "\r\n"        | " "
  old_mac   | "\r"          | " "
  padded    | "\u{a0} \n\t" | " "
  blank     | "\n \r\n\n"   | " "
  soft      | "\u{b}"       | " "
  separator | "\u{2028}"    | " "
}

type Gaps = List<Gap> where it.size <= 4

// Returns some words as they're written, and as they read on one line.
fn words(gaps: [Gap]) -> (Text, Text) {
  (
    "a" + gaps.map(it => "{it.written}b").join(""),
    "a" + gaps.map(it => "{it.on_one_line}b").join(""),
  )
}

test "an import keeps the words of each column apart" (gaps: Gaps) {
  (written, on_one_line) = words(gaps)
  header = Column.all.map(it => it.heading).join(",")
  row = copy read_sheet("{header}\n{Column.all.map(_ => "\"{written}\"").join(",")}").rows[0]
  for column in [Column.number, :title, :dated, :maker, :about] {
    expect row.cell(column) == on_one_line
  }

  for column in [Column.description, :source] {
    expect row.cell(column) == written.replace("\r\n", "\n")
  }
}

test "each one-line field shows a saved value's words apart, and an edit keeps them so" (
  gaps: Gaps,
) {
  set_time_limit(5m)
  play(() => {
    (cas, (written, shown)) = (invited("cas", :cataloger), words(gaps))
    maker = cas.send(Server.makers.add(MakerDetails { name: written, about: written }))
    was = WorkDetails {
      number: written,
      title: written,
      dated: written,
      description: "One\nTwo",
      maker_ids: [maker],
    }

    (id, edited) = (cas.send(Server.works.add(was)), shown + " II")
    tab = cas.open_tab("/works/{id}/edit")
    for label in ["Title", "Object number", "Date"] { add_to(tab, label, " II") }
    tab.click("Save")
    expect saved_work(cas, id)
      == WorkDetails { ..was, number: edited, title: edited, dated: edited }

    tab.visit("/makers/{maker}")
    tab.click("Edit")
    for label in ["Name", "Description"] { add_to(tab, label, " II") }
    tab.click("Save")
    expect seen_maker(cas, maker).value.details == MakerDetails { name: edited, about: edited }
  })
}
