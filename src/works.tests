import tasks
import test_tabs { BrowserTab, css }
import server/scenarios { TestClient, anonymous }
import ../share/years { span }
import ./gallery { free_titles }
import ./main { play }
import ./makers { add_maker, seen_maker }
import ./museum { open_museum }
import ./people { invited }
import ./ranges { propose_range }
import ./review
import ./small_museum { open_small_museum }

with scenarios

pub fn poster(title: Str, maker_ids: List<Text>) -> WorkDetails {
  WorkDetails { number: "NO-{title}", title, kind: :poster, maker_ids }
}

pub fn add_work(cataloger: TestClient, title: Str, maker_ids: List<Text>) -> Text {
  cataloger.send(Server.works.add(poster(title, maker_ids)))
}

pub fn edit_of(was: WorkDetails, now: WorkDetails, reason: Reason? = none) -> Edit<WorkEdit> {
  Edit.of(WorkEdit { details: was }, WorkEdit { details: now, reason })
}

// Saves the work's form with these makers.
pub fn choose_makers(
  cataloger: TestClient,
  id: Str,
  maker_ids: List<Text>,
  reason: Reason? = "The label is wrong.",
) {
  was = cataloger.send(Server.works.page(id)).work.details
  _ = cataloger.send(
    Server.works.update(id, edit_of(was, WorkDetails { ..was, maker_ids }, reason))
  )
}

test "a work is free only once every maker's range has been approved" {
  play(() => {
    (cas, olga) = (invited("cas", :cataloger), invited("olga", :officer))
    (painter, engraver) = (add_maker(cas, "Painter"), add_maker(cas, "Engraver"))
    id = add_work(cas, "Harbor", [painter, engraver])
    propose_range(cas, painter, 1900, 1920)
    propose_range(cas, engraver, 1910, 1915)
    olga.send(Server.review.approve(seen_maker(olga, painter)))
    before = cas.send(Server.works.page(id))
    expect before.release == span(1971, none) and before.status is :uncertain

    olga.send(Server.review.approve(seen_maker(olga, engraver)))
    after = cas.send(Server.works.page(id))
    expect after.release == span(1981, 1991) and after.status is :free
  })
}

test "a work needs makers who exist, each once, and a number of its own" {
  play(() => {
    cas = invited("cas", :cataloger)
    vos = add_maker(cas, "Lena Vos")
    (id, _) = (add_work(cas, "Dunes", [vos]), add_work(cas, "Harbor", [vos]))
    (details, message) = each(
      (poster("Dunes", []), "Choose at least one maker."),
      (poster("Dunes", [vos, vos]), "Choose each maker only once."),
      (poster("Dunes", [vos, "gone"]), "One of those makers is no longer in the catalog."),
      (poster("HARBOR ", [vos]), "“Harbor” already has that number."),
    )
    expect cas.send(Server.works.update(id, edit_of(poster("Dunes", [vos]), details))) fails e
      and e.message == message
    cas.send(Server.works.remove(Seen.of(cas.send(Server.works.page(id)).work)))
    expect cas.send(Server.works.add(details)) fails e and e.message == message
  })
}

test "a pasted number is taken, even if it differs in a way that can't be seen" {
  play(() => {
    cas = invited("cas", :cataloger)
    vos = add_maker(cas, "Lena Vos")
    _ = add_work(cas, "Café 1", [vos])
    pasted = each("Café 1\u{200b}", "Café\u{a0}1", "Cafe\u{301} 1")
    expect add_work(cas, pasted, [vos]) fails e and e.message == "“Café 1” already has that number."
  })
}

test "of two catalogers who enter one number at once, just one succeeds" {
  play(() => {
    catalogers = ["cas", "dirk"].map(name => invited(name, :cataloger))
    adding = Server.works.add(poster("Dunes", [add_maker(catalogers[0], "Lena Vos")]))
    racers = catalogers.map(it => it.new_call(adding))
    replies = simulate(only: [], () => tasks.map_index(2, i => racers[i].send()))
    expect replies.map(reply => reply.status()).sorted() == [200, 400]
  })
}

test "a maker isn't removed while someone else gives them a work" {
  play(() => {
    (cas, dirk) = (invited("cas", :cataloger), invited("dirk", :cataloger))
    vos = add_maker(cas, "Lena Vos")
    racers = [
      cas.new_call(Server.works.add(poster("Dunes", [vos]))),
      dirk.new_call(Server.makers.remove(seen_maker(dirk, vos))),
    ]
    replies = simulate(only: [], () => tasks.map_index(2, i => racers[i].send()))
    expect replies.map(reply => reply.status()).sorted() == [200, 400]
  })
}

test "the history tells a work's maker from a namesake" {
  play(() => {
    museum = open_museum()
    (cas, id) = (museum.cas, museum.works["Dunes"])
    aunt = add_maker(cas, "Lena Vos")
    museum.settle(aunt, 1901, 1901)
    choose_makers(cas, id, [aunt])
    asked = cas.send(Server.works.page(id))
    expect asked.status is :uncertain
    expect asked.history[0].event == :asked_to_take_off("Lena Vos († 1940–1960)")
    expect asked.history[1].note
      == "It was by Lena Vos († 1940–1960), and is now by Lena Vos († 1940–1960), Lena Vos († 1901)."
  })
}

test "nothing is saved if a maker is taken off with no reason, or none would be left" {
  play(() => {
    museum = open_small_museum()
    was = poster("Harbor", [museum.anna, museum.ben])
    (maker_ids, reason, message): (List<Text>, Reason?, Text) = if each(true, false) {
      ([museum.anna], none, "Say why a maker should come off.")
    } else {
      ([], "It's a copy.", "Choose at least one maker.")
    }

    change = edit_of(was, WorkDetails { ..was, title: "Harbor at dusk", maker_ids }, reason)
    expect museum.cas.send(Server.works.update(museum.harbor, change)) fails e
      and e.message == message
    page = museum.cas.send(Server.works.page(museum.harbor))
    expect page.work.details == was and page.history.size == 1
  })
}

test "a maker who is waiting to come off keeps their place, and the rest are as typed" {
  expect joined(["a", "b"], ["b"]) == ["a", "b"]
  expect joined(["a", "b"], ["c"]) == ["a", "b", "c"]
  expect joined(["a", "b", "c"], ["c", "d", "a"]) == ["c", "b", "d", "a"]
}

// ## Through the page

test "a work's page shows its release years, and each maker's part in them" with test_tabs {
  play(() => {
    museum = open_museum()
    tab = museum.olga.open_tab("/works/{museum.works["Almanac"]}")
    expect tab.texts(css(".figures dd")) == ["2028", "2031"]
    expect tab.texts(css(".reckoning a")) == ["Lena Vos", "Bram Smit"]
    expect tab.texts(css(".reckoning .years")) == ["1940–1960", "2011–2031", "1957", "2028"]

    // The scale runs from 1925 to 2045.
    for (bar, start) in [
      ("li:first-child .bar:not([data-status])", "12.5"),
      ("li:first-child .bar[data-status=uncertain]", "71.6"),
      ("li:last-child .bar[data-status=protected]", "85.8"),
    ] {
      expect (tab.attribute(css(bar), "style") else "").starts_with("left: {start}%")
    }

    for (title, verdict) in [
      ("Almanac", "It will be called free from 1 January 2031."),
      ("Tulips", "Free since 1 January 2027."),
      ("Dunes", "It may be free already, but can't be called so until 1 January 2031."),
      ("Skaters", "It can't be called free while a maker's latest year of death is unknown."),
    ] {
      tab.visit("/works/{museum.works[title]}")
      expect tab.texts(css(".verdict")) == [verdict]
    }
  })
}

test "a cataloger can remove a work, and an officer can't" with test_tabs {
  play(() => {
    (cas, olga) = (invited("cas", :cataloger), invited("olga", :officer))
    id = add_work(cas, "Dunes", [add_maker(cas, "Lena Vos")])
    seen = Seen.of(olga.send(Server.works.page(id)).work)
    expect not olga.open_tab("/works/{id}").is_visible("Remove")
    expect olga.send(Server.works.remove(seen)) fails e and e.kind is :forbidden

    tab = cas.open_tab("/works/{id}")
    tab.click("Remove")
    tab.click("Remove work")
    expect tab.is_visible("No works have been entered yet.")
  })
}

test "a cataloger enters a work with a known maker and a new one, and is told what will follow"
    with test_tabs {
  play(() => {
    tab = open_museum().cas.open_tab("/works")
    tab.click("Add a work")
    tab.type("Title", "Lighthouse")
    tab.type("Object number", "sk-1")
    tab.type("Kind", "Print")
    tab.type(css("#makers"), "mond")
    tab.click(css("[role=option]", text: "Piet Mondriaan († 1944)"))
    expect tab.has_text(css(".outcome"), "Release year: 2015. Visitors will see this work as free")

    tab.click("Add a new maker")
    tab.type("Name", "Els de Wit")
    tab.click("Add")
    expect tab.texts(css(".outcome"))
      == ["Release year: 2015 or later. Visitors won't see this work yet."]

    tab.click("Save")
    expect tab.is_visible("“Red Mill” already has that number.")
    tab.type("Object number", "SK-9")
    tab.click("Save")
    expect tab.is_visible("Print · SK-9")
    expect tab.texts(css(".reckoning a")) == ["Piet Mondriaan", "Els de Wit"]
  })
}

test "the form says that taking a maker off has to wait, and saves the rest at once"
    with test_tabs {
  play(() => {
    museum = open_small_museum()
    editor = "/works/{museum.harbor}/edit"
    expect museum.olga.open_tab(editor).is_visible("Only a cataloger can do that.")

    tab = museum.cas.open_tab(editor)
    expect tab.count(css(".asking")) == 0
    tab.type("Title", "Harbor at dusk")
    tab.press_in(css("#makers"), "backspace")
    expect tab.has_text(css(".asking"), "Saving asks the rights officer to take Ben off this work.")
    expect tab.texts(css(".outcome")) == ["Release year: 2061. Visitors won't see this work yet."]
    tab.click("Save")
    expect tab.is_visible("Say why a maker should come off.")

    tab.type("Why should they come off?", "He only framed it.")
    tab.reload()
    tab.click("Save")
    expect tab.texts(css(".reckoning a")) == ["Anna", "Ben"]
    expect tab.texts(css(".history p")) == [
      "cas asked to take Ben († 1990) off Harbor at dusk",
      "cas edited Harbor at dusk",
      "cas added Harbor",
    ]
    expect tab.texts(css(".history blockquote"))[0] == "He only framed it."

    // The form starts again from the saved makers, so saving it again wouldn't ask a second time.
    tab.click("Edit")
    expect tab.count(css(".asking")) == 0 and tab.count(css(".waiting")) == 1
  })
}

fn put_ben_back(tab: BrowserTab) {
  tab.type(css("#makers"), "ben")
  tab.click(css("[role=option]", text: "Ben († 1990)"))
}

test "a reason that's too long stops a save only while a maker is left out" with test_tabs {
  play(() => {
    museum = open_small_museum()
    tab = museum.cas.open_tab("/works/{museum.harbor}/edit")
    tab.press_in(css("#makers"), "backspace")
    tab.paste("Why should they come off?", "x".repeat(2_001))
    tab.click("Save")
    expect tab.is_visible("Explain this, in up to 2,000 characters.")

    put_ben_back(tab)
    tab.type("Title", "Harbor at dusk")
    if each(false, true) { tab.reload() }
    tab.click("Save")
    page = museum.cas.send(Server.works.page(museum.harbor))
    expect page.work.details.title == "Harbor at dusk" and page.request is none
    expect page.history.map(it => it.event) == [:edited, :added] and page.history[0].note == ""
  })
}

type Typed = nothing | spaces | sentence | too_long

table typed_reason(typed: Typed) -> Text {
  :nothing  => ""
  :spaces   => " \n"
  :sentence => "He only framed it."
  :too_long => "x".repeat(2_001)
}

type FormStep = take_ben_out_or_back | type_reason(Typed) | reload
type FormSteps = List<FormStep> where it.size <= 5

test "whatever was typed as a reason counts just while the form leaves a maker out" (
  first: Typed,
  steps: FormSteps,
) with test_tabs {
  set_time_limit(5m)
  play(() => {
    museum = open_small_museum()
    tab = museum.cas.open_tab("/works/{museum.harbor}/edit")
    tab.type("Title", "Harbor at dusk")
    var is_ben_out = false, reason = Typed.nothing
    for step in [FormStep.take_ben_out_or_back, :type_reason(first)] + steps {
      match step {
        :take_ben_out_or_back => {
          if is_ben_out { put_ben_back(tab) } else { tab.press_in(css("#makers"), "backspace") }
          is_ben_out = not is_ben_out
        }
        :type_reason(typed) => if is_ben_out {
          tab.type("Why should they come off?", "")
          tab.paste("Why should they come off?", typed_reason(typed))
          reason = typed
        }
        :reload => tab.reload()
      }
    }

    tab.click("Save")
    page = museum.cas.send(Server.works.page(museum.harbor))
    notes: List<Text> = match (is_ben_out, reason) {
      (false, _) => [""]
      (true, :sentence) => [typed_reason(reason), ""]
      (true, _) => []
    }

    expect page.history[..page.history.size - 1].map(it => it.note) == notes
    expect (page.request is not none) == (notes.size == 2)
    expect (page.work.details.title == "Harbor") == notes.is_empty()
  })
}

test "a cataloger alone can't free a work by taking a maker off it" with test_tabs {
  play(() => {
    museum = open_small_museum()
    tab = museum.cas.open_tab("/works/{museum.harbor}/edit")
    tab.press_in(css("#makers"), "backspace")
    tab.type("Why should they come off?", "He only framed it.")
    tab.click("Save")
    expect museum.release(museum.harbor) == span(2061, 2061) and free_titles() == "Meadow"
    expect anonymous().send(Server.gallery.one(museum.harbor)) fails e and e.kind is :not_found
  })
}

test "a work's form keeps its makers through a reload, until it's saved or canceled"
    with test_tabs {
  play(() => {
    museum = open_museum()
    address: Text = if each(true, false) {
      "/works/new"
    } else {
      "/works/{museum.works["Tulips"]}/edit"
    }

    tab = museum.cas.open_tab(address)
    tab.type("Title", "Lighthouse")
    tab.type("Object number", "SK-9")
    tab.type(css("#makers"), "smit")
    tab.click(css("[role=option]", text: "Bram Smit († 1957)"))
    tab.reload()
    expect tab.value("Title") == "Lighthouse" and tab.screen().contains("Bram Smit")

    tab.click(each("Save", "Cancel"))
    tab.visit(address)
    tab.reload()
    saved = museum.cas.send(Server.works.page(museum.works["Tulips"])).work.details.title
    expect tab.value("Title") == if address == "/works/new" { "" } else { saved }
  })
}

test "a form that was kept doesn't drop a maker whom a colleague has added since" with test_tabs {
  play(() => {
    museum = open_museum()
    (id, dirk) = (museum.works["Harbor"], invited("dirk", :cataloger))
    tab = museum.cas.open_tab("/works/{id}/edit")
    tab.press_in(css("#makers"), "backspace")
    tab.click("Calendar")

    seen = dirk.send(Server.works.page(id)).work.details
    maker_ids = seen.maker_ids + [add_maker(dirk, "Els de Wit")]
    _ = dirk.send(Server.works.update(id, edit_of(seen, WorkDetails { ..seen, maker_ids })))
    tab.visit("/works/{id}/edit")
    tab.click("Save")
    expect tab.is_visible("Use theirs")
    expect dirk.send(Server.works.page(id)).work.details.maker_ids == maker_ids
  })
}

test "an edit from a screen that's out of date doesn't drop a maker whom a colleague added" {
  play(() => {
    (cas, dirk) = (invited("cas", :cataloger), invited("dirk", :cataloger))
    (vos, smit) = (add_maker(cas, "Lena Vos"), add_maker(cas, "Bram Smit"))
    (id, seen) = (add_work(cas, "Dunes", [vos]), poster("Dunes", [vos]))
    _ = dirk.send(Server.works.update(id, edit_of(seen, poster("Dunes", [vos, smit]))))
    expect cas.send(Server.works.update(id, edit_of(seen, poster("The Dunes", [vos])))) fails e
      and e.code == "changed_elsewhere"
    expect cas.send(Server.works.remove(Seen.of(Listing { id, details: seen }))) fails e
      and e.code == "changed_elsewhere"
  })
}

test "when two catalogers both change a work's makers, the second is asked whose to keep"
    with test_tabs {
  play(() => {
    museum = open_museum()
    (id, dirk) = (museum.works["Harbor"], invited("dirk", :cataloger))
    tab = museum.cas.open_tab("/works/{id}/edit")
    tab.press_in(css("#makers"), "backspace")

    seen = dirk.send(Server.works.page(id)).work.details
    maker_ids = seen.maker_ids + [add_maker(dirk, "Els de Wit")]
    _ = dirk.send(Server.works.update(id, edit_of(seen, WorkDetails { ..seen, maker_ids })))
    tab.click("Save")
    expect tab.screen().contains("while you were editing")
      and not tab.screen().contains("Maker ids")
    tab.click("Use theirs")
    tab.click("Save")
    expect tab.texts(css(".reckoning a")) == ["Piet Mondriaan", "Lena Vos", "Els de Wit"]
  })
}
