import test_tabs { BrowserTab, css }
import server/scenarios { TestClient }
import ./main { play }
import ./people { invited }

with scenarios

pub fn add_maker(cataloger: TestClient, name: Str) -> Text {
  cataloger.send(Server.makers.add(MakerDetails { name }))
}

// The maker as this person's screen would show them now.
pub fn seen_maker(colleague: TestClient, id: Str) -> Seen<Profile> {
  Seen.of(colleague.send(Server.makers.page(id)).maker)
}

pub fn click_beside_dialog(tab: BrowserTab) {
  tab.point_at(css("dialog[open]"), -20.0, -20.0)
  tab.pointer_down()
  tab.pointer_up()
}

test "a stray click beside a maker's dialog doesn't throw away what was typed" with test_tabs {
  play(() => {
    cas = invited("cas", :cataloger)
    id = add_maker(cas, "Lena Vos")
    is_new = each(true, false)
    tab = if is_new { cas.open_tab("/makers") } else { cas.open_tab("/makers/{id}") }
    tab.click(if is_new { "Add a maker" } else { "Edit" })
    tab.type("Description", "Painter of dunes")
    click_beside_dialog(tab)
    expect tab.value("Description") == "Painter of dunes"
  })
}

test "a cataloger adds makers, who are listed by name" with test_tabs {
  play(() => {
    tab = invited("cas", :cataloger).open_tab("/makers")
    expect tab.is_visible("No makers have been entered yet.")
    for name in ["Piet Mondriaan", "Émile Bernard", "Charley Toorop"] {
      tab.click("Add a maker")
      tab.type("Name", name)
      tab.click("Add")
      tab.visit("/makers")
    }

    expect tab.texts(css("td strong")) == ["Charley Toorop", "Émile Bernard", "Piet Mondriaan"]
    tab.visit("/makers?search=emile")
    expect tab.texts(css("td strong")) == ["Émile Bernard"]
  })
}

test "only a cataloger is offered a new maker, or can add one" with test_tabs {
  play(() => {
    colleague = invited("rita", each(:reader, :officer))
    expect not colleague.open_tab("/makers").is_visible("Add a maker")
    expect colleague.send(Server.makers.add(MakerDetails { name: "Jan Toorop" })) fails e
      and e.message == "Only a cataloger can do that."
  })
}

test "a cataloger renames a maker, which the history shows, and then removes them" with test_tabs {
  play(() => {
    cas = invited("cas", :cataloger)
    tab = cas.open_tab("/makers/{add_maker(cas, "Piet Mondrian")}")
    tab.click("Edit")
    tab.type("Name", " ")
    tab.click("Save")
    expect tab.is_visible("Enter a name of up to 100 characters.")
    tab.type("Name", "Piet Mondriaan")
    tab.click("Save")
    expect tab.texts(css(".history p")) == ["cas edited Piet Mondriaan", "cas added Piet Mondrian"]
    expect tab.is_visible("The name was Piet Mondrian.")

    tab.click("Remove")
    tab.click("Remove maker")
    expect tab.is_visible("No makers have been entered yet.")
  })
}

test "a screen that's out of date can't undo a colleague's edit of a maker" {
  play(() => {
    (cas, dirk) = (invited("cas", :cataloger), invited("dirk", :cataloger))
    id = add_maker(cas, "Toorop")
    seen = seen_maker(cas, id)
    _ = dirk.send(Server.makers.update(id, Edit.of(seen.value.details, MakerDetails {
      name: "Jan Toorop",
    })))

    late_edit = Edit.of(seen.value.details, MakerDetails { name: "Charley Toorop" })
    expect cas.send(Server.makers.update(id, late_edit)) fails e and e.code == "changed_elsewhere"
    expect cas.send(Server.makers.remove(seen)) fails e and e.code == "changed_elsewhere"
  })
}
