import test_tabs { css }
import server/scenarios
import ./main { play }
import ./people { invited }

with scenarios

test "a cataloger adds makers, who are listed by name" with test_tabs {
  play(() => {
    tab = invited("cas", :cataloger).open_tab("/makers")
    expect tab.is_visible("No makers have been entered yet.")
    for name in ["Piet Mondriaan", "Émile Bernard", "Charley Toorop"] {
      tab.click("Add a maker")
      tab.type("Name", name)
      tab.click("Add")
      tab.visit("/makers")
    }

    expect tab.texts(css("td strong")) == ["Charley Toorop", "Émile Bernard", "Piet Mondriaan"]
    tab.visit("/makers?search=emile")
    expect tab.texts(css("td strong")) == ["Émile Bernard"]
  })
}

test "only a cataloger is offered a new maker, or can add one" with test_tabs {
  play(() => {
    colleague = invited("rita", each(:reader, :officer))
    expect not colleague.open_tab("/makers").is_visible("Add a maker")
    expect colleague.send(Server.makers.add(MakerDetails { name: "Jan Toorop" })) fails e
      and e.message == "Only a cataloger can do that."
  })
}
