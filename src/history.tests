import test_tabs { css }
import server/scenarios
import ./main { play }
import ./makers { add_maker, seen_maker }
import ./people { invited }

with scenarios, test_tabs

test "the activity has every change in order, even to a maker who has since been removed" {
  play(() => {
    (cas, dirk) = (invited("cas", :cataloger), invited("dirk", :cataloger))
    ids = List.filled_by(41, i => add_maker(cas, "Maker {i + 1}"))
    dirk.send(Server.makers.remove(seen_maker(dirk, ids[0])))

    tab = invited("rita", :reader).open_tab("/activity")
    expect tab.texts(css(".history p"))[..2] == ["dirk removed Maker 1", "cas added Maker 41"]
    tab.click("Older changes")
    expect tab.texts(css(".history p")) == ["cas added Maker 2", "cas added Maker 1"]
  })
}
