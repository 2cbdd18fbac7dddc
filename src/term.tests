import test_tabs { css }
import server/scenarios { kill, start }
import ./account { signed_in }
import ./gallery { free_titles }
import ./main { play }
import ./museum { open_museum }
import ./people { invited }

with scenarios

test "the officer previews a term and sets it, which lasts through a restart" with test_tabs {
  play(() => {
    tab = open_museum().olga.open_tab("/term")
    expect tab.texts(css(".figures dd")) == ["70 years", "31 December 1956"]
    tab.type("Years", "71")
    expect tab.is_visible("1 work would no longer be free.")
    tab.type("Years", "66")
    expect tab.is_visible("4 works would become free today.")

    tab.type("Reason", "A new directive")
    tab.click("Set the term")
    expect tab.texts(css(".figures dd")) == ["66 years", "31 December 1960"]
    expect tab.texts(css(".history p")) == ["olga changed the term from 70 to 66 years"]
    kill()
    start([])
    expect free_titles() == "Almanac, Dunes, Harbor, Ferry, Tulips, Red Mill"
  })
}

test "a term that's out of range is refused" with test_tabs {
  play(() => {
    tab = invited("olga", :officer).open_tab("/term")
    tab.type("Years", each("0", "-70", "201"))
    tab.type("Reason", "A slip")
    tab.click("Set the term")
    expect tab.is_visible("Enter a number of years from 1 to 200.") and tab.is_visible("70 years")
  })
}

test "only an officer sets the term, and not over a change that she hasn't seen" with test_tabs {
  play(() => {
    (cas, olga) = (invited("cas", :cataloger), invited("olga", :officer))
    shortening = Server.term.set(Edit.of(70, 50), "The Berne Convention")
    expect not cas.open_tab("/term").is_visible("Set the term")
    expect cas.send(shortening) fails e and e.message == "Only a rights officer can do that."

    _ = signed_in("admin").send(Server.term.set(Edit.of(70, 80), "A new directive"))
    expect olga.send(shortening) fails e and e.code == "changed_elsewhere"
  })
}
