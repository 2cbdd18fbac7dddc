import tasks
import test_tabs { BrowserTab, css }
import server/scenarios { TestClient, wait }
import ../share/years { span }
import ./account { signed_in }
import ./gallery { free_titles }
import ./main { play }
import ./makers { add_maker, click_beside_dialog, seen_maker }
import ./people { invited }
import ./review
import ./small_museum { open_small_museum }

with scenarios

pub fn propose_range(cataloger: TestClient, id: Str, earliest: Year?, latest: Year?) {
  cataloger.send(
    Server.ranges.propose(seen_maker(cataloger, id), earliest, latest, "City archives")
  )
}

fn fill_in_range(tab: BrowserTab, earliest: Str, latest: Str, source: Str) {
  tab.click("Propose a range")
  tab.type("Earliest year", earliest)
  tab.type("Latest year", latest)
  tab.type("Source", source)
}

test "a cataloger proposes a range, sees it waiting, and withdraws it" with test_tabs {
  play(() => {
    cas = invited("cas", :cataloger)
    tab = cas.open_tab("/makers/{add_maker(cas, "Lena Vos")}")
    fill_in_range(tab, "1940", "1955", "Her last letter")
    tab.click("Send for approval")
    expect tab.texts(css(".death dd")) == ["Unknown", "1940–1955"]
    expect tab.texts(css(".death blockquote")) == ["Her last letter"]

    tab.click("Withdraw")
    expect tab.texts(css(".death dd")) == ["Unknown"]
    expect tab.texts(css(".history p")) == [
      "cas withdrew “1940–1955” for Lena Vos",
      "cas proposed “1940–1955” for Lena Vos",
      "cas added Lena Vos",
    ]
  })
}

test "a range that can't be right is explained, and not saved" with test_tabs {
  play(() => {
    cas = invited("cas", :cataloger)
    id = add_maker(cas, "Lena Vos")
    (earliest, latest, source, message) = each(
      ("1955", "1954", "A letter", "The latest year can't be before the earliest."),
      ("", "195", "A letter", "Enter a year with four digits."),
      ("2028", "", "A letter", "The earliest year can't be in the future."),
      ("", "", "A letter", "Those are the years that the catalog already has."),
      ("1940", "1955", " ", "Explain this, in up to 2,000 characters."),
    )
    tab = cas.open_tab("/makers/{id}")
    fill_in_range(tab, earliest, latest, source)
    tab.click("Send for approval")
    expect tab.is_visible(message) and tab.value("Latest year") == latest
    expect seen_maker(cas, id).value.proposed is none
  })
}

test "a stray click beside the dialog doesn't throw away a source" with test_tabs {
  play(() => {
    cas = invited("cas", :cataloger)
    tab = cas.open_tab("/makers/{add_maker(cas, "Lena Vos")}")
    fill_in_range(tab, "1940", "1955", "Her last letter")
    click_beside_dialog(tab)
    expect tab.value("Source") == "Her last letter"
  })
}

test "a range is proposed once, whatever the network does" with test_tabs {
  play(() => {
    cas = invited("cas", :cataloger)
    tab = cas.open_tab("/makers/{add_maker(cas, "Lena Vos")}")
    fill_in_range(tab, "2027", "", "She's alive")
    tab.set_network(each(:lost_request(1), :lost_reply(1), :repeat(5s)))
    tab.click("Send for approval")
    wait(45s)
    expect tab.texts(css(".history p"))
      == ["cas proposed “2027 or later” for Lena Vos", "cas added Lena Vos"]
    expect not tab.is_visible("Send for approval")
  })
}

test "of two catalogers who propose at once, one is told about the other" {
  play(() => {
    catalogers = ["cas", "dirk"].map(name => invited(name, :cataloger))
    seen = seen_maker(catalogers[0], add_maker(catalogers[0], "Lena Vos"))
    replies = tasks.map_index(
      2,
      i => catalogers[i].post_call(Server.ranges.propose(seen, 1940, 1955, "A letter")),
    )
    expect replies.count(reply => reply.status() == 200) == 1
    expect replies.count(reply => reply.contains("A colleague has changed this maker")) == 1
  })
}

test "only a cataloger is offered a maker's buttons, or can use them" with test_tabs {
  play(() => {
    (cas, other) = (invited("cas", :cataloger), invited("rita", each(:reader, :officer)))
    id = add_maker(cas, "Lena Vos")
    propose_range(cas, id, 1940, 1955)
    (tab, seen) = (other.open_tab("/makers/{id}"), seen_maker(other, id))
    for button in ["Propose a range", "Withdraw", "Edit", "Remove"] {
      expect not tab.is_visible(button)
    }

    expect other.send(Server.ranges.propose(seen, 1940, 1941, "A hunch")) fails e
      and e.kind is :forbidden
    expect other.send(Server.ranges.withdraw(seen)) fails e and e.kind is :forbidden
    expect other.send(Server.makers.remove(seen)) fails e and e.kind is :forbidden
  })
}

test "a later death keeps a work hidden until the officer has decided" {
  play(() => {
    museum = open_small_museum()
    (anna, olga) = (museum.anna, museum.olga)
    propose_range(museum.cas, anna, 1960, 1965)
    for person in [museum.cas, museum.dirk, signed_in("admin")] {
      expect person.send(Server.ranges.withdraw(seen_maker(person, anna))) fails e
        and e.message.contains("has to send it back first")
      for (earliest, latest) in [(1905, 1905), (1960, 1964), (1900, 1910)] {
        expect propose_range(person, anna, Year(earliest), Year(latest)) fails e
          and e.message.contains("has to send it back first")
      }
    }

    expect museum.release(museum.meadow) == span(1971, 2036) and free_titles() == ""
    propose_range(museum.dirk, anna, 1962, 1965)
    propose_range(museum.dirk, anna, 1962, none)
    expect propose_range(museum.dirk, anna, 1962, 9999) fails e
      and e.message.contains("has to send it back first")
    expect museum.release(museum.meadow) == span(1971, none) and free_titles() == ""

    olga.send(Server.review.send_back(seen_maker(olga, anna), "That's her niece."))
    expect free_titles() == "Meadow"
  })
}

test "any cataloger can withdraw or replace a range that ends no later than the approved one" {
  play(() => {
    museum = open_small_museum()
    (dirk, newcomer) = (museum.dirk, add_maker(museum.cas, "Els"))
    waiting: List<(Text, Year, Year?)> = [
      (museum.anna, 1902, 1910),
      (newcomer, 1980, 1985),
      (newcomer, 1980, none),
    ]
    for (id, earliest, latest) in waiting {
      propose_range(museum.cas, id, earliest, latest)
      dirk.send(Server.ranges.withdraw(seen_maker(dirk, id)))
      expect seen_maker(dirk, id).value.proposed is none

      propose_range(museum.cas, id, earliest, latest)
      propose_range(dirk, id, 1905, 1905)
      expect seen_maker(dirk, id).value.proposed == span(1905, 1905)
    }
  })
}

test "the screen and the refusal say that the officer has to send a later death back"
    with test_tabs {
  play(() => {
    museum = open_small_museum()
    propose_range(museum.cas, museum.anna, 1902, 1910)
    tab = museum.dirk.open_tab("/makers/{museum.anna}")
    expect tab.is_visible("Withdraw") and tab.count(css(".later-death")) == 0

    fill_in_range(tab, "1960", "1965", "Her passport")
    tab.click("Send for approval")
    expect tab.has_text(css(".later-death"), "the rights officer has to send it back first")
    expect not tab.is_visible("Withdraw")

    fill_in_range(tab, "1905", "1905", "Her grave")
    expect tab.has_text(css("dialog .alert"), "the rights officer has to send it back first")
    tab.click("Send for approval")
    expect tab.is_visible(
      "“1960–1965” ends later than the approved range, so the rights officer has to send it back first."
    )
  })
}
