import test_tabs { css }
import server/scenarios { TestClient }
import ../share/years { span }
import ./main { play }
import ./people { invited }
import ./small_museum { open_small_museum }
import ./works { WorkDetails, choose_makers, edit_of }
import ./review

with scenarios

// The work's request as this person's screen would show it now.
pub fn seen_request(colleague: TestClient, id: Str) -> Seen<OpenedRequest> {
  Seen.of(colleague.send(Server.works.page(id)).request?.opened else panic("it has no request"))
}

test "staff see that a request waits, and any cataloger may withdraw it" with test_tabs {
  play(() => {
    museum = open_small_museum()
    choose_makers(museum.cas, museum.dunes, [museum.cor], "It's signed by Cor.")
    for other in [museum.olga, invited("rita", :reader)] {
      screen = other.open_tab("/works/{museum.dunes}")
      expect screen.is_visible("A request to take Ben off this work is waiting for approval.")
      expect screen.texts(css(".request blockquote")) == ["It's signed by Cor."]
      expect not screen.is_visible("Withdraw")
      expect other.send(Server.requests.withdraw(seen_request(other, museum.dunes))) fails e
        and e.kind is :forbidden
    }

    tab = museum.dirk.open_tab("/works/{museum.dunes}")
    tab.click("Withdraw")
    expect tab.count(css(".request")) == 0 and tab.texts(css(".reckoning a")) == ["Ben", "Cor"]
    expect tab.texts(css(".history p"))[0]
      == "dirk withdrew the request to take Ben († 1990) off Dunes"
    expect museum.release(museum.dunes) == span(2061, 2061)
    expect museum.olga.send(Server.review.request_queue(1)).rows.is_empty()
  })
}

test "other edits leave a request waiting, and a new one replaces it" with test_tabs {
  play(() => {
    museum = open_small_museum()
    (dirk, harbor) = (museum.dirk, museum.harbor)
    choose_makers(museum.cas, harbor, [museum.cor])
    opened = seen_request(dirk, harbor)
    expect opened.value.leaving == [museum.anna, museum.ben]

    tab = dirk.open_tab("/works/{harbor}/edit")
    expect tab.has_text(css(".waiting"), "A request to take off Anna, Ben is waiting.")
    tab.type("Description for visitors", "Boats at anchor.")
    tab.click("Save")
    expect seen_request(dirk, harbor).value == opened.value

    tab.click("Edit")
    tab.press_in(css("#makers"), "backspace")
    expect tab.has_text(css(".asking"), "This replaces the waiting request to take off Anna, Ben.")
    tab.type("Why should they come off?", "Cor only owned it.")
    tab.click("Save")
    expect tab.is_visible("A request to take Cor off this work is waiting for approval.")
    expect tab.texts(css(".request figcaption")) == ["Reason, from dirk"]
    expect museum.cas.send(Server.requests.withdraw(opened)) fails e
      and e.code == "changed_elsewhere"
  })
}

test "removing a work ends its request, and its makers can't be removed before that" {
  play(() => {
    museum = open_small_museum()
    (cas, meadow) = (museum.cas, museum.meadow)
    choose_makers(cas, meadow, [museum.anna, museum.cor])
    choose_makers(cas, meadow, [museum.anna])
    expect cas.send(Server.makers.remove(makers.seen_maker(cas, museum.cor))) fails e
      and e.message == "Cor still has works in the catalog, so can't be removed."

    cas.send(Server.works.remove(Seen.of(cas.send(Server.works.page(meadow)).work)))
    expect cas.send(Server.review.count()) == 0
    expect cas.send(Server.history.recent(none)).changes[0].note
      == "That ended the request to take off Cor († 1950)."
    cas.send(Server.makers.remove(makers.seen_maker(cas, museum.cor)))
  })
}
