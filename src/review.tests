import tasks
import test_tabs { css }
import server/scenarios { TestClient, becomes_true, kill, start, wait }
import ../share/years { span }
import ./account { signed_in }
import ./main { play }
import ./makers { add_maker, seen_maker }
import ./people { invited }
import ./ranges { propose_range }

with scenarios

// Returns a cataloger, an officer, and the id of a maker for whom 1940–1955 is waiting.
fn with_waiting_range() -> (TestClient, TestClient, Text) {
  cas = invited("cas", :cataloger)
  id = add_maker(cas, "Lena Vos")
  propose_range(cas, id, 1940, 1955)
  (cas, invited("olga", :officer), id)
}

test "the officer works through the queue, oldest proposal first" with test_tabs {
  play(() => {
    (cas, olga, id) = with_waiting_range()
    _ = add_maker(cas, "Someone undated")
    propose_range(cas, add_maker(cas, "Wim Brands"), 1960, none)
    propose_range(cas, id, 1941, 1955)
    tab = olga.open_tab("/review")
    expect tab.texts(css(".queue .change")) == ["Unknown → 1960 or later", "Unknown → 1941–1955"]
    expect tab.texts(css("nav .badge")) == ["2"]

    tab.click("Open Lena Vos")
    tab.click("Approve")
    expect tab.texts(css(".queue strong")) == ["Wim Brands"]
    expect seen_maker(olga, id).value.approved == span(1941, 1955)
  })
}

test "a range that's sent back isn't approved, and the cataloger sees why" with test_tabs {
  play(() => {
    (cas, olga, id) = with_waiting_range()
    tab = olga.open_tab("/makers/{id}")
    tab.click("Review this range")
    tab.click("Send back")
    tab.type("What should the cataloger look at again?", "That's her aunt.")
    tab.click("Send it back")
    expect tab.is_visible("No ranges are waiting.")

    desk = cas.open_tab("/makers/{id}")
    expect desk.texts(css(".death dd")) == ["Unknown"]
    expect desk.texts(css(".death blockquote")) == ["That's her aunt."]
  })
}

test "a range that changes while it's open has to be opened again" with test_tabs {
  play(() => {
    (cas, olga, id) = with_waiting_range()
    tab = olga.open_tab("/review")
    tab.click("Open Lena Vos")
    propose_range(cas, id, 1940, 1975)
    expect becomes_true(5s, () => tab.is_visible("Open the new range"))
    expect not tab.is_visible("Approve")

    wait(1s)
    tab.click("Open the new range")
    tab.click("Approve")
    expect seen_maker(olga, id).value.approved == span(1940, 1975)
  })
}

test "an approval that a cataloger's change overtakes is refused, and says so" with test_tabs {
  play(() => {
    (cas, olga, id) = with_waiting_range()
    tab = olga.open_tab("/review/{id}/1")
    tab.set_network(:late_request(2s))
    tab.click("Approve")
    propose_range(cas, id, 1940, 1941)
    expect becomes_true(10s, () => tab.has_text(css("body"), "so your decision wasn't saved"))
    expect seen_maker(olga, id).value.approved == span(none, none)
  })
}

test "a range that was changed and changed back can't be decided on either" {
  play(() => {
    (cas, olga, id) = with_waiting_range()
    opened = seen_maker(olga, id)
    if each(true, false) {
      propose_range(cas, id, 1940, 1975)
    } else {
      cas.send(Server.ranges.withdraw(opened))
    }

    propose_range(cas, id, 1940, 1955)
    expect olga.send(Server.review.approve(opened)) fails e and e.code == "changed_elsewhere"
    expect olga.send(Server.review.send_back(opened, "No")) fails e
      and e.code == "changed_elsewhere"
    expect cas.send(Server.ranges.withdraw(opened)) fails e and e.code == "changed_elsewhere"
  })
}

test "when an approval and a new range race, just one is saved" {
  play(() => {
    (cas, olga, id) = with_waiting_range()
    seen = seen_maker(olga, id)
    racers = [
      olga.new_call(Server.review.approve(seen)),
      cas.new_call(Server.ranges.propose(seen, 1900, 1901, "A typo")),
    ]
    replies = simulate(only: [], () => tasks.map_index(2, i => racers[i].send()))
    expect replies.count(reply => reply.status() == 200) == 1
    approved = if replies[0].status() == 200 { span(1940, 1955) } else { span(none, none) }
    expect seen_maker(olga, id).value.approved == approved
  })
}

test "when a range is dropped just as a later death is proposed, the later one isn't dropped unseen" {
  play(() => {
    (cas, olga, id) = with_waiting_range()
    (dirk, seen) = (invited("dirk", :cataloger), seen_maker(olga, id))
    racers = [
      dirk.new_call(Server.ranges.propose(seen, 1940, 1975, "Her passport")),
      olga.new_call(Server.review.send_back(seen, "No")),
      cas.new_call(Server.ranges.withdraw(seen)),
    ]
    replies = simulate(only: [], () => tasks.map_index(3, i => racers[i].send()))
    expect replies.count(reply => reply.status() == 200) == 1
    expect replies.count(reply => reply.contains("changed_elsewhere")) == 2
    waiting = if replies[0].status() == 200 { some(span(1940, 1975)) } else { none }
    expect seen_maker(olga, id).value.proposed == waiting
  })
}

test "an approval is saved once, even if the server crashes, and lasts through a restart" {
  play(() => {
    (_, olga, id) = with_waiting_range()
    (same_call, approval) =
      (olga.with_header("idempotency-key", "k1"), Server.review.approve(seen_maker(olga, id)))
    _ = simulate(() => same_call.post_call(approval))
    same_call.send(approval)
    kill()
    start([])
    page = olga.send(Server.makers.page(id))
    expect page.maker.approved == span(1940, 1955)
    expect page.history.count(change => change.event is :approved(_)) == 1
  })
}

test "only an officer decides, and never on a range of their own" with test_tabs {
  play(() => {
    (cas, _, id) = with_waiting_range()
    admin = signed_in("admin")
    propose_range(admin, id, 1940, 1941)
    seen = seen_maker(admin, id)
    expect cas.send(Server.review.send_back(seen, "No")) fails e and e.kind is :forbidden
    for person in [admin, cas, invited("rita", :reader)] {
      tab = person.open_tab("/review/{id}/2")
      expect tab.is_visible("1940–1941") and not tab.is_visible("Approve")
      expect person.send(Server.review.approve(seen)) fails e and e.kind is :forbidden
    }
  })
}
