import tasks
import test_tabs { css }
import server/scenarios { TestClient, anonymous, becomes_true, kill, start, wait }
import ../share/years { span }
import ./account { signed_in }
import ./gallery { free_titles }
import ./main { play }
import ./makers { add_maker, seen_maker }
import ./people { invited }
import ./pictures { add_picture }
import ./ranges { propose_range }
import ./requests { seen_request }
import ./small_museum { open_small_museum }
import ./works { WorkDetails, add_work, choose_makers, edit_of, poster }

with scenarios

// Returns a cataloger, an officer, and the id of a maker for whom 1940–1955 is waiting.
fn with_waiting_range() -> (TestClient, TestClient, Text) {
  cas = invited("cas", :cataloger)
  id = add_maker(cas, "Lena Vos")
  propose_range(cas, id, 1940, 1955)
  (cas, invited("olga", :officer), id)
}

test "the officer works through the queue, oldest proposal first" with test_tabs {
  play(() => {
    (cas, olga, id) = with_waiting_range()
    _ = add_maker(cas, "Someone undated")
    propose_range(cas, add_maker(cas, "Wim Brands"), 1960, none)
    propose_range(cas, id, 1941, 1955)
    tab = olga.open_tab("/review")
    expect tab.texts(css(".queue .change")) == ["Unknown → 1960 or later", "Unknown → 1941–1955"]
    expect tab.texts(css("nav .badge")) == ["2"]

    tab.click("Open Lena Vos")
    tab.click("Approve")
    expect tab.texts(css(".queue strong")) == ["Wim Brands"]
    expect seen_maker(olga, id).value.approved == span(1941, 1955)
  })
}

test "each queue is in pages of 50, with the oldest first" with test_tabs {
  set_time_limit(2m)
  play(() => {
    (cas, olga) = (invited("cas", :cataloger), invited("olga", :officer))
    framer = add_maker(cas, "Framer")
    var ids = List<Text>()
    for number in 1..=51 { ids.push(add_maker(cas, "Maker {number}")) }
    for i, id in reverse ids {
      propose_range(cas, id, 1940, 1950)
      choose_makers(cas, add_work(cas, "Work {i + 1}", [id, framer]), [id])
    }

    ranges = List.filled_by(51, i => "Maker {51 - i}")
    requests = List.filled_by(51, i => "Take Framer off Work {51 - i}")
    tab = olga.open_tab("/review")
    expect tab.texts(css("nav .badge")) == ["102"]
    expect tab.texts(css(".queue strong")) == ranges[..50] + requests[..50]
    tab.click(css("[aria-label='Pages of ranges'] button", text: "2"))
    expect tab.texts(css(".queue strong")) == ranges[50..] + requests[..50]
    tab.click(css("[aria-label='Pages of requests'] button", text: "2"))
    expect tab.texts(css(".queue strong")) == ranges[50..] + requests[50..]

    // The second page of ranges goes, and the first takes its place.
    olga.send(Server.review.approve(seen_maker(olga, ids[50])))
    tab.reload()
    expect tab.texts(css(".queue strong")) == ranges[1..] + requests[50..]
    expect tab.count(css("[aria-label='Pages of ranges']")) == 0
  })
}

test "a range that's sent back isn't approved, and the cataloger sees why" with test_tabs {
  play(() => {
    (cas, olga, id) = with_waiting_range()
    tab = olga.open_tab("/makers/{id}")
    tab.click("Review this range")
    tab.click("Send back")
    tab.type("What should the cataloger look at again?", "That's her aunt.")
    tab.click("Send it back")
    expect tab.is_visible("No ranges are waiting.")

    desk = cas.open_tab("/makers/{id}")
    expect desk.texts(css(".death dd")) == ["Unknown"]
    expect desk.texts(css(".death blockquote")) == ["That's her aunt."]
  })
}

test "a range that changes while it's open has to be opened again" with test_tabs {
  play(() => {
    (cas, olga, id) = with_waiting_range()
    tab = olga.open_tab("/review")
    tab.click("Open Lena Vos")
    propose_range(cas, id, 1940, 1975)
    expect becomes_true(5s, () => tab.is_visible("Open the new range"))
    expect not tab.is_visible("Approve")

    wait(1s)
    tab.click("Open the new range")
    tab.click("Approve")
    expect seen_maker(olga, id).value.approved == span(1940, 1975)
  })
}

test "an approval that a cataloger's change overtakes is refused, and says so" with test_tabs {
  play(() => {
    (cas, olga, id) = with_waiting_range()
    tab = olga.open_tab("/review/{id}/1")
    tab.set_network(:late_request(2s))
    tab.click("Approve")
    propose_range(cas, id, 1940, 1941)
    expect becomes_true(10s, () => tab.has_text(css("body"), "so your decision wasn't saved"))
    expect seen_maker(olga, id).value.approved == span(none, none)
  })
}

test "a range that was changed and changed back can't be decided on either" {
  play(() => {
    (cas, olga, id) = with_waiting_range()
    opened = seen_maker(olga, id)
    if each(true, false) {
      propose_range(cas, id, 1940, 1975)
    } else {
      cas.send(Server.ranges.withdraw(opened))
    }

    propose_range(cas, id, 1940, 1955)
    expect olga.send(Server.review.approve(opened)) fails e and e.code == "changed_elsewhere"
    expect olga.send(Server.review.send_back(opened, "No")) fails e
      and e.code == "changed_elsewhere"
    expect cas.send(Server.ranges.withdraw(opened)) fails e and e.code == "changed_elsewhere"
  })
}

test "when an approval and a new range race, just one is saved" {
  play(() => {
    (cas, olga, id) = with_waiting_range()
    seen = seen_maker(olga, id)
    racers = [
      olga.new_call(Server.review.approve(seen)),
      cas.new_call(Server.ranges.propose(seen, 1900, 1901, "A typo")),
    ]
    replies = simulate(only: [], () => tasks.map_index(2, i => racers[i].send()))
    expect replies.count(reply => reply.status() == 200) == 1
    approved = if replies[0].status() == 200 { span(1940, 1955) } else { span(none, none) }
    expect seen_maker(olga, id).value.approved == approved
  })
}

test "when a range is dropped just as a later death is proposed, the later one isn't dropped unseen" {
  play(() => {
    (cas, olga, id) = with_waiting_range()
    (dirk, seen) = (invited("dirk", :cataloger), seen_maker(olga, id))
    racers = [
      dirk.new_call(Server.ranges.propose(seen, 1940, 1975, "Her passport")),
      olga.new_call(Server.review.send_back(seen, "No")),
      cas.new_call(Server.ranges.withdraw(seen)),
    ]
    replies = simulate(only: [], () => tasks.map_index(3, i => racers[i].send()))
    expect replies.count(reply => reply.status() == 200) == 1
    expect replies.count(reply => reply.contains("changed_elsewhere")) == 2
    waiting = if replies[0].status() == 200 { some(span(1940, 1975)) } else { none }
    expect seen_maker(olga, id).value.proposed == waiting
  })
}

test "an approval is saved once, even if the server crashes, and lasts through a restart" {
  play(() => {
    (_, olga, id) = with_waiting_range()
    (same_call, approval) =
      (olga.with_header("idempotency-key", "k1"), Server.review.approve(seen_maker(olga, id)))
    _ = simulate(() => same_call.post_call(approval))
    same_call.send(approval)
    kill()
    start([])
    page = olga.send(Server.makers.page(id))
    expect page.maker.approved == span(1940, 1955)
    expect page.history.count(change => change.event is :approved(_)) == 1
  })
}

test "only an officer decides, and never on a range of their own" with test_tabs {
  play(() => {
    (cas, _, id) = with_waiting_range()
    admin = signed_in("admin")
    propose_range(admin, id, 1940, 1941)
    seen = seen_maker(admin, id)
    expect cas.send(Server.review.send_back(seen, "No")) fails e and e.kind is :forbidden
    for person in [admin, cas, invited("rita", :reader)] {
      tab = person.open_tab("/review/{id}/2")
      expect tab.is_visible("1940–1941") and not tab.is_visible("Approve")
      expect person.send(Server.review.approve(seen)) fails e and e.kind is :forbidden
    }
  })
}

// ## Requests to take makers off

test "a work stays hidden until the officer has seen what its request would do, and approves"
    with test_tabs {
  play(() => {
    museum = open_small_museum()
    (cas, harbor, visitor) = (museum.cas, museum.harbor, anonymous())
    add_picture(cas, harbor)
    was = poster("Harbor", [museum.anna, museum.ben])
    now = WorkDetails { ..was, title: "Harbor at dusk", maker_ids: [museum.anna] }
    _ = cas.send(Server.works.update(harbor, edit_of(was, now, "He only framed it.")))
    expect museum.release(harbor) == span(2061, 2061) and free_titles() == "Meadow"
    expect visitor.get("/pictures/free/{harbor}").status() == 404

    tab = museum.olga.open_tab("/review")
    expect tab.texts(css("nav .badge")) == ["1"]
    expect tab.texts(css(".queue strong")) == ["Take Ben off Harbor at dusk"]
    expect tab.texts(css(".outlook b")) == ["2061", "1971–1981"]
    expect tab.texts(css(".outlook .status")) == ["In copyright", "Free"]

    tab.click("Open Harbor at dusk")
    expect tab.texts(css(".request a")) == ["Anna", "Ben"]
    expect tab.texts(css(".request small")) == ["† 1900–1910", "† 1990"]
    expect tab.texts(css(".request .badge")) == ["Stays", "Comes off"]
    expect tab.is_visible("Reason, from cas")
    expect tab.texts(css(".request blockquote")) == ["He only framed it."]
    expect tab.texts(css(".figures dd")) == ["2061", "In copyright", "1971–1981", "Free"]

    tab.click("Approve")
    expect tab.is_visible("No requests are waiting.") and tab.count(css("nav .badge")) == 0
    expect visitor.get("/pictures/free/{harbor}").status() == 200
    expect visitor.send(Server.gallery.one(harbor)).makers.map(it => it.name) == ["Anna"]
    expect visitor.open_tab("/free/{harbor}").is_visible("Free since 1 January 1981 at the latest.")

    tab.visit("/works/{harbor}")
    expect tab.texts(css(".history p"))[..2] == [
      "olga approved the request to take Ben († 1990) off Harbor at dusk",
      "cas asked to take Ben († 1990) off Harbor at dusk",
    ]
  })
}

test "the queue has the oldest request first, and one that's sent back leaves it" with test_tabs {
  play(() => {
    museum = open_small_museum()
    choose_makers(museum.cas, museum.dunes, [museum.cor])
    choose_makers(signed_in("admin"), museum.harbor, [museum.anna])
    propose_range(museum.cas, museum.cor, 1949, 1950)
    tab = signed_in("admin").open_tab("/review")
    expect tab.texts(css("nav .badge")) == ["3"]
    expect tab.texts(css(".queue strong")) == ["Cor", "Take Ben off Dunes", "Take Ben off Harbor"]

    tab.click("Open Harbor")
    expect tab.is_visible("You made this request, so someone else has to approve it.")
    expect not tab.is_visible("Approve")
    expect not museum.cas.open_tab(tab.address()).is_visible("Send back")

    tab.visit("/works/{museum.dunes}")
    tab.click("Review this request")
    tab.click("Send back")
    tab.type("What should the cataloger look at again?", " ")
    tab.click("Send it back")
    expect tab.is_visible("Explain this, in up to 2,000 characters.")
    tab.type("What should the cataloger look at again?", "Ben signed it too.")
    tab.click("Send it back")
    expect tab.texts(css(".queue strong")) == ["Cor", "Take Ben off Harbor"]

    tab.visit("/works/{museum.dunes}")
    expect tab.texts(css(".history p"))[0]
      == "Admin sent back the request to take Ben († 1990) off Dunes"
    expect tab.texts(css(".history blockquote"))[0] == "Ben signed it too."
  })
}

test "a request that changes while it's open has to be opened again" with test_tabs {
  play(() => {
    museum = open_small_museum()
    (cas, harbor) = (museum.cas, museum.harbor)
    choose_makers(cas, harbor, [museum.anna])
    tab = museum.olga.open_tab("/review")
    tab.click("Open Harbor")
    match each(0..3) {
      0 => choose_makers(cas, harbor, [museum.anna], "Another reason.")
      1 => choose_makers(cas, harbor, [museum.anna, museum.ben, museum.cor])
      else => propose_range(cas, museum.anna, 1902, 1908)
    }

    expect becomes_true(5s, () => tab.is_visible("Open it again"))
    expect not tab.is_visible("Approve")

    wait(1s)
    tab.click("Open it again")
    tab.click("Approve")
    expect free_titles() == "Harbor, Meadow"
  })
}

test "a swapped maker stays on through other edits, until the officer approves" {
  play(() => {
    museum = open_small_museum()
    (olga, dunes) = (museum.olga, museum.dunes)
    choose_makers(museum.cas, dunes, [museum.cor])
    opened = seen_request(olga, dunes)
    both = poster("Dunes", [museum.ben, museum.cor])
    change = edit_of(both, WorkDetails { ..both, description: "Near Zandvoort." })
    _ = museum.dirk.send(Server.works.update(dunes, change))
    expect museum.release(dunes) == span(2061, 2061) and free_titles() == "Meadow"

    is_approved = each(true, false)
    if is_approved {
      olga.send(Server.review.approve_request(opened))
      shown = anonymous().send(Server.gallery.one(dunes))
      expect shown.makers.map(it => it.name) == ["Cor"] and shown.free_since == 2021
    } else {
      olga.send(Server.review.send_back_request(opened, "Ben signed it too."))
      expect museum.release(dunes) == span(2061, 2061) and free_titles() == "Meadow"
    }

    page = olga.send(Server.works.page(dunes))
    expect olga.send(Server.review.count()) == 0
      and page.work.details.description == "Near Zandvoort."
    expect (page.history[0].author, page.history[0].event, page.history[0].note)
      == if is_approved {
        (
          "olga",
          :approved_request("Ben († 1990)"),
          "It was by Ben († 1990), Cor († 1950), and is now by Cor († 1950).",
        )
      } else {
        ("olga", :sent_back_request("Ben († 1990)"), "Ben signed it too.")
      }
  })
}

fn expect_out_of_date(officer: TestClient, opened: Seen<OpenedRequest>) {
  expect officer.send(Server.review.approve_request(opened)) fails e
    and e.code == "changed_elsewhere"
  expect officer.send(Server.review.send_back_request(opened, "No")) fails e
    and e.code == "changed_elsewhere"
}

test "a request can't be decided on once it, or the years of one of the makers, has changed" {
  play(() => {
    museum = open_small_museum()
    (cas, olga, harbor) = (museum.cas, museum.olga, museum.harbor)
    choose_makers(cas, harbor, [museum.anna])
    first = seen_request(olga, harbor)
    cas.send(Server.requests.withdraw(first))
    expect olga.send(Server.review.approve_request(first)) fails e
      and e.message == "That request is no longer waiting."
    choose_makers(cas, harbor, [museum.anna])
    expect_out_of_date(olga, first)

    second = seen_request(olga, harbor)
    propose_range(cas, museum.anna, 1902, 1908)
    expect_out_of_date(olga, second)
    olga.send(Server.review.approve_request(seen_request(olga, harbor)))
    expect free_titles() == "Harbor, Meadow"
  })
}

test "nor can it if the request, the makers or their years were changed and changed back" {
  play(() => {
    museum = open_small_museum()
    (cas, olga, harbor) = (museum.cas, museum.olga, museum.harbor)
    (anna, ben) = (museum.anna, museum.ben)
    choose_makers(cas, harbor, [anna])
    opened = seen_request(olga, harbor)
    match each(0..4) {
      0 => {
        choose_makers(cas, harbor, [ben])
        choose_makers(cas, harbor, [anna])
      }
      1 => {
        choose_makers(cas, harbor, [ben, anna])
        choose_makers(cas, harbor, [anna, ben])
      }
      2 => {
        propose_range(cas, ben, 1985, 1990)
        cas.send(Server.ranges.withdraw(seen_maker(cas, ben)))
      }
      else => choose_makers(cas, harbor, [anna, ben, museum.cor])
    }

    expect_out_of_date(olga, opened)
    expect free_titles() == "Meadow"
  })
}

test "only an officer decides on a request, and never approves her own" {
  play(() => {
    museum = open_small_museum()
    (admin, rita) = (signed_in("admin"), invited("rita", :reader))
    choose_makers(admin, museum.harbor, [museum.anna])
    seen = seen_request(admin, museum.harbor)
    for person in [admin, museum.cas, rita] {
      expect person.send(Server.review.approve_request(seen)) fails e and e.kind is :forbidden
    }

    for person in [museum.cas, rita] {
      expect person.send(Server.review.send_back_request(seen, "No")) fails e
        and e.kind is :forbidden
    }

    expect anonymous().send(Server.review.approve_request(seen)) fails e and e.kind is :signed_out
    museum.olga.send(Server.review.approve_request(seen))
    expect free_titles() == "Harbor, Meadow"
  })
}

test "when an approval races a withdrawal and a new request, only what she opened can come off" {
  play(() => {
    museum = open_small_museum()
    (harbor, anna, ben) = (museum.harbor, museum.anna, museum.ben)
    choose_makers(museum.cas, harbor, [anna])
    seen = seen_request(museum.olga, harbor)
    other_way = edit_of(poster("Harbor", [anna, ben]), poster("Harbor", [ben]), "It's Ben's.")
    racers = [
      museum.olga.new_call(Server.review.approve_request(seen)),
      museum.cas.new_call(Server.requests.withdraw(seen)),
      museum.dirk.new_call(Server.works.update(harbor, other_way)),
    ]
    replies = simulate(only: [], () => tasks.map_index(3, i => racers[i].send()))
    page = museum.olga.send(Server.works.page(harbor))
    if replies[0].status() == 200 {
      expect replies.count(reply => reply.status() == 200) == 1
      expect page.work.details.maker_ids == [anna] and page.request is none
    } else {
      expect page.work.details.maker_ids == [anna, ben] and page.request?.opened.leaving == [anna]
    }
  })
}
