// The cases of the ticket that asked for approving several ranges at once, and others like them.
// It's 2027, and the term is 70 years.
//
//   Maker  Approved    Waiting     Works
//   Anna   1900–1910               Meadow
//   Ben    1990                    Harbor
//   Cor                1940–1950   Ice, Mill
//   Eva                1956        Mill, Harbor
//   Fien               1957        Barn
import calls { Edit, Seen }
import tasks
import test_tabs { BrowserTab, css }
import extra/data_table { Query }
import server/scenarios { TestClient, anonymous, becomes_true, kill, start, wait }
import ../share/years { Year, span }
import ./account { signed_in }
import ./collection
import ./effects
import ./gallery { free_titles }
import ./history { Change }
import ./imports { import_all }
import ./main { play }
import ./makers { MakerDetails, Profile, add_maker, seen_maker }
import ./people { id_of, invited }
import ./ranges
import ./review
import ./small_museum { add_approved }
import ./state { Line, Reason }
import ./works { add_work, choose_makers }

with scenarios

// Cas is a cataloger, and Olga is the officer. The rest are ids.
data Queue {
  cas: TestClient,
  olga: TestClient,
  anna: Text,
  cor: Text,
  eva: Text,
  fien: Text,
  harbor: Text,
}

fn open_queue() -> Queue {
  (cas, olga) = (invited("cas", :cataloger), invited("olga", :officer))
  anna = add_approved(cas, olga, "Anna", 1900, 1910)
  ben = add_approved(cas, olga, "Ben", 1990, 1990)
  cor = cas.send(Server.makers.add(MakerDetails { name: "Cor", about: "etcher" }))
  (eva, fien) = (add_maker(cas, "Eva"), add_maker(cas, "Fien"))
  propose(cas, cor, 1940, 1950)
  propose(cas, eva, 1956, 1956)
  propose(cas, fien, 1957, 1957)
  _ = add_work(cas, "Meadow", [anna])
  _ = add_work(cas, "Ice", [cor])
  _ = add_work(cas, "Mill", [cor, eva])
  harbor = add_work(cas, "Harbor", [ben, eva])
  _ = add_work(cas, "Barn", [fien])
  Queue { cas, olga, anna, cor, eva, fien, harbor }
}

fn propose(cataloger: TestClient, id: Str, earliest: Year, latest: Year, source: Reason = "RKD") {
  cataloger.send(Server.ranges.propose(seen_maker(cataloger, id), earliest, latest, source))
}

// Adds ranges for "Maker 4" and so on, who are named for their places in the queue.
fn Queue.fill_up_to(self, total: Int) {
  var file = "Number,Title,Maker,Latest death,Source"
  for place in 4..=total { file.add("\nN-{place},Study,Maker {place},1990,RKD") }
  import_all(@cas, file)
}

fn Queue.seen(self, ids: [Text]) -> Seen<List<Profile>> {
  Seen.of(ids.map(id => seen_maker(@olga, id).value))
}

fn Queue.history(self) -> List<Change> { @olga.send(Server.history.recent(none)).changes }

fn Queue.waiting(self) -> List<Text> {
  @olga.send(Server.review.queue(1)).rows.map(it => it.maker.details.name)
}

fn Queue.releases(self) -> List<Text> {
  @olga.send(Server.collection.list(Query {})).rows.map(it => "{it.title} {it.release.label()}")
}

// ## What the queue shows

test "all staff see each range's latest source in full, and its maker's description"
    with test_tabs {
  play(() => {
    queue = open_queue()
    for person in [queue.olga, queue.cas, invited("rita", :reader)] {
      tab = person.open_tab("/review")
      expect tab.texts(css(".range strong")) == ["Cor", "Eva", "Fien"]
      expect tab.texts(css(".range blockquote")) == ["RKD", "RKD", "RKD"]
      expect tab.texts(css(".range .about")) == ["etcher"]
      expect tab.texts(css(".range:first-child .about")) == ["etcher"]
    }

    longest = "A letter. ".repeat(199) + "Its ending"
    propose(queue.cas, queue.eva, 1956, 1956, Reason(longest))
    expect queue.olga.open_tab("/review").texts(css(".range blockquote")) == ["RKD", "RKD", longest]
  })
}

// ## Approving together

test "a work counts once if the ticked ranges would free it, and not if it's free already" {
  play(() => {
    queue = open_queue()
    Queue { olga, anna, cor, eva, fien, .. } = queue
    propose(queue.cas, anna, 1902, 1908)
    counts: List<(List<Text>, Int)> = [
      ([cor], 1),
      ([eva], 0),
      ([cor, eva], 2),
      ([cor, eva, fien], 2),
      ([anna], 0),
      ([cor, cor], 1),
    ]
    for (ticked, freed) in counts {
      expect olga.send(Server.effects.count_freed(ticked)) == freed
    }

    // Approving a later death leaves "Meadow" hidden, and an earlier one then frees it.
    propose(queue.cas, anna, 1960, 1965)
    expect olga.send(Server.effects.count_freed([anna])) == 0
    olga.send(Server.review.approve(seen_maker(olga, anna)))
    propose(queue.cas, anna, 1950, 1956)
    expect olga.send(Server.effects.count_freed([anna])) == 1
  })
}

test "ranges that are approved together have the effects that they have one by one" {
  play(() => {
    queue = open_queue()
    (olga, before) = (queue.olga, queue.history())
    ticked = queue.seen([queue.cor, queue.eva])
    if each(true, false) {
      olga.send(Server.review.approve_ticked(ticked))
    } else {
      for opened in ticked.value { olga.send(Server.review.approve(Seen.of(opened))) }
    }

    expect queue.releases()
      == ["Barn Unknown", "Harbor 2061", "Ice 2011–2021", "Meadow 1971–1981", "Mill 2027"]
    expect free_titles() == "Mill, Ice, Meadow" and queue.waiting() == ["Fien"]
    expect queue.history()[2..] == before
    for (id, death) in [(queue.cor, span(1940, 1950)), (queue.eva, span(1956, 1956))] {
      expect olga.send(Server.makers.page(id)).history.map(it => (it.author, it.event))
        == [("olga", :approved(death)), ("cas", :proposed(death)), ("cas", :added)]
    }
  })
}

test "only an officer or an admin approves ranges together" {
  play(() => {
    queue = open_queue()
    approval = Server.review.approve_ticked(queue.seen([queue.cor, queue.eva, queue.fien]))
    for person in [queue.cas, invited("rita", :reader)] {
      expect person.send(approval) fails e and e.kind is :forbidden
    }

    expect anonymous().send(approval) fails e and e.kind is :signed_out
    expect queue.waiting() == ["Cor", "Eva", "Fien"]
    signed_in("admin").send(approval)
    expect queue.waiting().is_empty()
  })
}

test "one range of an admin's own stops all that they ticked" {
  play(() => {
    (queue, admin) = (open_queue(), signed_in("admin"))
    propose(admin, queue.eva, 1955, 1956)
    expect admin.send(Server.review.approve_ticked(queue.seen([queue.cor, queue.eva]))) fails e
      and e.kind is :forbidden
      and e.message.contains("You proposed the range for Eva")
    expect queue.waiting() == ["Cor", "Fien", "Eva"]
  })
}

test "if the last ticked range has changed or gone, none is approved, and she's told which" {
  play(() => {
    queue = open_queue()
    (cas, gijs) = (queue.cas, add_maker(queue.cas, "Gijs"))
    propose(cas, gijs, 1930, 1935)
    ticked = queue.seen([queue.cor, queue.eva, gijs])
    (seen, changed) =
      (seen_maker(cas, gijs), "Gijs or their range has changed since you ticked it.")
    gone = "The range for Gijs is no longer waiting."
    why = match each(0..7) {
      0 => {
        propose(cas, gijs, 1930, 1931)
        changed
      }
      1 => {
        propose(cas, gijs, 1930, 1931)
        propose(cas, gijs, 1930, 1935)
        changed
      }
      2 => {
        renaming = Edit.of(seen.value.details, MakerDetails { name: "Guus" })
        _ = cas.send(Server.makers.update(gijs, renaming))
        changed
      }
      3 => {
        cas.send(Server.ranges.withdraw(seen))
        gone
      }
      4 => {
        signed_in("admin").send(Server.review.send_back(seen, "No"))
        gone
      }
      5 => {
        signed_in("admin").send(Server.review.approve(seen))
        gone
      }
      else => {
        cas.send(Server.makers.remove(seen))
        "Gijs is no longer in the catalog."
      }
    }

    history = queue.history()
    expect queue.olga.send(Server.review.approve_ticked(ticked)) fails e
      and e.message == "Nothing was approved. {why}"
    expect queue.waiting()[..3] == ["Cor", "Eva", "Fien"] and queue.history() == history
  })
}

test "she approves 1 to 50 ranges, each once" {
  play(() => {
    queue = open_queue()
    olga = queue.olga
    queue.fill_up_to(51)
    rows = olga.send(Server.review.queue(1)).rows + olga.send(Server.review.queue(2)).rows
    all = rows.map(it => it.maker)
    for ticked in [all[..0], all[..]] {
      expect olga.send(Server.review.approve_ticked(Seen.of(ticked))) fails e
        and e.message == "Tick 1 to 50 ranges."
    }

    expect olga.send(Server.review.approve_ticked(Seen.of(all[..2] + all[..1]))) fails e
      and e.kind is :invalid
    expect olga.send(Server.review.count()) == 51
    olga.send(Server.review.approve_ticked(Seen.of(all[1..])))
    expect queue.waiting() == ["Cor"]
  })
}

test "when two officers and a cataloger race over one range, just one of them saves anything" {
  play(() => {
    queue = open_queue()
    (cor, eva, fien) = (queue.cor, queue.eva, queue.fien)
    racers = [
      queue.olga.new_call(Server.review.approve_ticked(queue.seen([cor, eva]))),
      signed_in("admin").new_call(Server.review.approve_ticked(queue.seen([fien, eva]))),
      queue.cas.new_call(Server.ranges.propose(seen_maker(queue.cas, eva), 1900, 1901, "A typo")),
    ]
    replies = simulate(only: [], () => tasks.map_index(3, i => racers[i].send()))
    expect replies.count(reply => reply.status() == 200) == 1
    expect queue.waiting().join(" ") == match replies.find_where(reply => reply.status() == 200) {
      some(0) => "Fien"
      some(1) => "Cor"
      else => "Cor Fien Eva"
    }
  })
}

test "a crash leaves all of them approved or none, and a second try approves each once" {
  play(() => {
    queue = open_queue()
    (same_call, before) = (queue.olga.with_header("idempotency-key", "k1"), queue.history())
    approval = Server.review.approve_ticked(queue.seen([queue.cor, queue.eva, queue.fien]))
    _ = simulate(() => same_call.post_call(approval))
    expect (queue.waiting().size, queue.history().size - before.size) is (3, 0) | (0, 3)
    same_call.send(approval)
    kill()
    start([])
    expect queue.waiting().is_empty() and queue.history()[3..] == before
  })
}

// ## Ticking

fn ticked_in(tab: BrowserTab) -> List<Text> {
  tab.texts(css(".range:has(input) strong")).filter(name => tab.is_checked("Tick {name}"))
}

// Opens the confirmation, and returns what it says.
fn ask(tab: BrowserTab) -> Text {
  tab.click("Approve ticked")
  tab.texts(css("dialog h2, dialog [role=status]")).join(" ")
}

fn turn_to(tab: BrowserTab, page: Int) {
  tab.click(css("[aria-label='Pages of ranges'] button", text: "{page}"))
}

fn makers_in(first: Int, last: Int) -> List<Text> {
  List.filled_by(last - first + 1, i => "Maker {first + i}")
}

test "the confirmation counts ranges and works, and canceling keeps the ticks" with test_tabs {
  play(() => {
    queue = open_queue()
    (tab, history) = (queue.olga.open_tab("/review"), queue.history())
    expect ticked_in(tab).is_empty() and tab.is_disabled("Approve ticked")

    tab.click("Tick Cor")
    expect ask(tab) == "Approve 1 range? 1 work would become free today."
    tab.click("Cancel")
    expect ticked_in(tab) == ["Cor"]

    tab.click("Tick Cor")
    tab.click("Tick Eva")
    expect ask(tab) == "Approve 1 range? No works would become free today."
    tab.press("escape")
    expect ticked_in(tab) == ["Eva"]

    tab.click("Tick Cor")
    expect ask(tab) == "Approve 2 ranges? 2 works would become free today."
    tab.click("Cancel")
    expect ticked_in(tab) == ["Cor", "Eva"] and queue.history() == history

    tab.reload()
    expect ticked_in(tab).is_empty() and tab.is_disabled("Approve ticked")
  })
}

test "she approves two, and the one that isn't ticked still waits" with test_tabs {
  play(() => {
    queue = open_queue()
    (tab, before) = (queue.olga.open_tab("/review"), queue.history())
    tab.click("Tick Cor")
    tab.click("Tick Eva")
    tab.click("Approve ticked")
    tab.click("Approve")
    expect tab.is_visible("2 ranges were approved.") and tab.count(css("dialog[open]")) == 0
    expect tab.texts(css(".range strong")) == ["Fien"] and ticked_in(tab).is_empty()
    expect tab.texts(css("nav .badge")) == ["1"] and tab.count(css(".lost-ticks")) == 0
    expect free_titles() == "Mill, Ice, Meadow" and queue.history()[2..] == before
    expect queue.history()[..2].map(it => "{it.author} {it.subject}") == ["olga Eva", "olga Cor"]
  })
}

test "one box ticks and unticks the whole page" with test_tabs {
  play(() => {
    queue = open_queue()
    tab = queue.olga.open_tab("/review")
    tab.click("Tick Eva")
    tab.click("Tick the whole page")
    expect ticked_in(tab) == ["Cor", "Eva", "Fien"]
    tab.click("Tick the whole page")
    expect ticked_in(tab).is_empty() and tab.is_disabled("Approve ticked")

    tab.click("Tick the whole page")
    expect ask(tab) == "Approve 3 ranges? 2 works would become free today."
    tab.click("Approve")
    expect tab.is_visible("No ranges are waiting.") and not tab.is_visible("Approve ticked")
    expect queue.releases()[0] == "Barn 2028" and free_titles() == "Mill, Ice, Meadow"
  })
}

test "a work that a later death hides stays hidden, and isn't counted" with test_tabs {
  play(() => {
    queue = open_queue()
    propose(queue.cas, queue.anna, 1960, 1965)
    tab = queue.olga.open_tab("/review")
    tab.click("Tick Anna")
    tab.click("Tick Cor")
    expect ask(tab) == "Approve 2 ranges? 1 work would become free today."
    tab.click("Approve")
    expect queue.releases()[3] == "Meadow 2031–2036" and free_titles() == "Ice"
  })
}

test "turning the page clears the ticks, and she stays on hers until it has gone" with test_tabs {
  set_time_limit(2m)
  play(() => {
    queue = open_queue()
    queue.fill_up_to(120)
    tab = queue.olga.open_tab("/review")
    tab.click("Tick the whole page")
    turn_to(tab, 2)
    expect ticked_in(tab).is_empty() and tab.is_disabled("Approve ticked")
    turn_to(tab, 1)
    expect ticked_in(tab).is_empty()

    turn_to(tab, 2)
    tab.click("Tick the whole page")
    tab.click("Tick Maker 51")
    expect not tab.is_checked("Tick the whole page")
    expect ask(tab) == "Approve 49 ranges? No works would become free today."
    tab.click("Approve")
    expect tab.texts(css("nav .badge")) == ["71"] and ticked_in(tab).is_empty()
    expect tab.texts(css(".range strong")) == makers_in(51, 51) + makers_in(101, 120)
    expect tab.address() == "/review?ranges_page=2"

    tab.click("Tick the whole page")
    tab.click("Approve ticked")
    tab.click("Approve")
    expect tab.is_visible("21 ranges were approved.") and ticked_in(tab).is_empty()
    expect tab.texts(css(".range strong")) == ["Cor", "Eva", "Fien"] + makers_in(4, 50)
    expect tab.address() == "/review"
  })
}

test "others have no tick boxes, and nor has a request or an admin's own range" with test_tabs {
  play(() => {
    (queue, admin) = (open_queue(), signed_in("admin"))
    choose_makers(queue.cas, queue.harbor, [queue.eva])
    propose(admin, queue.anna, 1902, 1908)
    for person in [queue.cas, invited("rita", :reader)] {
      theirs = person.open_tab("/review")
      expect theirs.count(css("main input, .own")) == 0 and not theirs.is_visible("Approve ticked")
    }

    tab = admin.open_tab("/review")
    expect tab.count(css(".queue input")) == 3
    expect tab.texts(css(".range:has(.own) strong")) == ["Anna"]
    tab.click("Tick the whole page")
    expect ask(tab) == "Approve 3 ranges? 2 works would become free today."
    tab.click("Approve")
    expect tab.texts(css(".queue strong")) == ["Anna", "Take Ben off Harbor"]
    expect tab.is_disabled("Tick the whole page")
  })
}

// ## Colleagues' changes, the network and the browser

test "a range that changes loses its tick, and one that arrives has none" with test_tabs {
  play(() => {
    queue = open_queue()
    tab = queue.olga.open_tab("/review")
    tab.click("Tick the whole page")
    propose(queue.cas, queue.cor, 1940, 1941)
    propose(queue.cas, queue.cor, 1940, 1950)
    propose(queue.cas, queue.anna, 1902, 1908)
    expect becomes_true(5s, () => tab.is_visible("Tick Anna"))
    expect ticked_in(tab) == ["Eva", "Fien"] and not tab.is_checked("Tick the whole page")
    expect tab.is_visible("No longer ticked, since the range has changed or left this page: Cor.")

    wait(1s)
    is_ticked_again = each(true, false)
    if is_ticked_again {
      tab.click("Tick Cor")
      expect tab.count(css(".lost-ticks")) == 0
    }

    tab.click("Approve ticked")
    tab.click("Approve")
    expect queue.waiting().join(" ") == if is_ticked_again { "Anna" } else { "Cor Anna" }
  })
}

test "a range that changes while she's confirming stops them all, and she's told why"
    with test_tabs {
  play(() => {
    queue = open_queue()
    tab = queue.olga.open_tab("/review")
    tab.click("Tick the whole page")
    tab.click("Approve ticked")
    if each(true, false) {
      propose(queue.cas, queue.eva, 1900, 1901)
      wait(5s)
      tab.click("Approve")
    } else {
      tab.set_network(:late_request(2s))
      tab.click("Approve")
      propose(queue.cas, queue.eva, 1900, 1901)
    }

    why = "Nothing was approved. Eva or their range has changed since you ticked it."
    expect becomes_true(10s, () => tab.has_text(css("dialog[open]"), why))
    expect queue.waiting() == ["Cor", "Fien", "Eva"]

    tab.set_network(:ok)
    wait(5s)
    tab.click("Cancel")
    expect ticked_in(tab) == ["Cor", "Fien"]
  })
}

test "an open confirmation counts a work that a colleague adds meanwhile" with test_tabs {
  play(() => {
    queue = open_queue()
    tab = queue.olga.open_tab("/review")
    tab.click("Tick Cor")
    tab.click("Approve ticked")
    _ = add_work(queue.cas, "Skaters", [queue.cor])
    expect becomes_true(5s, () => tab.is_visible("2 works would become free today."))
  })
}

test "if the reply is lost, each is still approved once, and she's told so" with test_tabs {
  play(() => {
    queue = open_queue()
    (tab, before) = (queue.olga.open_tab("/review"), queue.history())
    tab.click("Tick Cor")
    tab.click("Approve ticked")
    tab.set_network(:lost_reply(1))
    tab.click("Approve")
    expect becomes_true(30s, () => tab.is_visible("1 range was approved."))
    expect queue.history()[1..] == before and tab.count(css(".lost-ticks")) == 0
  })
}

test "she can't confirm until the works have been counted" with test_tabs {
  play(() => {
    tab = open_queue().olga.open_tab("/review")
    tab.click("Tick Cor")
    tab.set_network(:offline)
    expect ask(tab) == "Approve 1 range? Counting the works…"
    wait(2m)
    expect tab.is_disabled("Approve")
    tab.set_network(:ok)
    expect becomes_true(1m, () => tab.is_visible("1 work would become free today."))
    expect tab.is_enabled("Approve")
  })
}

test "the browser's Back brings no ticks with it" with test_tabs {
  play(() => {
    tab = open_queue().olga.open_tab("/review")
    tab.click("Tick Cor")
    tab.click("Open Eva")
    tab.back()
    expect tab.is_visible("Tick Cor") and ticked_in(tab).is_empty()
  })
}

// ## A tick that has gone

fn describe(cataloger: TestClient, id: Str, about: Line) {
  was = seen_maker(cataloger, id).value.details
  _ = cataloger.send(Server.makers.update(id, Edit.of(was, MakerDetails { ..was, about })))
  wait(5s)
}

fn notice_for(names: Str) -> Text {
  "No longer ticked, since the range has changed or left this page: {names}."
}

test "a tick stays gone, with its notice, when the maker's description is changed back"
    with test_tabs {
  play(() => {
    queue = open_queue()
    tab = queue.olga.open_tab("/review")
    tab.click("Tick Cor")
    tab.click("Tick Fien")
    describe(queue.cas, queue.cor, "painter")
    expect tab.is_visible(notice_for("Cor"))
    tab.click("Tick Eva")
    describe(queue.cas, queue.cor, "etcher")
    expect ticked_in(tab) == ["Eva", "Fien"] and tab.is_visible(notice_for("Cor"))

    expect ask(tab) == "Approve 2 ranges? No works would become free today."
    tab.click("Approve")
    expect queue.waiting() == ["Cor"] and free_titles() == "Meadow"
    tab.click("Tick Cor")
    tab.click("Approve ticked")
    tab.click("Approve")
    expect free_titles() == "Mill, Ice, Meadow"
  })
}

test "a tick stays gone when its range leaves her page and returns" with test_tabs {
  play(() => {
    (queue, admin) = (open_queue(), signed_in("admin"))
    queue.fill_up_to(51)
    tab = queue.olga.open_tab("/review?ranges_page=2")
    tab.click("Tick Maker 51")
    propose(queue.cas, queue.anna, 1900, 1905)
    admin.send(Server.review.approve(seen_maker(admin, queue.eva)))
    expect becomes_true(5s, () => tab.is_visible(notice_for("Maker 51")))

    admin.send(Server.review.approve(seen_maker(admin, queue.fien)))
    expect becomes_true(5s, () => tab.is_visible("Tick Maker 51"))
    expect ticked_in(tab).is_empty() and tab.is_disabled("Approve ticked")
    expect tab.is_visible(notice_for("Maker 51"))
  })
}

test "a tick that goes while she's confirming stops them all, even if its range is as it was"
    with test_tabs {
  play(() => {
    (queue, admin) = (open_queue(), signed_in("admin"))
    queue.fill_up_to(52)
    tab = queue.olga.open_tab("/review?ranges_page=2")
    tab.click("Tick the whole page")
    tab.click("Approve ticked")
    why = if each(true, false) {
      id = queue.olga.send(Server.review.queue(2)).rows[0].maker.id
      describe(queue.cas, id, "painter")
      describe(queue.cas, id, "")
      "Maker 51 or their range has changed since you ticked it."
    } else {
      admin.send(Server.review.approve(seen_maker(admin, queue.eva)))
      wait(5s)
      "The range for Maker 51 is no longer waiting on this page."
    }

    history = queue.history()
    tab.click("Approve")
    expect queue.history() == history
    expect tab.has_text(css("dialog[open]"), "Nothing was approved. {why}")
    tab.click("Cancel")
    expect ticked_in(tab) == ["Maker 52"] and tab.is_visible(notice_for("Maker 51"))
  })
}

type Ranged = cor | eva | fien

const all_three: List<Text> = ["Cor", "Eva", "Fien"]

// Most of these can be undone by another.
type Meanwhile = redescribe(Ranged) | propose_again(Ranged) | withdraw(Ranged) | demote_and_restore
type Step = click(Ranged) | colleague(Meanwhile)
type Steps = List<Step> where it.size <= 8
type Meanwhiles = List<Meanwhile> where it.size <= 2

// What her screen should have, by the makers' names. Only her own click adds to `ticked`, or takes
// from `gone`.
data Screen { ticked: List<Text>, gone: List<Text> = [] }

fn Queue.profile(self, which: Ranged) -> Profile {
  seen_maker(@cas, [@cor, @eva, @fien][Int(which)]).value
}

// Returns the names of those whose ticks it takes away.
fn Queue.change(self, change: Meanwhile) -> List<Text> {
  :redescribe(which) | :propose_again(which) | :withdraw(which) = change else {
    admin = signed_in("admin")
    admin.send(Server.people.set_role(id_of(admin, "olga"), :reader))
    wait(5s)
    admin.send(Server.people.set_role(id_of(admin, "olga"), :officer))
    return all_three
  }

  maker = @profile(which)
  match change {
    :redescribe(_) =>
      describe(@cas, maker.id, if maker.details.about == "etcher" { "" } else { "etcher" })
    :propose_again(_) => propose(@cas, maker.id, 1940, 1950)
    else => if maker.proposed is not none { @cas.send(Server.ranges.withdraw(Seen.of(maker))) }
  }

  [maker.details.name]
}

fn Screen.follow(edit self, queue: Queue, change: Meanwhile) {
  changed = queue.change(change)
  wait(5s)
  @gone += @ticked.filter(name => changed.has(name))
  @ticked.retain(name => not changed.has(name))
}

fn Screen.compare(self, tab: BrowserTab) {
  expect ticked_in(tab).sorted() == @ticked.sorted()
  notice = tab.texts(css(".lost-ticks")).join("")
  expect all_three.filter(name => notice.contains(name)) == @gone.sorted()
}

test "whatever colleagues do, she approves just the ticks that she gave and that haven't gone" (
  steps: Steps,
  while_confirming: Meanwhiles,
) with test_tabs {
  set_time_limit(5m)
  play(() => {
    queue = open_queue()
    tab = queue.olga.open_tab("/review")
    tab.click("Tick the whole page")
    var screen = Screen { ticked: all_three }
    for step in steps {
      match step {
        :colleague(change) => screen.follow(queue, change)
        :click(which) => {
          name = queue.profile(which).details.name
          if not queue.waiting().has(name) { continue }
          tab.click("Tick {name}")
          screen.gone.retain(it => it != name)
          if screen.ticked.find(name) is some(at) {
            _ = screen.ticked.remove(at)
          } else {
            screen.ticked.push(name)
          }
        }
      }

      screen.compare(tab)
    }

    confirmed = copy screen.ticked
    if confirmed.is_empty() { return }
    tab.click("Approve ticked")
    for change in while_confirming { screen.follow(queue, change) }
    waiting = queue.waiting()
    tab.click("Approve")
    if screen.ticked == confirmed {
      expect queue.waiting() == waiting.filter(name => not confirmed.has(name))
    } else {
      expect queue.waiting() == waiting
        and tab.has_text(css("dialog[open]"), "Nothing was approved.")
      tab.click("Cancel")
      screen.compare(tab)
    }
  })
}
