// The cases of the ticket that asked for approving several ranges at once, and others like them.
// It's 2027, and the term is 70 years.
//
//   Maker  Approved    Waiting     Works
//   Anna   1900–1910               Meadow
//   Ben    1990                    Harbor
//   Cor                1940–1950   Ice, Mill
//   Eva                1956        Mill, Harbor
//   Fien               1957        Barn
import calls { Edit, Seen }
import tasks
import test_tabs { css }
import extra/data_table { Query }
import server/scenarios { TestClient, anonymous, kill, start }
import ../share/years { Year, span }
import ./account { signed_in }
import ./collection
import ./effects
import ./gallery { free_titles }
import ./history { Change }
import ./imports { import_all }
import ./main { play }
import ./makers { MakerDetails, Profile, add_maker, seen_maker }
import ./people { invited }
import ./ranges
import ./review
import ./small_museum { add_approved }
import ./state { Reason }
import ./works { add_work }

with scenarios

// Cas is a cataloger, and Olga is the officer. The rest are ids.
data Queue { cas: TestClient, olga: TestClient, anna: Text, cor: Text, eva: Text, fien: Text }

fn open_queue() -> Queue {
  (cas, olga) = (invited("cas", :cataloger), invited("olga", :officer))
  anna = add_approved(cas, olga, "Anna", 1900, 1910)
  ben = add_approved(cas, olga, "Ben", 1990, 1990)
  cor = cas.send(Server.makers.add(MakerDetails { name: "Cor", about: "etcher" }))
  (eva, fien) = (add_maker(cas, "Eva"), add_maker(cas, "Fien"))
  propose(cas, cor, 1940, 1950)
  propose(cas, eva, 1956, 1956)
  propose(cas, fien, 1957, 1957)
  _ = add_work(cas, "Meadow", [anna])
  _ = add_work(cas, "Ice", [cor])
  _ = add_work(cas, "Mill", [cor, eva])
  _ = add_work(cas, "Harbor", [ben, eva])
  _ = add_work(cas, "Barn", [fien])
  Queue { cas, olga, anna, cor, eva, fien }
}

fn propose(cataloger: TestClient, id: Str, earliest: Year, latest: Year, source: Reason = "RKD") {
  cataloger.send(Server.ranges.propose(seen_maker(cataloger, id), earliest, latest, source))
}

// Adds ranges for "Maker 4" and so on, who are named for their places in the queue.
fn Queue.fill_up_to(self, total: Int) {
  var file = "Number,Title,Maker,Latest death,Source"
  for place in 4..=total { file.add("\nN-{place},Study,Maker {place},1990,RKD") }
  import_all(@cas, file)
}

fn Queue.seen(self, ids: [Text]) -> Seen<List<Profile>> {
  Seen.of(ids.map(id => seen_maker(@olga, id).value))
}

fn Queue.history(self) -> List<Change> { @olga.send(Server.history.recent(none)).changes }

fn Queue.waiting(self) -> List<Text> {
  @olga.send(Server.review.queue(1)).rows.map(it => it.maker.details.name)
}

fn Queue.releases(self) -> List<Text> {
  @olga.send(Server.collection.list(Query {})).rows.map(it => "{it.title} {it.release.label()}")
}

// ## What the queue shows

test "all staff see each range's latest source in full, and its maker's description"
    with test_tabs {
  play(() => {
    queue = open_queue()
    for person in [queue.olga, queue.cas, invited("rita", :reader)] {
      tab = person.open_tab("/review")
      expect tab.texts(css(".range strong")) == ["Cor", "Eva", "Fien"]
      expect tab.texts(css(".range blockquote")) == ["RKD", "RKD", "RKD"]
      expect tab.texts(css(".range .about")) == ["etcher"]
      expect tab.texts(css(".range:first-child .about")) == ["etcher"]
    }

    longest = "A letter. ".repeat(199) + "Its ending"
    propose(queue.cas, queue.eva, 1956, 1956, Reason(longest))
    expect queue.olga.open_tab("/review").texts(css(".range blockquote")) == ["RKD", "RKD", longest]
  })
}

// ## Approving together

test "a work counts once if the ticked ranges would free it, and not if it's free already" {
  play(() => {
    queue = open_queue()
    Queue { olga, anna, cor, eva, fien, .. } = queue
    propose(queue.cas, anna, 1902, 1908)
    counts: List<(List<Text>, Int)> = [
      ([cor], 1),
      ([eva], 0),
      ([cor, eva], 2),
      ([cor, eva, fien], 2),
      ([anna], 0),
      ([cor, cor], 1),
    ]
    for (ticked, freed) in counts {
      expect olga.send(Server.effects.count_freed(ticked)) == freed
    }

    // Approving a later death leaves "Meadow" hidden, and an earlier one then frees it.
    propose(queue.cas, anna, 1960, 1965)
    expect olga.send(Server.effects.count_freed([anna])) == 0
    olga.send(Server.review.approve(seen_maker(olga, anna)))
    propose(queue.cas, anna, 1950, 1956)
    expect olga.send(Server.effects.count_freed([anna])) == 1
  })
}

test "ranges that are approved together have the effects that they have one by one" {
  play(() => {
    queue = open_queue()
    (olga, before) = (queue.olga, queue.history())
    ticked = queue.seen([queue.cor, queue.eva])
    if each(true, false) {
      olga.send(Server.review.approve_ticked(ticked))
    } else {
      for opened in ticked.value { olga.send(Server.review.approve(Seen.of(opened))) }
    }

    expect queue.releases()
      == ["Barn Unknown", "Harbor 2061", "Ice 2011–2021", "Meadow 1971–1981", "Mill 2027"]
    expect free_titles() == "Mill, Ice, Meadow" and queue.waiting() == ["Fien"]
    expect queue.history()[2..] == before
    for (id, death) in [(queue.cor, span(1940, 1950)), (queue.eva, span(1956, 1956))] {
      expect olga.send(Server.makers.page(id)).history.map(it => (it.author, it.event))
        == [("olga", :approved(death)), ("cas", :proposed(death)), ("cas", :added)]
    }
  })
}

test "only an officer or an admin approves ranges together" {
  play(() => {
    queue = open_queue()
    approval = Server.review.approve_ticked(queue.seen([queue.cor, queue.eva, queue.fien]))
    for person in [queue.cas, invited("rita", :reader)] {
      expect person.send(approval) fails e and e.kind is :forbidden
    }

    expect anonymous().send(approval) fails e and e.kind is :signed_out
    expect queue.waiting() == ["Cor", "Eva", "Fien"]
    signed_in("admin").send(approval)
    expect queue.waiting().is_empty()
  })
}

test "one range of an admin's own stops all that they ticked" {
  play(() => {
    (queue, admin) = (open_queue(), signed_in("admin"))
    propose(admin, queue.eva, 1955, 1956)
    expect admin.send(Server.review.approve_ticked(queue.seen([queue.cor, queue.eva]))) fails e
      and e.kind is :forbidden
      and e.message.contains("You proposed the range for Eva")
    expect queue.waiting() == ["Cor", "Fien", "Eva"]
  })
}

test "if the last ticked range has changed or gone, none is approved, and she's told which" {
  play(() => {
    queue = open_queue()
    (cas, gijs) = (queue.cas, add_maker(queue.cas, "Gijs"))
    propose(cas, gijs, 1930, 1935)
    ticked = queue.seen([queue.cor, queue.eva, gijs])
    (seen, changed) =
      (seen_maker(cas, gijs), "Gijs or their range has changed since you ticked it.")
    gone = "The range for Gijs is no longer waiting."
    why = match each(0..7) {
      0 => {
        propose(cas, gijs, 1930, 1931)
        changed
      }
      1 => {
        propose(cas, gijs, 1930, 1931)
        propose(cas, gijs, 1930, 1935)
        changed
      }
      2 => {
        renaming = Edit.of(seen.value.details, MakerDetails { name: "Guus" })
        _ = cas.send(Server.makers.update(gijs, renaming))
        changed
      }
      3 => {
        cas.send(Server.ranges.withdraw(seen))
        gone
      }
      4 => {
        signed_in("admin").send(Server.review.send_back(seen, "No"))
        gone
      }
      5 => {
        signed_in("admin").send(Server.review.approve(seen))
        gone
      }
      else => {
        cas.send(Server.makers.remove(seen))
        "Gijs is no longer in the catalog."
      }
    }

    history = queue.history()
    expect queue.olga.send(Server.review.approve_ticked(ticked)) fails e
      and e.message == "Nothing was approved. {why}"
    expect queue.waiting()[..3] == ["Cor", "Eva", "Fien"] and queue.history() == history
  })
}

test "she approves 1 to 50 ranges, each once" {
  play(() => {
    queue = open_queue()
    olga = queue.olga
    queue.fill_up_to(51)
    rows = olga.send(Server.review.queue(1)).rows + olga.send(Server.review.queue(2)).rows
    all = rows.map(it => it.maker)
    for ticked in [all[..0], all[..]] {
      expect olga.send(Server.review.approve_ticked(Seen.of(ticked))) fails e
        and e.message == "Tick 1 to 50 ranges."
    }

    expect olga.send(Server.review.approve_ticked(Seen.of(all[..2] + all[..1]))) fails e
      and e.kind is :invalid
    expect olga.send(Server.review.count()) == 51
    olga.send(Server.review.approve_ticked(Seen.of(all[1..])))
    expect queue.waiting() == ["Cor"]
  })
}

test "when two officers and a cataloger race over one range, just one of them saves anything" {
  play(() => {
    queue = open_queue()
    (cor, eva, fien) = (queue.cor, queue.eva, queue.fien)
    racers = [
      queue.olga.new_call(Server.review.approve_ticked(queue.seen([cor, eva]))),
      signed_in("admin").new_call(Server.review.approve_ticked(queue.seen([fien, eva]))),
      queue.cas.new_call(Server.ranges.propose(seen_maker(queue.cas, eva), 1900, 1901, "A typo")),
    ]
    replies = simulate(only: [], () => tasks.map_index(3, i => racers[i].send()))
    expect replies.count(reply => reply.status() == 200) == 1
    expect queue.waiting().join(" ") == match replies.find_where(reply => reply.status() == 200) {
      some(0) => "Fien"
      some(1) => "Cor"
      else => "Cor Fien Eva"
    }
  })
}

test "a crash leaves all of them approved or none, and a second try approves each once" {
  play(() => {
    queue = open_queue()
    (same_call, before) = (queue.olga.with_header("idempotency-key", "k1"), queue.history())
    approval = Server.review.approve_ticked(queue.seen([queue.cor, queue.eva, queue.fien]))
    _ = simulate(() => same_call.post_call(approval))
    expect (queue.waiting().size, queue.history().size - before.size) is (3, 0) | (0, 3)
    same_call.send(approval)
    kill()
    start([])
    expect queue.waiting().is_empty() and queue.history()[3..] == before
  })
}
