// The cases of the ticket that asked for approving several ranges at once, and others like them.
// It's 2027, and the term is 70 years.
//
//   Maker  Approved    Waiting     Works
//   Anna   1900–1910               Meadow
//   Ben    1990                    Harbor
//   Cor                1940–1950   Ice, Mill
//   Eva                1956        Mill, Harbor
//   Fien               1957        Barn
import test_tabs { css }
import server/scenarios { TestClient }
import ../share/years { Year }
import ./main { play }
import ./makers { MakerDetails, add_maker, seen_maker }
import ./people { invited }
import ./ranges
import ./small_museum { add_approved }
import ./state { Reason }
import ./works { add_work }

with scenarios

// Cas is a cataloger, and Olga is the officer. The rest are ids.
data Queue { cas: TestClient, olga: TestClient, anna: Text, cor: Text, eva: Text, fien: Text }

fn open_queue() -> Queue {
  (cas, olga) = (invited("cas", :cataloger), invited("olga", :officer))
  anna = add_approved(cas, olga, "Anna", 1900, 1910)
  ben = add_approved(cas, olga, "Ben", 1990, 1990)
  cor = cas.send(Server.makers.add(MakerDetails { name: "Cor", about: "etcher" }))
  (eva, fien) = (add_maker(cas, "Eva"), add_maker(cas, "Fien"))
  propose(cas, cor, 1940, 1950)
  propose(cas, eva, 1956, 1956)
  propose(cas, fien, 1957, 1957)
  _ = add_work(cas, "Meadow", [anna])
  _ = add_work(cas, "Ice", [cor])
  _ = add_work(cas, "Mill", [cor, eva])
  _ = add_work(cas, "Harbor", [ben, eva])
  _ = add_work(cas, "Barn", [fien])
  Queue { cas, olga, anna, cor, eva, fien }
}

fn propose(cataloger: TestClient, id: Str, earliest: Year, latest: Year, source: Reason = "RKD") {
  cataloger.send(Server.ranges.propose(seen_maker(cataloger, id), earliest, latest, source))
}

// ## What the queue shows

test "all staff see each range's latest source in full, and its maker's description"
    with test_tabs {
  play(() => {
    queue = open_queue()
    for person in [queue.olga, queue.cas, invited("rita", :reader)] {
      tab = person.open_tab("/review")
      expect tab.texts(css(".range strong")) == ["Cor", "Eva", "Fien"]
      expect tab.texts(css(".range blockquote")) == ["RKD", "RKD", "RKD"]
      expect tab.texts(css(".range .about")) == ["etcher"]
      expect tab.texts(css(".range:first-child .about")) == ["etcher"]
    }

    longest = "A letter. ".repeat(199) + "Its ending"
    propose(queue.cas, queue.eva, 1956, 1956, Reason(longest))
    expect queue.olga.open_tab("/review").texts(css(".range blockquote")) == ["RKD", "RKD", longest]
  })
}
