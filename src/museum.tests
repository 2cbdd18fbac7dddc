// A small museum for scenes, whose answers were worked out by hand. A scene starts in 2027, so with
// a term of 70 years, a work is free if all its makers had died by the end of 1956.
//
//   Work      Makers and their deaths            Release     Status
//   Red Mill  Mondriaan 1944                     2015        free
//   Tulips    Roos 1956                          2027        free
//   Dunes     Vos 1940–1960                      2011–2031   possibly free
//   Harbor    Mondriaan 1944, Vos 1940–1960      2015–2031   possibly free
//   Skaters   Kuiper unknown                     unknown     possibly free
//   Ferry     Smit 1957                          2028        in copyright
//   Almanac   Vos 1940–1960, Smit 1957           2028–2031   in copyright
//   Station   Vos 1940–1960, Brands 1958–1975    2029–2046   in copyright
import server/scenarios { TestClient }
import ../share/years { Year }
import ./makers { add_maker, seen_maker }
import ./people { invited }
import ./ranges { propose_range }
import ./review
import ./works { Kind, WorkDetails }

// Cas is the cataloger and Olga is the officer. The rest are ids, and `works` has those by title.
pub data Museum {
  cas: TestClient,
  olga: TestClient,
  mondriaan: Text,
  vos: Text,
  works: Map<Text, Text> = Map(),
}

pub fn open_museum() -> Museum {
  (cas, olga) = (invited("cas", :cataloger), invited("olga", :officer))
  (mondriaan, vos) = (add_maker(cas, "Piet Mondriaan"), add_maker(cas, "Lena Vos"))
  (roos, smit) = (add_maker(cas, "Anna Roos"), add_maker(cas, "Bram Smit"))
  (brands, kuiper) = (add_maker(cas, "Wim Brands"), add_maker(cas, "Joost Kuiper"))
  var museum = Museum { cas, olga, mondriaan, vos }
  museum.settle(mondriaan, 1944, 1944)
  museum.settle(vos, 1940, 1960)
  museum.settle(roos, 1956, 1956)
  museum.settle(smit, 1957, 1957)
  museum.settle(brands, 1958, 1975)

  museum.acquire("Red Mill", :painting, [mondriaan])
  museum.acquire("Tulips", :print, [roos])
  museum.acquire("Dunes", :painting, [vos])
  museum.acquire("Harbor", :print, [mondriaan, vos])
  museum.acquire("Skaters", :photograph, [kuiper])
  museum.acquire("Ferry", :poster, [smit])
  museum.acquire("Almanac", :book, [vos, smit])
  museum.acquire("Station", :poster, [vos, brands])
  museum
}

// Has a range proposed and approved.
pub fn Museum.settle(self, maker_id: Str, earliest: Year?, latest: Year?) {
  propose_range(@cas, maker_id, earliest, latest)
  @olga.send(Server.review.approve(seen_maker(@olga, maker_id)))
}

fn Museum.acquire(edit self, title: Str, kind: Kind, maker_ids: List<Text>) {
  details = WorkDetails { number: "SK-{@works.size + 1}", title, kind, maker_ids }
  @works[title] = @cas.send(Server.works.add(details))
}
