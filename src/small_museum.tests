// A museum of three works, for scenes about who can free one. It's 2027, and the term is 70 years.
//
//   Work    Makers and their deaths     Release     Status
//   Harbor  Anna 1900–1910, Ben 1990    2061        in copyright
//   Dunes   Ben 1990                    2061        in copyright
//   Meadow  Anna 1900–1910              1971–1981   free
//
// Cor died in 1950, and has no works.
import server/scenarios { TestClient }
import ../share/years { Span, Year }
import ./makers { add_maker, seen_maker }
import ./people { invited }
import ./ranges { propose_range }
import ./review
import ./works { add_work }

// Cas and Dirk are catalogers, and Olga is the officer. The rest are ids.
pub data SmallMuseum {
  cas: TestClient,
  dirk: TestClient,
  olga: TestClient,
  anna: Text,
  ben: Text,
  cor: Text,
  harbor: Text,
  dunes: Text,
  meadow: Text,
}

pub fn open_small_museum() -> SmallMuseum {
  (cas, olga) = (invited("cas", :cataloger), invited("olga", :officer))
  anna = add_approved(cas, olga, "Anna", 1900, 1910)
  ben = add_approved(cas, olga, "Ben", 1990, 1990)
  cor = add_approved(cas, olga, "Cor", 1950, 1950)
  (harbor, dunes) = (add_work(cas, "Harbor", [anna, ben]), add_work(cas, "Dunes", [ben]))
  meadow = add_work(cas, "Meadow", [anna])
  SmallMuseum {
    cas,
    dirk: invited("dirk", :cataloger),
    olga,
    anna,
    ben,
    cor,
    harbor,
    dunes,
    meadow,
  }
}

pub fn add_approved(
  cas: TestClient,
  olga: TestClient,
  name: Str,
  earliest: Year,
  latest: Year,
) -> Text {
  id = add_maker(cas, name)
  propose_range(cas, id, earliest, latest)
  olga.send(Server.review.approve(seen_maker(olga, id)))
  id
}

pub fn SmallMuseum.release(self, work_id: Str) -> Span {
  @olga.send(Server.works.page(work_id)).release
}
