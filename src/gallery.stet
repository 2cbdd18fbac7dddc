// What visitors see: the works that are free.
import calls
import extra/text_order
import server/backend { Now }
import ../share/copyright
import ../share/years { Death, dutch_year }
import ./access
import ./rights
import ./search
import ./state { Kind, State, Work, WorkDetails }

pub data Artist { name: Text, about: Text, death: Death }

// A waiting range may put `free_since` later, and nothing else here may depend on one. So
// `is_exact` says only that the approved ranges rule out an earlier year.
pub data Exhibit {
  key id: Text,
  number: Text,
  title: Text,
  kind: Kind,
  dated: Text,
  description: Text,
  makers: List<Artist>,
  free_since: Int,
  is_exact: Bool,
  picture_id: Text?,
}

fn exhibit(db: State, id: Str, work: Work) -> Exhibit {
  claim result.id == id and describes(result, db, work)

  WorkDetails { number, title, kind, dated, description, maker_ids } = work.details
  makers = maker_ids.map(maker_id => {
    maker = rights.credited_maker(db, maker_id)
    Artist { name: maker.details.name, about: maker.details.about, death: maker.dating.approved }
  })

  free_since = rights.release_years(db, work).latest else panic("a free work has a latest year")
  approved_release = copyright.release_years(makers.map(maker => maker.death), db.term)
  Exhibit {
    id,
    number,
    title,
    kind,
    dated,
    description,
    makers,
    free_since,
    is_exact: approved_release.earliest == free_since,
    picture_id: work.picture?.id,
  }
}

pub data Wanted { search: Text = "", kind: Kind? = none, only_new: Bool = false, page: Int = 1 }

// One page of the works that match. `free`, `newly_free` and `kinds` are of the whole gallery.
pub data Wall {
  works: List<Exhibit>,
  page: Int,
  page_count: Int,
  free: Int,
  newly_free: Int,
  kinds: List<Kind>,
}

const page_size = 24

export query browse(db: State, now: Now, wanted: Wanted) -> Wall by anyone {
  spec all = cards(db, wanted, dutch_year(now))
  claim succeeds and every shown in result.works { is_of_free_work(shown, db, now) }
  claim succeeds and result.free == access.free_rows(db, dutch_year(now)).size
  claim succeeds
    and identical(
      (result.works.map(it => it.id), Wall { ..result, works: [] }),
      bare_wall(all, wanted.page, dutch_year(now)),
    )

  // A visitor who only turns the pages comes to each free work.
  claim succeeds and every id: Text {
    if access.has_free_work(db, id, dutch_year(now))
        and wanted == Wanted { page: page_of(all, id) } {
      shows(result.works, id) and 1 <= wanted.page <= result.page_count
    }
  }

  this_year = dutch_year(now)
  (ids, wall) = bare_wall(cards(db, wanted, this_year), wanted.page, this_year)
  Wall { ..wall, works: ids.map(id => free_exhibit(db, id, this_year)) }
}

// What it takes to count, find and order a free work. A whole gallery's exhibits could be too much
// for a request to hold.
pub data Card { id: Text, kind: Kind, free_since: Int, title_key: Text, is_wanted: Bool }

fn card(work: Exhibit, wanted: Wanted, this_year: Int) -> Card {
  is_found = is_wanted(work, wanted, this_year)
  Card {
    id: work.id,
    kind: work.kind,
    free_since: work.free_since,
    title_key: if is_found { text_order.sort_key(work.title) } else { "" },
    is_wanted: is_found,
  }
}

pub fn cards(db: State, wanted: Wanted, this_year: Int) -> List<Card> {
  spec rows = access.free_rows(db, this_year)
  claim result.size == rows.size
  claim every i in 0..rows.size {
    result[i].id == rows[i].0 and is_card_of(result[i], db, rows[i].1, wanted, this_year)
  }

  claim every it in result { access.has_free_work(db, it.id, this_year) }
  claim every id: Text {
    if access.has_free_work(db, id, this_year) {
      any it in result { it.id == id }
    }
  }

  claim if wanted == Wanted { page: wanted.page } {
    every it in result { it.is_wanted }
  }

  access.free_ids(db, this_year).map(id => card(free_exhibit(db, id, this_year), wanted, this_year))
}

fn free_exhibit(db: State, id: Str, this_year: Int) -> Exhibit {
  proved require access.has_free_work(db, id, this_year)

  exhibit(db, id, access.free_work(db, id, this_year) catch _ { panic("it was found to be free") })
}

// Returns the ids of the page's works, and the rest of the wall. This isn't given the catalog, so
// its counts and its order can't depend on anything that's hidden.
fn bare_wall(all: [Card], wanted_page: Int, this_year: Int) -> (List<Text>, Wall) {
  spec listed = newest_first(all.filter(it => it.is_wanted))
  claim every id in result.0 {
    any it in all { it.id == id }
  }

  claim every i in 0..listed.size {
    if wanted_page == i / page_size + 1 { result.0.get(i % page_size) == listed[i].id }
  }

  claim every id: Text {
    if (any it in all { it.id == id })
        and (every it in all { it.is_wanted })
        and wanted_page == page_of(all, id) {
      result.0.has(id) and 1 <= wanted_page <= result.1.page_count
    }
  }

  claim result.1.free == all.size and result.1.works.is_empty()

  found = newest_first(all.filter(it => it.is_wanted))
  prove if (every it in all { it.is_wanted }) { identical(all.filter(it => it.is_wanted), all) }

  page_count = max(1, found.size.ceil_div(page_size))
  page = wanted_page.clamp(1, page_count)
  wall = Wall {
    works: [],
    page,
    page_count,
    free: all.size,
    newly_free: all.count(work => work.free_since == this_year),
    kinds: Kind.all.filter(kind => all.any(work => work.kind == kind)),
  }

  (found[(page - 1) * page_size..min(page * page_size, found.size)].map(it => it.id), wall)
}

// Works that were freed in the same year are in the order of their titles.
fn newest_first(take works: List<Card>) -> List<Card> {
  claim is_permutation(result, old works)

  works.sort_by(work => (-work.free_since, work.title_key[..]))
  works
}

fn is_wanted(work: Exhibit, wanted: Wanted, this_year: Int) -> Bool {
  claim if wanted == Wanted { page: wanted.page } { result }

  names = work.makers.map(maker => maker.name).join(" ")
  (wanted.kind is none or wanted.kind == work.kind)
    and (not wanted.only_new or work.free_since == this_year)
    and search.matches("{work.title} {names} {work.number}", wanted.search)
}

export query one(db: State, now: Now, id: Text) -> Exhibit by anyone {
  claim succeeds == access.has_free_work(db, id, dutch_year(now))
  claim if succeeds { result.id == id and is_of_free_work(result, db, now) }
  claim if fails problem {
    problem is calls.CallError(refusal) and identical(refusal, access.not_free())
  }

  exhibit(db, id, access.free_work(db, id, dutch_year(now)))
}

// ## The words that those claims use

// Whether each part of an exhibit, apart from its id, is true of this work.
pub spec fn describes(shown: Exhibit, db: State, work: Work) -> Bool {
  WorkDetails { number, title, kind, dated, description, maker_ids } = work.details
  (shown.number, shown.title, shown.kind) == (number, title, kind)
    and (shown.dated, shown.description) == (dated, description)
    and shown.picture_id == work.picture?.id
    and shown.makers.size == maker_ids.size
    and (every i in 0..maker_ids.size {
      db.makers.row(maker_ids[i]) is some(maker)
        and shown.makers[i] == Artist {
          name: maker.details.name,
          about: maker.details.about,
          death: maker.dating.approved,
        }
    })
    and rights.every_term_has_passed(db, work, shown.free_since)
    and not rights.every_term_has_passed(db, work, shown.free_since - 1)
    and shown.is_exact == (any maker in shown.makers {
      maker.death.earliest is some(died) and died + db.term + 1 == shown.free_since
    })
}

pub spec fn is_card_of(it: Card, db: State, work: Work, wanted: Wanted, this_year: Int) -> Bool {
  any shown: Exhibit {
    shown.id == it.id
      and describes(shown, db, work)
      and identical(it, card(shown, wanted, this_year))
  }
}

spec fn is_of_free_work(shown: Exhibit, db: State, now: Now) -> Bool {
  db.works.row(shown.id) is some(work)
    and rights.every_term_has_passed(db, work, dutch_year(now))
    and describes(shown, db, work)
}

spec fn shows(works: [Exhibit], id: Str) -> Bool {
  any shown in works { shown.id == id }
}

spec fn page_of(all: [Card], id: Str) -> Int {
  (newest_first(all).find_where(shown => shown.id == id) else 0) / page_size + 1
}
