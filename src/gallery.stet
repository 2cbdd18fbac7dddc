// What visitors see: the works that are free.
import extra/text_order
import server/backend { Now }
import ../share/copyright
import ../share/years { Death, dutch_year }
import ./access
import ./rights
import ./search
import ./state { Kind, State, Work, WorkDetails }

pub data Artist { name: Text, about: Text, death: Death }

// A waiting range may put `free_since` later, and nothing else here may depend on one. So
// `is_exact` says only that the approved ranges rule out an earlier year.
pub data Exhibit {
  key id: Text,
  number: Text,
  title: Text,
  kind: Kind,
  dated: Text,
  description: Text,
  makers: List<Artist>,
  free_since: Int,
  is_exact: Bool,
  picture_id: Text?,
}

fn exhibit(db: State, id: Str, work: Work) -> Exhibit {
  WorkDetails { number, title, kind, dated, description, maker_ids } = work.details
  makers = maker_ids.map(maker_id => {
    maker = rights.credited_maker(db, maker_id)
    Artist { name: maker.details.name, about: maker.details.about, death: maker.dating.approved }
  })

  free_since = rights.release_years(db, work).latest else panic("a free work has a latest year")
  approved_release = copyright.release_years(makers.map(maker => maker.death), db.term)
  Exhibit {
    id,
    number,
    title,
    kind,
    dated,
    description,
    makers,
    free_since,
    is_exact: approved_release.earliest == free_since,
    picture_id: work.picture?.id,
  }
}

pub data Wanted { search: Text = "", kind: Kind? = none, only_new: Bool = false, page: Int = 1 }

// One page of the works that match. `free`, `newly_free` and `kinds` are of the whole gallery.
pub data Wall {
  works: List<Exhibit>,
  page: Int,
  page_count: Int,
  free: Int,
  newly_free: Int,
  kinds: List<Kind>,
}

const page_size = 24

export query browse(db: State, now: Now, wanted: Wanted) -> Wall by anyone {
  this_year = dutch_year(now)
  all = access.free_works(db, this_year).map((id, work) => exhibit(db, id, work))
  var found = all.filter(work => is_wanted(work, wanted, this_year))
  text_order.sort_by(edit found, work => work.title)
  found.sort_by(work => -work.free_since)

  page_count = max(1, found.size.ceil_div(page_size))
  page = wanted.page.clamp(1, page_count)
  Wall {
    works: found[(page - 1) * page_size..min(page * page_size, found.size)],
    page,
    page_count,
    free: all.size,
    newly_free: all.count(work => work.free_since == this_year),
    kinds: Kind.all.filter(kind => all.any(work => work.kind == kind)),
  }
}

fn is_wanted(work: Exhibit, wanted: Wanted, this_year: Int) -> Bool {
  names = work.makers.map(maker => maker.name).join(" ")
  (wanted.kind is none or wanted.kind == work.kind)
    and (not wanted.only_new or work.free_since == this_year)
    and search.matches("{work.title} {names} {work.number}", wanted.search)
}

export query one(db: State, now: Now, id: Text) -> Exhibit by anyone {
  exhibit(db, id, access.free_work(db, id, dutch_year(now)))
}
