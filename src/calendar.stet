// The works that each New Year will free.
import extra/data_table { Query, ServerPage }
import server/backend { Now, User }
import ../share/copyright { status }
import ../share/years { Span, Year, dutch_year }
import ./access
import ./collection
import ./collection { WorkRow }
import ./rights
import ./state { State }

// How many works are called free from this year on. `at_the_latest` counts those that research
// might move to an earlier year.
pub data NewYear { key year: Int, exact: Int, at_the_latest: Int }

pub data Calendar {
  this_year: Int,
  free: Int,
  possibly_free: Int,
  in_copyright: Int,
  open_ended: Int,  // Works with no latest year aren't in any NewYear.
  years: List<NewYear>,
  chosen_year: Int,
  works: ServerPage<WorkRow>,  // of the chosen year
}

const years_shown = 20

// The stretch of years that has `year` in it, which is next year unless one is chosen.
export query around(
  user: User,
  db: State,
  now: Now,
  year: Year?,
  query: Query = Query {},
) -> Calendar {
  this_year = dutch_year(now)
  chosen_year: Int = year else (this_year + 1)
  first = chosen_year - (chosen_year - this_year).floor_mod(years_shown)
  var releases = List<Span>(), chosen = List<WorkRow>()
  for it in access.works(db, user) {
    work = it.value()
    release = rights.release_years(db, work)
    releases.push(release)
    if release.latest == chosen_year { chosen.push(collection.row(db, it.key(), work, this_year)) }
  }

  Calendar {
    this_year,
    free: releases.count(it => status(it, this_year) is :free),
    possibly_free: releases.count(it => status(it, this_year) is :uncertain),
    in_copyright: releases.count(it => status(it, this_year) is :protected),
    open_ended: releases.count(it => it.latest is none),
    years: List.filled_by(years_shown, i => new_year(releases, first + i)),
    chosen_year,
    works: query.page_of(collection.by_title(chosen)),
  }
}

fn new_year(releases: [Span], year: Int) -> NewYear {
  freed = releases.filter(it => it.latest == year)
  exact = freed.count(it => it.is_exact())
  NewYear { year, exact, at_the_latest: freed.size - exact }
}
