// The works that each New Year will free.
import server/backend { Now, User }
import ../share/years { Year, dutch_year }
import ./access
import ./collection
import ./collection { WorkRow }
import ./state { State }

// How many works are called free from this year on. `at_the_latest` counts those that research
// might move to an earlier year.
pub data NewYear { key year: Int, exact: Int, at_the_latest: Int }

pub data Calendar {
  this_year: Int,
  free: Int,
  possibly_free: Int,
  in_copyright: Int,
  open_ended: Int,  // Works with no latest year aren't in any NewYear.
  years: List<NewYear>,
  chosen_year: Int,
  works: List<WorkRow>,
}

const years_shown = 20

// The stretch of years that has `year` in it, which is next year unless one is chosen.
export query around(user: User, db: State, now: Now, year: Year?) -> Calendar {
  this_year = dutch_year(now)
  chosen_year: Int = year else (this_year + 1)
  first = chosen_year - (chosen_year - this_year).floor_mod(years_shown)
  works = collection.rows(db, access.works(db, user), this_year)
  Calendar {
    this_year,
    free: works.count(work => work.status is :free),
    possibly_free: works.count(work => work.status is :uncertain),
    in_copyright: works.count(work => work.status is :protected),
    open_ended: works.count(work => work.release.latest is none),
    years: List.filled_by(years_shown, i => new_year(works, first + i)),
    chosen_year,
    works: works.filter(work => work.release.latest == chosen_year),
  }
}

fn new_year(works: [WorkRow], year: Int) -> NewYear {
  freed = works.filter(work => work.release.latest == year)
  exact = freed.count(work => work.release.is_exact())
  NewYear { year, exact, at_the_latest: freed.size - exact }
}
