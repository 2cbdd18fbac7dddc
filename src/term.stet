// How long copyright lasts.
import server/backend { Now }
import ../share/copyright { Term }
import ../share/years { dutch_year }
import ./state { State }

// What every work is judged by. The year is the server's, since a reader's clock may be wrong.
pub data Law { term: Term, year: Int }

export query current(db: State, now: Now) -> Law by anyone {
  Law { term: db.term, year: dutch_year(now) }
}
