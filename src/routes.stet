// The server's routes.
import server/backend
import server/http
import server/verbs { Verbs }
import ./account
import ./account_mail
import ./calendar
import ./collection
import ./effects
import ./gallery
import ./history
import ./imports
import ./makers
import ./people
import ./pictures
import ./ranges
import ./requests
import ./research
import ./reset
import ./review
import ./roster
import ./spreadsheet
import ./state { database }
import ./term
import ./works

// To keep one user from filling the server, add `calls_per_tenant` (`stet doc OVERLOAD`).
pub fn config() -> http.Config {
  http.Config {
    logged_params: ["id"],  // The log shows each mutation's id, so it mustn't be a secret.
    // A list of every work takes more than the default once the catalog is nearly full, and an
    // import's preview may have the old values of 20,000 full descriptions.
    memory: 1 << 30,
  }
}

// A file of 5 MB is a third larger in JSON, and one that's a little too large is told why.
// Removing a work sends back its makers' ids, which in a full catalog could be 6 MB.
const large_bodies = http.Options { max_body: 8_000_000 }

// A file's add_routes serves its queries and mutations.
pub fn add(edit router: backend.Router) {
  account.add_routes(edit router)
  calendar.add_routes(edit router)
  collection.add_routes(edit router)
  effects.add_routes(edit router)
  gallery.add_routes(edit router)
  history.add_routes(edit router)
  router.with(large_bodies, group => imports.add_routes(edit group))
  makers.add_routes(edit router)
  people.add_routes(edit router)
  pictures.add_routes(edit router)
  ranges.add_routes(edit router)
  requests.add_routes(edit router)
  research.add_routes(edit router)
  reset.add_routes(edit router)
  review.add_routes(edit router)
  roster.add_routes(edit router)
  term.add_routes(edit router)
  router.with(large_bodies, group => works.add_routes(edit group))
  router.stream("GET /pictures/all/:id", pictures.send_to_staff)
  router.stream("GET /pictures/free/:id", pictures.send_to_visitor)
  router.read("GET /release-years.csv", spreadsheet.download)
  backend.add_sign_out(edit router, database)
  router.background(() => account_mail.send_links(database))
}

// Says who sent each request.
pub fn identify(request: backend.Credentials) -> backend.Identity {
  backend.identify(request, database.members())
}
