// A cataloger asks to take makers off a work. They stay on it while the request waits.
import server/backend { Tx }
import ./history
import ./makers { dated_names }
import ./state { Reason, Request, State }

// This replaces any request that the work had.
pub fn ask(edit db: State, edit tx: Tx, id: Str, title: Str, leaving: List<Text>, reason: Reason) {
  history.record(edit db, edit tx, id, title, :asked_to_take_off(dated_names(db, leaving)), reason)
  revision = db.history.count_under(id)
  db.requests.put(id, Request { leaving, author_id: tx.user_id, revision })
}

// Call this once a change of the work's makers is in its history.
pub fn renew(edit db: State, id: Str) {
  request = db.requests.get(id) else return
  db.requests.put(id, Request { ..request, revision: db.history.count_under(id) })
}
