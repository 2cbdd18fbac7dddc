// Who changed what, and why.
import server/backend { Tx, User }
import server/private_rows { Private }
import ./access
import ./account
import ./state { Entry, State }

pub type Event = state.Event

pub data Change { key id: Text, at: Moment, author: Text, subject: Text, event: Event, note: Text }

pub fn record(
  edit db: State,
  edit tx: Tx,
  subject_id: Str,
  subject: Str,
  event: Event,
  note: Str = "",
) {
  entry = Entry { at: tx.now, subject, event, note }
  db.history.insert((subject_id, tx.new_id()), Private(tx.user_id, entry))
}

// The changes to one thing, newest first.
pub fn of(db: State, user: User, subject_id: Str) -> List<Change> {
  db.history.all()
    .under(subject_id)
    .reversed()
    .map(row => shown(db, user, row.key().1, row.value()))
}

// `older` is what to pass as `before` for the following page, if there is one.
pub data Activity { changes: List<Change>, older: Text? }

// The changes to everything, newest first.
export query recent(user: User, db: State, before: Text?) -> Activity {
  newest_first = db.history.all_by(it => it.order).reversed()
  page = newest_first.page(before else "", 40, (key, stored) => shown(db, user, key.1, stored))
  Activity { changes: page.items, older: page.next }
}

fn shown(db: State, user: User, id: Str, stored: Private<Entry>) -> Change {
  Entry { at, subject, event, note } = access.entry(user, stored)
  Change { id, at, author: account.name_of(db, stored.owner), subject, event, note }
}
