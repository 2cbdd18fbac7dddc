// The people who made the works.
import calls { Edit, Seen }
import fields
import extra/data_table { Query, ServerPage }
import extra/text_order
import server/backend { Tx, User }
import ../share/years { Span }
import ./access
import ./history { Change }
import ./search
import ./state { Maker, State }

pub type MakerDetails = state.MakerDetails

// A maker as someone saw them. A mutation that decides takes this back, and refuses if any of it
// has changed since.
pub data Profile {
  key id: Text,
  details: MakerDetails,
  approved: Span,
  proposed: Span?,
  was_sent_back: Bool,
  revision: Int,
}

pub fn profile(id: Str, maker: Maker) -> Profile {
  dating = maker.dating
  Profile {
    id,
    details: maker.details,
    approved: dating.approved,
    proposed: dating.proposal?.death,
    was_sent_back: dating.was_sent_back,
    revision: dating.revision,
  }
}

// A maker as one of a work's makers. `death` is the years that the calendar goes by.
pub data Credit { key id: Text, name: Text, about: Text, death: Span, is_waiting: Bool }

pub Credit is fields.Fields

pub fn credit(id: Str, maker: Maker) -> Credit {
  Credit {
    id,
    name: maker.details.name,
    about: maker.details.about,
    death: maker.dating.possible(),
    is_waiting: maker.dating.proposal is not none,
  }
}

// The first few makers whose names match what's being typed.
export query suggest(user: User, db: State, typed: Text) -> List<Credit> {
  var found = access.makers(db, user).map((id, maker) => credit(id, maker))
  found.retain(maker => search.matches(maker.name, typed))
  text_order.sort_by(edit found, maker => maker.name)
  found.truncate(20)
  found
}

// Leaves out any maker who has been removed since they were chosen.
export query credits(user: User, db: State, ids: List<Text>) -> List<Credit> {
  ids.filter(id => db.makers.has(id)).map(id => credit(id, access.maker(db, user, id, :read)))
}

pub data MakerPage { maker: Profile, may_approve: Bool, history: List<Change> }

export query page(user: User, db: State, id: Text) -> MakerPage {
  maker = access.maker(db, user, id, :read)
  MakerPage {
    maker: profile(id, maker),
    may_approve: access.may_approve(user, maker),
    history: history.of(db, user, id),
  }
}

pub data MakerRow { key id: Text, name: Text, about: Text }

pub MakerRow is fields.Fields

export query list(user: User, db: State, query: Query) -> ServerPage<MakerRow> {
  var rows = List<MakerRow>()
  for id, maker in access.makers(db, user) {
    if search.matches(maker.details.name, query.search) {
      rows.push(MakerRow { id, name: maker.details.name, about: maker.details.about })
    }
  }

  text_order.sort_by(edit rows, row => row.name)
  if query.order("name").is_descending { rows.reverse() }
  query.page_of(rows)
}

export mutation add(user: User, edit db: State, edit tx: Tx, details: MakerDetails) -> Text {
  access.permit(user, :catalog)
  id = tx.new_id()
  db.makers.insert(id, Maker { details })
  history.record(edit db, edit tx, id, details.name, :added)
  id
}

export mutation update(
  user: User,
  edit db: State,
  edit tx: Tx,
  id: Text,
  change: Edit<MakerDetails>,
) -> MakerDetails {
  saved = access.maker(db, user, id, :catalog)
  details = change.over(saved.details)
  if details != saved.details {
    note = if details.name == saved.details.name {
      ""
    } else {
      "The name was {saved.details.name}."
    }

    db.makers.put(id, Maker { ..saved, details })
    history.record(edit db, edit tx, id, details.name, :edited, note)
  }

  details
}

export mutation remove(user: User, edit db: State, edit tx: Tx, seen: Seen<Profile>) {
  id = seen.value.id
  saved = access.maker(db, user, id, :catalog)
  seen.check_unchanged(profile(id, saved))
  if db.works.count_by(it => it.maker, id) > 0 {
    fail calls.invalid("{saved.details.name} still has works in the catalog, so can't be removed.")
  }

  db.makers.remove(id)
  history.record(edit db, edit tx, id, saved.details.name, :removed)
}
