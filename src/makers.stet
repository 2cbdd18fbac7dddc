// One maker: what's known of them, and how catalogers add, edit and remove them.
import calls { Edit, Seen }
import fields
import server/backend { Tx, User }
import ../share/years { Death, Span }
import ./access
import ./history { Change }
import ./rights
import ./rules
import ./state { Maker, State }

pub type MakerDetails = state.MakerDetails

// A maker as someone saw them. A mutation that decides takes this back, and refuses if any of it
// has changed since.
pub data Profile {
  key id: Text,
  details: MakerDetails,
  approved: Span,
  proposed: Span?,
  was_sent_back: Bool,
  revision: Int,
}

pub fn profile(id: Str, maker: Maker) -> Profile {
  dating = maker.dating
  Profile {
    id,
    details: maker.details,
    approved: dating.approved,
    proposed: dating.proposal?.death,
    was_sent_back: dating.was_sent_back,
    revision: dating.revision,
  }
}

// Whether the saved maker is just what someone opened, down to the revision.
pub spec fn is_as_opened(db: State, opened: Profile) -> Bool {
  db.makers.row(opened.id) is some(saved)
    and saved.dating.revision == opened.revision
    and saved.dating.approved == opened.approved
    and saved.dating.proposal?.death == opened.proposed
    and saved.dating.was_sent_back == opened.was_sent_back
    and saved.details == opened.details
}

// Whether the maker who was opened, and no other, now has these ranges, as their next revision.
pub spec fn is_redated(
  before: State,
  after: State,
  opened: Profile,
  approved: Span?,
  proposed: Span?,
) -> Bool {
  after.makers.differs_only_at(before.makers, opened.id)
    and after.makers.row(opened.id) is some(saved)
    and saved.dating.revision == opened.revision + 1
    and saved.dating.approved == approved
    and saved.dating.proposal?.death == proposed
}

// A maker as one of a work's makers. `death` is the years that the calendar goes by.
pub data Credit { key id: Text, name: Text, about: Text, death: Death, is_waiting: Bool }

pub Credit is fields.Fields

pub fn credit(id: Str, maker: Maker) -> Credit {
  Credit {
    id,
    name: maker.details.name,
    about: maker.details.about,
    death: maker.dating.possible(),
    is_waiting: maker.dating.proposal is not none,
  }
}

// How a work's history names its makers.
pub fn dated_names(db: State, ids: List<Text>) -> Text {
  claim result == rules.names(db, ids)
  claim result == rules.names_in(db.makers, ids)

  ids.map(id => dated_name(rights.credited_maker(db, id))).join(", ")
}

fn dated_name(maker: Maker) -> Text { "{maker.details.name} († {maker.dating.possible().label()})" }

pub data MakerPage { maker: Profile, may_approve: Bool, history: List<Change> }

export query page(user: User, db: State, id: Text) -> MakerPage {
  claim succeeds == (db.makers.row(id) is not none)
  claim if succeeds { result.maker.id == id and is_as_opened(db, result.maker) }

  maker = access.maker(db, user, id, :read)
  MakerPage {
    maker: profile(id, maker),
    may_approve: access.may_approve(user, maker),
    history: history.of(db, user, id),
  }
}

export mutation add(user: User, edit db: State, edit tx: Tx, details: MakerDetails) -> Text {
  access.permit(user, :catalog)
  create(edit db, edit tx, details)
}

pub fn create(edit db: State, edit tx: Tx, details: MakerDetails) -> Text {
  id = tx.new_id()
  db.makers.insert(id, Maker { details })
  history.record(edit db, edit tx, id, details.name, :added)
  id
}

export mutation update(
  user: User,
  edit db: State,
  edit tx: Tx,
  id: Text,
  change: Edit<MakerDetails>,
) -> MakerDetails {
  // Their years stay as they were, and so does any range that's waiting.
  claim if succeeds {
    (old db).makers.row(id) is some(was)
      and change.over(was.details) returns typed
      and db.makers.row(id) == Maker { details: typed, dating: was.dating }
      and db.makers.differs_only_at((old db).makers, id)
  }

  saved = access.maker(db, user, id, :catalog)
  details = change.over(saved.details)
  if details != saved.details {
    note = if details.name == saved.details.name {
      ""
    } else {
      "The name was {saved.details.name}."
    }

    db.makers.put(id, Maker { ..saved, details })
    history.record(edit db, edit tx, id, details.name, :edited, note)
  }

  details
}

export mutation remove(user: User, edit db: State, edit tx: Tx, seen: Seen<Profile>) {
  id = seen.value.id
  saved = access.maker(db, user, id, :catalog)
  seen.check_unchanged(profile(id, saved))
  if db.works.count_by(it => it.maker, id) > 0 {
    fail calls.invalid("{saved.details.name} still has works in the catalog, so can't be removed.")
  }

  db.makers.remove(id)
  history.record(edit db, edit tx, id, saved.details.name, :removed)
}
