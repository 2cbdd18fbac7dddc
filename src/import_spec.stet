// What each stage of saving an import has to do, written from the saved rows. Only claims use this.
import server/backend { Tx }
import server/private_rows { Private }
import ../share/years { Span }
import ./import_changes { Amendment, Changes, NewMaker, NewRange, NewWork, Who }
import ./rules
import ./state { Entry, Event, Maker, State, Work, WorkDetails }

// ## The history

spec fn entry_count(db: State, id: Text) -> Int { db.history.count_in(:under(id)) }

// Whether it's still the same change, the term and the staff are the same, and the history has only
// gained entries, in the caller's name.
pub spec fn goes_on(before: State, after: State, was: Tx, now: Tx) -> Bool {
  now.user_id == was.user_id
    and now.role == was.role
    and now.now == was.now
    and now.skips_proof == was.skips_proof
    and after.term == before.term
    and identical(after.names, before.names)
    and after.makers.has_same_origin(before.makers)
    and after.works.has_same_origin(before.works)
    and after.requests.has_same_origin(before.requests)
    and after.history.has_same_origin(before.history)
    and (every id: Text { entry_count(after, id) >= entry_count(before, id) })
    and every key: (Text, Text) {
      match before.history.row(key) {
        some(entry) => identical(after.history.row(key), some(entry))
        none => if after.history.row(key) is some(entry) { entry.owner == was.user_id }
      }
    }
}

pub spec fn keeps_works(before: State, after: State, was: Tx, now: Tx) -> Bool {
  goes_on(before, after, was, now)
    and identical(after.works, before.works)
    and identical(after.requests, before.requests)
}

pub spec fn keeps_makers(before: State, after: State, was: Tx, now: Tx) -> Bool {
  goes_on(before, after, was, now) and identical(after.makers, before.makers)
}

pub spec fn is_recorded(before: State, after: State, id: Text) -> Bool {
  entry_count(after, id) > entry_count(before, id)
}

spec fn is_told(
  before: State,
  after: State,
  tx: Tx,
  id: Text,
  work: Work,
  event: Event,
  note: Text,
) -> Bool {
  note.size <= Size.max_items()
    and rules.is_new_entry(before, after, id, Private(tx.user_id, Entry {
      at: tx.now,
      subject: work.details.title,
      event,
      note,
    }))
}

// ## Makers

// Whether these years now wait, in this author's name. The approved ones are as they were, and the
// latest year that counts is no earlier.
spec fn is_proposed(was: Maker, now: Maker?, death: Span, author_id: Text) -> Bool {
  now is some(maker)
    and maker.details == was.details
    and maker.dating.approved == was.dating.approved
    and maker.dating.revision == was.dating.revision + 1
    and maker.dating.proposal?.death == death
    and maker.dating.proposal?.author_id == author_id
    and not was.dating.possible().ends_after(maker.dating.possible())
}

// Whether the maker has been given this range, or is as they were if there's none.
pub spec fn is_ranged(before: State, after: State, tx: Tx, id: Text, range: NewRange?) -> Bool {
  planned = range else return identical(after.makers.row(id), before.makers.row(id))
  before.makers.row(id) is some(was)
    and is_proposed(was, after.makers.row(id), planned.death, tx.user_id)
    and is_recorded(before, after, id)
}

pub spec fn is_new_maker(before: State, after: State, tx: Tx, id: Text, planned: NewMaker) -> Bool {
  blank = Maker { details: planned.details }
  before.makers.row(id) is none and is_recorded(before, after, id) and match planned.range {
    some(range) => is_proposed(blank, after.makers.row(id), range.death, tx.user_id)
    none => after.makers.row(id) == blank
  }
}

// Whether each of these makers has been added, under an id of their own, and nobody else has
// changed.
pub spec fn are_new_makers(
  before: State,
  after: State,
  tx: Tx,
  ids: [Text],
  planned: [NewMaker],
) -> Bool {
  ids.size == planned.size
    and (every i in 0..ids.size {
      is_new_maker(before, after, tx, ids[i], planned[i]) and not ids[..i].has(ids[i])
    })
    and every id: Text {
      ids.has(id) or identical(after.makers.row(id), before.makers.row(id))
    }
}

// ## Works

// `new_ids` has the ids that the new makers were given.
spec fn are_ids(ids: [Text], credited: [Who], new_ids: [Text]) -> Bool {
  ids.size == credited.size and every i in 0..ids.size {
    match credited[i] {
      :saved(id) => ids[i] == id
      :added(place) => new_ids.get(place) == ids[i]
    }
  }
}

spec fn is_amended(was: Work, now: Work, amendment: Amendment, new_ids: [Text]) -> Bool {
  (ids, kept) = (now.details.maker_ids, was.details.maker_ids.size)
  now.picture == was.picture
    and now.details.number == was.details.number
    and now.details.title == (amendment.title?.now else was.details.title)
    and now.details.kind == (amendment.kind?.now else was.details.kind)
    and now.details.dated == (amendment.dated?.now else was.details.dated)
    and now.details.description == (amendment.description?.now else was.details.description)
    and ids.size >= kept
    and ids[..kept] == was.details.maker_ids
    and are_ids(ids[kept..], amendment.joining, new_ids)
}

// Whether the work has had this amendment, or it and its request are as they were if there's none.
pub spec fn is_edited(
  before: State,
  after: State,
  id: Text,
  amendment: Amendment?,
  new_ids: [Text],
) -> Bool {
  planned = amendment
    else return identical(after.works.row(id), before.works.row(id))
      and identical(after.requests.row(id), before.requests.row(id))
  before.works.row(id) is some(was)
    and after.works.row(id) is some(now)
    and is_amended(was, now, planned, new_ids)
}

// Whether any request that the work had still waits, with a new revision.
spec fn is_renewed(before: State, after: State, id: Text) -> Bool {
  asked = before.requests.row(id) else return after.requests.row(id) is none
  after.requests.row(id) is some(renewed)
    and renewed.leaving == asked.leaving
    and renewed.author_id == asked.author_id
    and entry_count(before, id) < renewed.revision <= entry_count(after, id)
}

pub spec fn is_new_work(
  before: State,
  after: State,
  id: Text,
  planned: NewWork,
  new_ids: [Text],
) -> Bool {
  before.works.row(id) is none
    and after.works.row(id) is some(work)
    and work.picture is none
    and work.details == WorkDetails { ..planned.details, maker_ids: work.details.maker_ids }
    and are_ids(work.details.maker_ids, planned.makers, new_ids)
}

// Whether each of these works has been added, under an id of its own, and no other has changed.
pub spec fn are_new_works(
  before: State,
  after: State,
  ids: [Text],
  planned: [NewWork],
  new_ids: [Text],
) -> Bool {
  ids.size == planned.size
    and (every i in 0..ids.size {
      is_new_work(before, after, ids[i], planned[i], new_ids) and not ids[..i].has(ids[i])
    })
    and identical(after.requests, before.requests)
    and every id: Text {
      ids.has(id) or identical(after.works.row(id), before.works.row(id))
    }
}

// ## The whole import

// Whether the makers and the works differ by just these changes, where the new ones have these ids,
// and the same requests wait.
pub spec fn is_imported(
  before: State,
  after: State,
  tx: Tx,
  changes: Changes,
  maker_ids: [Text],
  work_ids: [Text],
) -> Bool {
  maker_ids.size == changes.new_makers.size
    and work_ids.size == changes.new_works.size
    and (every i in 0..maker_ids.size {
      is_new_maker(before, after, tx, maker_ids[i], changes.new_makers[i])
        and not maker_ids[..i].has(maker_ids[i])
    })
    and (every id: Text {
      maker_ids.has(id) or is_ranged(before, after, tx, id, changes.ranges.get(id))
    })
    and (every i in 0..work_ids.size {
      is_new_work(before, after, work_ids[i], changes.new_works[i], maker_ids)
        and not work_ids[..i].has(work_ids[i])
    })
    and (every id: Text {
      work_ids.has(id) or is_edited(before, after, id, changes.amendments.get(id), maker_ids)
    })
    and (every id: Text {
      after.requests.row(id)?.leaving == before.requests.row(id)?.leaving
        and after.requests.row(id)?.author_id == before.requests.row(id)?.author_id
    })
    and after.term == before.term
}

// Whether a work that has changed has makers who exist, the entry that names them, and a new
// revision for any request.
pub spec fn is_accounted_for(before: State, after: State, tx: Tx, id: Text) -> Bool {
  has_same_request = identical(after.requests.row(id), before.requests.row(id))
  if has_same_request and identical(after.works.row(id), before.works.row(id)) { return true }
  now = after.works.row(id) else return false
  ids = now.details.maker_ids
  (every maker in ids { after.makers.row(maker) is not none })
    and is_recorded(before, after, id)
    and match before.works.row(id)?.details.maker_ids {
      none => has_same_request
        and is_told(before, after, tx, id, now, :added, "By {rules.names_in(after.makers, ids)}.")
      some(old_ids) => if ids == old_ids {
        has_same_request
      } else {
        is_renewed(before, after, id)
          and is_told(
            before,
            after,
            tx,
            id,
            now,
            :edited,
            "It was by {rules.names_in(before.makers, old_ids)}, and is now by {rules.names_in(after.makers, ids)}.",
          )
      }
    }
}
