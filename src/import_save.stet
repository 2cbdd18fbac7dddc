// Saves an import's changes, with the checks and the history that the forms give them.
import server/backend { Tx }
import ./history
import ./import_changes { Amendment, Changes, NewMaker, NewRange, NewWork, Who }
import ./import_spec {
  are_new_makers, are_new_works, goes_on, is_accounted_for, is_edited, is_imported, is_new_maker,
  is_new_work, is_ranged, is_recorded, keeps_makers, keeps_works,
}
import ./makers
import ./makers { dated_names }
import ./ranges
import ./requests
import ./rights
import ./state { State, Work, WorkDetails }
import ./works

// Returns the ids of the new makers and the new works. Makers come first, since a work's entry in
// the history gives their years.
pub fn save(edit db: State, edit tx: Tx, changes: Changes) -> (List<Text>, List<Text>) {
  claim if succeeds { is_imported(old db, db, old tx, changes, result.0, result.1) }
  claim if succeeds { goes_on(old db, db, old tx, tx) }
  claim if succeeds {
    every id: Text { is_accounted_for(old db, db, old tx, id) }
  }

  claim if succeeds {
    every id: Text {
      identical(db.makers.row(id), (old db).makers.row(id)) or is_recorded(old db, db, id)
    }
  }

  claim if succeeds { rights.no_work_is_free_sooner(old db, db) }

  start = copy db
  propose_ranges(edit db, edit tx, changes.ranges)
  maker_ids = add_makers(edit db, edit tx, changes.new_makers)
  amend_works(edit db, edit tx, start, changes.amendments, maker_ids)
  work_ids = add_works(edit db, edit tx, start, changes.new_works, maker_ids)
  (maker_ids, work_ids)
}

// ## Makers

fn propose_ranges(edit db: State, edit tx: Tx, new_ranges: Map<Text, NewRange>) {
  claim if succeeds { keeps_works(old db, db, old tx, tx) }
  claim if succeeds {
    every id: Text { is_ranged(old db, db, old tx, id, new_ranges.get(id)) }
  }

  for id, range in new_ranges {
    invariant keeps_works(old db, db, old tx, tx)
    invariant every it: Text {
      is_ranged(old db, db, old tx, it, if _rest.has(it) { none } else { new_ranges.get(it) })
    }

    propose(edit db, edit tx, id, range)
  }
}

fn propose(edit db: State, edit tx: Tx, id: Text, range: NewRange) {
  claim if succeeds { keeps_works(old db, db, old tx, tx) }
  claim if succeeds {
    db.makers.differs_only_at((old db).makers, id) and is_ranged(old db, db, old tx, id, range)
  }

  maker = rights.credited_maker(db, id)
  ranges.submit(edit db, edit tx, id, maker, range.death, range.source)
}

// Returns their ids.
fn add_makers(edit db: State, edit tx: Tx, new_makers: [NewMaker]) -> List<Text> {
  claim if succeeds { keeps_works(old db, db, old tx, tx) }
  claim if succeeds { are_new_makers(old db, db, old tx, result, new_makers) }

  var ids = List<Text>()
  for at, maker in new_makers {
    invariant keeps_works(old db, db, old tx, tx)
    invariant are_new_makers(old db, db, old tx, ids, new_makers[..at])

    ids.push(add_maker(edit db, edit tx, maker))
  }

  ids
}

fn add_maker(edit db: State, edit tx: Tx, maker: NewMaker) -> Text {
  claim if succeeds { keeps_works(old db, db, old tx, tx) }
  claim if succeeds {
    db.makers.differs_only_at((old db).makers, result)
      and is_new_maker(old db, db, old tx, result, maker)
  }

  id = makers.create(edit db, edit tx, maker.details)
  if maker.range is some(range) { propose(edit db, edit tx, id, range) }
  id
}

// ## Works

// `new_ids` has the ids that the new makers were given.
fn ids_of(credited: [Who], new_ids: [Text]) -> List<Text> {
  credited.map(who => match who {
    :saved(id) => id
    :added(place) => new_ids[place]
  })
}

// `start` is the catalog from before the import.
fn amend_works(
  edit db: State,
  edit tx: Tx,
  start: State,
  amendments: Map<Text, Amendment>,
  new_ids: [Text],
) {
  proved require keeps_works(start, db, tx, tx)
  claim if succeeds { keeps_makers(old db, db, old tx, tx) }
  claim if succeeds {
    every id: Text { is_edited(start, db, id, amendments.get(id), new_ids) }
  }

  claim if succeeds {
    every id: Text { is_accounted_for(start, db, old tx, id) }
  }

  for id, amendment in amendments {
    invariant keeps_makers(old db, db, old tx, tx)
    invariant every it: Text {
      is_edited(start, db, it, if _rest.has(it) { none } else { amendments.get(it) }, new_ids)
    }

    invariant every it: Text { is_accounted_for(start, db, old tx, it) }

    amend(edit db, edit tx, start, id, amendment, new_ids)
  }
}

fn amend(
  edit db: State,
  edit tx: Tx,
  start: State,
  id: Text,
  amendment: Amendment,
  new_ids: [Text],
) {
  proved require goes_on(start, db, tx, tx) and is_edited(start, db, id, none, new_ids)
  claim if succeeds { keeps_makers(old db, db, old tx, tx) }
  claim if succeeds {
    db.works.differs_only_at((old db).works, id)
      and db.requests.differs_only_at((old db).requests, id)
      and is_edited(start, db, id, amendment, new_ids)
      and is_accounted_for(start, db, old tx, id)
  }

  saved = start.works.get(id) else panic("the plan found it")
  was = saved.details
  details = WorkDetails {
    number: was.number,
    title: amendment.title?.now else was.title,
    kind: amendment.kind?.now else was.kind,
    dated: amendment.dated?.now else was.dated,
    description: amendment.description?.now else was.description,
    maker_ids: was.maker_ids + ids_of(amendment.joining, new_ids),
  }

  works.check_details(db, id, details)
  db.works.put(id, Work { ..saved, details })
  if amendment.joining.is_empty() {
    history.record(edit db, edit tx, id, details.title, :edited)
  } else {
    // The old makers have the years that counted before the import.
    note: Text = "It was by {dated_names(start, was.maker_ids)}, and is now by {dated_names(db, details.maker_ids)}."
    history.record(edit db, edit tx, id, details.title, :edited, note)
    requests.renew(edit db, id)
  }
}

// Returns their ids. Only the claims need `_start`.
fn add_works(
  edit db: State,
  edit tx: Tx,
  _start: State,
  new_works: [NewWork],
  new_ids: [Text],
) -> List<Text> {
  proved require goes_on(_start, db, tx, tx)
  proved require every id: Text { is_accounted_for(_start, db, tx, id) }
  claim if succeeds { keeps_makers(old db, db, old tx, tx) }
  claim if succeeds { are_new_works(old db, db, result, new_works, new_ids) }
  claim if succeeds {
    every id: Text { is_accounted_for(_start, db, old tx, id) }
  }

  var ids = List<Text>()
  for at, work in new_works {
    invariant keeps_makers(old db, db, old tx, tx)
    invariant are_new_works(old db, db, ids, new_works[..at], new_ids)
    invariant every id: Text { is_accounted_for(_start, db, old tx, id) }

    ids.push(add_work(edit db, edit tx, work, new_ids))
  }

  ids
}

fn add_work(edit db: State, edit tx: Tx, work: NewWork, new_ids: [Text]) -> Text {
  claim if succeeds {
    keeps_makers(old db, db, old tx, tx) and identical(db.requests, old db.requests)
  }

  claim if succeeds {
    db.works.differs_only_at((old db).works, result)
      and is_new_work(old db, db, result, work, new_ids)
      and is_accounted_for(old db, db, old tx, result)
  }

  works.create(edit db, edit tx, WorkDetails {
    ..work.details,
    maker_ids: ids_of(work.makers, new_ids),
  })
}
