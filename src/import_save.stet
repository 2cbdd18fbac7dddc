// Saves an import's changes, with the checks and the history that the forms give them.
import server/backend { Tx }
import ./history
import ./import_changes { Amendment, Changes, NewMaker, NewRange, NewWork, Who }
import ./makers
import ./makers { dated_names }
import ./ranges
import ./requests
import ./rights
import ./state { State, Work, WorkDetails }
import ./works

// Makers come first, since a work's entry in the history gives their years.
pub fn save(edit db: State, edit tx: Tx, changes: Changes) {
  before = copy db
  propose_ranges(edit db, edit tx, changes.ranges)
  maker_ids = add_makers(edit db, edit tx, changes.new_makers)
  amend_works(edit db, edit tx, before, changes.amendments, maker_ids)
  add_works(edit db, edit tx, changes.new_works, maker_ids)
}

fn propose_ranges(edit db: State, edit tx: Tx, new_ranges: Map<Text, NewRange>) {
  for id, range in new_ranges { propose(edit db, edit tx, id, range) }
}

fn propose(edit db: State, edit tx: Tx, id: Str, range: NewRange) {
  maker = rights.credited_maker(db, id)
  ranges.submit(edit db, edit tx, id, maker, range.death, range.source)
}

// Returns their ids.
fn add_makers(edit db: State, edit tx: Tx, new_makers: [NewMaker]) -> List<Text> {
  var ids = List<Text>()
  for maker in new_makers {
    id = makers.create(edit db, edit tx, maker.details)
    if maker.range is some(range) { propose(edit db, edit tx, id, range) }
    ids.push(id)
  }

  ids
}

// `new_ids` has the ids that the new makers were given.
fn ids_of(credited: [Who], new_ids: [Text]) -> List<Text> {
  credited.map(who => match who {
    :saved(id) => id
    :added(place) => new_ids[place]
  })
}

fn amend_works(
  edit db: State,
  edit tx: Tx,
  before: State,
  amendments: Map<Text, Amendment>,
  new_ids: [Text],
) {
  for id, amendment in amendments { amend(edit db, edit tx, before, id, amendment, new_ids) }
}

fn amend(
  edit db: State,
  edit tx: Tx,
  before: State,
  id: Str,
  amendment: Amendment,
  new_ids: [Text],
) {
  saved = before.works.get(id) else panic("the plan found it")
  was = saved.details
  details = WorkDetails {
    number: was.number,
    title: amendment.title?.now else was.title,
    kind: amendment.kind?.now else was.kind,
    dated: amendment.dated?.now else was.dated,
    description: amendment.description?.now else was.description,
    maker_ids: was.maker_ids + ids_of(amendment.joining, new_ids),
  }

  works.check_details(db, id, details)
  db.works.put(id, Work { ..saved, details })
  if amendment.joining.is_empty() {
    history.record(edit db, edit tx, id, details.title, :edited)
  } else {
    // The old makers have the years that counted before the import.
    note: Text = "It was by {dated_names(before, was.maker_ids)}, and is now by {dated_names(db, details.maker_ids)}."
    history.record(edit db, edit tx, id, details.title, :edited, note)
    requests.renew(edit db, id)
  }
}

fn add_works(edit db: State, edit tx: Tx, new_works: [NewWork], new_ids: [Text]) {
  for work in new_works {
    _ = works.create(edit db, edit tx, WorkDetails {
      ..work.details,
      maker_ids: ids_of(work.makers, new_ids),
    })
  }
}
