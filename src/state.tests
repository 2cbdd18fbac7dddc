// These tests break each rule on purpose. The mutations never do, so nothing else would notice if a
// rule were weakened or removed.
import ../share/years { span }
import ./dating { Proposal, forged }

// Cas has proposed a range for Toorop, and Ann has proposed one for Israels.
fn sample_state() -> State {
  var sample = State {}
  for (id, author_id) in [("toorop", "cas"), ("israels", "ann")] {
    dating = Dating().with_proposal(Proposal(span(1928, 1934), author_id))
    sample.makers.insert(id, Maker { details: MakerDetails { name: id }, dating })
    sample.history.insert((id, "1"), entry_by(author_id))
  }

  sample.works.insert("donkeys", work_by("israels"))
  sample
}

fn work_by(maker_id: Str) -> Work {
  Work {
    details: WorkDetails { number: "NO-{maker_id}", title: "A painting", maker_ids: [maker_id] },
  }
}

fn entry_by(author_id: Str, note: Str = "") -> Private<Entry> {
  Private(author_id, Entry { at: Moment.epoch(), subject: "A painter", event: :edited, note })
}

// Changes a maker's years, and records that Ann did.
fn redate(edit db: State, id: Str, change: fn(Dating) -> Dating) {
  _ = db.makers.update(id, maker => { maker.dating = change(maker.dating) })
  db.history.insert((id, "2"), entry_by("ann"))
}

// Records that Ann changed something.
fn record(edit db: State, id: Str, event: Event = :edited, note: Str = "") {
  entry = Entry { at: Moment.epoch(), subject: "A painting", event, note }
  db.history.insert((id, "3"), Private("ann", entry))
}

fn put_maker(edit db: State, id: Str, maker: Maker) {
  db.makers.put(id, maker)
  record(edit db, id)
}

fn remove_maker(edit db: State, id: Str) {
  db.makers.remove(id)
  record(edit db, id)
}

fn add_work_by(edit db: State, maker_id: Str, note: Str) {
  db.works.put("new", work_by(maker_id))
  record(edit db, "new", :added, note)
}

const recredited =
  "It was by israels († Unknown), and is now by israels († Unknown), toorop († Unknown)."

fn credit_toorop(edit db: State, note: Str = recredited) {
  _ = db.works.update("donkeys", work => work.details.maker_ids.push("toorop"))
  record(edit db, "donkeys", :edited, note)
}

fn remove_work(edit db: State) {
  db.works.remove("donkeys")
  record(edit db, "donkeys")
}

// Returns whether the rules let Ann, in this role, make this edit to the sample.
fn is_allowed(role: Role, make_edit: fn(edit State)) -> Bool {
  is_allowed_on(sample_state(), role, make_edit)
}

fn is_allowed_on(before: State, role: Role, make_edit: fn(edit State)) -> Bool {
  var after = copy before, tx = saved_state.fake_tx("ann", Moment.epoch(), role.rank())
  make_edit(edit after)
  saved_state.run_rules(before, after, edit tx)
  tx.broken_rule is none
}

test "only an admin can set someone else's name" {
  expect is_allowed(:reader, db => db.names.put("ann", "Ann"))
  expect is_allowed(:admin, db => db.names.put("bo", "Bo"))
  expect not is_allowed(:officer, db => db.names.put("bo", "Bo"))
}

test "an invitation isn't kept for a sender who isn't an active admin" {
  expect not is_allowed(:admin, db => db.inviters.put("els", "dirk"))
}

test "only a cataloger adds, edits or removes a maker" {
  id = each("toorop", "new")
  dating = sample_state().makers.get(id)?.dating else Dating()
  maker = Maker { details: MakerDetails { name: "Charley Toorop" }, dating }
  expect is_allowed(:cataloger, db => put_maker(edit db, id, maker))
  expect not is_allowed(each(:reader, :officer), db => put_maker(edit db, id, maker))
  expect is_allowed(:cataloger, db => remove_maker(edit db, "toorop"))
  expect not is_allowed(:officer, db => remove_maker(edit db, "toorop"))
}

fn propose_as(edit db: State, author_id: Str) {
  redate(edit db, "toorop", it => it.with_proposal(Proposal(span(1928, 1928), author_id)))
}

test "a range is proposed by a cataloger, in their own name" {
  expect is_allowed(:cataloger, db => propose_as(edit db, "ann"))
  expect not is_allowed(:cataloger, db => propose_as(edit db, "cas"))
  expect not is_allowed(each(:reader, :officer), db => propose_as(edit db, "ann"))
}

test "a reader can't drop a proposal" {
  role = each(Role.all)
  is_dropped = is_allowed(role, db => redate(edit db, "toorop", it => it.without_proposal(false)))
  expect is_dropped == (role is not :reader)
}

test "an officer approves just what someone else proposed" {
  expect is_allowed(:officer, db => redate(edit db, "toorop", it => it.with_approval()))
  expect not is_allowed(:cataloger, db => redate(edit db, "toorop", it => it.with_approval()))
  expect not is_allowed(:admin, db => redate(edit db, "israels", it => it.with_approval()))

  never_proposed = forged(span(1900, 1900), none, revision: 2)
  expect not is_allowed(:officer, db => redate(edit db, "toorop", _ => never_proposed))
  expect not is_allowed(:admin, db => {
    db.makers.put("new", Maker { details: MakerDetails { name: "A potter" } })
    redate(edit db, "new", _ => never_proposed)
  })
}

test "only an officer's decision makes a maker's latest year earlier" {
  (role, latest) = (each(Role.all), each(some(1965), none))
  waiting = forged(span(1900, 1910), Proposal(span(1960, latest), "cas"), revision: 3)
  var sample = sample_state()
  _ = sample.makers.update("israels", maker => { maker.dating = waiting })
  (dating, is_right) = each(
    (waiting.without_proposal(was_sent_back: false), false),
    (waiting.with_proposal(Proposal(span(1960, 1964), "ann")), false),
    (waiting.with_proposal(Proposal(span(1962, latest), "ann")), role is :cataloger | :admin),
    (waiting.without_proposal(was_sent_back: true), role is :officer | :admin),
  )
  expect is_allowed_on(sample, role, db => redate(edit db, "israels", _ => dating)) == is_right
}

test "a changed range has a new revision" {
  proposal = Proposal(span(1928, 1928), "ann")
  expect not is_allowed(
    :cataloger,
    db => redate(edit db, "toorop", it => forged(it.approved, proposal, it.revision)),
  )
}

test "changes are in the history" {
  expect not is_allowed(:cataloger, db => {
    propose_as(edit db, "ann")
    db.history.remove(("toorop", "2"))
  })
}

test "no work or maker is added, edited or removed without an entry of its own" {
  expect not is_allowed(:cataloger, db => {
    record(edit db, "something else")
    match each(0..6) {
      0 => db.works.put("new", work_by("toorop"))
      1 => _ = db.works.update("donkeys", work => { work.details.title = "Donkey Rides" })
      2 => db.works.remove("donkeys")
      3 => db.makers.put("new", Maker { details: MakerDetails { name: "A potter" } })
      4 => _ = db.makers.update("toorop", maker => { maker.details.name = "Jan Toorop" })
      else => db.makers.remove("toorop")
    }
  })
}

test "the history names a work's old and new makers, with their years" {
  note = each(
    "",
    "By israels († Unknown).",
    "It was by israels († Unknown), toorop († Unknown), and is now by israels († Unknown).",
    "By toorop.",
    "It was by israels, and is now by israels, toorop.",
  )
  expect not is_allowed(:cataloger, db => credit_toorop(edit db, note))
  expect not is_allowed(:cataloger, db => add_work_by(edit db, "toorop", note))
}

test "the entry that names a work's makers is a new one, in that work's history" {
  var sample = sample_state()
  entry = Entry { at: Moment.epoch(), subject: "A painting", event: :edited, note: recredited }
  sample.history.insert(("donkeys", "1"), Private("ann", entry))
  expect is_allowed_on(sample, :cataloger, db => credit_toorop(edit db))
  expect not is_allowed_on(sample, :cataloger, db => {
    credit_toorop(edit db, note: "")
    record(edit db, "toorop", :edited, recredited)
  })
}

test "the history is signed, and never rewritten" {
  expect not is_allowed(:admin, db => db.history.put(("toorop", "2"), entry_by("cas")))
  expect not is_allowed(:admin, db => db.history.put(("israels", "1"), entry_by("ann", "Revised")))
  expect not is_allowed(:admin, db => db.history.remove(("israels", "1")))
}

test "only a cataloger adds, edits or removes a work" {
  role = each(Role.all)
  is_cataloger = role is :cataloger | :admin
  expect is_allowed(role, db => add_work_by(edit db, "toorop", "By toorop († Unknown)."))
    == is_cataloger
  expect is_allowed(role, db => credit_toorop(edit db)) == is_cataloger
  expect is_allowed(role, db => remove_work(edit db)) == is_cataloger
}

// The donkeys are by both painters, and this author has asked to take Toorop off.
fn with_request(author_id: Str) -> State {
  var sample = sample_state()
  _ = sample.works.update("donkeys", work => work.details.maker_ids.push("toorop"))
  sample.history.insert(("donkeys", "1"), entry_by(author_id))
  sample.requests.insert("donkeys", Request { leaving: ["toorop"], author_id, revision: 1 })
  sample
}

fn ask(edit db: State, leaving: List<Text>, author_id: Str = "ann", revision: Int = 2) {
  db.requests.put("donkeys", Request { leaving, author_id, revision })
  record(edit db, "donkeys")
}

test "a request is made by a cataloger, in their own name, and is in the history" {
  (sample, role) = (with_request("cas"), each(Role.all))
  expect is_allowed_on(sample, role, db => ask(edit db, ["israels"]))
    == (role is :cataloger | :admin)
  expect not is_allowed_on(sample, role, db => ask(edit db, ["israels"], author_id: "cas"))
  expect not is_allowed_on(sample, role, db => db.requests.remove("donkeys"))
  is_dropped = is_allowed_on(sample, role, db => {
    db.requests.remove("donkeys")
    record(edit db, "donkeys")
  })

  expect is_dropped == (role is not :reader)
}

test "a request has a new revision when it or its work's makers change" {
  (sample, revision) = (with_request("cas"), each(1, 2, 3))
  expect is_allowed_on(sample, :cataloger, db => ask(edit db, ["israels"], revision: revision))
    == (revision == 2)
  is_reordered = is_allowed_on(sample, :cataloger, db => {
    _ = db.works.update("donkeys", work => work.details.maker_ids.reverse())
    _ = db.requests.update("donkeys", request => { request.revision = revision })
    record(
      edit db,
      "donkeys",
      :edited,
      "It was by israels († Unknown), toorop († Unknown), and is now by toorop († Unknown), israels († Unknown).",
    )
  })

  expect is_reordered == (revision == 2)
}

test "a request names some of its work's makers, and leaves one" {
  sample = with_request("cas")
  requests: List<List<Text>> = [[], ["nobody"], ["israels", "toorop"]]
  for leaving in requests {
    expect not is_allowed_on(sample, :cataloger, db => ask(edit db, leaving))
  }

  expect not is_allowed_on(sample, :cataloger, db => remove_work(edit db))
}

// Leaves the donkeys with one painter, and records that Ann approved taking Toorop off.
fn approve_leaving(
  edit db: State,
  staying: Str,
  event: Event = :approved_request("toorop († Unknown)"),
) {
  _ = db.works.update("donkeys", work => { work.details.maker_ids = [staying] })
  db.requests.remove("donkeys")
  note = "It was by israels († Unknown), toorop († Unknown), and is now by {staying} († Unknown)."
  record(edit db, "donkeys", event, note)
}

test "makers come off a work only when an officer approves just what someone else asked" {
  (sample, role) = (with_request("cas"), each(Role.all))
  expect is_allowed_on(sample, role, db => approve_leaving(edit db, "israels"))
    == (role is :officer | :admin)
  expect not is_allowed_on(with_request("ann"), role, db => approve_leaving(edit db, "israels"))
  expect not is_allowed_on(sample, role, db => approve_leaving(edit db, "toorop"))
  expect not is_allowed_on(sample, role, db => approve_leaving(edit db, "israels", event: :edited))
  expect not is_allowed_on(sample, role, db => {
    approve_leaving(edit db, "israels")
    _ = db.works.update("donkeys", work => { work.details.dated = "1898" })
  })

  var unasked = copy sample
  unasked.requests.remove("donkeys")
  expect not is_allowed_on(unasked, role, db => approve_leaving(edit db, "israels"))
}

test "no work is given another's object number" {
  expect not is_allowed(
    :cataloger,
    db => add_work_by(edit db, "israels", "By israels († Unknown)."),
  )
}

test "a work never has a maker who isn't in the catalog" {
  expect not is_allowed(:cataloger, db => add_work_by(edit db, "nobody", "By nobody."))
  expect not is_allowed(:cataloger, db => remove_maker(edit db, "israels"))
}

// A catalog that's this many bytes past its limit. Most of that is one work's makers.
fn over_by(bytes: Int) -> State {
  var sample = sample_state(), quilt = work_by("toorop")
  quilt.details.maker_ids = List.filled(333_329, "toorop")
  quilt.details.description = Description("x".repeat(348 + bytes))
  sample.works.insert("quilt", quilt)
  sample
}

fn retitle(edit db: State, title: Title) {
  _ = db.works.update("donkeys", work => { work.details.title = title })
  record(edit db, "donkeys")
}

test "the catalog grows up to 100 MB, and one that's larger can change in any way but grow" {
  set_time_limit(2m)
  bytes = each(-2, -1, 0, 1_000)
  sample = over_by(bytes)
  expect capacity.used(sample) == 100_000_000 + bytes
  expect is_allowed_on(sample, :cataloger, db => retitle(edit db, "Ä painting!")) == (bytes == -2)
  expect is_allowed_on(sample, :cataloger, db => retitle(edit db, "A portrait"))
  expect is_allowed_on(sample, :cataloger, db => propose_as(edit db, "ann"))
  expect is_allowed_on(sample, :cataloger, db => remove_work(edit db))
  potter = Maker { details: MakerDetails { name: "A potter" } }
  expect not is_allowed_on(sample, :cataloger, db => put_maker(edit db, "new", potter))
}

test "only an officer sets the term, and that goes in the history" {
  role = each(Role.all)
  is_set = is_allowed(role, db => {
    db.term = 50
    db.history.insert((term_id, "1"), entry_by("ann"))
  })

  expect is_set == (role is :officer | :admin)
  expect not is_allowed(role, db => { db.term = 50 })
}

// Each row has several ways to write what a reader takes for one character.
const spellings: List<List<Text>> = [
  ["e", "E"],
  ["é", "É", "e\u{301}", "E\u{301}"],
  ["1"],
  ["-"],
  [". .", ".  .", ".\u{a0}.", ".\u{202f}.", ".\t."],
  [".."],
]

const invisible: List<Text> = ["", "\u{200b}", "\u{200e}", "\u{ad}", "\u{2060}", "\u{feff}"]

data Keystroke { character: u8, spelling: u8, followed_by: u8 }

fn as_read(keys: [Keystroke]) -> List<Int> { keys.map(it => Int(it.character) % spellings.size) }

fn as_pasted(keys: [Keystroke]) -> Text {
  var number = ""
  for it in keys {
    ways = spellings[Int(it.character) % spellings.size]
    number += ways[Int(it.spelling) % ways.size] + invisible[Int(it.followed_by) % invisible.size]
  }

  number
}

test "two object numbers are the same just when they read the same" (
  one: List<Keystroke>,
  other: List<Keystroke>,
) {
  key = number_key(as_pasted(one))
  plain = as_pasted(one.map(it => Keystroke { ..it, spelling: 0, followed_by: 0 }))
  expect key == number_key(" {plain} ")
  expect (key == number_key(as_pasted(other))) == (as_read(one) == as_read(other))
}
