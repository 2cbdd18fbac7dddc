// These tests break each rule on purpose. The mutations never do, so nothing else would notice if a
// rule were weakened or removed.

fn sample_state() -> State {
  var sample = State {}
  sample.makers.insert("toorop", Maker { details: MakerDetails { name: "Jan Toorop" } })
  sample
}

// Returns whether the rules let Ann, in this role, make this edit to the sample.
fn is_allowed(role: Role, make_edit: fn(edit State)) -> Bool {
  before = sample_state()
  var after = copy before, tx = saved_state.fake_tx("ann", Moment.epoch(), role.rank())
  make_edit(edit after)
  saved_state.run_rules(before, after, edit tx)
  tx.broken_rule is none
}

test "only an admin can set someone else's name" {
  expect is_allowed(:reader, db => db.names.put("ann", "Ann"))
  expect is_allowed(:admin, db => db.names.put("bo", "Bo"))
  expect not is_allowed(:officer, db => db.names.put("bo", "Bo"))
}

test "only a cataloger adds, edits or removes a maker" {
  (id, maker) = (each("toorop", "new"), Maker { details: MakerDetails { name: "Charley Toorop" } })
  expect is_allowed(:cataloger, db => db.makers.put(id, maker))
  expect not is_allowed(each(:reader, :officer), db => db.makers.put(id, maker))
  expect is_allowed(:cataloger, db => db.makers.remove("toorop"))
  expect not is_allowed(:officer, db => db.makers.remove("toorop"))
}
