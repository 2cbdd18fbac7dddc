import server/saved_state
import ./import_file { read_sheet }
import ./import_plan { plan_import }
import ./import_save
import ./roles { Role }
import ./state { State }

test "an import's growth is foreseen to the byte, whichever details it replaces" {
  var db = State {}, tx = saved_state.fake_tx("ann", Moment.epoch(), Role.admin.rank())
  steps: List<(Text, Int)> = [
    ("N-1,Mill,1905,A mill,Daniël,etcher", 17 + 300 + 13 + 300),
    ("N-1,Windmill,,,,", 4),
    ("N-1,,c. 1905,,,", 3),
    ("N-1,,,€,,", -3),
    ("N-1,,,,Els,\nN-2,Ice,,,Els,", 300 + 6 + 300 + 3 + 300),
  ]
  for (rows, growth) in steps {
    sheet = read_sheet("Number,Title,Date,Description,Maker,Maker description\n{rows}")
    (changes, before) = (plan_import(db, sheet, 2027).changes, capacity.used(db))
    _ = import_save.save(edit db, edit tx, changes)
    expect changes.growth() == growth and capacity.used(db) == before + growth
  }
}
