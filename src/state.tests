// These tests break each rule in `State.rules` on purpose. The mutations never do, so nothing else
// would notice if a rule were weakened or removed.
import ../share/street { Label }

fn sample_state() -> State {
  var sample = State {}
  sample.permits.insert("R1", Permit { code: "R1", name: "Resident" })
  sample.streets.insert("amwell", street_of(80))
  sample
}

fn street_of(length: Length, name: Label = "Amwell Street") -> Street {
  Street { details: Details { name, side: "West side" }, length }
}

// Returns whether the rules let this person make this edit to the sample.
fn is_allowed(user_id: Str, role: Role, make_edit: fn(edit State)) -> Bool {
  before = sample_state()
  var after = copy before, tx = saved_state.fake_tx(user_id, Moment.epoch(), role.rank())
  make_edit(edit after)
  saved_state.run_rules(before, after, edit tx)
  tx.broken_rule is none
}

test "only a manager can set someone else's name" {
  expect is_allowed("ann", :resident, db => db.names.put("ann", "Ann"))
  expect not is_allowed("bo", :officer, db => db.names.put("ann", "Ann"))
  expect is_allowed("bo", :manager, db => db.names.put("ann", "Ann"))
}

test "only a manager changes permits, and none is removed" {
  renamed = Permit { code: "R1", name: "Zone 1" }
  expect is_allowed("mo", :manager, db => db.permits.put("R1", renamed))
  expect not is_allowed("oli", :officer, db => db.permits.put("R1", renamed))
  expect not is_allowed("mo", :manager, db => db.permits.remove("R1"))
}

test "only a manager changes a street, which keeps its length" {
  renamed = street_of(80, name: "Amwell Road")
  expect is_allowed("mo", :manager, db => db.streets.put(each("amwell", "new"), renamed))
  expect not is_allowed("oli", :officer, db => db.streets.put(each("amwell", "new"), renamed))
  expect not is_allowed("mo", :manager, db => db.streets.put("amwell", street_of(90)))
  expect not is_allowed("mo", :manager, db => db.streets.remove("amwell"))
}
