// These tests break each rule in `State.rules` on purpose. The mutations never do, so nothing else
// would notice if a rule were weakened or removed.

import ./morning { at, three_boats }

const day = time.Date { year: 2027, month: 3, day: 2 }

fn boat_of(skipper_id: Str, standing: Standing) -> Boat {
  Boat { name: "Tern", mark: "T1", skipper_id, standing }
}

// Ann has an admitted boat, and one that's waiting.
fn sample_state() -> State {
  var sample = State {}
  sample.boats.insert("tern", boat_of("ann", :admitted))
  sample.boats.insert("new", boat_of("ann", :waiting))
  sample.contacts.insert("tern", Private("ann", Contact { phone: "556" }))
  sample.mornings.insert(day, three_boats())
  sample
}

fn is_allowed(user_id: Str, role: Role, make_edit: fn(edit State), now: Str = "04:10") -> Bool {
  before = sample_state()
  var after = copy before, tx = saved_state.fake_tx(user_id, at(now), role.rank())
  make_edit(edit after)
  saved_state.run_rules(before, after, edit tx)
  tx.broken_rule is none
}

test "only a harbor master can set someone else's name" {
  expect is_allowed("ann", :skipper, db => db.names.put("ann", "Ann"))
  expect not is_allowed("bo", :crew, db => db.names.put("ann", "Ann"))
  expect is_allowed("bo", :harbor_master, db => db.names.put("ann", "Ann"))
}

test "a skipper can only change their own waiting boats" {
  expect is_allowed("ann", :skipper, db => db.boats.put("third", boat_of("ann", :waiting)))
  expect is_allowed("ann", :skipper, db => db.boats.remove("new"))
  expect is_allowed("bo", :harbor_master, db => db.boats.put("new", boat_of("ann", :admitted)))
  expect not is_allowed("ann", :crew, db => db.boats.put("new", boat_of("ann", :admitted)))
  expect not is_allowed("ann", :skipper, db => db.boats.remove("tern"))
  expect not is_allowed("bo", :skipper, db => db.boats.put("new", boat_of("bo", :waiting)))
  expect not is_allowed("bo", :skipper, db => db.boats.put("third", boat_of("ann", :waiting)))
}

test "a skipper can only change their own phone number" {
  anns = Private("ann", Contact { phone: "555" })
  expect is_allowed("ann", :skipper, db => db.contacts.put("new", anns))
  expect not is_allowed("bo", :crew, db => db.contacts.put("new", anns))
  expect not is_allowed("bo", :crew, db => db.contacts.remove("tern"))
}

test "only a harbor master plans a morning" {
  var slower = three_boats()
  slower.plan.minutes_per_box = 2
  expect is_allowed("bo", :harbor_master, db => db.mornings.put(day, slower))
  expect not is_allowed("bo", :crew, db => db.mornings.put(day, slower))
  expect not is_allowed("bo", :crew, db => db.mornings.remove(day))
}

test "a morning that's over never changes" {
  expect is_allowed("bo", :harbor_master, db => db.mornings.remove(day), now: "17:59")
  expect not is_allowed("bo", :harbor_master, db => db.mornings.remove(day), now: "18:00")
}
