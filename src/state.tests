// These tests break each rule in `State.rules` on purpose. The mutations never do, so nothing else
// would notice if a rule were weakened or removed.

// Ann hosts a room, and Bo is in it.
fn sample_state() -> State {
  var sample = State {}
  seat(edit sample, ["ann", "bo"])
  sample
}

fn seat(edit db: State, people: List<Text>) {
  db.rooms.put("room", Room { name: "Night shift", people, invitation: "code" })
}

fn is_allowed(user_id: Str, make_edit: fn(edit State)) -> Bool {
  before = sample_state()
  var after = copy before, tx = saved_state.fake_tx(user_id, Moment.epoch())
  make_edit(edit after)
  saved_state.run_rules(before, after, edit tx)
  tx.broken_rule is none
}

test "nobody sets someone else's name" {
  expect is_allowed("ann", db => db.names.put("ann", "Ann"))
  expect not is_allowed("bo", db => db.names.put("ann", "Ann"))
}

test "people seat only themselves, and only the host unseats others" {
  expect is_allowed("cy", db => seat(edit db, ["ann", "bo", "cy"]))
  expect not is_allowed("ann", db => seat(edit db, ["ann", "bo", "cy"]))
  expect is_allowed(each("ann", "bo"), db => seat(edit db, ["ann"]))
  expect not is_allowed("bo", db => seat(edit db, ["bo"]))
  expect not is_allowed("bo", db => db.rooms.remove("room"))
}
