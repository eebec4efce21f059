// These tests break each rule in `State.rules` on purpose. The mutations never do, so nothing else
// would notice if a rule were weakened or removed.
import ../share/cards { Card }
import ./round { after_runs, sample_round }

// Ann hosts a room, and has spilled the tray for herself and Bo.
fn sample_state() -> State {
  var sample = State {}
  seat(edit sample, ["ann", "bo"])
  spill(edit sample, 1, sample_round())
  sample
}

// 3 becomes 10, 20, 19 and 21.
pub fn sample_deal() -> Deal {
  Deal {
    start: 3,
    answer: 21,
    faces: [:add(7), :subtract(1), :add(2), :double],
    original: [0, 3, 1, 2],
  }
}

fn spill(edit db: State, number: Int, spilled: Round) {
  db.rounds.put(("room", number), spilled)
  db.deals.put(("room", number), Private("room", sample_deal()))
}

fn seat(edit db: State, people: List<Text>) {
  db.rooms.put("room", Room { name: "Night shift", people, invitation: "code" })
}

fn is_allowed(user_id: Str, before: State = sample_state(), make_edit: fn(edit State)) -> Bool {
  var after = copy before, tx = saved_state.fake_tx(user_id, Moment.epoch())
  make_edit(edit after)
  saved_state.run_rules(before, after, edit tx)
  tx.broken_rule is none
}

test "nobody sets someone else's name" {
  expect is_allowed("ann", db => db.names.put("ann", "Ann"))
  expect not is_allowed("bo", db => db.names.put("ann", "Ann"))
}

test "people seat only themselves, and only the host unseats others" {
  expect is_allowed("cy", db => seat(edit db, ["ann", "bo", "cy"]))
  expect not is_allowed("ann", db => seat(edit db, ["ann", "bo", "cy"]))
  expect is_allowed(each("ann", "bo"), db => seat(edit db, ["ann"]))
  expect not is_allowed("bo", db => seat(edit db, ["bo"]))
  expect not is_allowed("bo", db => db.rooms.remove("room"))
}

test "only the host spills the tray, and everyone is dealt in" {
  expect is_allowed("ann", db => spill(edit db, 2, sample_round()))
  expect not is_allowed("bo", db => spill(edit db, 2, sample_round()))
  expect not is_allowed("ann", db => spill(edit db, 2, after_runs([21])))
  expect not is_allowed("ann", db => db.rounds.put(("room", 2), sample_round()))
  without_bo = Round { ..sample_round(), players: ["ann", "cy"] }
  expect not is_allowed("ann", db => spill(edit db, 2, without_bo))
}

test "every deal has an order that works, and doesn't land in one" {
  unfair = each(
    Round { ..sample_round(), answer: 1_000 },
    Round { ..sample_round(), start: 4 },
    Round { ..sample_round(), stack: [0, 3, 2, 1] },
  )

  expect not is_allowed("ann", db => spill(edit db, 2, unfair))
}

test "a deal never changes while its room lasts" {
  other = Private("room", Deal { ..sample_deal(), original: [0, 3, 2, 1] })
  expect not is_allowed("ann", db => db.deals.put(("room", 1), other))
  expect not is_allowed("ann", db => db.deals.remove(("room", 1)))
}

fn may_change(user_id: Str, was: Round, now: Round) -> Bool {
  var before = sample_state()
  before.rounds.put(("room", 1), was)
  is_allowed(user_id, before, db => db.rounds.put(("room", 1), now))
}

// The sample round after Ann's turn. Its stack began as [2, 0, 3, 1], which gives 23.
fn played(stack: List<Card>, output: Int? = none) -> Round {
  sample_round().after_turn(stack, output, Moment.epoch())
}

test "a round keeps its puzzle, and never changes once it's over" {
  expect not may_change("ann", sample_round(), Round { ..sample_round(), answer: 23 })
  expect not may_change("ann", sample_round(), Round { ..sample_round(), players: ["bo", "ann"] })
  expect not is_allowed("ann", db => db.rounds.remove(("room", 1)))

  won = after_runs([21])
  expect not may_change("bo", won, won.after_turn([0, 2, 3, 1], none, Moment.epoch()))
}

test "players act only in turn, and move one card of their own" {
  expect may_change("ann", sample_round(), played([1, 2, 0, 3]))
  expect not may_change("ann", sample_round(), played([0, 3, 1, 2]))  // Bo's card
  expect not may_change("ann", sample_round(), played([0, 1, 2, 3]))  // both of hers
  expect not may_change("bo", sample_round(), played([0, 3, 1, 2]))   // out of turn
  expect not may_change("bo", sample_round(), played([2, 0, 3, 1], 23))
  expect not may_change("bo", sample_round(), played([2, 0, 3, 1]))  // a skip that's too soon
  expect not may_change("ann", sample_round(), Round { ..played([1, 2, 0, 3]), seat_to_play: 0 })
}

test "a run tells the truth, and is never taken back" {
  expect may_change("ann", sample_round(), played([2, 0, 3, 1], 23))
  expect not may_change("ann", sample_round(), played([2, 0, 3, 1], 21))

  once = played([2, 0, 3, 1], 23)
  next_turn = once.after_turn(once.stack, none, Moment.epoch())
  expect not may_change("bo", once, Round { ..next_turn, runs: [] })
}

test "nobody speaks in another's name, or rewrites a line" {
  hello = Line { author_id: "ann", at: Moment.epoch(), event: :said("Hello") }
  expect is_allowed("ann", db => db.lines.put(("room", 1), hello))
  expect not is_allowed("bo", db => db.lines.put(("room", 1), hello))

  var spoken = sample_state()
  spoken.lines.put(("room", 1), hello)
  expect not is_allowed("ann", spoken, db => db.lines.put(("room", 1), Line {
    ..hello,
    event: :passed,
  }))
}

test "only its holder flags a card" {
  expect is_allowed("bo", db => db.flags.put(("room", 1, 2), :later))
  expect not is_allowed(each("ann", "cy"), db => db.flags.put(("room", 1, 2), :later))
}

test "only its writer changes a pencil note" {
  key: (Text, Int, Int, Text) = ("room", 1, 2, "ann")
  note = Private<Note>("ann", "doubles?")
  expect is_allowed("ann", db => db.notes.put(key, note))
  expect not is_allowed("bo", db => db.notes.put(key, note))

  var noted = sample_state()
  noted.notes.put(key, note)
  expect not is_allowed("bo", noted, db => db.notes.remove(key))
}
