// These tests break each rule in `State.rules` on purpose. The mutations never do, so nothing else
// would notice if a rule were weakened or removed. Each names the rule that should refuse, since
// another one may refuse the same change.
import ../share/cards { Card }
import ./round { Run }
import ./samples { after_runs, sample_deal, sample_round }

// Ann hosts a room, and has spilled the tray for herself and Bo.
fn sample_state() -> State {
  var sample = State {}
  seat(edit sample, ["ann", "bo"])
  spill(edit sample, 1, sample_round())
  sample
}

fn with_round(current: Round) -> State {
  var sample = sample_state()
  sample.rounds.put(("room", 1), current)
  sample
}

fn between_rounds() -> State { with_round(after_runs([21])) }

fn spill(edit db: State, number: Int, spilled: Round) {
  db.rounds.put(("room", number), spilled)
  db.deals.put(("room", number), Private("room", sample_deal()))
}

fn seat(edit db: State, people: List<Text>, invitation: Str = "code") {
  db.rooms.put("room", Room { name: "Night shift", people, invitation })
  for person in people { db.given_names.put(("room", person), person) }
}

// The name of the first rule that a change breaks, or none if it's allowed.
fn broken_by(user_id: Str, before: State = sample_state(), make_edit: fn(edit State)) -> Text? {
  var after = copy before, tx = saved_state.fake_tx(user_id, Moment.epoch())
  make_edit(edit after)
  saved_state.run_rules(before, after, edit tx)
  tx.broken_rule.map(broken => "{broken}")
}

test "nobody sets someone else's name" {
  expect broken_by("ann", db => db.names.put("ann", "Ann")) is none
  expect broken_by("bo", db => db.names.put("ann", "Ann")) == "nobody sets someone else's name"
}

test "people seat only themselves, and only the host unseats others" {
  rule = "people seat only themselves, and only the host unseats others"
  expect broken_by("cy", db => seat(edit db, ["ann", "bo", "cy"])) is none
  expect broken_by("ann", db => seat(edit db, ["ann", "bo", "cy"])) == rule
  expect broken_by("bo", between_rounds(), db => seat(edit db, ["ann"])) is none
  expect broken_by("ann", between_rounds(), db => seat(edit db, ["ann"], "new code")) is none
  expect broken_by("bo", db => seat(edit db, ["bo"])) == rule
  expect broken_by("bo", db => db.rooms.remove("room")) == rule
}

test "people stay in the order that they came" {
  rule = "people stay in the order that they came"
  expect broken_by("cy", db => seat(edit db, ["cy", "ann", "bo"])) == rule
  expect broken_by("cy", db => seat(edit db, ["ann", "cy", "bo"])) == rule
  expect broken_by(each("ann", "bo", "mal"), db => seat(edit db, ["bo", "ann"])) == rule
  expect broken_by("bo", db => seat(edit db, ["ann", "bo", "bo"])) == rule

  // When the host leaves, it's Bo who takes over, and not Cy.
  var three = between_rounds()
  seat(edit three, ["ann", "bo", "cy"])
  expect broken_by("ann", three, db => seat(edit db, ["bo", "cy"])) is none
  expect broken_by("ann", three, db => seat(edit db, ["cy", "bo"])) == rule
}

test "only the host changes a room's name or invitation" {
  (name, invitation) =
    each((room.RoomName("Day shift"), "code"), (room.RoomName("Night shift"), "new code"))
  changed = Room { name, people: ["ann", "bo"], invitation }
  expect broken_by("ann", db => db.rooms.put("room", changed)) is none
  expect broken_by(each("bo", "mal"), db => db.rooms.put("room", changed))
    == "only the host changes a room's name or invitation"
}

test "showing someone out replaces the invitation" {
  expect broken_by("ann", between_rounds(), db => seat(edit db, ["ann"]))
    == "showing someone out replaces the invitation"
}

fn broken_by_entering_as(name: Str?, before: State = sample_state()) -> Text? {
  broken_by("cy", before, db => {
    _ = db.rooms.update("room", entered => { entered.people.push("cy") })
    if name is some(given) { db.given_names.put(("room", "cy"), given) }
  })
}

fn after_bo_left() -> State {
  var sample = between_rounds()
  seat(edit sample, ["ann"])
  sample
}

test "a room names whoever comes in, and nobody who isn't there" {
  rule = "a room names whoever comes in, and nobody who isn't there"
  expect broken_by_entering_as("Cy") is none
  expect broken_by_entering_as(none) == rule
  expect broken_by(each("ann", "cy"), db => db.given_names.put(("room", "cy"), "Cy")) == rule
}

test "no two people in a room go by matching names" {
  rule = "no two people in a room go by matching names"
  expect broken_by_entering_as("ann (2)") is none
  expect broken_by_entering_as(each("ann", "ANN", "a nn", "ann\u{3164}", "an\u{7}n")) == rule
  expect broken_by_entering_as("Bo", after_bo_left()) == rule
}

test "nobody's name changes while their room lasts" {
  rule = "nobody's name changes while their room lasts"
  (user, before) = (each("ann", "bo"), each(sample_state(), after_bo_left()))
  expect broken_by(user, before, db => db.given_names.put(("room", "bo"), "Bob")) == rule
  expect broken_by(user, before, db => db.given_names.remove(("room", "bo"))) == rule
}

// Deletes the room, and its rows in every table but one.
fn delete_room(edit db: State, kept_table: Str = "") {
  db.rooms.remove("room")
  if kept_table != "rounds" { db.rounds.clear() }
  if kept_table != "given_names" { db.given_names.clear() }
  if kept_table != "deals" { db.deals.clear() }
  if kept_table != "lines" { db.lines.clear() }
  if kept_table != "flags" { db.flags.clear() }
  if kept_table != "notes" { db.notes.clear() }
  if kept_table != "guesses" { db.guesses.clear() }
  if kept_table != "scratch_orders" { db.scratch_orders.clear() }
}

test "only the last to leave deletes a room, and all its history goes too" {
  rule = "only the last to leave deletes a room, and all its history goes too"
  expect broken_by("ann", db => delete_room(edit db)) == rule

  var alone = between_rounds()
  seat(edit alone, ["ann"])
  alone.lines.put(("room", 1), Line { author_id: "bo", at: Moment.epoch(), event: :left })
  alone.flags.put(("room", 1, 2), :stay)
  alone.notes.put(("room", 1, 0, "bo"), Private<Note>("bo", "doubles?"))
  for part in WorksheetPart.all { fill_in(edit alone, part, "bo") }
  expect broken_by("ann", alone, db => delete_room(edit db)) is none

  kept_table =
    each("rounds", "given_names", "deals", "lines", "flags", "notes", "guesses", "scratch_orders")
  expect broken_by("ann", alone, db => delete_room(edit db, kept_table)) == rule
}

fn second_round() -> Round { Round { ..sample_round(), seat_to_play: 1 } }

fn broken_by_spill(user_id: Str, spilled: Round) -> Text? {
  broken_by(user_id, between_rounds(), db => spill(edit db, 2, spilled))
}

test "only the host spills the tray, and everyone is dealt in" {
  rule = "only the host spills the tray, and everyone is dealt in"
  expect broken_by_spill("ann", second_round()) is none
  expect broken_by_spill("bo", second_round()) == rule
  expect broken_by_spill("ann", Round { ..second_round(), players: ["ann", "cy"] }) == rule
  expect broken_by("ann", between_rounds(), db => db.rounds.put(("room", 2), second_round()))
    == rule
}

test "nobody begins two rounds running" {
  expect broken_by_spill("ann", Round { ..second_round(), seat_to_play: 0 })
    == "nobody begins two rounds running"
}

test "the first turn goes to the next person, and not just to a different one" {
  (people, due) = each(
    (["ann", "bo", "cy"], 1),  // Ann began the last round, and is still here.
    (["cy", "bo", "ann"], 0),
    (["cy", "di", "bo"], 2),  // She has gone, and Bo played after her.
    (["cy", "di", "ed"], 0),  // Both have gone.
  )

  var before = between_rounds()
  players = people.map(person => Text(person))
  seat(edit before, players)
  first = each(0..3)
  spilled = Round { ..sample_round(), players, stack: [2, 0, 3, 1, 4, 5], seat_to_play: first }
  var after = copy before
  after.rounds.put(("room", 2), spilled)
  expect fair_play.spills_in_order(before, after, Moment.epoch())
  expect fair_play.passes_first_turn_on(before, after) == (first == due)

  // If Ann began again, it would be the rule before this one that refused.
  if first != due and players[first] != "ann" {
    expect broken_by(players[0], before, db => spill(edit db, 2, spilled))
      == "the first turn goes round the room"
  }
}

test "a round starts afresh, once the one before it is over" {
  rule = "a round starts afresh, once the one before it is over"
  expect broken_by("ann", db => spill(edit db, 2, second_round())) == rule
  expect broken_by("ann", between_rounds(), db => spill(edit db, 4, second_round())) == rule

  begun = each(
    Round { ..second_round(), runs: after_runs([21]).runs },
    Round { ..second_round(), is_called_off: true },
    Round { ..second_round(), turns_taken: 1 },
    Round { ..second_round(), turn_began: Moment.epoch() - 2m },
  )

  expect broken_by_spill("ann", begun) == rule
}

test "every deal has an order that works, and doesn't land in one" {
  unfair = each(
    Round { ..second_round(), answer: 1_000 },
    Round { ..second_round(), start: 4 },
    Round { ..second_round(), stack: [0, 3, 2, 1] },
  )

  expect broken_by_spill("ann", unfair)
    == "every deal has an order that works, and doesn't land in one"
}

test "a deal never changes while its room lasts" {
  rule = "a deal never changes while its room lasts"
  other = Private("room", Deal { ..sample_deal(), original: [0, 3, 2, 1] })
  expect broken_by("ann", db => db.deals.put(("room", 1), other)) == rule
  expect broken_by("ann", db => db.deals.remove(("room", 1))) == rule
}

// Whoever of the four isn't one of the round's players is watching it.
fn broken_by_round(user_id: Str, was: Round, now: Round) -> Text? {
  var before = with_round(was)
  seat(edit before, ["ann", "bo", "cy", "di"])
  broken_by(user_id, before, db => db.rounds.put(("room", 1), now))
}

// The sample round after Ann's turn. Its stack began as [2, 0, 3, 1], which gives 23.
fn played(stack: List<Card>, output: Int? = none) -> Round {
  sample_round().after_turn(stack, output, Moment.epoch())
}

test "a round keeps its puzzle, and never changes once it's over" {
  (rule, was) = ("a round keeps its puzzle, and never changes once it's over", sample_round())
  other_puzzle = each(
    Round { ..was, answer: 23 },
    Round { ..was, start: 4 },
    Round { ..was, tray: :comet },
    Round { ..was, players: ["bo", "ann"] },
  )

  expect broken_by_round("ann", was, other_puzzle) == rule
  expect broken_by("ann", db => db.rounds.remove(("room", 1))) == rule

  won = after_runs([21])
  expect broken_by_round("bo", won, won.after_turn([0, 2, 3, 1], none, Moment.epoch())) == rule
}

const fair_turns = "players act only in turn, and move one card of their own"

test "players act only in turn, and move one card of their own" {
  was = sample_round()
  expect broken_by_round("ann", was, played([1, 2, 0, 3])) is none
  expect broken_by_round("ann", was, played([0, 3, 1, 2])) == fair_turns  // Bo's card
  expect broken_by_round("ann", was, played([0, 1, 2, 3])) == fair_turns  // both of hers
  expect broken_by_round("bo", was, played([0, 3, 1, 2])) == fair_turns   // out of turn
  expect broken_by_round("bo", was, played([2, 0, 3, 1], 23)) == fair_turns
  expect broken_by_round("bo", was, played([2, 0, 3, 1])) == fair_turns  // a skip that's too soon
  expect broken_by_round("ann", was, Round { ..played([1, 2, 0, 3]), seat_to_play: 0 })
    == fair_turns
}

// Ann, Bo and Cy are playing, and it has been Ann's turn for this long.
fn round_of_three(waited: Duration) -> Round {
  Round {
    ..sample_round(),
    players: ["ann", "bo", "cy"],
    stack: [0, 1, 2, 3, 4, 5],
    turn_began: Moment.epoch() - waited,
  }
}

test "a pass or a skip gives the next seat a fresh turn, and counts once" {
  (user, was) = (each("ann", "cy"), round_of_three(2m))
  next = Round { ..was, seat_to_play: 1, turns_taken: 1, turn_began: Moment.epoch() }
  expect broken_by_round(user, was, next) is none

  unfair = each(
    Round { ..next, seat_to_play: each(0, 2) },
    Round { ..next, turns_taken: each(0, 2) },
    Round { ..next, turn_began: each(was.turn_began, Moment.epoch() + 1h) },
  )

  expect broken_by_round(user, was, unfair) == fair_turns
}

test "nobody changes a turn's clock or its count" {
  was = round_of_three(1m)
  tampered = each(
    Round { ..was, turn_began: was.turn_began + each(-1m, 1m) },
    Round { ..was, turns_taken: each(-1, 1) },
  )

  expect broken_by_round(each("ann", "bo"), was, tampered) == fair_turns
}

test "a skip is by a player, after two minutes, and moves and spends nothing" {
  (early, due) = (round_of_three(119_999ms), round_of_three(2m))
  skipped = due.after_turn(due.stack, none, Moment.epoch())
  expect broken_by_round("bo", due, skipped) is none
  expect broken_by_round("bo", early, skipped) == fair_turns
  expect broken_by_round("di", due, skipped) == fair_turns
  expect broken_by_round("bo", due, Round { ..skipped, stack: [2, 0, 1, 3, 4, 5] }) == fair_turns

  was = Round { ..sample_round(), turn_began: due.turn_began }
  expect broken_by_round("bo", was, played(was.stack, 23)) == fair_turns
}

// The user calls the round off, and these people are then in the room. Cy was only watching.
fn broken_by_calling_off(user_id: Str, people: List<Text>) -> Text? {
  var watched = sample_state()
  seat(edit watched, ["ann", "bo", "cy"])
  broken_by(user_id, watched, db => {
    db.rounds.put(("room", 1), Round { ..sample_round(), is_called_off: true })
    seat(edit db, people)
  })
}

test "only the host, or a player who is leaving, calls a round off" {
  rule = "only the host, or a player who is leaving, calls a round off"
  expect broken_by_calling_off("ann", ["ann", "bo", "cy"]) is none
  expect broken_by_calling_off("bo", ["ann", "cy"]) is none
  expect broken_by_calling_off(each("bo", "cy"), ["ann", "bo", "cy"]) == rule
  expect broken_by_calling_off("cy", ["ann", "bo"]) == rule
}

test "a round ends when one of its players goes" {
  rule = "a round ends when one of its players goes"
  expect broken_by("bo", db => seat(edit db, ["ann"])) == rule
  expect broken_by("ann", db => seat(edit db, ["ann"], "new code")) == rule
}

test "a run tells the truth, and is never taken back" {
  rule = "a run tells the truth, and is never taken back"
  expect broken_by_round("ann", sample_round(), played([2, 0, 3, 1], 23)) is none
  expect broken_by_round("ann", sample_round(), played([2, 0, 3, 1], 21)) == rule

  once = played([2, 0, 3, 1], 23)
  untrue = each(Run { ..once.runs[0], seat: 1 }, Run { ..once.runs[0], stack: [0, 2, 3, 1] })

  expect broken_by_round("ann", sample_round(), Round { ..once, runs: [untrue] }) == rule
  expect broken_by_round("ann", sample_round(), Round { ..once, runs: once.runs + once.runs })
    == rule

  next_turn = once.after_turn(once.stack, none, Moment.epoch())
  expect broken_by_round("bo", once, Round { ..next_turn, runs: [] }) == rule
}

fn hello_from(author_id: Str) -> Line {
  Line { author_id, at: Moment.epoch(), event: :said("Hello") }
}

test "nobody speaks in another's name" {
  expect broken_by("ann", db => db.lines.put(("room", 1), hello_from("ann"))) is none
  expect broken_by("bo", db => db.lines.put(("room", 1), hello_from("ann")))
    == "nobody speaks in another's name"
}

test "a line is never rewritten, and only the oldest is dropped" {
  rule = "a line is never rewritten, and only the oldest is dropped"
  var spoken = sample_state()
  for number in 1..=100 { spoken.lines.put(("room", number), hello_from("ann")) }
  rewritten = Line { ..hello_from("ann"), event: :passed }
  expect broken_by("ann", spoken, db => db.lines.put(("room", 1), rewritten)) == rule
  expect broken_by(each("ann", "bo"), spoken, db => db.lines.remove(("room", 1))) == rule

  (dropped, broken) = each((1, none), (2, some(Text(rule))))
  expect broken == broken_by("bo", spoken, db => {
    db.lines.put(("room", 101), hello_from("bo"))
    db.lines.remove(("room", dropped))
  })
}

test "only its holder flags a card" {
  expect broken_by("bo", db => db.flags.put(("room", 1, 2), :later)) is none
  expect broken_by(each("ann", "cy"), db => db.flags.put(("room", 1, 2), :later))
    == "only its holder flags a card"
}

test "only its writer changes a pencil note" {
  rule = "only its writer changes a pencil note"
  key: NoteOrGuessKey = ("room", 1, 2, "ann")
  note = Private<Note>("ann", "doubles?")
  expect broken_by("ann", db => db.notes.put(key, note)) is none
  expect broken_by("bo", db => db.notes.put(key, note)) == rule
  expect broken_by("ann", db => db.notes.put(key, Private<Note>("bo", "doubles?"))) == rule

  var noted = sample_state()
  noted.notes.put(key, note)
  expect broken_by("bo", noted, db => db.notes.remove(key)) == rule
}

type WorksheetPart = guess | scratch_order

fn fill_in(edit db: State, part: WorksheetPart, writer: Str, owner: Str? = none) {
  match part {
    :guess => db.guesses.put(("room", 1, 0, writer), Private(owner else writer, Instruction.double))
    :scratch_order =>
      db.scratch_orders.put(("room", 1, writer), Private(owner else writer, sample_round().stack))
  }
}

test "only its owner changes a worksheet" {
  (rule, part) = ("only its owner changes a worksheet", each(WorksheetPart.all))
  expect broken_by("bo", db => fill_in(edit db, part, "bo")) is none
  expect broken_by("ann", db => fill_in(edit db, part, "bo", owner: each("ann", "bo"))) == rule
  expect broken_by("bo", db => fill_in(edit db, part, "bo", owner: "ann")) == rule

  var used = sample_state()
  fill_in(edit used, part, "bo")
  expect broken_by("ann", used, db => { db = sample_state() }) == rule
}

test "flags, notes and worksheets only change during their round" {
  (rule, number) = ("flags, notes and worksheets only change during their round", each(1, 2))
  note = Private<Note>("bo", "doubles?")
  expect broken_by("bo", between_rounds(), db => db.flags.put(("room", 1, 2), :later)) == rule
  expect broken_by("bo", between_rounds(), db => db.notes.put(("room", number, 0, "bo"), note))
    == rule
  expect broken_by("bo", between_rounds(), db => fill_in(edit db, each(WorksheetPart.all), "bo"))
    == rule
}

test "only the people in a room do anything in it" {
  rule = "only the people in a room do anything in it"
  note = Private<Note>("mal", "doubles?")
  expect broken_by("mal", db => db.lines.put(("room", 1), hello_from("mal"))) == rule
  expect broken_by("mal", db => db.notes.put(("room", 1, 0, "mal"), note)) == rule
  expect broken_by("mal", db => fill_in(edit db, each(WorksheetPart.all), "mal")) == rule
  expect broken_by("mal", db => db.deals.put(("room", 2), Private("room", sample_deal()))) == rule

  // Holding cards isn't enough.
  var without_ann = sample_state()
  seat(edit without_ann, ["bo"])
  expect broken_by("ann", without_ann, db => db.flags.put(("room", 1, 0), :later)) == rule
  expect broken_by("ann", without_ann, db => db.rounds.put(("room", 1), played([1, 2, 0, 3])))
    == rule
}
