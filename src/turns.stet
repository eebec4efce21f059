// Playing a turn, and getting past one that nobody is playing.
import calls { Seen }
import server/backend { Tx, User }
import ../share/limits { patience }
import ./access { Member }
import ./account
import ./boards { Turn }
import ./line { Event }
import ./round { Move, Round }
import ./state { State }
import ./talk

// The move and the run are one change, so a run is always of the stack that its player saw.
export mutation finish(
  user: User,
  edit db: State,
  edit tx: Tx,
  seen: Seen<Turn>,
  move: Move?,
  spends_run: Bool,
) {
  turn = seen.value
  player = access.member(db, user, turn.room_id)
  current = round_at(db, player, seen)
  access.check_is_to_play(current, player)

  stack = current.stack_after(move)
  output = if spends_run { some(access.trial_run(db, player, turn.round, stack)) } else { none }
  db.rounds.put((turn.room_id, turn.round), current.after_turn(stack, output, tx.now))

  slide = slide_in(current, move)
  if slide is some(event) { talk.record(edit db, tx, turn.room_id, event) }
  if output is some(number) {
    talk.record(edit db, tx, turn.room_id, :ran(current.runs.size + 1, number))
  } else if slide is none {
    talk.record(edit db, tx, turn.room_id, :passed)
  }

  // A flag was about the place that its card has left.
  if slide is some(:moved(card, _, _)) { db.flags.remove((turn.room_id, turn.round, Int(card))) }
}

// What the room is told of a move. Putting a card back where it was isn't one.
fn slide_in(before: Round, move: Move?) -> Event? {
  Move { card, place } = try move
  from = try before.stack.find(card)
  if from == place { none } else { some(:moved(card, from, place)) }
}

// Passes for a player who has wandered off.
export mutation skip(user: User, edit db: State, edit tx: Tx, seen: Seen<Turn>) {
  turn = seen.value
  player = access.member(db, user, turn.room_id)
  current = round_at(db, player, seen)
  access.check_is_playing(current, player)

  name = account.name_of(db, current.player_to_play())
  if tx.now < current.turn_began + patience {
    fail calls.invalid("Give {name} a little longer. A turn can be skipped after two minutes.")
  }

  db.rounds.put((turn.room_id, turn.round), current.after_turn(current.stack, none, tx.now))
  talk.record(edit db, tx, turn.room_id, :skipped(name))
}

// This names the round, so that a late call can't end the next one.
export mutation call_off(user: User, edit db: State, edit tx: Tx, id: Text, number: Int) {
  end_early(edit db, tx, access.host(db, user, id, "call a round off"), number)
}

pub fn end_early(edit db: State, tx: Tx, caller: Member, number: Int) {
  current = access.round_in_play(db, caller, number)
  db.rounds.put((caller.room_id, number), Round { ..current, is_called_off: true })
  talk.record(edit db, tx, caller.room_id, :called_off)
}

// Returns the round, if it's still at the turn that the viewer saw.
fn round_at(db: State, viewer: Member, seen: Seen<Turn>) -> Round {
  current = access.round_in_play(db, viewer, seen.value.round)
  seen.check_unchanged(
    Turn { ..seen.value, count: current.turns_taken },
    message: "That turn has already ended. Have another look at the stack.",
  )

  current
}
