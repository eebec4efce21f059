// Playing a turn.
import calls { Seen }
import server/backend { Tx, User }
import ./access { Member }
import ./boards { Turn }
import ./line { Event }
import ./round { Move, Round }
import ./state { State }
import ./talk

// The move and the run are one change, so a run is always of the stack that its player saw.
export mutation finish(
  user: User,
  edit db: State,
  edit tx: Tx,
  seen: Seen<Turn>,
  move: Move?,
  spends_run: Bool,
) {
  turn = seen.value
  player = access.member(db, user, turn.room_id)
  current = round_at(db, player, seen)
  access.check_is_to_play(current, player)

  stack = current.stack_after(move)
  output = if spends_run { some(access.trial_run(db, player, turn.round, stack)) } else { none }
  db.rounds.put((turn.room_id, turn.round), current.after_turn(stack, output, tx.now))
  for event in events(current, move, output) { talk.record(edit db, tx, turn.room_id, event) }
}

// What the room is told of a turn. Putting a card back where it was isn't a move.
fn events(before: Round, move: Move?, output: Int?) -> List<Event> {
  var told = List<Event>()
  if move is some(Move { card, place })
      and before.stack.find(card) is some(from)
      and from != place {
    told.push(:moved(card, from, place))
  }

  if output is some(number) { told.push(:ran(before.runs.size + 1, number)) }
  if told.is_empty() { told.push(:passed) }
  told
}

// Returns the round, if it's still at the turn that the viewer saw.
fn round_at(db: State, viewer: Member, seen: Seen<Turn>) -> Round {
  current = access.numbered_round(db, viewer, seen.value.round)
  if not current.is_in_play() { fail calls.invalid("That round is over.") }
  seen.check_unchanged(
    Turn { ..seen.value, count: current.turns_taken },
    message: "That turn has already ended. Have another look at the stack.",
  )

  current
}
