// Playing a turn, and getting past one that nobody is playing.
import calls { Seen }
import server/backend { Tx, User }
import ../share/cards
import ../share/limits { patience }
import ../share/round_name { Turn }
import ./access { Member }
import ./keys
import ./line { Event }
import ./naming
import ./round { Move, Round }
import ./state { State }
import ./talk

// The move and the run are one change, so a run is always of the stack that its player saw.
export mutation finish(
  user: User,
  edit db: State,
  edit tx: Tx,
  seen: Seen<Turn>,
  move: Move?,
  spends_run: Bool,
) {
  spec key = (seen.value.room_id, seen.value.round)

  // Every fair turn is accepted, and no other. A repeat isn't, since the count has moved on.
  claim succeeds
    == (round_as_seen(old db, user.id, seen.value) is some(was)
      and was.players[was.seat_to_play] == user.id
      and if move is some(wanted) {
        wanted.card / 2 == was.seat_to_play and 0 <= wanted.place < was.stack.size
      })

  // It does what was asked.
  claim if succeeds {
    (old db).rounds.row(key) is some(was)
      and db.rounds.row(key) is some(now)
      and now.turns_taken == seen.value.count + 1
      and now.runs.size == was.runs.size + (if spends_run { 1 } else { 0 })
      and not now.is_called_off
      and if move is some(wanted) {
        now.stack[wanted.place] == wanted.card
          and cards.moves_only(wanted.card, was.stack, now.stack)
      } else {
        now.stack == was.stack
      }
  }

  // The machine is tried at most once, never for a turn that's refused, and always as a run.
  claim access.trial_run.calls.size <= 1
  claim every access.trial_run(_, viewer, number, tried) returned output {
    succeeds
      and spends_run
      and (viewer.room_id, number) == key
      and db.rounds.row(key)?.runs.last() is some(run)
      and run.stack == tried
      and run.result == output
  }

  turn = seen.value
  player = access.member(db, user, turn.room_id)
  current = round_at(db, player, seen)
  access.check_is_to_play(current, player)

  stack = current.stack_after(move)
  output = if spends_run { some(access.trial_run(db, player, turn.round, stack)) } else { none }
  db.rounds.put(keys.for_round(player, turn.round), current.after_turn(stack, output, tx.now))

  slide = slide_in(current, move)
  if slide is some(event) { talk.record(edit db, tx, turn.room_id, event) }
  if output is some(number) {
    talk.record(edit db, tx, turn.room_id, :ran(current.runs.size + 1, number))
  } else if slide is none {
    talk.record(edit db, tx, turn.room_id, :passed)
  }

  // A flag was about the place that its card has left.
  if slide is some(:moved(card, _, _)) { db.flags.remove(keys.for_flag(player, turn.round, card)) }
}

// What the room is told of a move. Putting a card back where it was isn't one.
fn slide_in(before: Round, move: Move?) -> Event? {
  Move { card, place } = try move
  from = try before.stack.find(card)
  if from == place { none } else { some(:moved(card, from, place)) }
}

// Passes for a player who has wandered off.
export mutation skip(user: User, edit db: State, edit tx: Tx, seen: Seen<Turn>) {
  claim succeeds
    == (round_as_seen(old db, user.id, seen.value) is some(was)
      and was.players.has(user.id)
      and was.players[was.seat_to_play] != user.id
      and (old tx.now) >= was.turn_began + 2m)

  turn = seen.value
  player = access.member(db, user, turn.room_id)
  current = round_at(db, player, seen)
  access.check_is_waiting(current, player)

  name = naming.name_in(db, turn.room_id, current.player_to_play())
  if tx.now < current.turn_began + patience {
    fail calls.invalid("Give {name} a little longer. A turn can be skipped after two minutes.")
  }

  db.rounds.put(keys.for_round(player, turn.round), current.after_turn(current.stack, none, tx.now))
  talk.record(edit db, tx, turn.room_id, :skipped(name))
}

// This names the round, so that a late call can't end the next one.
export mutation call_off(user: User, edit db: State, edit tx: Tx, id: Text, number: Int) {
  claim succeeds
    == ((old db).rooms.row(id)?.people.first() == user.id
      and (old db).rounds.row((id, number))?.is_in_play() == true)

  end_early(edit db, tx, access.host(db, user, id, "call a round off"), number)
}

pub fn end_early(edit db: State, tx: Tx, caller: Member, number: Int) {
  current = access.round_in_play(db, caller, number)
  db.rounds.put(keys.for_round(caller, number), Round { ..current, is_called_off: true })
  talk.record(edit db, tx, caller.room_id, :called_off)
}

// Returns the round, if it's still at the turn that the viewer saw.
fn round_at(db: State, viewer: Member, seen: Seen<Turn>) -> Round {
  current = access.round_in_play(db, viewer, seen.value.round)
  seen.check_unchanged(
    Turn { ..seen.value, count: current.turns_taken },
    message: "That turn has already ended. Have another look at the stack.",
  )

  current
}

// The round, if the user is in its room, and it's in play and still at this turn.
spec fn round_as_seen(db: State, user_id: Str, turn: Turn) -> Round? {
  current = try db.rounds.row((turn.room_id, turn.round))
  is_in_room = db.rooms.row(turn.room_id)?.people.has(user_id) == true
  if is_in_room and current.is_in_play() and current.turns_taken == turn.count {
    current
  } else {
    none
  }
}
