// How a round may change, whichever mutation changes it. `State.rules` holds every change to these,
// so they're written apart from the code that plays a turn.
import ../share/cards
import ../share/limits { patience }
import ./deal { Deal }
import ./round { Round }

pub fn keeps_the_puzzle(before: Round, after: Round) -> Bool {
  after.players == before.players
    and after.tray == before.tray
    and after.start == before.start
    and after.answer == before.answer
}

// The stack is as it was, or else the user moved one card that they hold.
pub fn moves_own_card(before: Round, after: Round, user: Str) -> Bool {
  after.stack == before.stack or before.stack.any(card => {
    before.players[cards.holder(card)] == user and cards.moves_only(card, before.stack, after.stack)
  })
}

// A move or a run takes the user's own turn, which then passes to the next seat.
pub fn acts_in_turn(before: Round, after: Round, user: Str) -> Bool {
  (after.stack == before.stack and after.runs == before.runs)
    or (before.players[before.seat_to_play] == user
      and after.seat_to_play == (before.seat_to_play + 1) % before.players.size
      and after.turns_taken == before.turns_taken + 1)
}

// A turn is only taken from someone once they've had their time, and only by another player.
pub fn waits_for_the_player(before: Round, after: Round, user: Str, now: Moment) -> Bool {
  after.seat_to_play == before.seat_to_play
    or before.players[before.seat_to_play] == user
    or (before.players.has(user) and now >= before.turn_began + patience)
}

// One run was added, with the true result for the stack as it now lies.
pub fn adds_true_run(before: Round, after: Round, dealt: Deal) -> Bool {
  newest = after.runs.last() else return false
  after.runs[..after.runs.size - 1] == before.runs
    and newest.stack == after.stack
    and newest.result == dealt.result_of(after.stack)
}
