// How a round may change, whichever mutation changes it. `State.rules` holds every change to these,
// so they're written apart from the code that plays a turn.
import ../share/cards
import ../share/limits { patience }
import ./deal { Deal }
import ./round { Round }
import ./state { State }

pub fn is_spilled_by_host(before: State, after: State, user: Str) -> Bool {
  after.rounds.all_changes(before.rounds, (key, old_round, new_round) => {
    (none, some(spilled)) = (old_round, new_round) else return true
    before.rooms.get(key.0) is some(spilled_in)
      and spilled_in.host() == user
      and spilled.players == spilled_in.people
      and spilled.runs.is_empty()
      and after.deals.has(key)
  })
}

pub fn keeps_deals(before: State, after: State) -> Bool {
  after.deals.all_changes(before.deals, (key, old_deal, _) => {
    old_deal is none or not after.rooms.has(key.0)
  })
}

pub fn keeps_rounds(before: State, after: State) -> Bool {
  after.rounds.all_changes(before.rounds, (key, old_round, new_round) => {
    was = old_round else return true
    now = new_round else return not after.rooms.has(key.0)
    was.is_in_play() and keeps_the_puzzle(was, now)
  })
}

pub fn takes_fair_turns(before: State, after: State, user: Str, time: Moment) -> Bool {
  after.rounds.all_changes(before.rounds, (_, old_round, new_round) => {
    (some(was), some(now)) = (old_round, new_round) else return true
    moves_own_card(was, now, user)
      and acts_in_turn(was, now, user)
      and waits_for_the_player(was, now, user, time)
  })
}

// The round can be won with the cards that were dealt, but not as they landed.
pub fn is_fair_puzzle(spilled: Round, dealt: Deal) -> Bool {
  dealt.start == spilled.start
    and dealt.faces.size == spilled.stack.size
    and dealt.result_of(dealt.original) == spilled.answer
    and dealt.result_of(spilled.stack) != spilled.answer
}

// ## One round, before and after a change

fn keeps_the_puzzle(before: Round, after: Round) -> Bool {
  after.players == before.players
    and after.tray == before.tray
    and after.start == before.start
    and after.answer == before.answer
}

// The stack is as it was, or else the user moved one card that they hold.
fn moves_own_card(before: Round, after: Round, user: Str) -> Bool {
  after.stack == before.stack or before.stack.any(card => {
    before.players[cards.holder(card)] == user and cards.moves_only(card, before.stack, after.stack)
  })
}

// A move or a run takes the user's own turn, which then passes to the next seat.
fn acts_in_turn(before: Round, after: Round, user: Str) -> Bool {
  (after.stack == before.stack and after.runs == before.runs)
    or (before.players[before.seat_to_play] == user
      and after.seat_to_play == (before.seat_to_play + 1) % before.players.size
      and after.turns_taken == before.turns_taken + 1)
}

// A turn is only taken from someone once they've had their time, and only by another player.
fn waits_for_the_player(before: Round, after: Round, user: Str, now: Moment) -> Bool {
  after.seat_to_play == before.seat_to_play
    or before.players[before.seat_to_play] == user
    or (before.players.has(user) and now >= before.turn_began + patience)
}

// One run was added, with the true result for the stack as it now lies.
pub fn adds_true_run(before: Round, after: Round, dealt: Deal) -> Bool {
  newest = after.runs.last() else return false
  after.runs[..after.runs.size - 1] == before.runs
    and newest.stack == after.stack
    and newest.result == dealt.result_of(after.stack)
}
