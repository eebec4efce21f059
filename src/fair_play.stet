// How a round may change, whichever mutation changes it. `State.rules` holds every change to these,
// so they're written apart from the code that plays a turn.
import ../share/cards
import ../share/limits { patience }
import ./deal { Deal }
import ./round { Round }
import ./state { State }

pub fn is_spilled_by_host(before: State, after: State, user: Str) -> Bool {
  after.rounds.all_changes(before.rounds, (key, old_round, new_round) => {
    (none, some(spilled)) = (old_round, new_round) else return true
    before.rooms.get(key.0) is some(spilled_in)
      and spilled_in.host() == user
      and spilled.players == spilled_in.people
      and after.deals.has(key)
  })
}

// A round is untouched when it's spilled.
pub fn spills_in_order(before: State, after: State, time: Moment) -> Bool {
  after.rounds.all_changes(before.rounds, ((room_id, number), old_round, new_round) => {
    (none, some(spilled)) = (old_round, new_round) else return true
    number == before.rounds.count_under(room_id) + 1
      and before.rounds.get((room_id, number - 1))?.is_in_play() != true
      and spilled.runs.is_empty()
      and not spilled.is_called_off
      and spilled.turns_taken == 0
      and spilled.turn_began == time
  })
}

pub fn passes_first_turn_on(before: State, after: State) -> Bool {
  after.rounds.all_changes(before.rounds, ((room_id, number), old_round, new_round) => {
    (none, some(spilled)) = (old_round, new_round) else return true
    is_begun_in_turn(spilled, before.rounds.get((room_id, number - 1)))
  })
}

// The host has the first seat.
fn is_begun_in_turn(spilled: Round, last_round: Round?) -> Bool {
  (players, seat) = (spilled.players, spilled.seat_to_play)
  last = last_round else return seat == 0
  if players.has(last.opener()) {
    return players[if seat == 0 { players.size - 1 } else { seat - 1 }] == last.opener()
  }

  next = last.order_of_play().first_where(player => players.has(player)) else return seat == 0
  players[seat] == next
}

pub fn changes_opener(before: State, after: State) -> Bool {
  after.rounds.all_changes(before.rounds, ((room_id, number), old_round, new_round) => {
    (none, some(spilled)) = (old_round, new_round) else return true
    last = before.rounds.get((room_id, number - 1)) else return true
    spilled.player_to_play() != last.opener()
  })
}

pub fn keeps_deals(before: State, after: State) -> Bool {
  after.deals.all_changes(before.deals, (key, old_deal, _) => {
    old_deal is none or not after.rooms.has(key.0)
  })
}

pub fn keeps_rounds(before: State, after: State) -> Bool {
  after.rounds.all_changes(before.rounds, (key, old_round, new_round) => {
    was = old_round else return true
    now = new_round else return not after.rooms.has(key.0)
    was.is_in_play() and keeps_the_puzzle(was, now)
  })
}

pub fn takes_fair_turns(before: State, after: State, user: Str, time: Moment) -> Bool {
  after.rounds.all_changes(before.rounds, (_, old_round, new_round) => {
    (some(was), some(now)) = (old_round, new_round) else return true
    is_same_turn(was, now)
      or (begins_next_turn(was, now, time)
        and (is_own_turn(was, now, user) or is_fair_skip(was, now, user, time)))
  })
}

// Calling a round off turns every card over, so it's a way to look at them.
pub fn calls_off_fairly(before: State, after: State, user: Str) -> Bool {
  after.rounds.all_changes(before.rounds, ((room_id, _), old_round, new_round) => {
    (some(was), some(now)) = (old_round, new_round) else return true
    now.is_called_off == was.is_called_off
      or before.rooms.get(room_id)?.host() == user
      or (was.players.has(user) and after.rooms.get(room_id)?.people.has(user) != true)
  })
}

// A round can't go on without one of its players, since nobody else may move their cards.
pub fn ends_when_a_player_goes(before: State, after: State) -> Bool {
  after.rooms.all_changes(before.rooms, (id, old_room, new_room) => {
    (some(was), some(now)) = (old_room, new_room) else return true
    latest = after.rounds.get((id, after.rounds.count_under(id))) else return true
    not latest.is_in_play()
      or latest.players.all(player => now.people.has(player) or not was.people.has(player))
  })
}

// The round can be won with the cards that were dealt, but not as they landed.
pub fn is_fair_puzzle(spilled: Round, dealt: Deal) -> Bool {
  dealt.start == spilled.start
    and dealt.faces.size == spilled.stack.size
    and dealt.result_of(dealt.original) == spilled.answer
    and dealt.result_of(spilled.stack) != spilled.answer
}

// ## One round, before and after a change

fn keeps_the_puzzle(before: Round, after: Round) -> Bool {
  after.players == before.players
    and after.tray == before.tray
    and after.start == before.start
    and after.answer == before.answer
}

// Nothing of a turn can change by itself, not even its clock.
fn is_same_turn(before: Round, after: Round) -> Bool {
  after.stack == before.stack
    and after.runs == before.runs
    and after.seat_to_play == before.seat_to_play
    and after.turns_taken == before.turns_taken
    and after.turn_began == before.turn_began
}

// The turn goes to the next seat, whose time starts now.
fn begins_next_turn(before: Round, after: Round, time: Moment) -> Bool {
  after.seat_to_play == (before.seat_to_play + 1) % before.players.size
    and after.turns_taken == before.turns_taken + 1
    and after.turn_began == time
}

// It was the user's turn, and they left the stack as it was, or moved one card that they hold.
fn is_own_turn(before: Round, after: Round, user: Str) -> Bool {
  before.players[before.seat_to_play] == user
    and (after.stack == before.stack or before.stack.any(card => {
      before.players[cards.holder(card)] == user
        and cards.moves_only(card, before.stack, after.stack)
    }))
}

// A turn is only taken from someone once they've had their time, and only by another player. That
// moves nothing and spends nothing.
fn is_fair_skip(before: Round, after: Round, user: Str, time: Moment) -> Bool {
  before.players.has(user)
    and time >= before.turn_began + patience
    and after.stack == before.stack
    and after.runs == before.runs
}

// One run was added, in the name of whoever's turn it was, with the true result for the stack as it
// now lies.
pub fn adds_true_run(before: Round, after: Round, dealt: Deal) -> Bool {
  newest = after.runs.last() else return false
  after.runs[..after.runs.size - 1] == before.runs
    and newest.seat == before.seat_to_play
    and newest.stack == after.stack
    and newest.result == dealt.result_of(after.stack)
}
