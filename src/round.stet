// A round is the part of a game that the whole room can see. What the cards say is in its Deal.
import calls
import ../share/cards { Card }
import ../share/limits { cards_each, max_players, max_runs, min_players }
import ../share/trays { Tray }

pub type Outcome = in_play | won | lost | called_off

// `seat` is the player who spent it.
pub data Run { seat: Int, stack: List<Card>, result: Int }

// Sliding a card to a place in the stack, where 0 is the top.
pub data Move { card: Card, place: Int }

pub data Round {
  players: List<Text>,  // Their ids, by seat.
  tray: Tray,
  start: Int,
  answer: Int,
  stack: List<Card>,
  runs: List<Run> = [],
  seat_to_play: Int,
  turns_taken: Int = 0,
  turn_began: Moment,
  is_called_off: Bool = false,
}
  where min_players <= players.size <= max_players
    and 0 <= seat_to_play < players.size
    and cards.is_full_stack(stack, players.size * cards_each)
    and runs.size <= max_runs

// This is worked out and not saved, so it can't disagree with the runs.
pub fn Round.outcome(self) -> Outcome {
  claim (result is :won) == any run in @runs { run.result == @answer }
  claim if result is :lost { @runs.size == 5 }
  claim (result is :in_play)
    == (@runs.size < 5 and not @is_called_off and every run in @runs { run.result != @answer })

  if @runs.any(run => run.result == @answer) { return :won }
  if @runs.size >= max_runs { return :lost }
  if @is_called_off { :called_off } else { :in_play }
}

// Most claims and rules rest on this, so it has a claim of its own.
pub fn Round.is_in_play(self) -> Bool {
  claim result
    == (@runs.size < 5 and not @is_called_off and every run in @runs { run.result != @answer })

  @outcome() is :in_play
}

pub fn Round.player_to_play(self) -> Str { @players[@seat_to_play] }

// The seat that had the first turn. This needn't be saved, since each turn moves on by one seat.
fn Round.opening_seat(self) -> Int {
  claim 0 <= result < @players.size
  claim if @turns_taken == 0 { result == @seat_to_play }

  (@seat_to_play - @turns_taken).floor_mod(@players.size)
}

// Whoever began the round.
pub fn Round.opener(self) -> Str { @players[@opening_seat()] }

// Its players, beginning with the opener.
pub fn Round.order_of_play(self) -> List<Text> {
  claim result.size == @players.size
  claim every turn in 0..result.size {
    result[turn] == @players[(@opening_seat() + turn) % @players.size]
  }

  @players[@opening_seat()..] + @players[..@opening_seat()]
}

// Which of the people who are now in the room begins the round after this one.
pub fn Round.next_opening_seat(self, people: [Text]) -> Int {
  // A room never seats anyone twice (`room_rules.keeps_seats_in_order`).
  require people.size >= min_players
    and every seat in 0..people.size { not people[..seat].has(people[seat]) }
  claim 0 <= result < people.size and people[result] != @opener()

  if people.find(@opener()) is some(seat) { return (seat + 1) % people.size }
  for player in @order_of_play() {
    if people.find(player) is some(seat) { return seat }
  }

  0
}

pub fn Round.is_waiting_for(self, player: Str) -> Bool {
  @is_in_play() and @player_to_play() == player
}

// The stack after the player whose turn it is makes this move, or none.
pub fn Round.stack_after(self, move: Move?) -> List<Card> {
  // Any move of the player's own card is allowed, and no other.
  claim if move is some(wanted) {
    succeeds == (wanted.card / 2 == @seat_to_play and 0 <= wanted.place < @stack.size)
  } else {
    succeeds and result == @stack
  }

  // No card is lost, and nobody else's cards change their order.
  claim if succeeds { is_permutation(result, @stack) }
  claim if succeeds {
    cards.others_cards(result, @seat_to_play) == cards.others_cards(@stack, @seat_to_play)
  }

  Move { card, place } = move else return @stack
  if cards.holder(card) != @seat_to_play {
    fail calls.forbidden("You can only move your own cards.")
  }

  prove card < @players.size * cards_each
  prove @stack.any(other => other == card)
  cards.moved(@stack, card, place) else fail calls.invalid("There's no such place in the stack.")
}

// Ends the turn with the cards lying as in `stack`. If they were run, pass what came out.
pub fn Round.after_turn(self, stack: List<Card>, result_of_run: Int?, now: Moment) -> Round {
  claim result.opener() == @opener()

  var runs = copy @runs
  if result_of_run is some(result) { runs.push(Run { seat: @seat_to_play, stack, result }) }

  Round {
    ..self,
    stack,
    runs,
    seat_to_play: (@seat_to_play + 1) % @players.size,
    turns_taken: @turns_taken + 1,
    turn_began: now,
  }
}
