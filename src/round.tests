import ./samples { after_runs, sample_round }

test "a player moves one of their own cards, or none" {
  expect sample_round().stack_after(Move { card: 1, place: 0 }) == [1, 2, 0, 3]
  expect sample_round().stack_after(none) == [2, 0, 3, 1]
  expect sample_round().stack_after(Move { card: each(2, 3, 9), place: 1 }) fails e
    and e.message == "You can only move your own cards."
  expect sample_round().stack_after(Move { card: 1, place: each(-1, 4) }) fails e
    and e.message == "There's no such place in the stack."
}

test "turns go round the table, and only a run is recorded" {
  second = sample_round().after_turn([1, 2, 0, 3], none, Moment.epoch())
  expect second.player_to_play() == "bo" and second.runs.is_empty()
  third = second.after_turn([2, 1, 0, 3], 17, Moment.epoch())
  expect third.player_to_play() == "ann" and third.turns_taken == 2
  expect third.runs == [Run { seat: 1, stack: [2, 1, 0, 3], result: 17 }]
}

test "only the exact answer wins, even on the last run, and a fifth miss loses" {
  expect after_runs([]).outcome() is :in_play
  expect after_runs([20, 22, -21, 0]).outcome() is :in_play
  expect after_runs([21]).outcome() is :won
  expect after_runs([20, 22, -21, 0, 21]).outcome() is :won
  expect after_runs([20, 22, -21, 0, 20]).outcome() is :lost
}
