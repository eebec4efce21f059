// Rounds, deals and orders that tests share.
import ../share/cards { Card }
import ./deal { Deal }
import ./round { Round }

// As in "CAB".
pub fn order_of(letters: Str) -> List<Card> { letters.bytes.map(letter => Card(letter - 'A')) }

// Ann holds cards 0 and 1, and it's her turn. Bo holds 2 and 3.
pub fn sample_round() -> Round {
  Round {
    players: ["ann", "bo"],
    tray: :payroll,
    start: 3,
    answer: 21,
    stack: [2, 0, 3, 1],
    seat_to_play: 0,
    turn_began: Moment.epoch(),
  }
}

pub fn after_runs(results: [Int]) -> Round {
  var current = sample_round()
  for result in results {
    current = current.after_turn(current.stack, result, Moment.epoch())
  }

  current
}

// 3 becomes 10, 20, 19 and 21.
pub fn sample_deal() -> Deal {
  Deal {
    start: 3,
    answer: 21,
    faces: [:add(7), :subtract(1), :add(2), :double],
    original: [0, 3, 1, 2],
  }
}

// A deal of the tide tables, in which 6 becomes 12, 6, 9 and 7.
pub fn double_and_halve() -> Deal {
  Deal {
    start: 6,
    answer: 7,
    faces: [:double, :halve, :add(3), :subtract(2)],
    original: order_of("ABCD"),
  }
}
