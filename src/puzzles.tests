// Works a round out by hand, to check the machine against.
import ../share/cards { Card }

// This works a card out from its wording, as a player would, and shares no code with the machine.
pub fn by_hand(wording: Str, number: Int) -> Int {
  amount = wording.cut_last(' ').1?.to_int() else 0
  match wording.words().list()[0] {
    "Add" => number + amount
    "Subtract" => number - amount
    "Double" => number + number
    "Triple" => number + number + number
    "Halve," => (number - number.floor_mod(2)) / 2
    "Take" => amount - number
    "Reverse" => {
      digits = "{number.abs()}".bytes.reversed().utf8_lossy().to_int() else panic("not digits")
      if number < 0 { -digits } else { digits }
    }
    else => panic("an unknown card")
  }
}

// What a test knows by looking over every player's shoulder.
pub data Puzzle { start: Int, answer: Int, wordings: List<Text> }

// The number that enters each card, and then the one that comes out.
pub fn Puzzle.numbers(self, stack: [Card]) -> List<Int> {
  var numbers: List<Int> = [@start]
  for place, card in stack { numbers.push(by_hand(@wordings[card], numbers[place])) }
  numbers
}

pub fn Puzzle.solutions(self) -> List<List<Card>> {
  orders_of(@wordings.size).filter(stack => @numbers(stack).last() == @answer)
}

fn orders_of(count: Int) -> List<List<Card>> {
  var orders: List<List<Card>> = [[]]
  for card in 0..count {
    orders = orders.flat_map(order => {
      List.filled_by(card + 1, place => order[..place] + [Card(card)] + order[place..])
    })
  }

  orders
}
