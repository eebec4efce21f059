// Makes up an old calculation, and drops it on the floor.
import ../share/cards { Card }
import ../share/limits { cards_each, max_players, min_players }
import ../share/machine { Instruction }
import ../share/trays { Tray, plain_cards }
import ./deal { Deal }

pub type PlayerCount = Int where min_players <= it <= max_players

// A deal, and the order that its cards landed in.
pub type Spill { pub readonly deal: Deal, pub readonly stack: List<Card> }
  // The original order works, and the one that they landed in doesn't. These are on the type so
  // that they reach the change that saves it, and prove the store's rule.
  claim @stack.size == @deal.faces.size and @stack.all(card => card < @deal.faces.size)
  claim @deal.number_after(@deal.original) == @deal.answer
  claim @deal.number_after(@stack) != @deal.answer

// Most proposals are fit to play, so this seldom needs more than a few.
pub fn spill(tray: Tray, player_count: PlayerCount) -> Spill {
  claim result.deal.faces.size == 2 * player_count

  card_count = player_count * cards_each
  loop {
    proposed = propose(tray, card_count)
    stack = random_order(card_count)
    if has_friendly_numbers(proposed) and proposed.result_of(stack) != proposed.answer {
      return Spill { deal: proposed, stack }
    }
  }
}

// The faces and their order are shuffled apart, so a card's letter gives away neither.
fn propose(tray: Tray, card_count: Int) -> Deal {
  twists = drawn(tray.twists(), tray.twist_count)
  faces = drawn(twists + drawn(plain_cards, card_count - twists.size), card_count)
  (start, original) = (2 + Random.below(11), random_order(card_count))
  Deal { start, answer: machine.run(start, deal.program(faces, original)), faces, original }
}

// The old calculation stays within numbers that people can work with in their heads.
fn has_friendly_numbers(proposed: Deal) -> Bool {
  numbers = proposed.inputs_of(proposed.original) + [proposed.answer]
  proposed.answer != proposed.start and numbers.all(number => 1 <= number <= 200)
}

fn random_order(card_count: Int) -> List<Card> {
  drawn(List.filled_by(card_count, number => Card(number)), card_count)
}

// Draws without putting back. This uses the Random port, since players could predict a seeded
// generator.
fn drawn<T: Copy + Owned>(box: [T], count: Int) -> List<T> {
  var left = List<T>(), hand = List<T>()
  left.extend(box)
  for _ in 0..count { hand.push(left.swap_remove(Random.below(left.size))) }
  hand
}
