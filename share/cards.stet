// Cards as they look from the back, and the stack that they lie in. The top card runs first.
import ./limits { cards_each, max_cards }

// Seat 0 holds cards 0 and 1, seat 1 holds cards 2 and 3, and so on. So a card's number says who
// holds it, and nothing about what's on it or where it belongs.
pub type Card = Int where 0 <= it < max_cards

pub fn holder(card: Card) -> Int { card / cards_each }

// The letter on a card's back, which is how players talk about it.
pub fn letter(card: Card) -> Text { "{Char(u8('A' + card))}" }

// Whether the stack has each of the first `count` cards exactly once.
pub fn is_full_stack(stack: [Card], count: Int) -> Bool {
  stack.size == count
    and stack.all(card => card < count)
    and every number in 0..count { stack.any(card => card == number) }
}

// Takes a card out, and slides it back in so that `place` cards lie above it. Returns none if
// there's no such card or place.
pub fn moved(stack: [Card], card: Card, place: Int) -> List<Card>? {
  claim (result is not none) == (stack.has(card) and 0 <= place < stack.size)
  claim if result is some(after) {
    after[place] == card and is_permutation(after, stack) and moves_only(card, stack, after)
  }

  // Nobody else's cards change their order.
  claim if result is some(after) {
    others_cards(after, card / 2) == others_cards(stack, card / 2)
  }

  from = try stack.find(card)
  if not (0 <= place < stack.size) { return none }
  var after = List<Card>()
  after.extend(stack)
  _ = after.remove(from)
  spec rest = after
  prove stack == rest[..from] + [card] + rest[from..]
  prove moves_only(card, stack, rest)
  prove others_cards(stack, card / 2) == others_cards(rest, card / 2)
  after.insert(place, card)
  prove after == rest[..place] + [card] + rest[place..]
  prove moves_only(card, rest, after)
  after
}

pub spec fn others_cards(stack: [Card], seat: Int) -> [Card] {
  stack.filter(card => card / 2 != seat)
}

// Whether all the other cards are still in the same order.
pub fn moves_only(card: Card, before: [Card], after: [Card]) -> Bool {
  before.filter(other => other != card) == after.filter(other => other != card)
}
