// How well someone has guessed the others' cards, in one round or in all of a room's.
import ./machine { Instruction }

// `out_of` counts every card that wasn't theirs, whether or not they guessed it.
pub data Score { right: Int, out_of: Int }

// A card of a round that's over, as it was to one person.
pub data GuessedCard { is_own: Bool, guess: Instruction?, face: Instruction }

pub fn GuessedCard.is_right(self) -> Bool { @guess == some(@face) }

// The server and the page both count a round by this. Returns none if no card has a guess.
pub fn of_round(cards: [GuessedCard]) -> Score? {
  claim (result is none) == every card in cards { card.guess is none }
  claim if result is some(counted) {
    counted.out_of == cards.count(card => not card.is_own)
      and counted.right == cards.count(card => not card.is_own and card.guess == some(card.face))
  }

  if cards.all(card => card.guess is none) { return none }
  Score {
    right: cards.count(card => not card.is_own and card.is_right()),
    out_of: cards.count(card => not card.is_own),
  }
}

// A round without a guess has no score, and adds nothing. Returns none if they're all like that.
pub fn total(parts: [Score?]) -> Score? {
  claim (result is none) == every part in parts { part is none }
  claim if result is some(whole) {
    whole.right == parts.filter_map(part => part).sum(part => part.right)
      and whole.out_of == parts.filter_map(part => part).sum(part => part.out_of)
  }

  if parts.all(part => part is none) { return none }
  Score {
    right: parts.sum(part => part?.right else 0),
    out_of: parts.sum(part => part?.out_of else 0),
  }
}

pub fn Score.wording(self) -> Text { "{@right} of {@out_of}" }

expect total([]) is none and total([none, none]) is none
expect total([none, Score { right: 0, out_of: 6 }])?.wording() == "0 of 6"

expect total([Score { right: 2, out_of: 4 }, none, Score { right: 3, out_of: 6 }])?.wording()
  == "5 of 10"
