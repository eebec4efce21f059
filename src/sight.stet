// What one person may know of a deal. This is the only way from a Deal to a screen.
import ../share/cards { Card }
import ../share/machine { Instruction }
import ../share/score { GuessedCard, Score }
import ./deal { Deal }
import ./round { Round }

// A card's place in a run. `input` is the number that entered it, or none if that's hidden.
pub data Step { card: Card, input: Int? }

// `faces` is by card, and has none for one that's hidden. `runs` has the steps of each trial run.
pub data Sight { faces: List<Instruction?>, runs: List<List<Step>>, original: List<Step>? }

pub fn of(played: Round, dealt: Deal, viewer: Str) -> Sight {
  // A card can be read exactly when it's the viewer's or the round is over.
  claim result.faces.size == dealt.faces.size
  claim every card in 0..dealt.faces.size {
    result.faces[card]
      == if is_hidden(played, viewer, card) { none } else { some(dealt.faces[card]) }
  }

  // Each run has a printout of its own stack.
  claim result.runs.size == played.runs.size
  claim every number in 0..played.runs.size {
    is_printout(result.runs[number], played.runs[number].stack, played, dealt, viewer)
  }

  claim (result.original is none) == played.is_in_play()
  claim if result.original is some(seen) {
    is_printout(seen, dealt.original, played, dealt, viewer)
  }

  Sight {
    faces: List.filled_by(dealt.faces.size, card => {
      if may_read(played, viewer, Card(card)) { some(dealt.faces[card]) } else { none }
    }),
    runs: played.runs.map(run => steps(played, dealt, viewer, run.stack)),
    original: if played.is_in_play() { none } else { steps(played, dealt, viewer, dealt.original) },
  }
}

// `guesses` are the viewer's, by card. There's no score until the round is over, since it would say
// whether a guess is right.
pub fn score_of(played: Round, dealt: Deal, viewer: Str, guesses: [Instruction?]) -> Score? {
  claim is_score(result, played, dealt, viewer, guesses)

  // Nobody is credited with more cards than they guessed, or than they could have.
  claim if result is some(counted) {
    0 <= counted.right <= counted.out_of
      and counted.right <= guesses.count(guess => guess is not none)
  }

  if played.is_in_play() { return none }
  score.of_round(List.filled_by(guesses.size, card => GuessedCard {
    is_own: played.players[cards.holder(Card(card))] == viewer,
    guess: guesses[card],
    face: dealt.faces[card],
  }))
}

fn steps(played: Round, dealt: Deal, viewer: Str, stack: [Card]) -> List<Step> {
  claim is_printout(result, stack, played, dealt, viewer)

  inputs = dealt.inputs_of(stack)
  List.filled_by(stack.size, place => Step {
    card: stack[place],
    input: if may_read(played, viewer, stack[place]) { inputs[place] } else { none },
  })
}

fn may_read(played: Round, viewer: Str, card: Card) -> Bool {
  not played.is_in_play() or played.players[cards.holder(card)] == viewer
}

// It lists the stack's cards in order. Each has the number that the cards above it left, unless
// it's hidden from the viewer.
pub spec fn is_printout(
  seen: [Step],
  stack: [Card],
  played: Round,
  dealt: Deal,
  viewer: Str,
) -> Bool {
  seen.size == stack.size and every place in 0..stack.size {
    seen[place].card == stack[place]
      and if is_hidden(played, viewer, stack[place]) {
        seen[place].input is none
      } else {
        seen[place].input is some(input) and input == dealt.number_after(stack[..place])
      }
  }
}

// It counts the cards that were rightly guessed, out of all that weren't the viewer's. There's one
// exactly when the round is over and they have a guess in it.
pub spec fn is_score(
  given: Score?,
  played: Round,
  dealt: Deal,
  viewer: Str,
  guesses: [Instruction?],
) -> Bool {
  has_score = not played.is_in_play() and any guess in guesses { guess is not none }
  counted = given else return not has_score
  others = others_among(guesses.size, played, viewer)
  has_score
    and counted.out_of == others.size
    and counted.right == others.count(card => is_right(guesses, dealt, card))
}

// Those of the first `count` cards that aren't the viewer's.
spec fn others_among(count: Int, played: Round, viewer: Str) -> [Int] {
  range_list(0, count).filter(card => played.players.get(card / 2) != viewer)
}

spec fn is_right(guesses: [Instruction?], dealt: Deal, card: Int) -> Bool {
  guesses.get(card) is some(some(guess)) and dealt.faces.get(card) == some(guess)
}

// The claims use this and not `may_read`, so that a slip in one is noticed.
pub spec fn is_hidden(played: Round, viewer: Str, card: Int) -> Bool {
  played.is_in_play() and played.players[card / 2] != viewer
}
