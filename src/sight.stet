// What one person may know of a deal. This is the only way from a Deal to a screen.
import ../share/cards { Card }
import ../share/machine { Instruction }
import ./deal { Deal }
import ./round { Round }

// A card's place in a run. `input` is the number that entered it, or none if that's hidden.
pub data Step { card: Card, input: Int? }

// `faces` is by card, and has none for one that's hidden. `runs` has the steps of each trial run.
pub data Sight { faces: List<Instruction?>, runs: List<List<Step>>, original: List<Step>? }

pub fn of(played: Round, dealt: Deal, viewer: Str) -> Sight {
  Sight {
    faces: List.filled_by(dealt.faces.size, card => {
      if may_read(played, viewer, Card(card)) { some(dealt.faces[card]) } else { none }
    }),
    runs: played.runs.map(run => steps(played, dealt, viewer, run.stack)),
    original: if played.is_in_play() { none } else { steps(played, dealt, viewer, dealt.original) },
  }
}

fn steps(played: Round, dealt: Deal, viewer: Str, stack: [Card]) -> List<Step> {
  inputs = dealt.inputs_of(stack)
  List.filled_by(stack.size, place => Step {
    card: stack[place],
    input: if may_read(played, viewer, stack[place]) { inputs[place] } else { none },
  })
}

fn may_read(played: Round, viewer: Str, card: Card) -> Bool {
  not played.is_in_play() or played.players[cards.holder(card)] == viewer
}
