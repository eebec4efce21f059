// Saves pencil notes, guesses and the scratch order as they're made.
//
// A tab's calls go one at a time, so a call for each keystroke would hold up whatever came next on
// a slow line. Instead, the marks that are made while one call is on its way all go in the next.
import calls { CallError }
import ../../share/cards
import ../../share/round_name { RoundName }
import ../../src/boards { Board }
import ../../src/worksheets { Mark, Marks }

data Batch { name: RoundName, marks: List<Mark> }

var unsent: Batch? = none

pub fn save(board: Board, mark: Mark) {
  name = board.turn.round_name()
  if @unsent?.name != name { send_now() }
  @unsent = Batch { name, marks: merged(@unsent?.marks else [], [mark]) }
}

fn merged(older: [Mark], newer: [Mark]) -> List<Mark> {
  older.filter(earlier => not newer.any(mark => replaces(mark, earlier))) + newer
}

fn replaces(mark: Mark, earlier: Mark) -> Bool {
  match (mark, earlier) {
    (:note(card, _), :note(other, _)) | (:guess(card, _), :guess(other, _)) => card == other
    (:scratch_order(_), :scratch_order(_)) => true
    else => false
  }
}

task send_when_answered {
  run while @unsent is not none and not send_now.running

  send_now()
}

// Puts the unsent marks ahead of the tab's next call.
pub action send_now() {
  overlap if running

  batch = @unsent.take() else return
  await Server.worksheets.save(batch.name, Marks(copy batch.marks)) catch e {
    // An outage or the round's end would stop the marks that are waiting too, so they go with it.
    waiting = if @unsent?.name == batch.name { @unsent.take()?.marks else [] } else { [] }
    lost = merged(batch.marks, waiting).map(label)
    fail CallError { ..e, message: "While saving {lost.join("; ")}: {e.message}" }
  }
}

// A note is quoted, since it's about to go from the screen.
fn label(mark: Mark) -> Text {
  match mark {
    :note(card, note) => "your note on {cards.letter(card)}, “{note}”"
    :guess(card, _) => "your guess for {cards.letter(card)}"
    :scratch_order(_) => "your scratch order"
  }
}

// A mark shows at once. One that the round's end has overtaken will be refused, so it isn't shown.
pub fn with_unsaved_marks(take board: Board) -> Board {
  if board.outcome is not :in_play { return board }
  for mark in unsaved_marks(board.turn.round_name()) {
    match mark {
      :note(card, note) => board.cards[card].note = note
      :guess(card, guess) => board.cards[card].guess = guess
      :scratch_order(order) => board.scratch_order = order
    }
  }

  board
}

// Gives the oldest first.
fn unsaved_marks(name: RoundName) -> List<Mark> {
  var marks = List<Mark>()
  for call in Server.worksheets.save.pending {
    if call.args.name == name { marks.extend(call.args.marks) }
  }

  if @unsent is some(batch) and batch.name == name { marks.extend(batch.marks) }
  marks
}
