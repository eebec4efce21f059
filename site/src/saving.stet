// Saves jottings, which are pencil notes, guesses and the scratch order, as they're made.
//
// A tab's calls go one at a time, so a call for each keystroke would hold up whatever came next on
// a slow line. Instead, those that are made while one call is on its way all go in the next.
import calls { CallError }
import ../../share/cards
import ../../share/round_name { RoundName }
import ../../src/boards { Board }
import ../../src/worksheets { Jotting, Jottings }

data Batch { name: RoundName, jottings: List<Jotting> }

var unsent: Batch? = none

pub fn save(board: Board, jotting: Jotting) {
  name = board.turn.round_name()
  if @unsent?.name != name { send_now() }
  @unsent = Batch { name, jottings: merged(@unsent?.jottings else [], [jotting]) }
}

fn merged(older: [Jotting], newer: [Jotting]) -> List<Jotting> {
  older.filter(earlier => not newer.any(jotting => replaces(jotting, earlier))) + newer
}

fn replaces(jotting: Jotting, earlier: Jotting) -> Bool {
  match (jotting, earlier) {
    (:note(card, _), :note(other, _)) | (:guess(card, _), :guess(other, _)) => card == other
    (:scratch_order(_), :scratch_order(_)) => true
    else => false
  }
}

task send_when_answered {
  run while @unsent is not none and not send_now.running

  send_now()
}

// Puts the unsent jottings ahead of the tab's next call.
pub action send_now() {
  overlap if running

  batch = @unsent.take() else return
  await Server.worksheets.save(batch.name, Jottings(copy batch.jottings)) catch e {
    // An outage or the round's end would stop those that are waiting too, so they go with it.
    waiting = if @unsent?.name == batch.name { @unsent.take()?.jottings else [] } else { [] }
    lost = merged(batch.jottings, waiting).map(label)
    fail CallError { ..e, message: "While saving {lost.join("; ")}: {e.message}" }
  }
}

// A note is quoted, since it's about to go from the screen.
fn label(jotting: Jotting) -> Text {
  match jotting {
    :note(card, note) => "your note on {cards.letter(card)}, “{note}”"
    :guess(card, _) => "your guess for {cards.letter(card)}"
    :scratch_order(_) => "your scratch order"
  }
}

// A jotting shows at once, unless the round's end has overtaken it, and so it will be refused.
pub fn with_unsaved_jottings(take board: Board) -> Board {
  if board.outcome is not :in_play { return board }
  for jotting in unsaved_jottings(board.turn.round_name()) {
    match jotting {
      :note(card, note) => board.cards[card].note = note
      :guess(card, guess) => board.cards[card].guess = guess
      :scratch_order(order) => board.scratch_order = order
    }
  }

  board
}

// Gives the oldest first.
fn unsaved_jottings(name: RoundName) -> List<Jotting> {
  var jottings = List<Jotting>()
  for call in Server.worksheets.save.pending {
    if call.args.name == name { jottings.extend(call.args.marks) }
  }

  if @unsent is some(batch) and batch.name == name { jottings.extend(batch.jottings) }
  jottings
}
