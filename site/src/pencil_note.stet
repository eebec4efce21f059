// A private note on the back of someone else's card.
import calls
import ../../share/cards
import ../../src/boards { Board, ShownCard }
import ../../src/worksheets { Note }
import ./saving

// A note is saved as it's typed, since the round can end while the cursor is still in it.
pub view PencilNote(board: Board, shown: ShownCard) {
  fn save(typed: Str) {
    note = Note.of(typed) else fail calls.invalid("Keep a note to 40 characters.")
    saving.save(board, :note(shown.card, note))
  }

  <input
    class="pencil"
    aria-label="Your private note on {cards.letter(shown.card)}"
    placeholder="note…"
    maxlength="40"
    autocomplete="off"
    value={shown.note}
    on.input={save(value)}
  />
}
