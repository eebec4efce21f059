// Phrases that several parts of the game use.
import ./cards { Card }

// As in "C from 4th to 1st".
pub fn slide(card: Card, from: Int, to: Int) -> Text {
  "{cards.letter(card)} from {ordinal(from)} to {ordinal(to)}"
}

// As in "C, D and F".
pub fn listed(named: [Card]) -> Text {
  letters = named.map(card => cards.letter(card))
  if letters.size < 2 { return letters.join("") }
  "{letters[..letters.size - 1].join(", ")} and {letters[letters.size - 1]}"
}

// A stack's places count from 0, and stop well short of a 21st.
fn ordinal(place: Int) -> Text {
  match place {
    0 => "1st"
    1 => "2nd"
    2 => "3rd"
    else => "{place + 1}th"
  }
}

expect slide(2, 3, 0) == "C from 4th to 1st"
expect slide(9, 1, 2) == "J from 2nd to 3rd"
expect [listed([2]), listed([2, 3]), listed([2, 3, 5])] == ["C", "C and D", "C, D and F"]
