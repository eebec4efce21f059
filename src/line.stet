// A line in a room's log, which has both what people say and what they do. The whole room reads it,
// so nothing from a card's face may go in one.
import ../share/cards { Card }
import ../share/name_display
import ../share/trays { Tray }
import ../share/wording

pub type Message = Text
  where not it.is_blank() and it.char_count() <= 280, "Say something, in up to 280 characters."

pub type Event =
  | said(Message)
  | came_in
  | left
  | showed_out(name: Text)
  | spilled(tray: Tray, round: Int)
  | moved(card: Card, from: Int, to: Int)
  | passed
  | ran(number: Int, output: Int)
  | skipped(name: Text)
  | called_off
  | replaced_invitation

pub data Line { author_id: Text, at: Moment, event: Event }

// What follows the author's name. A name that an earlier release put in a line isn't isolated yet.
pub fn Event.words(self) -> Text {
  match self {
    :said(message) => message
    :came_in => "came in."
    :left => "left."
    :showed_out(name) => "showed {name_display.isolated(name)} out."
    :spilled(tray, round) => "spilled the tray for round {round}: {tray.title}."
    :moved(card, from, to) => "moved {wording.slide(card, from, to)}."
    :passed => "passed."
    :ran(number, output) => "spent run {number}, and got {output}."
    :skipped(name) => "skipped {name_display.isolated(name)}'s turn."
    :called_off => "called the round off."
    :replaced_invitation => "replaced the invitation."
  }
}
