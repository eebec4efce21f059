// How a name is shown: with its number, beside other text, and as initials.
import unicode
import ./name_text

// ## Its number

// The first Ann is "Ann", and the second is "Ann (2)".
pub fn numbered(name: Str, number: Int) -> Text {
  if number == 1 { name } else { "{name} ({number})" }
}

// Splits "Ann (2)" into "Ann" and " (2)". The second part is empty if there's no number.
pub fn cut_number(name: Str) -> (Str, Str) {
  (start, some(bracketed)) = name.cut_last('(') else return (name, "")
  is_number = bracketed.strip_suffix(")")?.parse_digits(10) is not none
  if not is_number or not start.ends_with(" ") { return (name, "") }
  (name[..start.size - 1], name[start.size - 1..])
}

test "a number is cut off just where it was put on" (name: Text, number: u8) {
  expect cut_number(numbered(name, Int(number) + 2)) == (name[..], " ({Int(number) + 2})"[..])
}

expect cut_number("Ann (Mum)") == ("Ann (Mum)", "")

// ## Beside other text

// A name that could reorder the text around it is put between Unicode's isolate marks, which are
// invisible. Unlike <bdi>, they also work in a dialog's question and in a refusal. Its number stays
// outside them, so that it's always on the right.
pub fn isolated(name: Str) -> Text {
  (own, number) = cut_number(name)
  if not can_reorder(own) { return name }
  "\u{2068}{as_one_paragraph(without_isolate_marks(own))}\u{2069}{number}"
}

fn without_isolate_marks(name: Str) -> Text {
  var kept = ""
  for char in name.chars {
    if char is not '\u{2066}'..='\u{2069}' { kept.push_char(char) }
  }

  kept
}

// A paragraph's end would close an isolate, so it becomes a space.
fn as_one_paragraph(name: Str) -> Text {
  var joined = ""
  for char in name.chars {
    joined.push_char(if ends_paragraph(char) { ' ' } else { char })
  }

  joined
}

fn can_reorder(name: Str) -> Bool {
  name.chars.any(
    char => is_right_to_left(char) or name_text.sets_direction(char) or ends_paragraph(char)
  ) or may_leave_bracket_open(name)
}

// These are the blocks that Unicode keeps for such scripts.
fn is_right_to_left(char: Char) -> Bool {
  char is '\u{590}'..='\u{8FF}' | '\u{FB1D}'..='\u{FDFF}' | '\u{FE70}'..='\u{FEFE}'
    | '\u{10800}'..='\u{10FFF}' | '\u{1E800}'..='\u{1EFFF}'
}

fn ends_paragraph(char: Char) -> Bool {
  char is '\n' | '\r' | '\u{1C}'..='\u{1E}' | '\u{85}' | '\u{2029}'
}

// An open bracket pairs with a later one, as in a message, and gives that its own direction.
fn may_leave_bracket_open(name: Str) -> Bool {
  var open = 0
  for char in name.chars {
    match char {
      '(' => open += 1
      ')' => if open > 0 { open -= 1 }
      else => if unicode.category(char) is :open_punctuation { return true }
    }
  }

  open > 0
}

// ## As initials

// An avatar takes the first character of a word, which mustn't be an isolate mark or a bracket.
// That goes for a name's own brackets too, so "Ann (Mum)" is AM and "Ann (2)" is A2.
pub fn for_avatar(name: Str) -> Text { without_isolate_marks(name).replace(" (", " ") }
