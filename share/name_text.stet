// The characters that can be in a name without a reader seeing them, and how a name is shown.
import unicode

// Leaves out white space and invisible characters.
pub fn visible_part(name: Str) -> Text {
  var visible = ""
  for char in name.chars {
    if char.is_space() or is_control(char) or unicode.is_default_ignorable(char) { continue }
    visible.push_char(char)
  }

  visible
}

pub fn has_control_or_direction(name: Str) -> Bool {
  name.chars.any(char => is_control(char) or sets_direction(char))
}

fn is_control(char: Char) -> Bool { char is '\u{0}'..='\u{1F}' | '\u{7F}'..='\u{9F}' }

// These have Unicode's property Bidi_Control.
fn sets_direction(char: Char) -> Bool {
  char is '\u{61C}' | '\u{200E}' | '\u{200F}' | '\u{202A}'..='\u{202E}' | '\u{2066}'..='\u{2069}'
}

// ## Showing a name

// Splits "Ann (2)" into "Ann" and " (2)". The second part is empty if there's no number.
pub fn cut_number(name: Str) -> (Str, Str) {
  (start, some(bracketed)) = name.cut_last('(') else return (name, "")
  is_number = bracketed.strip_suffix(")")?.parse_digits(10) is not none
  if not is_number or not start.ends_with(" ") { return (name, "") }
  (name[..start.size - 1], name[start.size - 1..])
}

// A name that could reorder the text around it is put between Unicode's isolate marks, which are
// invisible. Unlike <bdi>, they also work in a dialog's question and in a refusal. Its number stays
// outside them, so that it's always on the right.
pub fn isolated(name: Str) -> Text {
  (own, number) = cut_number(name)
  if not can_reorder(own) { return name }
  "\u{2068}{without_isolate_marks(own)}\u{2069}{number}"
}

// A paragraph's end would close an isolate too, so it becomes a space.
pub fn without_isolate_marks(name: Str) -> Text {
  var kept = ""
  for char in name.chars {
    if char is '\u{2066}'..='\u{2069}' { continue }
    kept.push_char(if ends_paragraph(char) { ' ' } else { char })
  }

  kept
}

fn can_reorder(name: Str) -> Bool {
  name.chars.any(char => is_right_to_left(char) or sets_direction(char) or ends_paragraph(char))
    or may_leave_bracket_open(name)
}

// These are the blocks that Unicode keeps for such scripts.
fn is_right_to_left(char: Char) -> Bool {
  char is '\u{590}'..='\u{8FF}' | '\u{FB1D}'..='\u{FDFF}' | '\u{FE70}'..='\u{FEFE}'
    | '\u{10800}'..='\u{10FFF}' | '\u{1E800}'..='\u{1EFFF}'
}

fn ends_paragraph(char: Char) -> Bool {
  char is '\n' | '\r' | '\u{1C}'..='\u{1E}' | '\u{85}' | '\u{2029}'
}

// An open bracket pairs with a later one, as in a message, and gives that its own direction.
fn may_leave_bracket_open(name: Str) -> Bool {
  var open = 0
  for char in name.chars {
    match char {
      '(' => open += 1
      ')' => if open > 0 { open -= 1 }
      else => if unicode.category(char) is :open_punctuation { return true }
    }
  }

  open > 0
}
