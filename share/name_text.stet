// The characters that can be in a name without a reader seeing them. These decide which names are
// allowed, and which match. name_display.stet shows a name.
import unicode

// Leaves out white space and invisible characters.
pub fn visible_part(name: Str) -> Text {
  var visible = ""
  for char in name.chars {
    if char.is_space() or is_control(char) or unicode.is_default_ignorable(char) { continue }
    visible.push_char(char)
  }

  visible
}

pub fn has_control_or_direction(name: Str) -> Bool {
  name.chars.any(char => is_control(char) or sets_direction(char))
}

fn is_control(char: Char) -> Bool { char is '\u{0}'..='\u{1F}' | '\u{7F}'..='\u{9F}' }

// These have Unicode's property Bidi_Control.
pub fn sets_direction(char: Char) -> Bool {
  char is '\u{61C}' | '\u{200E}' | '\u{200F}' | '\u{202A}'..='\u{202E}' | '\u{2066}'..='\u{2069}'
}
