// The name that a room has given someone. It's their own, with a number if that was needed.
import unicode
import server/store
import ../share/name_text

// Two names match if they have the same key.
pub fn match_key(name: Str) -> Text { unicode.name_key(name_text.visible_part(name)) }

expect match_key(each("Mary Ann", "MARYANN", "mary\tann\u{7}", "\u{202E}Mary Ann")) == "maryann"
expect match_key("Strauß") == match_key("STRAUSS") and match_key("Zoë") != match_key("Zoe")

// By room and match key. This isn't a unique index, or the server wouldn't start if a later Unicode
// made two saved names match.
pub data GivenNameIndexes { matching: store.Index<(Text, Text)> }

pub GivenNameIndexes is store.Indexes<(Text, Text), Text> {
  fn add_keys(edit self, key: (Text, Text), name: Text) { @matching.add((key.0, match_key(name))) }
}
