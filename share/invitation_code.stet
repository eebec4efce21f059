// A room's code, such as K7QM2-X9DHT. It can be read aloud, and is too long to guess.

// This leaves out 0, O, 1 and I, which are mistaken for each other.
const alphabet = "23456789ABCDEFGHJKLMNPQRSTUVWXYZ"

pub fn random() -> Text {
  tidied(Random.bytes(10).map(byte => alphabet[byte % 32]).utf8_lossy())
}

// Forgives small letters, spaces and a missing hyphen, and takes a whole link too.
pub fn tidied(typed: Str) -> Text {
  code = if typed.has('/') { last_segment(typed) } else { typed }
  symbols = code.upper_ascii().bytes.filter(byte => byte is 'A'..='Z' | '0'..='9')
  symbols.chunks(5).map(group => group.utf8_lossy()).join("-")
}

// A chat app may add a query to a link that it passes on.
fn last_segment(link: Str) -> Str {
  path = link.trim().cut('#').0.cut('?').0
  bare = path.strip_suffix("/") else path
  bare.cut_last('/').1 else bare
}

expect tidied(each("K7QM2-X9DHT", " k7qm2 x9dht\n", "https://app.example/join/K7QM2-X9DHT"))
  == "K7QM2-X9DHT"

expect tidied("https://app.example/join/K7QM2-X9DHT?fbclid=IwAR0") == "K7QM2-X9DHT"

test "a link gives its code, whatever query or fragment has been put on it" (extra: Text) {
  code = random()
  for ending in ["", "/", "?{extra}", "#{extra}", "/?{extra}#{extra}"] {
    expect tidied("https://app.example/join/{code}{ending}") == code
  }
}

test "each of a code's ten places can have any of 32 symbols" {
  codes = List.filled_by(2_000, _ => random())
  expect Set.of(codes).size == 2_000
  expect codes.all(code => code.size == 11 and code[5] == '-' and tidied(code) == code)
  for place in 0..11 {
    if place != 5 { expect Set.of(codes.map(code => code[place])).size == 32 }
  }
}
