// A name in a script that's written from right to left mustn't reorder what's beside it.
import test_tabs { css }
import server/scenarios
import ./main { play }
import ./naming { namesakes }
import ./spilling
import ./talk
import ./turns

with scenarios, test_tabs

// The text as Unicode's bidirectional algorithm sees it when it orders a line (UAX #9, BD9). Each
// isolate counts as one neutral character, here □, whatever is in it. A paragraph's end closes all.
fn outline(text: Str) -> Text {
  var outside = "", depth = 0
  for char in text.chars {
    if char is '\n' | '\r' | '\u{1C}'..='\u{1E}' | '\u{85}' | '\u{2029}' { depth = 0 }
    if char is '\u{2066}'..='\u{2068}' {
      if depth == 0 { outside.add("□") }
      depth += 1
    } else if depth == 0 {
      outside.push_char(char)
    } else if char == '\u{2069}' {
      depth -= 1
    }
  }

  outside
}

const hints: [Str] = ["5 → 12 on card C", "-3 went into C", "12, 15, 18 went into C"]

test "a hint follows its writer's name, and reads the same whoever sent it" {
  play(() => {
    (id, people) = namesakes(["דנה", "علي", "Ann"])
    for person in people {
      for hint in hints { person.send(Server.talk.say(id, talk.Message(hint))) }
    }

    ann = people[2].open_tab("/rooms/{id}")
    expect ann.bounding_boxes(css(".speech b")).map(box => box.x)
      == ann.bounding_boxes(css(".speech p")).map(box => box.x)
    expect ann.texts(css(".speech p")).map(outline)
      == ["□", "□", "Ann"].flat_map(name => hints.map(hint => "{name}: {hint}"))
  })
}

test "a past round lists its players from left to right" {
  play(() => {
    (id, people) = namesakes(["דנה", "علي", "Ann"])
    people[0].send(Server.spilling.spill(id, :payroll, 3))
    people[0].send(Server.turns.call_off(id, 1))
    ann = people[2].open_tab("/rooms/{id}/rounds/1")
    expect ann.texts(css("main > header p"))
      == ["Mill payroll · \u{2068}דנה\u{2069}, \u{2068}علي\u{2069}, Ann"]
  })
}
