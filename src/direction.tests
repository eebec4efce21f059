// A name in a script that's written from right to left mustn't reorder what's beside it.
import calls { Seen }
import test_tabs { BrowserTab, css }
import server/scenarios
import ../share/name_display
import ../share/name_text
import ../share/round_name { CardName }
import ./leaving
import ./line { Event }
import ./main { play }
import ./markings
import ./scenes { accounts_named, board_of, code_of, gathered, play_turn }
import ./seating
import ./spilling
import ./talk
import ./turns

with scenarios, test_tabs

// The text as Unicode's bidirectional algorithm sees it when it orders a line (UAX #9, BD9). Each
// isolate counts as one neutral character, here □, whatever is in it. A paragraph's end closes all.
fn outline(text: Str) -> Text {
  var outside = "", depth = 0
  for char in text.chars {
    if char is '\n' | '\r' | '\u{1C}'..='\u{1E}' | '\u{85}' | '\u{2029}' { depth = 0 }
    if char is '\u{2066}'..='\u{2068}' {
      if depth == 0 { outside.add("□") }
      depth += 1
    } else if depth == 0 {
      outside.push_char(char)
    } else if char == '\u{2069}' {
      depth -= 1
    }
  }

  outside
}

const hints: [Str] = ["5 → 12 on card C", "-3 went into C", "12, 15, 18 went into C"]

test "a hint follows its writer's name, and reads the same whoever sent it" {
  play(() => {
    (id, people) = gathered(["דנה", "علي", "Ann"])
    for person in people {
      for hint in hints { person.send(Server.talk.say(id, talk.Message(hint))) }
    }

    ann = people[2].open_tab("/rooms/{id}")
    expect ann.texts(css(".people .avatar")) == ["ד", "ع", "A"]
    expect ann.bounding_boxes(css(".speech b")).map(box => box.x)
      == ann.bounding_boxes(css(".speech p")).map(box => box.x)
    expect ann.texts(css(".speech p")).map(outline)
      == ["□", "□", "Ann"].flat_map(name => hints.map(hint => "{name}: {hint}"))
  })
}

test "a past round lists its players from left to right" {
  play(() => {
    (id, people) = gathered(["דנה", "علي", "Ann"])
    people[0].send(Server.spilling.spill(id, :payroll, 3))
    people[0].send(Server.turns.call_off(id, 1))
    ann = people[2].open_tab("/rooms/{id}/rounds/1")
    expect ann.texts(css("main > header p"))
      == ["Mill payroll · \u{2068}דנה\u{2069}, \u{2068}علي\u{2069}, Ann"]
  })
}

// ## Any such name, wherever it's shown

// Each of these can reorder the text after a name. An open bracket does it by pairing with a later
// one, as in a Hebrew message that has a smiley.
table Trouble | text: Str {
  hebrew      | "דנה"
  arabic      | "علي"
  arabic_five | "\u{665}"
  thaana      | "\u{78B}"
  ligature    | "\u{FEFB}"
  adlam       | "\u{1E900}"
  frown       | ":("
  square      | "["
  wide        | "\u{FF08}"
}

// The name begins with Zz, so that's in the outline wherever the name isn't kept apart.
fn check_shows(tab: BrowserTab, phrases: [Str]) {
  shown = outline(tab.texts(css("body"))[0])
  expect not shown.contains("Zz")
  expect phrases.filter(phrase => not shown.contains(phrase)).is_empty()
}

test "on every screen, a name is kept apart from what's beside it" (troubles: [Trouble; 2]) {
  set_time_limit(2m)
  name: Text = "Zz{troubles.map(it => it.text).join(" 5 ")}"
  play(() => {
    [ann, first, second] = accounts_named(["Ann", name, name]) else panic("there are three")
    id = ann.send(Server.seating.open(seating.RoomName(name)))
    for guest in [copy first, copy second] {
      _ = guest.send(Server.seating.enter(code_of(ann, id)))
    }

    ann.send(Server.spilling.spill(id, :payroll, 3))
    for spends_run in [false, true] {
      play_turn([copy ann, copy first], id, spends_run: spends_run)
    }

    ann.send(Server.markings.set_note(CardName { room_id: id, round: 1, card: 2 }, "12, 15"))
    first.send(Server.talk.say(id, "5 → 12"))

    tab = ann.open_tab("/")
    check_shows(tab, ["Ann, □, □ (2)", "□ (2)'s turn"])
    tab.visit("/join/{code_of(ann, id)}")
    check_shows(tab, ["In the room: Ann, □, □ (2)"])
    tab.visit("/rooms/{id}")
    check_shows(tab, ["□ (2)'s turn", "□: 5 → 12", "□ spent run 1"])
    expect ann.send(Server.turns.skip(Seen.of(board_of(ann, id).turn))) fails e
      and outline(e.message).starts_with("Give □ (2) a little longer.")

    scenarios.wait(2m)
    check_shows(tab, ["Skip □ (2)'s turn"])
    tab.click(css(".status-bar button"))
    tab.click(css(".people li:last-child button"))
    check_shows(tab, ["Ann skipped □ (2)'s turn.", "Show □ (2) out?"])
    tab.click("Show them out")
    tab.click("Leave the room")
    check_shows(tab, ["Ann showed □ (2) out.", "□ · your note “12, 15”", "Leave □?"])
    for address in ["/rooms/{id}/rounds", "/rooms/{id}/rounds/1"] {
      tab.visit(address)
      check_shows(tab, ["□"])
    }

    // Now the first of them is the host.
    ann.send(Server.leaving.leave(id, :their_seat))
    _ = ann.send(Server.seating.enter(code_of(first, id)))
    tab.visit("/rooms/{id}")
    check_shows(tab, ["Waiting for □ to spill the tray"])
    check_shows(first.open_tab("/rooms/{id}"), ["□ (you)"])
  })
}

// ## Names that only an older account can have

table Stray     | text: Str {
  letter        | "x"
  hebrew        | "ד"
  override      | "\u{202E}"
  embedding_end | "\u{202C}"
  mark          | "\u{200F}"
  isolate       | "\u{2067}"
  isolate_end   | "\u{2069}"
  line_end      | "\n"
  paragraph_end | "\u{2029}"
}

test "no character lets a name out of its isolate, even in a line that was saved" (
  strays: List<Stray>,
  is_numbered: Bool,
) {
  (own, number) = (strays.map(it => it.text).join(""), if is_numbered { " (12)" } else { "" })
  expected = if strays.all(it => it is :letter) { own } else { "□" }
  name: Text = "{own}{number}"
  shown = name_display.isolated(name)
  expect outline("{shown}: 5 → 12") == "{expected}{number}: 5 → 12"
  expect name_text.visible_part(shown) == name_text.visible_part(name)
  for saved in [name, shown] {
    expect Event.showed_out(saved).words() == "showed {shown} out."
    expect Event.skipped(saved).words() == "skipped {shown}'s turn."
  }
}
