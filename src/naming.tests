import tasks
import test_tabs { BrowserTab, css }
import server/scenarios { TestClient, becomes_true, kill, start }
import ../share/round_name { CardName }
import ./account { joined_as }
import ./leaving
import ./main { play }
import ./markings
import ./rooms
import ./scenes { accounts_named, code_of, gathered, id_in, names_in, play_turn }
import ./seating
import ./spilling
import ./talk
import ./turns

with scenarios

test "namesakes are numbered as they come in, and only in that room" {
  play(() => {
    (id, people) = gathered(["Ann", "ann", "Ann\u{200B}", "Ann (2)"])
    expect names_in(id, people[0]) == ["Ann", "ann (2)", "Ann\u{200B} (3)", "Ann (2) (2)"]
    expect names_in(people[1].send(Server.seating.open("Early shift")), people[1]) == ["ann"]
    expect people[1].send(Server.account.my_name()) == "ann"
  })
}

test "a name outlasts leaving, and a restart" with test_tabs {
  play(() => {
    (id, people) = gathered(["Bo", "Ann", "Ann"])
    (bo, code) = (copy people[0], code_of(people[0], id))
    bo.send(Server.spilling.spill(id, :payroll, 3))
    for spends_run in [false, false, true] { play_turn(people, id, spends_run: spends_run) }
    bo.send(Server.turns.call_off(id, 1))

    people[1].send(Server.leaving.leave(id, :their_seat))
    _ = joined_as("Ann", "third").send(Server.seating.enter(code))
    expect names_in(id, bo) == ["Bo", "Ann (2)", "Ann (3)"]
    _ = people[1].send(Server.seating.enter(code))
    expect names_in(id, bo) == ["Bo", "Ann (2)", "Ann (3)", "Ann"]

    kill()
    start([])
    expect names_in(id, bo) == ["Bo", "Ann (2)", "Ann (3)", "Ann"]
    past = bo.open_tab("/rooms/{id}/rounds/1")
    expect past.texts(css("[aria-label='Run 1'] header small")) == ["Ann (2)"]
  })
}

test "every screen calls the second Ann by her number" with test_tabs {
  play(() => {
    (id, people) = gathered(["Bo", "Ann", "Ann"])
    people[0].send(Server.spilling.spill(id, :payroll, 3))
    for _ in 0..2 { play_turn(people, id) }
    for ann in people[1..] { ann.send(Server.talk.say(id, "Hello")) }

    bo = people[0].open_tab("/")
    expect bo.is_visible("Bo, Ann, Ann (2)") and bo.is_visible("Ann (2)'s turn")
    bo.visit("/join/{code_of(people[0], id)}")
    expect bo.is_visible("In the room: Bo, Ann, Ann (2)")

    bo.visit("/rooms/{id}")
    expect bo.texts(css(".people .name")) == ["Bo (you)", "Ann", "Ann (2)"]
    expect bo.texts(css(".people .avatar")) == ["B", "A", "A2"]
    expect bo.texts(css(".turn-order li")) == ["Bo", "Ann", "Ann (2)"]
    expect bo.texts(css(".status-bar h2")) == ["Ann (2)'s turn"]
    expect bo.texts(css(".pile .seat-2 .words small")) == ["Ann (2)", "Ann (2)"]
    expect bo.texts(css(".lines .speech p")) == ["Ann: Hello", "Ann (2): Hello"]

    scenarios.wait(2m)
    bo.click("Skip Ann (2)'s turn")
    expect bo.texts(css(".line p")).last() == "Bo skipped Ann (2)'s turn."
    bo.click("Show Ann (2) out")
    expect bo.has_text(css("dialog"), "Show Ann (2) out?")
    bo.click("Show them out")
    expect bo.texts(css(".line p")).has("Bo showed Ann (2) out.")
    expect bo.texts(css(".lines .speech p")) == ["Ann: Hello", "Ann (2): Hello"]
  })
}

test "a name's own brackets aren't taken for a number, and aren't an initial" with test_tabs {
  play(() => {
    (id, people) = gathered(["Ann (Mum)", "Ann (Mum)", "Bo"])
    expect names_in(id, people[2]) == ["Ann (Mum)", "Ann (Mum) (2)", "Bo"]
    expect people[2].open_tab("/rooms/{id}").texts(css(".people .avatar")) == ["AM", "A2", "B"]
  })
}

test "namesakes who come in at once get a number each" {
  play(() => {
    people = accounts_named(["Ann", "Ann", "Ann", "Ann"])
    id = people[0].send(Server.seating.open("Night shift"))
    code = code_of(people[0], id)
    _ = tasks.map_index(3, i => people[i + 1].post_call(Server.seating.enter(code)))
    expect names_in(id, people[0]) == ["Ann", "Ann (2)", "Ann (3)", "Ann (4)"]
  })
}

// ## Any names, coming and going in any order

// `plain` is worked out by hand. Two names match if it's the same.
table Spelling | name: Str                   | plain: Str {
  usual        | "Ann"                       | "ann"
  shouted      | "ANN"                       | "ann"
  spaced       | " A n\u{A0}n\u{3000}"       | "ann"
  padded       | "\u{3164}A\u{AD}nn\u{FE0F}" | "ann"
  second       | "ann(2)"                    | "ann(2)"
  third        | "Ann (3)"                   | "ann(3)"
  cyrillic     | "\u{410}nn"                 | "\u{430}nn"
  accented     | "\u{C1}nn"                  | "\u{E1}nn"
  combined     | "a\u{200D}\u{301}nn"        | "\u{E1}nn"
}

type Guest = Int where 1 <= it <= 4
type Passage = enters(Guest) | leaves(Guest) | is_shown_out(Guest)

test "whoever comes and goes, each keeps the first free name that they were given" (
  spellings: [Spelling; 5],
  passages: [Passage; 16],
) {
  set_time_limit(2m)
  play(() => {
    people = accounts_named(spellings.map(it => it.name))
    host = copy people[0]
    id = host.send(Server.seating.open("Night shift"))
    var present: List<Int> = [0], authors = List<Text>()
    var given = Map<Int, Text>(), taken: List<Text> = [spellings[0].plain]
    given[0] = spellings[0].name

    for passage in passages {
      match passage {
        :enters(guest) => {
          _ = people[guest].send(Server.seating.enter(code_of(host, id)))
          if present.has(guest) { continue }
          if not given.has(guest) { given[guest] = take_by_hand(spellings[guest], edit taken) }
          present.push(guest)
          authors.push(given[guest])
        }
        :leaves(guest) => {
          _ = present.remove(present.find(guest) else continue)
          people[guest].send(Server.leaving.leave(id, :their_seat))
          authors.push(given[guest])
        }
        :is_shown_out(guest) => {
          _ = present.remove(present.find(guest) else continue)
          host.send(Server.leaving.show_out(id, id_in(people[guest], id), :their_seat))
          authors.push(given[0])
        }
      }

      expected = present.map(person => given[person])
      expect names_in(id, host) == expected
      expect host.send(Server.rooms.mine())[0].people == expected
      expect host.send(Server.seating.invitation(code_of(host, id))).people == expected
    }

    expect host.send(Server.talk.recent(id)).map(it => it.author) == authors
  })
}

fn take_by_hand(spelling: Spelling, edit taken: List<Text>) -> Text {
  ending = ["", " (2)", " (3)", " (4)", " (5)"].first_where(
    it => not taken.has("{spelling.plain}{it.trim()}")
  ) else panic("there are five")
  taken.push("{spelling.plain}{ending.trim()}")
  "{spelling.name}{ending}"
}

// ## On a narrow screen

// The status bar may cut a message short, so there it's only the speaker's name that has to fit.
fn cuts_off_a_number(tab: BrowserTab) -> Bool {
  tab.overflows_horizontally(css(":not(.said p)", showing: "(2)"))
}

test "a number is never cut off, even after the longest name" with test_tabs {
  (name, width) = each(("W".repeat(24), 320), (Text("Maximilian Alexander III"), each(360, 1280)))
  play(() => {
    (id, people) = gathered([name, name, "Bo"])
    people[0].send(Server.spilling.spill(id, :payroll, 3))
    for spends_run in [false, true, false, false] { play_turn(people, id, spends_run: spends_run) }
    people[1].send(Server.markings.set_flag(CardName { room_id: id, round: 1, card: 2 }, :earlier))
    people[1].send(Server.talk.say(id, "I think that C wants to be a good deal earlier than it is"))

    tab = people[0].open_tab("/")
    tab.resize(width, 900)
    for address in ["/", "/join/{code_of(people[0], id)}", "/rooms/{id}"] {
      tab.visit(address)
      expect not cuts_off_a_number(tab)
    }

    expect tab.bounding_box(css(".said b")).width <= tab.bounding_box(css(".said")).width
    scenarios.wait(2m)
    expect tab.is_visible("Skip {name} (2)'s turn") and not cuts_off_a_number(tab)
    tab.click("Skip {name} (2)'s turn")
    expect not cuts_off_a_number(tab)
    tab.click("Show {name} (2) out")
    expect not cuts_off_a_number(tab)

    // Now the second is the host, and the cards are face up.
    people[0].send(Server.leaving.leave(id, :the_round))
    bo = people[2].open_tab("/rooms/{id}")
    bo.resize(width, 900)
    expect not cuts_off_a_number(bo)
    bo.visit("/rooms/{id}/rounds/1")
    expect not cuts_off_a_number(bo)
  })
}
