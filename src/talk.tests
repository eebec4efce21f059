import tasks
import test_tabs { css }
import server/scenarios { TestClient, becomes_true }
import ./account { joined }
import ./boards
import ./leaving
import ./main { play }
import ./round { Move, Outcome }
import ./scenes { board_of, code_of, dealt_in, gathered, latecomer, play_turn, puzzle_of, win }
import ./spilling
import ./turns

with scenarios

test "the log has what people say and do, in order" with test_tabs {
  play(() => {
    (id, people) = dealt_in(["Ann", "Bo"])
    (ann, bo) = (people[0].open_tab("/rooms/{id}"), people[1].open_tab("/rooms/{id}"))
    play_turn(people, id, Move { card: 0, place: 0 })
    play_turn(people, id)
    play_turn(people, id, Move { card: 0, place: 2 })
    bo.type("Message", "<b>Now</b> run it?")
    bo.click("Send")
    expect bo.value("Message") == ""

    stack = board_of(people[0], id).stack
    output = puzzle_of(people, id).numbers(stack)[4]
    place = stack.find(2) else panic("card C is in the stack")
    play_turn(people, id, Move { card: 2, place }, spends_run: true)

    expect becomes_true(5s, () => ann.count(css(".line")) == 7)
    lines = ann.texts(css(".line p"))
    expect lines[..2] == ["Bo came in.", "Ann spilled the tray for round 1: Mill payroll."]
    expect lines[3..] == [
      "Bo passed.",
      "Ann moved A from 1st to 3rd.",
      "Bo: <b>Now</b> run it?",
      "Bo spent run 1, and got {output}.",
    ]
  })
}

test "a message that's too long is refused, and stays to be mended" with test_tabs {
  play(() => {
    (id, people) = gathered(["Ann"])
    (ann, speech) = (people[0].open_tab("/rooms/{id}"), "a".repeat(281))
    ann.type("Message", speech)
    ann.click("Send")
    expect ann.is_visible("Say something, in up to 280 characters.")
    expect ann.value("Message") == speech
  })
}

test "a message that's being typed outlasts the spill" with test_tabs {
  play(() => {
    (id, people) = gathered(["Ann", "Bo"])
    bo = people[1].open_tab("/rooms/{id}")
    bo.focus("Message")
    for key in ["g", "o"] { bo.press(key) }
    people[0].send(Server.spilling.spill(id, :payroll, 2))
    expect becomes_true(5s, () => bo.is_visible("Ann's turn"))
    for key in ["o", "d", "enter"] { bo.press(key) }
    expect people[0].send(Server.talk.recent(id)).last()?.words == "good"
  })
}

type Happening = spill | pass | run | win | call_off | talk | arrival | host_leaves

// Has this happen in the room, unless it can't just now.
fn bring_about(happening: Happening, edit people: List<TestClient>, id: Str, newcomer: Str) {
  host = copy people[0]
  board = host.send(Server.boards.latest(id))
  is_in_play = board?.outcome == some(Outcome.in_play)
  match happening {
    :spill if not is_in_play and people.size > 1 =>
      host.send(Server.spilling.spill(id, :payroll, people.size))
    :pass | :run if is_in_play => play_turn(people, id, spends_run: happening is :run)
    :win if is_in_play => win(people, id)
    :call_off if is_in_play => host.send(Server.turns.call_off(id, board_of(host, id).turn.round))
    :talk => host.send(Server.talk.say(id, "Hello"))
    :arrival if people.size < 3 => people.push(latecomer(newcomer, host, id))
    :host_leaves if host.send(Server.account.my_name()) == "Ann" =>
      people.remove(0).send(Server.leaving.leave(id, :the_round))
    else => {}
  }
}

test "whatever happens in the room, a message keeps its text and the focus" (
  happenings: [Happening; 6],
) with test_tabs {
  set_time_limit(2m)
  play(() => {
    (id, first_people) = gathered(["Ann", "Bo"])
    var people = copy first_people
    bo = people[1].open_tab("/rooms/{id}")
    bo.focus("Message")
    for number, happening in happenings {
      bo.press("a")
      bring_about(happening, edit people, id, "Guest{number}")
      scenarios.wait(2s)
      expect bo.value("Message") == "a".repeat(number + 1) and bo.is_focused("Message")
    }
  })
}

test "people who speak at once are all heard, and a stranger isn't" {
  play(() => {
    (id, people) = gathered(["Ann", "Bo", "Cy"])
    _ = tasks.map_index(3, i => people[i].post_call(Server.talk.say(id, "Hello")))
    mal = joined("Mal")
    expect mal.send(Server.talk.say(id, "Hello")) fails e and e.kind is :not_found
    expect mal.send(Server.talk.recent(id)) fails e and e.kind is :not_found

    heard = people[0].send(Server.talk.recent(id)).filter(it => it.is_speech)
    expect heard.map(it => it.author).sorted() == ["Ann", "Bo", "Cy"]
  })
}

test "a room keeps its last 100 lines" {
  play(() => {
    (id, people) = gathered(["Ann"])
    for number in 1..=103 { people[0].send(Server.talk.say(id, "{number}")) }
    kept = people[0].send(Server.talk.recent(id))
    expect kept.size == 100 and kept[0].words == "4" and kept[99].words == "103"
  })
}
