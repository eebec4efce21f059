import test_tabs { css }
import server/scenarios { becomes_true }
import ../share/round_name { CardName }
import ./main { play }
import ./round { Move }
import ./scenes { board_of, code_of, dealt_in, latecomer, play_turn }
import ./screens { stack_on }
import ./talk
import ./turns

with scenarios

test "a flag shows for everyone, until it's taken off or its card moves" with test_tabs {
  play(() => {
    (id, people) = dealt_in(["Ann", "Bo"])
    (ann, bo) = (people[0].open_tab("/rooms/{id}"), people[1].open_tab("/rooms/{id}"))
    (on_anns, on_bos) = (css(".punched-card.seat-0 .flag"), css(".punched-card.seat-1 .flag"))
    bo.click("Flag C earlier")
    bo.click("Flag C later")
    expect becomes_true(5s, () => ann.texts(on_bos) == ["Later"]) and ann.count(on_anns) == 0
    bo.click("Flag C later")
    expect becomes_true(5s, () => ann.count(on_bos) == 0)

    ann.click("Flag A earlier")
    ann.click("Flag B stay")
    was_on_top = board_of(people[0], id).stack[0] == 0
    play_turn(people, id, Move { card: 0, place: if was_on_top { 1 } else { 0 } })
    expect becomes_true(5s, () => bo.texts(on_anns) == ["Stay"])
  })
}

test "a card that's put back where it was keeps its flag, and the turn is a pass" {
  play(() => {
    (id, people) = dealt_in(["Ann", "Bo"])
    people[0].send(Server.markings.set_flag(CardName { room_id: id, round: 1, card: 0 }, :stay))
    place = board_of(people[0], id).stack.find(0) else panic("card A is in the stack")
    play_turn(people, id, Move { card: 0, place })
    expect board_of(people[1], id).cards[0].flag == some(Flag.stay)
    expect people[1].send(Server.talk.recent(id)).last()?.words == "passed."
  })
}

test "a watcher can pencil a note, but can't flag a card" {
  play(() => {
    (id, people) = dealt_in(["Ann", "Bo"])
    cy = latecomer("Cy", people[0], id)
    name = CardName { room_id: id, round: 1, card: 0 }
    cy.send(Server.markings.set_note(name, "doubles?"))
    expect board_of(cy, id).cards[0].note == "doubles?"
    expect cy.send(Server.markings.set_flag(name, :stay)) fails e and e.kind is :forbidden
  })
}

test "a pencil note lasts through a reload, and is only its writer's" with test_tabs {
  play(() => {
    (id, people) = dealt_in(["Ann", "Bo", "Cy"])
    ann = people[0].open_tab("/rooms/{id}")
    ann.type("Your private note on E", "doubles?")
    ann.press("tab")
    ann.reload()
    expect ann.value("Your private note on E") == "doubles?"
    expect board_of(people[0], id).cards.map(it => it.note) == ["", "", "", "", "doubles?", ""]
    expect board_of(people[each(1, 2)], id).cards.all(it => it.note == "")

    people[0].send(Server.turns.call_off(id, 1))
    expect becomes_true(5s, () => ann.is_visible("Cy · your note “doubles?”"))
  })
}

test "a blank note rubs one out, and any other keeps its spaces" with test_tabs {
  play(() => {
    (id, people) = dealt_in(["Ann", "Bo"])
    ann = people[0].open_tab("/rooms/{id}")
    ann.type("Your private note on C", "adds?")
    expect board_of(people[0], id).cards[2].note == "adds?"
    ann.type("Your private note on C", "   ")
    ann.type("Your private note on D", " 7 ")
    expect board_of(people[0], id).cards.map(it => it.note) == ["", "", "", " 7 "]

    people[0].send(Server.turns.call_off(id, 1))
    expect becomes_true(5s, () => ann.is_visible("This round was called off"))
    place = stack_on(ann).find("C") else panic("C is in the stack")
    expect ann.texts(css(".pile .words small"))[place] == "Bo"
  })
}

test "a note that's being typed outlasts another player's move" with test_tabs {
  play(() => {
    (id, people) = dealt_in(["Ann", "Bo"])
    bo = people[1].open_tab("/rooms/{id}")
    bo.focus("Your private note on B")
    for key in ["a", "d", "d", "space", "7"] { bo.press(key) }
    play_turn(people, id, Move { card: 0, place: 2 }, spends_run: true)
    scenarios.wait(3s)
    expect bo.value("Your private note on B") == "add 7"
  })
}

test "a note is kept when the cursor is still in it" with test_tabs {
  play(() => {
    (id, people) = dealt_in(["Ann", "Bo"])
    bo = people[1].open_tab("/rooms/{id}")
    bo.focus("Your private note on B")
    for key in ["a", "d", "d", "space", "7"] { bo.press(key) }
    scenarios.wait(2s)
    bo.reload()
    expect bo.value("Your private note on B") == "add 7"
  })
}

type Interruption = reload | closed_tab | link | end_of_round

test "a note is saved as it was typed, whatever the network does and whatever interrupts it"
    with test_tabs {
  set_time_limit(2m)
  play(() => {
    (id, people) = dealt_in(["Ann", "Bo"])
    bo = people[1].open_tab("/rooms/{id}")
    bo.set_network(each(:ok, :late_request(1s), :late_reply(1s), :lost_reply(1)))
    bo.focus("Your private note on B")
    for key in ["a", "d", "x", "backspace", "d", "space", "7"] {
      bo.press(key)
      scenarios.wait(300ms)
    }

    expect bo.value("Your private note on B") == "add 7"
    scenarios.wait(5s)
    match each(Interruption.all) {
      :reload => bo.reload()
      :closed_tab => bo.close()
      :link => bo.click("Past rounds")
      :end_of_round => people[0].send(Server.turns.call_off(id, 1))
    }

    expect board_of(people[1], id).cards.map(it => it.note) == ["", "add 7", "", ""]
  })
}

test "the longest note can be read in full once the round is over" with test_tabs {
  play(() => {
    (id, people) = dealt_in(["Ann", "Maximilian-Alexander-III"])
    note = Note(each("I think it subtracts four, or maybe five", "W".repeat(40)))
    people[0].send(Server.markings.set_note(CardName { room_id: id, round: 1, card: 2 }, note))
    people[0].send(Server.turns.call_off(id, 1))
    ann = people[0].open_tab("/rooms/{id}")
    ann.resize(each(360, 1280), 900)
    caption = css(".words small", text: "Maximilian-Alexander-III · your note “{note}”")
    expect not ann.overflows_horizontally(caption) and not ann.overflows_horizontally(css("html"))
  })
}

test "nobody flags another's card, or puts anything on one that isn't in play" {
  play(() => {
    (id, people) = dealt_in(["Ann", "Bo"])
    bos = CardName { room_id: id, round: 1, card: 2 }
    missing = CardName { ..bos, card: 4 }
    expect people[0].send(Server.markings.set_flag(each(bos, missing), :later)) fails e
      and e.message == "You can only flag your own cards."
    expect people[0].send(Server.markings.set_note(missing, "?")) fails e
      and e.message == "There's no such card."
    people[0].send(Server.turns.call_off(id, 1))
    expect people[1].send(Server.markings.set_flag(bos, :later)) fails e
      and e.message == "That round is over."
  })
}

test "nobody pencils a note on their own card" {
  play(() => {
    (id, people) = dealt_in(["Ann", "Bo"])
    bos = CardName { room_id: id, round: 1, card: 2 }
    expect people[1].send(Server.markings.set_note(bos, "mine")) fails e
      and e.message == "You can only pencil notes on other people's cards."
  })
}
