import calls { Seen }
import tasks
import test_tabs { css, role }
import server/private_rows { Private }
import server/scenarios { TestClient, becomes_true }
import ../share/machine { Instruction }
import ../share/round_name { CardName }
import ./account { joined }
import ./boards
import ./line { Line }
import ./main { play }
import ./markings
import ./rooms
import ./samples { sample_deal, sample_round }
import ./scenes { board_of, code_of, dealt_in, gathered, id_in, latecomer, names_in, set_scratch }
import ./seating
import ./spilling
import ./state { Note }
import ./worksheets

with scenarios

test "when the host leaves mid-round, it's called off and the next to have come hosts"
    with test_tabs {
  play(() => {
    (id, people) = dealt_in(["Ann", "Bo", "Cy"])
    (ann, bo) = (people[0].open_tab("/rooms/{id}"), people[1].open_tab("/rooms/{id}"))
    ann.resize(1280, 2400)  // so that the hover needs no scroll, which can cancel its tooltip
    ann.hover("Leave the room")
    expect becomes_true(2s, () => ann.texts(css("[role=tooltip]")) == ["Leave the room"])
    ann.click(role(:button, "Leave the room"))
    expect ann.has_text(css("dialog"), "called off")
    ann.click("Leave")
    expect ann.is_visible("You aren't in any rooms yet.")

    expect becomes_true(5s, () => bo.is_visible("This round was called off"))
    bo.click("Spill the tray")
    expect board_of(people[2], id).players == ["Bo", "Cy"]
    expect people[0].send(Server.boards.latest(id)) fails e and e.kind is :not_found
  })
}

test "a room isn't deleted by someone who was told that they could come back" with test_tabs {
  play(() => {
    (id, people) = gathered(["Ann", "Bo"])
    bo = people[1].open_tab("/rooms/{id}")
    bo.click(role(:button, "Leave the room"))
    expect bo.has_text(css("dialog"), "You'll need its invitation to come back.")
    people[0].send(Server.leaving.leave(id, :their_seat))
    scenarios.wait(3s)
    bo.click("Leave")
    expect people[1].send(Server.rooms.mine()).size == 1
    expect bo.has_text(css("body"), "Everyone else has just left")

    bo.click(role(:button, "Leave the room"))
    expect bo.has_text(css("dialog"), "the room and its past rounds will be deleted")
    bo.click("Leave")
    expect bo.is_visible("You aren't in any rooms yet.")
  })
}

test "a departure that crosses with a spill doesn't call the new round off" with test_tabs {
  play(() => {
    (id, people) = gathered(["Ann", "Bo", "Cy"])
    (button, accept) = each(("Leave the room", "Leave"), ("Show Bo out", "Show them out"))
    ann = people[0].open_tab("/rooms/{id}")
    ann.click(role(:button, button))
    ann.set_network(:late_request(5s))
    ann.click(accept)
    people[0].send(Server.spilling.spill(id, :payroll, 3))
    scenarios.wait(10s)
    expect board_of(people[2], id).outcome is :in_play
    expect ann.has_text(css("body"), "A round has just begun")

    ann.click(role(:button, button))
    expect ann.has_text(css("dialog"), "will be called off")
    ann.click(accept)
    expect board_of(people[2], id).outcome is :called_off
  })
}

test "a departure goes ahead if it now costs less than its warning said" {
  play(() => {
    (id, people) = dealt_in(["Ann", "Bo", "Cy"])
    warned_of = each(Loss.the_round, Loss.the_room)
    people[0].send(Server.turns.call_off(id, 1))
    people[1].send(Server.leaving.leave(id, warned_of))
    people[0].send(Server.leaving.show_out(id, id_in(people[2], id), warned_of))
    expect people[0].send(Server.rooms.show(id)).people.map(it => it.name) == ["Ann"]
  })
}

test "a watcher can come and go without ending the round" {
  play(() => {
    (id, people) = dealt_in(["Ann", "Bo"])
    cy = latecomer("Cy", people[0], id)
    cy.send(Server.leaving.leave(id, :their_seat))
    expect board_of(people[0], id).outcome is :in_play
  })
}

test "showing a watcher out leaves the round in play, until the host really calls it off"
    with test_tabs {
  play(() => {
    (id, people) = dealt_in(["Ann", "Bo"])
    (_, old_code) = (latecomer("Cy", people[0], id), code_of(people[0], id))
    ann = people[0].open_tab("/rooms/{id}")
    ann.click("Show Cy out")
    expect ann.has_text(css("dialog"), "Show Cy out?") and not ann.has_text(css("dialog"), "called")
    ann.click("Show them out")
    expect names_in(id, people[0]) == ["Ann", "Bo"] and code_of(people[0], id) != old_code
    expect board_of(people[0], id).outcome is :in_play

    ann.click("Call off the round")
    ann.click("Keep playing")
    expect board_of(people[0], id).outcome is :in_play
    ann.click("Call off the round")
    ann.click("Call it off")
    expect ann.is_visible("None were spent.")
  })
}

test "a run that races a leaver and a newcomer is either saved or refused" {
  play(() => {
    ((id, people), cy) = (dealt_in(["Ann", "Bo"]), joined("Cy"))
    run = Server.turns.finish(Seen.of(board_of(people[0], id).turn), none, true)
    code = code_of(people[0], id)
    replies = simulate(only: [], () => tasks.map_index(3, i => match i {
      0 => people[0].post_call(run)
      1 => people[1].post_call(Server.leaving.leave(id, :the_round))
      else => cy.post_call(Server.seating.enter(code))
    }))

    was_run = replies[0].status() == 200
    expect was_run or replies[0].contains("That round is over.")
    expect people[0].send(Server.rooms.show(id)).people.map(it => it.name) == ["Ann", "Cy"]
    seen = board_of(cy, id)
    expect seen.outcome is :called_off and seen.runs.size == if was_run { 1 } else { 0 }
  })
}

test "someone who is shown out loses the room at once, and their link stops working"
    with test_tabs {
  play(() => {
    (id, people) = dealt_in(["Ann", "Bo"])
    old_code = code_of(people[1], id)
    (ann, bo) = (people[0].open_tab("/rooms/{id}"), people[1].open_tab("/rooms/{id}"))
    ann.click("Show Bo out")
    ann.click("Show them out")
    expect ann.texts(css(".people .name")) == ["Ann (you)"]
    expect ann.is_visible("This round was called off")
    expect becomes_true(5s, () => bo.has_text(css("body"), "You aren't in that room."))
    expect people[1].send(Server.seating.enter(old_code)) fails e and e.kind is :not_found
  })
}

test "someone who was shown out can't act in the next round" {
  play(() => {
    (id, people) = dealt_in(["Ann", "Bo", "Cy"])
    people[0].send(Server.leaving.show_out(id, id_in(people[1], id), :the_round))
    people[0].send(Server.spilling.spill(id, :payroll, 2))
    turn = Seen.of(board_of(people[0], id).turn)
    scenarios.wait(3m)
    for call in [
      Server.turns.finish(turn, none, true),
      Server.turns.skip(turn),
      Server.turns.call_off(id, 2),
      Server.spilling.spill(id, :payroll, 2),
    ] {
      expect people[1].send(call) fails e and e.kind is :not_found
    }
  })
}

test "only the host can show someone out, and only someone else who is there" with test_tabs {
  play(() => {
    (id, people) = gathered(["Ann", "Bo", "Cy"])
    showing_cy_out = Server.leaving.show_out(id, id_in(people[2], id), :their_seat)
    expect not people[1].open_tab("/rooms/{id}").is_visible("Show Cy out")
    expect people[1].send(showing_cy_out) fails e and e.kind is :forbidden
    expect people[0].send(Server.leaving.show_out(id, id_in(people[0], id), :their_seat)) fails e
      and e.message == "To go yourself, leave the room."
    people[2].send(Server.leaving.leave(id, :their_seat))
    expect people[0].send(showing_cy_out) fails e and e.message == "They've already left."
  })
}

test "when the last person leaves, the room is gone and their other rooms aren't" {
  play(() => {
    (id, people) = dealt_in(["Ann", "Bo"])
    code = code_of(people[0], id)
    other = people[0].send(Server.seating.open("Early shift"))
    people[0].send(Server.talk.say(other, "Still here"))
    name = CardName { room_id: id, round: 1, card: 0 }
    people[0].send(Server.markings.set_flag(name, :later))
    people[1].send(Server.markings.set_note(name, "doubles?"))
    people[1].send(Server.worksheets.set_guess(name, :double))
    set_scratch(people[1], id, "DCBA")
    people[0].send(Server.leaving.leave(id, :the_round))
    people[1].send(Server.leaving.leave(id, :the_room))
    expect people[0].send(Server.seating.enter(code)) fails e and e.kind is :not_found
    expect people[0].send(Server.talk.recent(other)).size == 1
  })
}

test "deleting a room leaves none of its rows, and all of another's" {
  var db = State {}
  for id in ["gone", "kept"] {
    db.rooms.put(id, Room { name: "Night shift", people: ["ann"], invitation: id })
    db.rounds.put((id, 1), sample_round())
    db.given_names.put((id, "ann"), "Ann")
    db.deals.put((id, 1), Private(id, sample_deal()))
    db.lines.put((id, 1), Line { author_id: "ann", at: Moment.epoch(), event: :passed })
    db.flags.put((id, 1, 0), :stay)
    db.notes.put((id, 1, 2, "ann"), Private<Note>("ann", "doubles?"))
    db.guesses.put((id, 1, 2, "ann"), Private<Instruction>("ann", :double))
    db.scratch_orders.put((id, 1, "ann"), Private("ann", sample_round().stack))
  }

  delete_room(edit db, "gone")
  State {
    names: _,
    rooms: rooms_left,
    rounds,
    given_names,
    deals,
    lines,
    flags,
    notes,
    guesses,
    scratch_orders,
  } = db

  expect rooms_left.all().keys() == ["kept"]
  expect given_names.all().keys() == [("kept", "ann")]
  expect [rounds.size(), deals.size(), lines.size(), flags.size(), notes.size()] == [1; 5]
  expect guesses.all().keys() == [("kept", 1, 2, "ann")]
  expect scratch_orders.all().keys() == [("kept", 1, "ann")]
}
