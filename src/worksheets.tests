// What the server saves of a worksheet, and what it refuses.
import tasks
import server/scenarios { Reply, TestClient, kill, start }
import ../share/cards { Card }
import ../share/round_name { CardName, RoundName }
import ../share/trays { Tray }
import ./account { joined }
import ./boards { Board }
import ./leaving
import ./main { play }
import ./rooms
import ./round { Move }
import ./samples { order_of }
import ./scenes {
  Ending, board_of, code_of, dealt_in, end_round, guess, guesses_of, latecomer, play_turn,
  set_scratch, win,
}
import ./seating
import ./spilling
import ./talk
import ./turns

with scenarios

test "a guess is made, changed and cleared on anyone's turn, and nobody else sees a change" {
  play(() => {
    (id, people) = dealt_in(["Ann", "Bo"])
    (ann, bo) = (copy people[0], copy people[1])
    (anns, bos, log) = (board_of(ann, id), board_of(bo, id), ann.send(Server.talk.recent(id)))
    guess(bo, id, 0, :add(5))
    guess(bo, id, 1, :add(5))
    guess(bo, id, 0, :double)
    expect guesses_of(bo, id) == [some(:double), some(:add(5)), none, none]
    expect board_of(ann, id) == anns and ann.send(Server.talk.recent(id)) == log

    for card in [Card(0), 1, 1] { guess(bo, id, card, none) }
    expect board_of(bo, id) == bos
  })
}

test "each tray takes a guess of whatever it can hold, and no other" {
  (tray, twists) = each((Tray.payroll, 2), (Tray.tides, 3), (Tray.comet, 5))
  var fair: List<Instruction> = [:double, :triple, :halve, :take_from(50), :reverse_digits]
  var unfair: List<Instruction> = [:add(10), :subtract(6), :take_from(49)]
  unfair.extend(fair[twists..])
  fair.truncate(twists)
  for amount in 1..=9 { fair.push(:add(amount)) }
  for amount in 1..=5 { fair.push(:subtract(amount)) }
  expect tray.instructions().size == fair.size

  play(() => {
    (id, people) = dealt_in(["Ann", "Bo"], tray)
    for instruction in fair { guess(people[0], id, 2, instruction) }
    for instruction in unfair {
      expect guess(people[0], id, 2, instruction) fails e
        and e.message == "This round's tray has no such card."
    }

    expect guesses_of(people[0], id) == [none, none, fair.last(), none]
  })
}

test "nobody guesses their own card, one that isn't there, or one in another's room" {
  play(() => {
    ((id, people), mal) = (dealt_in(["Ann", "Bo", "Cy"], :tides), joined("Mal"))
    before = board_of(people[0], id)
    expect guess(people[0], id, 0, :add(3)) fails e
      and e.message == "You can only guess other people's cards."
    expect guess(people[0], id, 6, :add(3)) fails e and e.message == "There's no such card."
    expect guess(mal, each(id, "no-such-room"), 2, :add(3)) fails e
      and e.kind is :not_found
      and e.message == "You aren't in that room. Ask someone there for an invitation."
    expect board_of(people[0], id) == before
  })
}

test "a scratch order is its writer's alone, and stays as it is until it's dropped" {
  play(() => {
    (id, people) = dealt_in(["Ann", "Bo"])
    (ann, bo) = (copy people[0], copy people[1])
    (anns, bos, log) = (board_of(ann, id), board_of(bo, id), ann.send(Server.talk.recent(id)))
    set_scratch(bo, id, "BDAC")
    expect board_of(bo, id) == Board { ..bos, scratch_order: order_of("BDAC") }
    expect board_of(ann, id) == anns and ann.send(Server.talk.recent(id)) == log

    play_turn(people, id, Move { card: 0, place: each(0, 3) })
    expect board_of(bo, id).scratch_order == order_of("BDAC")
    set_scratch(bo, id, none)
    expect board_of(bo, id).scratch_order is none
  })
}

test "a scratch order needs each of the round's cards exactly once" {
  play(() => {
    (id, people) = dealt_in(["Ann", "Bo", "Cy"], :tides)
    set_scratch(people[0], id, "AEDCFB")
    before = board_of(people[0], id)
    for letters in ["AACDEF", "ABCDE", "ABCDEG", "ABCDEFG", "ABCDEFA", ""] {
      expect set_scratch(people[0], id, letters) fails e
        and e.message == "An order needs each of the round's cards exactly once."
    }

    expect set_scratch(joined("Mal"), id, "ABCDEF") fails e and e.kind is :not_found
    expect board_of(people[0], id) == before
  })
}

test "a watcher's worksheet outlasts a restart, and their leaving" {
  play(() => {
    (id, people) = dealt_in(["Ann", "Bo"])
    cy = latecomer("Cy", people[0], id)
    guess(cy, id, 0, :triple)
    set_scratch(cy, id, "BDAC")
    before = board_of(cy, id)
    cy.send(Server.leaving.leave(id, :their_seat))
    expect guess(cy, id, 1, :double) fails e and e.kind is :not_found

    kill()
    start([])
    _ = cy.send(Server.seating.enter(code_of(people[0], id)))
    expect board_of(cy, id) == before and before.cards[0].guess == some(Instruction.triple)
  })
}

test "however a round ends, its worksheets are frozen and private, and the next one's are empty" {
  play(() => {
    (id, people) = dealt_in(["Ann", "Bo"])
    (ann, cy) = (copy people[0], latecomer("Cy", people[0], id))
    guess(cy, id, 0, :triple)
    set_scratch(cy, id, "BDAC")
    end_round(people, id, each(Ending.all))
    frozen = board_of(cy, id)
    expect frozen.cards.map(it => it.guess) == [some(:triple), none, none, none]
    expect frozen.scratch_order == order_of("BDAC")
    expect guesses_of(ann, id).all(it => it is none) and board_of(ann, id).scratch_order is none

    ann.send(Server.spilling.spill(id, :payroll, ann.send(Server.rooms.show(id)).people.size))
    for late in [some(Instruction.double), none] {
      expect guess(cy, id, 0, late) fails e and e.message == "That round is over."
    }

    for late in [some("ABCD"), none] {
      expect set_scratch(cy, id, late) fails e and e.message == "That round is over."
    }

    expect guesses_of(cy, id).all(it => it is none) and board_of(cy, id).scratch_order is none
    expect cy.send(Server.boards.past(id, 1)) == frozen
  })
}

test "when everyone guesses at once as the round ends, each has just their accepted guesses" {
  play(() => {
    (id, people) = dealt_in(["Ann", "Bo", "Cy"])
    replies = tasks.map_index(5, i => {
      if i == 2 { return people[0].post_call(Server.turns.call_off(id, 1)) }
      name = CardName { room_id: id, round: 1, card: Card(4 + i % 2) }
      people[i / 3].post_call(Server.worksheets.set_guess(name, Instruction.add(i + 1)))
    })

    for i in [0, 1, 3, 4] {
      saved = guesses_of(people[i / 3], id)[4 + i % 2]
      expect saved == if replies[i].status() == 200 { some(Instruction.add(i + 1)) } else { none }
    }
  })
}

test "several jottings are saved together, or none is if one is refused" {
  play(() => {
    (id, people) = dealt_in(["Ann", "Bo"])
    name = RoundName { room_id: id, round: 1 }
    jottings: List<Jotting> = [
      :note(2, "adds?"), :guess(3, :double), :scratch_order(order_of("DCBA")),
    ]
    opened = board_of(people[0], id)
    refused: Jotting =
      each(:note(0, "mine"), :guess(4, :double), :guess(2, :halve), :scratch_order(order_of("AB")))
    expect people[0].post_call(Server.worksheets.save(name, Jottings(jottings + [refused])))
        .status()
      is 400..=404
    expect board_of(people[0], id) == opened

    people[0].send(Server.worksheets.save(name, Jottings(jottings)))
    saved = board_of(people[0], id)
    expect saved.cards.map(it => it.note) == ["", "", "adds?", ""]
    expect saved.cards.map(it => it.guess?.wording() else "") == ["", "", "", "Double"]
    expect saved.scratch_order == order_of("DCBA")
  })
}

test "one call saves up to 21 jottings in order, until the round is over" {
  play(() => {
    (id, people) = dealt_in(["Ann", "Bo"])
    (ann, name) = (copy people[0], RoundName { room_id: id, round: 1 })
    ann.send(Server.worksheets.save(name, [
      :note(2, "one"),
      :guess(3, :double),
      :note(2, "two"),
      :guess(3, none),
    ]))
    expect board_of(ann, id).cards[2].note == "two" and guesses_of(ann, id)[3] is none

    expect save_numbered_notes(ann, id, 21).status() == 200
    expect board_of(ann, id).cards[2].note == "21"
    expect save_numbered_notes(ann, id, 22).status() == 400
    expect board_of(ann, id).cards[2].note == "21"

    ann.send(Server.turns.call_off(id, 1))
    expect ann.send(Server.worksheets.save(name, [:note(2, "late")])) fails e
      and e.message == "That round is over."
  })
}

// This writes the request by hand, since the page couldn't send too many.
fn save_numbered_notes(person: TestClient, id: Str, count: Int) -> Reply {
  notes = List.filled_by(count, i => "\{\"note\": [2, \"{i + 1}\"]}").join(", ")
  body = "\{\"name\": \{\"room_id\": \"{id}\", \"round\": 1}, \"marks\": [{notes}]}"
  person.with_header("idempotency-key", "notes-{count}").post("/_calls/worksheets/save", body)
}

test "a stranger can't save jottings in a room" {
  play(() => {
    ((id, _), mal) = (dealt_in(["Ann", "Bo"]), joined("Mal"))
    jotting: Jotting = each(:note(2, "adds?"), :guess(3, :double), :scratch_order(none))
    expect mal.send(Server.worksheets.save(RoundName { room_id: id, round: 1 }, [jotting])) fails e
      and e.kind is :not_found
    expect Jottings.of([]) is none
  })
}
