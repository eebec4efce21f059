import server/scenarios { TestClient }
import ./account { joined }
import ./boards { Board }
import ./main { play }
import ./scenes { board_of, code_of, dealt_in, gathered, latecomer }
import ./seating
import ./turns

with scenarios

test "everyone picks up two cards, and shares the start, the answer and the stack" {
  play(() => {
    (id, people) = dealt_in(["Ann", "Bo", "Cy"], :tides)
    hosts = board_of(people[0], id)
    for seat, person in people {
      seen = board_of(person, id)
      expect (seen.start, seen.answer, seen.stack) == (hosts.start, hosts.answer, hosts.stack)
      expect seen.cards.filter(it => it.face is not none).map(it => Int(it.card))
        == [2 * seat, 2 * seat + 1]
      expect seen.cards.all(it => it.is_mine == (it.face is not none))
      expect seen.original is none and seen.seat_to_play == 0 and seen.tray is :tides
    }
  })
}

test "only the host can spill, for two or more, and not during a round" {
  play(() => {
    (id, people) = gathered(["Ann", "Bo"])
    spill = Server.spilling.spill(id, :payroll, 2)
    expect people[1].send(spill) fails e and e.message == "Only the host can spill the tray."
    expect joined("Mal").send(spill) fails e and e.kind is :not_found
    expect people[0].send(Server.spilling.spill(id, :payroll, 1)) fails e
      and e.message.contains("players")
    expect people[0].send(Server.spilling.spill(id, :payroll, 3)) fails e
      and e.message.contains("just come or gone")
    expect people[0].send(Server.boards.latest(id)) is none
    people[0].send(spill)
    expect people[0].send(spill) fails e and e.message == "A round is already in play."
  })
}

test "someone who comes in during a round watches it, and reads no cards" {
  play(() => {
    (id, people) = dealt_in(["Ann", "Bo"])
    cy = latecomer("Cy", people[0], id)
    seen = board_of(cy, id)
    expect seen.my_seat is none and seen.players == ["Ann", "Bo"]
    expect seen.cards.all(it => it.face is none and not it.is_mine)
  })
}

test "a host can spill 500 trays in a day, and no more in any room until the next" {
  set_time_limit(2m)
  play(() => {
    (id, people) = gathered(["Ann", "Bo"])
    (ann, bo) = (copy people[0], copy people[1])
    for number in 1..=500 {
      ann.send(Server.spilling.spill(id, :payroll, 2))
      ann.send(Server.turns.call_off(id, number))
    }

    (anns_other, bos) =
      (ann.send(Server.seating.open("Annex")), bo.send(Server.seating.open("Bo's")))
    _ = bo.send(Server.seating.enter(code_of(ann, anns_other)))
    _ = ann.send(Server.seating.enter(code_of(bo, bos)))
    for room_id in [id, anns_other] {
      expect ann.send(Server.spilling.spill(room_id, :payroll, 2)) fails e
        and e.message == "You've spilled 500 trays in a day, which is the most that one host can."
    }

    bo.send(Server.spilling.spill(bos, :payroll, 2))
    scenarios.wait(25h)
    ann.send(Server.spilling.spill(id, :payroll, 2))
  })
}
