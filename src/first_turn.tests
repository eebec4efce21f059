// Who begins each round, as people come and go.
import server/scenarios { TestClient }
import ./leaving
import ./main { play }
import ./seating { code_of, gathered }
import ./spilling { board_of }
import ./worksheets { latecomer }
import ./rooms
import ./turns

with scenarios

// Has the host spill this many rounds, and call each off. Returns who began them.
pub fn openers(count: Int, host: TestClient, id: Str) -> List<Text> {
  List.filled_by(count, _ => {
    host.send(Server.spilling.spill(id, :payroll, host.send(Server.rooms.show(id)).people.size))
    spilled = board_of(host, id)
    host.send(Server.turns.call_off(id, spilled.turn.round))
    spilled.players[spilled.seat_to_play]
  })
}

fn leave(person: TestClient, id: Str) { person.send(Server.leaving.leave(id, :their_seat)) }

test "the first turn goes on round the room when someone comes in" {
  play(() => {
    (id, people) = gathered(["Bo", "Ann"])
    expect openers(3, people[0], id) == ["Bo", "Ann", "Bo"]
    _ = latecomer("Cy", people[0], id)
    expect openers(3, people[0], id) == ["Ann", "Cy", "Bo"]
  })
}

type Departure = host | last_opener | last_opener_and_back

test "the first turn goes on round the room when someone leaves" {
  play(() => {
    (id, people) = gathered(["Ann", "Bo", "Cy"])
    [ann, bo, _] = people else panic("there are three")
    expect openers(2, ann, id) == ["Ann", "Bo"]
    match each(Departure.all) {
      :host => {
        leave(ann, id)
        expect openers(1, bo, id) == ["Cy"]
      }
      :last_opener => {
        leave(bo, id)
        expect openers(2, ann, id) == ["Cy", "Ann"]
      }
      :last_opener_and_back => {
        leave(bo, id)
        _ = bo.send(Server.seating.enter(code_of(ann, id)))
        expect openers(1, ann, id) == ["Ann"]
      }
    }
  })
}

test "the host begins once all of the last round's players have gone" {
  play(() => {
    (id, people) = gathered(["Ann", "Bo"])
    expect openers(1, people[0], id) == ["Ann"]
    (cy, _) = (latecomer("Cy", people[0], id), latecomer("Di", people[0], id))
    for person in people { leave(person, id) }
    expect openers(2, cy, id) == ["Cy", "Di"]
  })
}
