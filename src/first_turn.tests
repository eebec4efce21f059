// Who begins each round, as people come and go.
import calls { Seen }
import server/scenarios { TestClient }
import ./boards
import ./leaving
import ./main { play }
import ./scenes { board_of, code_of, gathered, id_in, latecomer, openers, play_turn }
import ./seating
import ./spilling
import ./turns

with scenarios

fn leave(person: TestClient, id: Str) { person.send(Server.leaving.leave(id, :their_seat)) }

test "the first turn goes on round the room when someone comes in" {
  play(() => {
    (id, people) = gathered(["Bo", "Ann"])
    expect openers(3, people[0], id) == ["Bo", "Ann", "Bo"]
    _ = latecomer("Cy", people[0], id)
    expect openers(3, people[0], id) == ["Ann", "Cy", "Bo"]
  })
}

type Departure = host | last_opener | last_opener_and_back

test "the first turn goes on round the room when someone leaves" {
  play(() => {
    (id, people) = gathered(["Ann", "Bo", "Cy"])
    [ann, bo, _] = people else panic("there are three")
    expect openers(2, ann, id) == ["Ann", "Bo"]
    match each(Departure.all) {
      :host => {
        leave(ann, id)
        expect openers(1, bo, id) == ["Cy"]
      }
      :last_opener => {
        leave(bo, id)
        expect openers(2, ann, id) == ["Cy", "Ann"]
      }
      :last_opener_and_back => {
        leave(bo, id)
        _ = bo.send(Server.seating.enter(code_of(ann, id)))
        expect openers(1, ann, id) == ["Ann"]
      }
    }
  })
}

test "the host begins once all of the last round's players have gone" {
  play(() => {
    (id, people) = gathered(["Ann", "Bo"])
    expect openers(1, people[0], id) == ["Ann"]
    (cy, _) = (latecomer("Cy", people[0], id), latecomer("Di", people[0], id))
    for person in people { leave(person, id) }
    expect openers(2, cy, id) == ["Cy", "Di"]
  })
}

test "a skip doesn't change who begins next, and showing the opener out passes it on" {
  play(() => {
    (id, people) = gathered(["Ann", "Bo", "Cy"])
    [ann, bo, cy] = people else panic("there are three")
    expect openers(1, ann, id) == ["Ann"]

    ann.send(Server.spilling.spill(id, :payroll, 3))
    expect board_of(bo, id).is_my_turn
    scenarios.wait(2m)
    cy.send(Server.turns.skip(Seen.of(board_of(cy, id).turn)))
    ann.send(Server.turns.call_off(id, 2))

    ann.send(Server.spilling.spill(id, :payroll, 3))
    expect board_of(cy, id).is_my_turn
    ann.send(Server.leaving.show_out(id, id_in(cy, id), :the_round))
    expect openers(1, ann, id) == ["Ann"]
  })
}

// ## Anyone coming and going, and rounds of any length

type Person = Int where 0 <= it <= 4
type TurnCount = Int where 0 <= it <= 6

// Someone who is in the room leaves it, and anyone else comes in. A round is left in play, and so
// is ended by a player's leaving, or else by the host before the next.
type Happening = comes_or_goes(Person) | round(TurnCount)

// `last_order` is the last round's order of play, which began with its opener.
fn opener_by_hand(present: [Int], last_order: [Int]) -> Int {
  last_opener = last_order.first() else return present[0]
  if present.last() == last_opener { return present[0] }
  if present.find(last_opener) is some(place) { return present[place + 1] }
  for person in last_order {
    if present.has(person) { return person }
  }

  present[0]
}

test "whoever comes and goes, the right person begins, and never twice running" (
  happenings: [Happening; 30],
) {
  set_time_limit(2m)
  names: List<Str> = ["Ann", "Bo", "Cy", "Di", "Ed"]
  play(() => {
    (id, people) = gathered(names)
    var present: List<Int> = [0, 1, 2, 3, 4], last_order = List<Int>()
    for happening in happenings {
      host = copy people[present[0]]
      match happening {
        :comes_or_goes(person) if not present.has(person) => {
          _ = people[person].send(Server.seating.enter(code_of(host, id)))
          present.push(person)
        }
        _ if present.size == 1 => {}
        :comes_or_goes(person) => {
          people[person].send(Server.leaving.leave(id, :the_round))
          present.retain(other => other != person)
        }
        :round(turn_count) => {
          if host.send(Server.boards.latest(id)) is some(last) and last.outcome is :in_play {
            host.send(Server.turns.call_off(id, last.turn.round))
          }

          host.send(Server.spilling.spill(id, :payroll, present.size))
          seat = board_of(host, id).seat_to_play
          expect last_order.first() != present[seat]
          expect present[seat] == opener_by_hand(present, last_order)
          last_order = present[seat..] + present[..seat]
          for _ in 0..turn_count { play_turn(present.map(person => copy people[person]), id) }
        }
      }
    }
  })
}
