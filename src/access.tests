import calls { Seen }
import server/access_test { Customer }
import server/scenarios { TestClient, anonymous }
import server/two_worlds
import ../share/round_name { CardName, RoundName }
import ../share/trays { Tray }
import ./account { joined }
import ./history
import ./leaving
import ./main { play }
import ./markings
import ./reset { reset_spare_passwords }
import ./round { Move }
import ./samples { order_of }
import ./scenes {
  board_of, code_of, dealt_in, gathered, guess_by_pattern, id_in, latecomer, play_turn, set_scratch,
}
import ./seating
import ./spilling
import ./talk
import ./turns
import ./worksheets

// This fails if a user can see or change what's another's. It finds each export by itself.
test "each route keeps users apart" with scenarios {
  set_time_limit(5m)
  access_test.run(play, set_up_users, [
    :shared("/_calls/account/join"),
    :shared("/_calls/reset/*"),

    // An invitation works for whoever has its code.
    :shared_input("/_calls/seating/invitation /_calls/seating/enter", "code"),

    // The 3 in "Subtract 3" is nobody's, though the test takes it for an id.
    :shared_input("/_calls/worksheets/set_guess", "add"),
    :shared_input("/_calls/worksheets/set_guess", "subtract"),

    // Being shown out of one room doesn't end the invitations to its host's others. leaving.tests
    // checks that this room's own code stops working.
    :outlives_removal("/_calls/seating/invitation /_calls/seating/enter"),
  ])
}

// This is called for each of two hosts, on one server.
fn set_up_users(name: Str) -> Customer {
  host = joined(name)
  id = host.send(Server.seating.open("{name}'s room"))
  (friend, guest) = (latecomer("friend-{name}", host, id), latecomer("guest-{name}", host, id))
  showing_out = host.new_call(Server.leaving.show_out(id, id_in(guest, id), :the_round))
  try_everything([copy host, copy friend, copy guest], id, name)

  signed_out = joined("old-{name}")
  expect signed_out.post("/_calls/sign_out", "").status() == 204
  Customer {
    people: [host, friend],
    refused: [(signed_out, "/_calls/account/my_name")],
    leavers: [(guest, showing_out)],
  }
}

// Sends each call that the test couldn't make up by itself, and leaves a round in play.
fn try_everything(players: [TestClient], id: Str, name: Str) {
  [host, friend, _] = players else panic("there are three")
  host.send(Server.spilling.spill(id, :payroll, 3))
  play_turn(players, id, spends_run: true)  // before any move, so that it can't win
  play_turn(players, id, Move { card: 2, place: 1 })
  scenarios.wait(3m)
  friend.send(Server.turns.skip(Seen.of(board_of(friend, id).turn)))
  host.send(Server.turns.call_off(id, 1))
  host.send(Server.spilling.spill(id, :comet, 3))
  host.send(Server.markings.set_flag(CardName { room_id: id, round: 2, card: 0 }, :later))
  host.send(Server.markings.set_note(CardName { room_id: id, round: 2, card: 2 }, "by {name}"))
  for instruction in Tray.comet.twists() + [:add(3), :subtract(3)] {
    host.send(Server.worksheets.set_guess(CardName { room_id: id, round: 2, card: 2 }, instruction))
  }

  host.send(
    Server.worksheets.set_scratch_order(RoundName { room_id: id, round: 2 }, order_of("FEDCBA"))
  )
  host.send(Server.worksheets.save(RoundName { room_id: id, round: 2 }, [
    :note(3, "from {name}"),
    :guess(3, :double),
    :scratch_order(order_of("EFDCBA")),
  ]))
  host.send(Server.talk.say(id, "Hello from {name}"))
}

// Each test below plays a scene twice, changing only a secret, and fails if any route then sends an
// outsider something different.
test "someone who hasn't come in can't tell what's said in a room" with scenarios {
  set_time_limit(5m)
  two_worlds.run(play, except: ["POST /_calls/seating/enter"], worlds => {
    ((id, people), mal) = (gathered(["Ann"]), joined("Mal"))
    _ = worlds.secretly(
      owner: people[0],
      outsiders: [mal, anonymous()],
      () => people[0].post_call(Server.talk.say(id, "Mine goes last")),
    )

    for outsider in [mal, anonymous()] {
      _ = outsider.post_call(Server.spilling.spill(id, :payroll, 2))
    }

    reset_spare_passwords([mal, anonymous()])
  })
}

test "the host can't tell that another player has made a pencil note" with scenarios {
  set_time_limit(5m)
  two_worlds.run(play, worlds => {
    (id, people) = dealt_in(["Ann", "Bo"])
    name = CardName { room_id: id, round: 1, card: 0 }
    _ = worlds.secretly(
      owner: people[1],
      outsiders: [copy people[0]],
      () => people[1].post_call(Server.markings.set_note(name, "doubles?")),
    )

    reset_spare_passwords(people[..1])
  })
}

test "the host can't tell that another player has used their worksheet" with scenarios {
  set_time_limit(5m)
  two_worlds.run(play, worlds => {
    (id, people) = dealt_in(["Ann", "Bo"])
    name = CardName { room_id: id, round: 1, card: 0 }
    _ = worlds.secretly(owner: people[1], outsiders: [copy people[0]], () => {
      set_scratch(people[1], id, "DCBA")
      people[1].post_call(Server.worksheets.set_guess(name, :double))
    })

    reset_spare_passwords(people[..1])
  })
}

test "the host can't tell what another player has scored" with scenarios {
  set_time_limit(5m)
  two_worlds.run(play, worlds => {
    (id, people) = dealt_in(["Ann", "Bo"])
    for person in people { guess_by_pattern(person, people, id, "rr") }
    name = CardName { room_id: id, round: 1, card: 0 }
    _ = worlds.secretly(
      owner: people[1],
      outsiders: [copy people[0]],
      () => people[1].post_call(Server.worksheets.set_guess(name, none)),
    )

    people[0].send(Server.markings.set_flag(name, :later))
    people[0].send(Server.markings.set_note(CardName { ..name, card: 2 }, "doubles?"))
    people[0].send(Server.turns.call_off(id, 1))
    expect people[0].send(Server.history.my_score(id))?.wording() == "2 of 2"
    reset_spare_passwords(people[..1])
    worlds.also_get(["/rooms/{id}", "/rooms/{id}/rounds", "/rooms/{id}/rounds/1"])
  })
}
