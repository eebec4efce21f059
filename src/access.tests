import calls { Seen }
import server/access_test { Customer }
import server/scenarios { anonymous }
import server/two_worlds
import ./account { joined }
import ./main { play }
import ./round { Move }
import ./seating { code_of, gathered }
import ./spilling { board_of }
import ./talk
import ./turns { play_turn }

// This fails if a user can see or change what's another's. It finds each export by itself.
test "each route keeps users apart" with scenarios {
  set_time_limit(5m)
  access_test.run(play, set_up_users, [
    :shared("/_calls/account/join"),
    :shared("/_calls/reset/*"),

    // An invitation works for whoever has its code.
    :shared_input("/_calls/seating/invitation /_calls/seating/enter", "code"),
  ])
}

// This is called for each of two users, on one server.
fn set_up_users(name: Str) -> Customer {
  (user, signed_out) = (joined(name), joined("old-{name}"))
  friend = joined("friend-{name}")
  id = user.send(Server.seating.open("{name}'s room"))
  _ = friend.send(Server.seating.enter(code_of(user, id)))
  user.send(Server.spilling.spill(id, :payroll, 2))
  scenarios.wait(3m)
  friend.send(Server.turns.skip(Seen.of(board_of(friend, id).turn)))
  user.send(Server.turns.call_off(id, 1))
  user.send(Server.spilling.spill(id, :payroll, 2))
  play_turn([user, friend], id, Move { card: 2, place: 1 })
  play_turn([user, friend], id, spends_run: true)
  user.send(Server.talk.say(id, "Hello from {name}"))

  expect signed_out.post("/_calls/sign_out", "").status() == 204
  Customer { people: [user, friend], refused: [(signed_out, "/_calls/account/my_name")] }
}

// Each test below plays a scene twice, changing only a secret, and fails if any route then sends an
// outsider something different.
test "someone who hasn't come in can't tell what's said in a room" with scenarios {
  set_time_limit(5m)
  two_worlds.run(play, except: ["POST /_calls/seating/enter"], worlds => {
    ((id, people), mal) = (gathered(["Ann"]), joined("Mal"))
    _ = worlds.secretly(
      owner: people[0],
      outsiders: [mal, anonymous()],
      () => people[0].post_call(Server.talk.say(id, "Mine goes last")),
    )
  })
}
