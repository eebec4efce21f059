import test_tabs { css, open_tab }
import server/scenarios { anonymous, becomes_true, kill, start }
import ./account { join_by_form, joined }
import ./main { play }
import ./scenes { code_of, dealt_in, gathered, play_turn }
import ./seating
import ./turns

with scenarios

test "a newcomer opens a room, and finds it listed" with test_tabs {
  play(() => {
    tab = open_tab("/")
    join_by_form(tab, "Ann")
    expect tab.is_visible("You aren't in any rooms yet.")
    tab.type("Room name", " ")
    tab.click("Open a room")
    expect tab.is_visible("Enter a name of up to 40 characters.")
    tab.type("Room name", "Night shift")
    tab.click("Open a room")
    tab.visit("/")
    expect tab.texts(css(".rooms h3")) == ["Night shift"]
  })
}

test "a room is opened once, even if that's sent again after a crash" {
  play(() => {
    ann = joined("Ann")
    same_call = ann.with_header("idempotency-key", "k1")
    id = same_call.send(Server.seating.open("Night shift"))
    kill()
    start([])
    expect same_call.send(Server.seating.open("Night shift")) == id
    expect ann.send(Server.rooms.mine()).size == 1
    expect joined("Bo").send(Server.rooms.mine()).is_empty()
    expect anonymous().send(Server.rooms.mine()) fails e and e.kind is :signed_out
  })
}

test "nobody is in more than 20 rooms, and the newest is listed first" {
  play(() => {
    ann = joined("Ann")
    for number in 1..=20 { _ = ann.send(Server.seating.open("Room {number}")) }
    expect ann.send(Server.seating.open("One more")) fails e and e.message.contains("in 20 rooms")
    expect ann.send(Server.rooms.mine())[0].name == "Room 20"

    (id, people) = gathered(["Bo"])
    expect ann.send(Server.seating.enter(code_of(people[0], id))) fails e
      and e.message.contains("in 20 rooms")
  })
}

test "the list says who is in each room, and whose turn it is" with test_tabs {
  play(() => {
    (id, people) = dealt_in(["Ann", "Bo"])
    _ = people[1].send(Server.seating.open("Early shift"))
    bo = people[1].open_tab("/")
    expect bo.texts(css(".rooms .names")) == ["Bo", "Ann, Bo"]
    expect bo.texts(css(".activity")) == ["Between rounds", "Ann's turn"]
    play_turn(people, id)
    expect becomes_true(5s, () => bo.texts(css(".activity"))[1] == "Your turn")
    people[0].send(Server.turns.call_off(id, 1))
    expect becomes_true(5s, () => bo.texts(css(".activity"))[1] == "Between rounds")
  })
}
