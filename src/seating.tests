import tasks
import test_tabs { BrowserTab, css, open_tab }
import server/scenarios { TestClient, becomes_true }
import ./account { join_by_form, joined }
import ./boards
import ./leaving
import ./main { play }
import ./rooms
import ./scenes { board_of, code_of, dealt_in, gathered, play_turn }
import ./screens { stack_on }
import ./turns

with scenarios

test "a friend with no account follows the copied link, and appears in the room" with test_tabs {
  play(() => {
    (id, people) = gathered(["Ann"])
    ann = people[0].open_tab("/rooms/{id}")
    ann.click("Copy link")
    link: Text = "/join/{code_of(people[0], id)}"
    expect ann.copied() is some(copied) and copied.starts_with("http") and copied.ends_with(link)

    bo = open_tab(link, browser: "phone")
    expect bo.has_text(css("body"), "You've been invited to a room.")
    join_by_form(bo, "Bo")
    expect bo.is_visible("In the room: Ann")
    bo.click("Take a seat")
    expect bo.texts(css(".people .name")) == ["Ann", "Bo (you)"]
    expect becomes_true(5s, () => ann.texts(css(".people .name")) == ["Ann (you)", "Bo"])
    expect ann.is_visible("2 of 5")
  })
}

test "a code can be typed loosely, and a wrong one is explained" with test_tabs {
  play(() => {
    (id, people) = gathered(["Ann"])
    bo = joined("Bo").open_tab("/")
    bo.type("Invitation code", "22222-22222")
    bo.click("Find the room")
    expect bo.is_visible("That invitation doesn't work. Check the code, or ask for a new one.")
    bo.visit("/")
    bo.type("Invitation code", code_of(people[0], id).lower_ascii().replace("-", " "))
    bo.click("Find the room")
    bo.click("Take a seat")
    expect bo.address() == "/rooms/{id}"
  })
}

test "a full room's link turns a newcomer away, and takes a member back in" with test_tabs {
  play(() => {
    (id, people) = gathered(["Ann", "Bo", "Cy", "Di", "Ed"])
    link: Text = "/join/{code_of(people[0], id)}"
    (flo, bo) = (joined("Flo").open_tab(link), people[1].open_tab(link))
    expect flo.is_visible("Every seat is taken. Try again when someone has left.")
    expect not flo.is_visible("Take a seat")
    bo.click("Go back to your seat")
    expect bo.address() == "/rooms/{id}"
  })
}

test "a code with no letters or digits is explained" with test_tabs {
  play(() => {
    flo = joined("Flo").open_tab("/")
    flo.type("Invitation code", "--")
    flo.click("Find the room")
    expect flo.is_visible("Enter the code's letters and digits.")
  })
}

test "coming in twice takes one seat, and a stranger can't look in" {
  play(() => {
    (id, people) = gathered(["Ann", "Bo"])
    expect people[1].send(Server.seating.enter(code_of(people[0], id))) == id
    expect people[0].send(Server.rooms.show(id)).people.size == 2
    expect joined("Mal").send(Server.rooms.show(id)) fails e and e.kind is :not_found
  })
}

test "of three people who race for the last seat, one gets it" {
  play(() => {
    (id, people) = gathered(["Ann", "Bo", "Cy", "Di"])
    (code, racers) = (code_of(people[0], id), ["Ed", "Flo", "Gus"].map(name => joined(name)))
    replies = tasks.map_index(3, i => racers[i].post_call(Server.seating.enter(code)))
    expect replies.count(reply => reply.status() == 200) == 1
    expect replies.count(reply => reply.contains("That room is full.")) == 2
    expect racers[0].send(Server.seating.invitation(code)).is_full
  })
}

// ## Replacing the invitation

const no_such_invitation = "That invitation doesn't work. Check the code, or ask for a new one."

fn replace_by_button(host: BrowserTab) {
  host.click("New invitation")
  expect host.has_text(css("dialog"), "The old link and code will stop working.")
  host.click("Replace it")
}

test "a host can keep out a guest who left before they could be shown out" with test_tabs {
  play(() => {
    (id, people) = dealt_in(["Ann", "Mal"])
    people[1].send(Server.leaving.leave(id, :the_round))
    mal = people[1].open_tab("/join/{code_of(people[0], id)}")

    // A tab that heard of the change would lose its button by itself.
    mal.set_network(:offline)

    ann = people[0].open_tab("/rooms/{id}")
    replace_by_button(ann)
    mal.click("Take a seat")
    mal.set_network(:ok)
    scenarios.wait(10s)
    expect mal.has_text(css("body"), no_such_invitation)
    mal.reload()
    expect mal.is_visible(no_such_invitation)
    expect not mal.screen().contains("Night shift") and not mal.screen().contains("Ann")

    ann.click("Copy link")
    link: Text = "/join/{code_of(people[0], id)}"
    expect ann.copied() is some(copied) and copied.ends_with(link)
    cy = joined("Cy").open_tab(link)
    cy.click("Take a seat")
    expect cy.texts(css(".people .name")) == ["Ann", "Cy (you)"]
  })
}

type Headcount = Int where 1 <= it <= 5
type Stage = unspilled | in_play | over | under_a_new_host

// Returns the room's id, and the people who are in it by this stage. One alone can't play.
fn room_at(stage: Stage, count: Headcount) -> (Text, List<TestClient>) {
  names: [Str] = ["Ann", "Bo", "Cy", "Di", "Ed"]
  if count == 1 or stage is :unspilled { return gathered(names[..count]) }
  (id, people) = dealt_in(names[..count])
  play_turn(people, id, spends_run: true)
  if stage is :over { people[0].send(Server.turns.call_off(id, 1)) }
  if stage is not :under_a_new_host { return (id, people) }
  people[0].send(Server.leaving.leave(id, :the_round))
  (id, people[1..])
}

// What someone is told when they look at an invitation, and when they try to come in by it.
fn answers_to(person: TestClient, code: Str) -> List<(Int, Text)> {
  [
    person.post_call(Server.seating.invitation(code)),
    person.post_call(Server.seating.enter(code)),
  ].map(reply => (reply.status(), reply.body))
}

test "in any room, the host can end every earlier invitation, and change nothing else" (
  stage: Stage,
  count: Headcount,
) with test_tabs {
  set_time_limit(2m)
  play(() => {
    ((id, people), mal) = (room_at(stage, count), joined("Mal"))
    (host, last) = (copy people[0], copy people[people.size - 1])
    (hosts_tab, lasts_tab) = (host.open_tab("/rooms/{id}"), last.open_tab("/rooms/{id}"))
    var old_codes = List<Text>()
    for _ in 0..2 {
      (shown, board) = (last.send(Server.rooms.show(id)), last.send(Server.boards.latest(id)))
      lines = last.send(Server.talk.recent(id))
      old_codes.push(shown.invitation)
      replace_by_button(hosts_tab)

      for code in old_codes {
        for person in [copy mal, copy last] {
          expect answers_to(person, code) == answers_to(person, "22222-22222")
        }
      }

      new_code = code_of(host, id)
      expect mal.send(Server.seating.invitation(new_code)).room_name == "Night shift"
      expect becomes_true(5s, () => lasts_tab.texts(css(".invite code")) == [new_code])
      expect last.send(Server.rooms.show(id)) == rooms.ShownRoom { ..shown, invitation: new_code }
      expect last.send(Server.boards.latest(id)) == board
      new_lines = last.send(Server.talk.recent(id))
      expect new_lines[..new_lines.size - 1] == lines
    }
  })
}

test "a new invitation leaves a player's turn, and the move that they're trying" with test_tabs {
  play(() => {
    (id, people) = dealt_in(["Ann", "Bo"])
    for spends_run in [true, true, false] { play_turn(people, id, spends_run: spends_run) }
    (ann, bo) = (people[0].open_tab("/rooms/{id}"), people[1].open_tab("/rooms/{id}"))
    bo.click(if board_of(people[1], id).stack[0] == 2 { "Move C down" } else { "Move C up" })
    tried = stack_on(bo)

    replace_by_button(ann)
    expect becomes_true(5s, () => bo.texts(css(".line p")).last() == "Ann replaced the invitation.")
    bo.click("Copy link")
    expect bo.copied() is some(link) and link.ends_with("/join/{code_of(people[0], id)}")
    expect stack_on(bo) == tried
    bo.click("Move only")
    expect becomes_true(5s, () => stack_on(ann) == tried)
    expect bo.is_visible("Ann's turn") and bo.is_visible("3 runs left")
  })
}

test "only the host replaces the invitation, and only once they've said yes" with test_tabs {
  play(() => {
    ((id, people), mal) = (gathered(["Ann", "Bo"]), joined("Mal"))
    (code, replacing) = (code_of(people[0], id), Server.seating.replace_invitation(id))
    (ann, bo) = (people[0].open_tab("/rooms/{id}"), people[1].open_tab("/rooms/{id}"))
    ann.click("New invitation")
    ann.click("Cancel")
    expect not bo.is_visible("New invitation")
    expect people[1].send(replacing) fails e
      and e.message == "Only the host can replace the invitation."

    refusal = mal.post_call(replacing)
    expect refusal.status() == 404
    expect refusal.body == mal.post_call(Server.seating.replace_invitation("no-such-room")).body

    people[0].send(Server.leaving.leave(id, :their_seat))
    expect mal.send(Server.seating.enter(code)) == id
    expect becomes_true(5s, () => bo.is_visible("New invitation"))
    replace_by_button(bo)
    expect people[0].send(Server.seating.enter(code)) fails e and e.message == no_such_invitation
  })
}

test "someone who races a new invitation is either in before it, or kept out" {
  play(() => {
    ((id, people), mal) = (gathered(["Ann"]), joined("Mal"))
    code = code_of(people[0], id)
    replies = simulate(only: [], () => tasks.map_index(2, i => match i {
      0 => people[0].post_call(Server.seating.replace_invitation(id))
      else => mal.post_call(Server.seating.enter(code))
    }))

    expect code_of(people[0], id) != code
    log = people[0].send(Server.talk.recent(id)).map(it => it.words)
    count = people[0].send(Server.rooms.show(id)).people.size
    if replies[1].status() == 200 {
      expect log == ["came in.", "replaced the invitation."] and count == 2
    } else {
      expect replies[1].contains(no_such_invitation)
      expect log == ["replaced the invitation."] and count == 1
    }
  })
}
