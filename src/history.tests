import test_tabs { css }
import server/scenarios
import ./account { joined }
import ./boards
import ./main { play }
import ./scenes { board_of, dealt_in, play_turn, win }
import ./screens { letters_of, stack_on }
import ./spilling
import ./turns

with scenarios, test_tabs

test "the record counts wins and losses, and leaves out a round that's in play" {
  play(() => {
    (id, people) = dealt_in(["Ann", "Bo"])
    for _ in 0..2 { play_turn(people, id, spends_run: true) }
    win(people, id)
    first = board_of(people[0], id)

    people[0].send(Server.spilling.spill(id, :comet, 2))
    play_turn(people, id)
    for _ in 0..5 { play_turn(people, id, spends_run: true) }

    people[0].send(Server.spilling.spill(id, :tides, 2))
    people[0].send(Server.turns.call_off(id, 3))

    people[0].send(Server.spilling.spill(id, :tides, 2))
    for _ in 0..3 { play_turn(people, id, spends_run: true) }
    win(people, id)
    people[0].send(Server.spilling.spill(id, :payroll, 2))

    bo = people[1].open_tab("/rooms/{id}")
    bo.click("Past rounds")
    expect bo.texts(css(".stats dd")) == ["2", "1", "None yet", "3 runs"]
    expect bo.texts(css(".row-link")) == ["Round 4", "Round 3", "Round 2", "Round 1"]
    expect bo.texts(css("tbody .badge")) == ["Won", "Called off", "Lost", "Won"]
    expect bo.texts(css("tbody tr:nth-child(3) > *"))
      == ["Round 2", "Comet's orbit", "Lost", "2", "5", "6", "—"]

    bo.click("Round 1")
    expect bo.is_visible("The deck gives {first.answer} again!")
    expect stack_on(bo) == letters_of(first.stack) and bo.count(css(".printout")) == 4
  })
}

test "a round that's in play, or isn't there, can't be opened as a past one" {
  play(() => {
    (id, people) = dealt_in(["Ann", "Bo"])
    bo = people[1].open_tab("/rooms/{id}/rounds")
    expect bo.is_visible("No round has ended yet.")
    expect bo.texts(css(".stats dd")) == ["0", "0", "None yet", "None yet"]
    bo.visit("/rooms/{id}/rounds/1")
    expect bo.is_visible("That round is still being played.")
    bo.visit("/rooms/{id}/rounds/2")
    expect bo.is_visible("There's no such round.")
  })
}

test "a stranger can't read a room's record" {
  play(() => {
    ((id, people), mal) = (dealt_in(["Ann", "Bo"]), joined("Mal"))
    people[0].send(Server.turns.call_off(id, 1))
    expect mal.send(Server.history.rounds(id)) fails e and e.kind is :not_found
    expect mal.send(Server.boards.past(id, 1)) fails e and e.kind is :not_found
  })
}
