// These scenes read the guessing score back from the page, over an evening in one room.
import test_tabs { BrowserTab, css }
import server/scenarios { TestClient, becomes_true, kill, start }
import ./account { joined }
import ./history
import ./leaving
import ./main { play }
import ./scenes { code_of, dealt_in, guess_by_pattern, latecomer, play_turn, puzzle_of, win }
import ./seating
import ./spilling
import ./turns

with scenarios, test_tabs

// Ann, Bo and Cy win while Di watches. Returns the room's id, and the four of them.
fn win_round_one() -> (Text, List<TestClient>) {
  (id, players) = dealt_in(["Ann", "Bo", "Cy"])
  di = latecomer("Di", players[0], id)
  guess_by_pattern(players[0], players, id, "rwwr")
  guess_by_pattern(players[2], players, id, "c")
  guess_by_pattern(di, players, id, "rr.rrr")
  win(players, id)
  (id, players + [di])
}

fn lose_round_two(people: [TestClient], id: Str) {
  people[0].send(Server.spilling.spill(id, :tides, 4))
  guess_by_pattern(people[0], people, id, "r.r.r")
  guess_by_pattern(people[1], people, id, "w")
  for _ in 0..5 { play_turn(people, id, spends_run: true) }
}

fn call_off_round_three(people: [TestClient], id: Str) {
  people[0].send(Server.spilling.spill(id, :comet, 4))
  guess_by_pattern(people[1], people, id, "rrrrrr")
  guess_by_pattern(people[3], people, id, "wrwwrw")
  people[0].send(Server.turns.call_off(id, 3))
}

fn after_three_rounds() -> (Text, List<TestClient>) {
  (id, people) = win_round_one()
  lose_round_two(people, id)
  call_off_round_three(people, id)
  (id, people)
}

// The score at the top of Past rounds, and then each row's.
fn scores_on(tab: BrowserTab) -> List<Text> {
  tab.texts(css(".stats > :nth-child(3) dd, tbody tr:has(.row-link) > :last-child"))
}

fn so_far_on(tab: BrowserTab) -> List<Text> { tab.texts(css(".worksheet .score-so-far")) }

fn so_far(wording: Str) -> List<Text> {
  ["So far in this room you've guessed {wording} cards right"]
}

fn rounds_on(tab: BrowserTab) -> List<Text> { tab.texts(css(".row-link")) }

test "past rounds has each person's own score, and follows it from round to round" {
  set_time_limit(2m)
  play(() => {
    (id, people) = win_round_one()
    tabs = people.map(person => person.open_tab("/rooms/{id}/rounds"))
    expect tabs[0].texts(css(".stats dt")) == ["Won", "Lost", "Your guesses", "Quickest win"]
    expect tabs.map(tab => scores_on(tab))
      == [["2 of 4", "2 of 4"], ["None yet", "—"], ["None yet", "—"], ["5 of 6", "5 of 6"]]

    tabs[0].hide()
    lose_round_two(people, id)
    tabs[0].show()
    expect becomes_true(5s, () => {
      tabs.map(tab => scores_on(tab)) == [
        ["5 of 10", "3 of 6", "2 of 4"],
        ["0 of 6", "0 of 6", "—"],
        ["None yet", "—", "—"],
        ["5 of 6", "—", "5 of 6"],
      ]
    })

    call_off_round_three(people, id)
    expect becomes_true(5s, () => tabs.all(tab => rounds_on(tab).size == 3))
    expect tabs.map(tab => scores_on(tab)[0]) == ["5 of 10", "6 of 12", "None yet", "7 of 12"]

    // The page gets this one from the round's cards, and not from the record.
    tabs[3].visit("/rooms/{id}/rounds/3")
    expect tabs[3].is_visible("You guessed 2 of 6 cards right")
  })
}

test "the table sorts by the number right, and a dash is lower than 0 in both directions" {
  set_time_limit(2m)
  play(() => {
    (id, people) = after_three_rounds()
    for seat, numbers in [[3, 1, 2], [1, 2, 3]] {
      lowest_first = numbers.map(number => "Round {number}")
      tab = people[seat].open_tab("/rooms/{id}/rounds")
      tab.click(css("th button", text: "Your guesses"))
      expect rounds_on(tab) == lowest_first
      tab.click(css("th button", text: "Your guesses"))
      expect rounds_on(tab) == lowest_first.reversed()
    }
  })
}

test "a long evening's score covers every page of the table, and fits a narrow phone" {
  set_time_limit(2m)
  play(() => {
    (id, players) = dealt_in(["Ann", "Bo"])
    players[0].send(Server.turns.call_off(id, 1))
    for number in 2..=52 {
      players[0].send(Server.spilling.spill(id, :payroll, 2))
      guess_by_pattern(players[0], players, id, "rr")
      players[0].send(Server.turns.call_off(id, number))
    }

    ann = players[0].open_tab("/rooms/{id}/rounds")
    ann.resize(320, 640)
    expect scores_on(ann)[..2] == ["102 of 102", "2 of 2"] and rounds_on(ann).size < 51
    expect not ann.overflows_horizontally(css("html, .stats, .stats *, .record, .record tbody *"))

    players[0].send(Server.spilling.spill(id, :payroll, 2))
    ann.click("Back to the room")
    expect becomes_true(5s, () => so_far_on(ann) == so_far("102 of 102"))
    expect not ann.overflows_horizontally(css("html, .worksheet, .score-so-far"))
  })
}

// ## On the worksheet

test "the score outlasts leaving and a restart, and a round with only a note adds nothing" {
  set_time_limit(2m)
  play(() => {
    (id, people) = after_three_rounds()
    people[3].send(Server.leaving.leave(id, :their_seat))
    _ = people[3].send(Server.seating.enter(code_of(people[0], id)))
    kill()
    start([])
    people[0].send(Server.spilling.spill(id, :payroll, 4))
    tabs = people.map(person => person.open_tab("/rooms/{id}"))
    expect tabs.map(tab => so_far_on(tab))
      == [so_far("5 of 10"), so_far("6 of 12"), [], so_far("7 of 12")]
    expect tabs[2].is_visible("Your worksheet") and tabs[3].value("Your guess for A") == ""

    truth = copy puzzle_of(people, id).wordings[2]
    tabs[0].type("Your private note on C", truth)
    people[0].send(Server.turns.call_off(id, 4))
    expect becomes_true(5s, () => tabs[0].is_visible("Bo · your note “{truth}”"))
    expect not tabs[0].has_text(css("main"), "ou guessed")
    for tab in tabs { tab.click("Past rounds") }
    expect tabs.map(tab => scores_on(tab)[..2].join(", "))
      == ["5 of 10, —", "6 of 12, —", "None yet, —", "7 of 12, —"]
  })
}

type Absence = watching | hidden | offline | score_lost

test "an open worksheet leaves out the round in play, and has it in the next with no reload" {
  set_time_limit(2m)
  play(() => {
    (id, people) = win_round_one()
    ann = people[0].open_tab("/rooms/{id}")
    people[0].send(Server.spilling.spill(id, :tides, 4))
    guess_by_pattern(people[0], people, id, "r.r.r")
    expect becomes_true(5s, () => so_far_on(ann) == so_far("2 of 4"))
    expect so_far_on(people[0].open_tab("/rooms/{id}", browser: "phone")) == so_far("2 of 4")

    absence = each(Absence.all)
    match absence {
      :watching => {}
      :hidden => ann.hide()
      :offline => ann.set_network(:offline)
      :score_lost => ann.set_network(:lost_request(1000), only: "/_calls/history/my_score")
    }

    people[0].send(Server.turns.call_off(id, 2))
    people[0].send(Server.spilling.spill(id, :tides, 4))
    scenarios.wait(2m)
    if absence is :hidden { ann.show() } else { ann.set_network(:ok) }
    expect becomes_true(45s, () => so_far_on(ann) == so_far("5 of 10"))
  })
}

test "each room has a score of its own, and a stranger can ask for neither" {
  set_time_limit(2m)
  play(() => {
    ((first, people), mal) = (after_three_rounds(), joined("Mal"))
    pair = people[..2]
    second = pair[0].send(Server.seating.open("Annex"))
    _ = pair[1].send(Server.seating.enter(code_of(pair[0], second)))
    tabs = pair.map(person => person.open_tab("/rooms/{second}/rounds"))
    expect tabs.all(tab => scores_on(tab)[0] == "None yet")

    pair[0].send(Server.spilling.spill(second, :payroll, 2))
    guess_by_pattern(pair[0], pair, second, "rr")
    pair[0].send(Server.turns.call_off(second, 1))
    expect becomes_true(5s, () => scores_on(tabs[0]) == ["2 of 2", "2 of 2"])
    for (id, players, wording) in [(second, 2, "2 of 2"), (first, 4, "5 of 10")] {
      pair[0].send(Server.spilling.spill(id, :payroll, players))
      tabs[0].visit("/rooms/{id}")
      expect so_far_on(tabs[0]) == so_far(wording)
      tabs[0].click("Past rounds")
      expect scores_on(tabs[0])[0] == wording
    }

    refusal = "You aren't in that room. Ask someone there for an invitation."
    for id in [first, second, "no-such-room"] {
      expect mal.send(Server.history.my_score(id)) fails e
        and e.kind is :not_found
        and e.message == refusal
      expect mal.send(Server.history.rounds(id)) fails e
        and e.kind is :not_found
        and e.message == refusal
    }
  })
}
