// These scenes read the guessing score back from the page, over an evening in one room.
import test_tabs { BrowserTab, css }
import server/scenarios { TestClient, becomes_true }
import ./main { play }
import ./score { guess_by_marks }
import ./spilling { dealt_in }
import ./turns { play_turn, win }
import ./worksheets { latecomer }

with scenarios, test_tabs

// Ann, Bo and Cy win while Di watches. Returns the room's id, and the four of them.
fn win_round_one() -> (Text, List<TestClient>) {
  (id, players) = dealt_in(["Ann", "Bo", "Cy"])
  di = latecomer("Di", players[0], id)
  guess_by_marks(players[0], players, id, "rwwr")
  guess_by_marks(players[2], players, id, "c")
  guess_by_marks(di, players, id, "rr.rrr")
  win(players, id)
  (id, players + [di])
}

fn lose_round_two(people: [TestClient], id: Str) {
  people[0].send(Server.spilling.spill(id, :tides, 4))
  guess_by_marks(people[0], people, id, "r.r.r")
  guess_by_marks(people[1], people, id, "w")
  for _ in 0..5 { play_turn(people, id, spends_run: true) }
}

fn call_off_round_three(people: [TestClient], id: Str) {
  people[0].send(Server.spilling.spill(id, :comet, 4))
  guess_by_marks(people[1], people, id, "rrrrrr")
  guess_by_marks(people[3], people, id, "wrwwrw")
  people[0].send(Server.turns.call_off(id, 3))
}

fn after_three_rounds() -> (Text, List<TestClient>) {
  (id, people) = win_round_one()
  lose_round_two(people, id)
  call_off_round_three(people, id)
  (id, people)
}

// The score at the top of Past rounds, and then each row's.
fn scores_on(tab: BrowserTab) -> List<Text> {
  tab.texts(css(".stats > :nth-child(3) dd, tbody tr:has(.row-link) > :last-child"))
}

fn rounds_on(tab: BrowserTab) -> List<Text> { tab.texts(css(".row-link")) }

test "past rounds has each person's own score, and follows it from round to round" {
  set_time_limit(2m)
  play(() => {
    (id, people) = win_round_one()
    tabs = people.map(person => person.open_tab("/rooms/{id}/rounds"))
    expect tabs[0].texts(css(".stats dt")) == ["Won", "Lost", "Your guesses", "Quickest win"]
    expect tabs.map(tab => scores_on(tab))
      == [["2 of 4", "2 of 4"], ["None yet", "—"], ["None yet", "—"], ["5 of 6", "5 of 6"]]

    tabs[0].hide()
    lose_round_two(people, id)
    tabs[0].show()
    expect becomes_true(5s, () => {
      tabs.map(tab => scores_on(tab)) == [
        ["5 of 10", "3 of 6", "2 of 4"],
        ["0 of 6", "0 of 6", "—"],
        ["None yet", "—", "—"],
        ["5 of 6", "—", "5 of 6"],
      ]
    })

    call_off_round_three(people, id)
    expect becomes_true(5s, () => tabs.all(tab => rounds_on(tab).size == 3))
    expect tabs.map(tab => scores_on(tab)[0]) == ["5 of 10", "6 of 12", "None yet", "7 of 12"]

    // The page counts this one itself, from the round's cards.
    tabs[3].visit("/rooms/{id}/rounds/3")
    expect tabs[3].is_visible("You guessed 2 of 6 cards right")
  })
}

test "the table sorts by the number right, and a dash is lower than 0 in both directions" {
  set_time_limit(2m)
  play(() => {
    (id, people) = after_three_rounds()
    for seat, numbers in [[3, 1, 2], [1, 2, 3]] {
      lowest_first = numbers.map(number => "Round {number}")
      tab = people[seat].open_tab("/rooms/{id}/rounds")
      tab.click(css("th button", text: "Your guesses"))
      expect rounds_on(tab) == lowest_first
      tab.click(css("th button", text: "Your guesses"))
      expect rounds_on(tab) == lowest_first.reversed()
    }
  })
}

test "a long evening's score covers every page of the table, and fits a narrow phone" {
  set_time_limit(2m)
  play(() => {
    (id, players) = dealt_in(["Ann", "Bo"])
    players[0].send(Server.turns.call_off(id, 1))
    for number in 2..=52 {
      players[0].send(Server.spilling.spill(id, :payroll, 2))
      guess_by_marks(players[0], players, id, "rr")
      players[0].send(Server.turns.call_off(id, number))
    }

    ann = players[0].open_tab("/rooms/{id}/rounds")
    ann.resize(320, 640)
    expect scores_on(ann)[..2] == ["102 of 102", "2 of 2"] and rounds_on(ann).size < 51
    expect not ann.overflows_horizontally(css("html, .stats, .stats *, .record, .record tbody *"))
  })
}
