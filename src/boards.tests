// These scenes read a round back from the page, and compare it with what a test works out by hand.
import test_tabs { BrowserTab, css }
import server/scenarios { TestClient, becomes_true }
import ./main { play }
import ./puzzles { Puzzle }
import ./round { Move }
import ./scenes { arrange, board_of, code_of, dealt_in, gathered, latecomer, play_turn, puzzle_of }
import ./screens { letters_of, on_printout, stack_on }
import ./spilling
import ./turns

with scenarios, test_tabs

test "a host who is alone is told to invite someone" {
  play(() => {
    (id, people) = gathered(["Ann"])
    ann = people[0].open_tab("/rooms/{id}")
    expect ann.is_disabled("Spill the tray")
    expect ann.is_visible("You need at least one friend. Send them the invitation.")
  })
}

test "the host spills a tray, and a friend sees the stack with only their own cards face up" {
  play(() => {
    (id, people) = gathered(["Ann", "Bo"])
    (ann, bo) = (people[0].open_tab("/rooms/{id}"), people[1].open_tab("/rooms/{id}"))
    expect bo.is_visible("Waiting for Ann to spill the tray")
      and not bo.is_visible("Spill the tray")
    ann.click("Tide tables")
    ann.click("Spill the tray")
    expect becomes_true(5s, () => bo.is_visible("Round 1 · Tide tables"))

    (puzzle, stack) = (puzzle_of(people, id), board_of(people[0], id).stack)
    expect bo.texts(css(".stack-end"))
      == ["Start with {puzzle.start}", "The answer should be {puzzle.answer}"]
    expect stack_on(bo) == letters_of(stack)
    expect bo.texts(css(".pile .words strong"))
      == stack.filter(card => card >= 2).map(card => puzzle.wordings[card])
    expect bo.texts(css(".pile .words small"))
      == stack.map(card => if card < 2 { Text("Ann") } else { Text("Yours") })
    expect bo.count(css(".pile .holes")) == 2

    expect ann.is_visible("Your turn") and bo.is_visible("Ann's turn")
    expect ann.title() == "Your turn · Night shift" and bo.title() == "Night shift"
    expect bo.is_visible("5 runs left")
    play_turn(people, id, spends_run: true)
    expect becomes_true(5s, () => bo.is_visible("Your turn"))
    expect bo.is_visible("4 runs left") and bo.count(css(".lamps .lit")) == 4
    expect bo.texts(css(".turn-order [aria-current]")) == ["Bo"]
  })
}

test "a tab that's in the background says whose turn it is, well before that can be skipped" {
  play(() => {
    (id, people) = gathered(["Ann", "Bo"])
    tabs = people.map(person => person.open_tab("/rooms/{id}"))
    for tab in tabs { tab.hide() }
    scenarios.wait(each(5s, 10m))
    (called, quiet) = ("Your turn · Night shift", "Night shift")

    people[0].send(Server.spilling.spill(id, :payroll, 2))
    expect becomes_true(30s, () => tabs.map(tab => tab.title()) == [called, quiet])
    play_turn(people, id)
    expect becomes_true(30s, () => tabs.map(tab => tab.title()) == [quiet, called])
    people[0].send(Server.turns.call_off(id, 1))
    expect becomes_true(30s, () => tabs.map(tab => tab.title()) == [quiet, quiet])
  })
}

test "a latecomer is told that they're watching, and sees only backs" {
  play(() => {
    (id, people) = dealt_in(["Ann", "Bo"])
    cy = latecomer("Cy", people[0], id)
    (tab, notice) =
      (cy.open_tab("/rooms/{id}"), "You're watching, and will be dealt into the next round.")
    expect tab.is_visible(notice) and not people[1].open_tab("/rooms/{id}").is_visible(notice)
    expect tab.count(css(".face-up")) == 0 and not tab.is_visible("Flag your cards")
  })
}

// ## Taking a turn

// Has Ann put card A on top, and Bo pass. Returns the stack, with Ann to play again.
fn with_a_on_top(people: [TestClient], id: Str) -> List<Card> {
  play_turn(people, id, Move { card: 0, place: 0 })
  play_turn(people, id)
  board_of(people[0], id).stack
}

test "a player tries a move in private, puts it back, and then makes one" {
  play(() => {
    (id, people) = dealt_in(["Ann", "Bo"])
    [_, second, third, fourth] = letters_of(with_a_on_top(people, id)) else panic("not four")
    (ann, bo) = (people[0].open_tab("/rooms/{id}"), people[1].open_tab("/rooms/{id}"))
    expect ann.count(css(".arrows")) == 2 and ann.is_disabled("Move A up")
    expect bo.count(css(".arrows")) == 0 and not bo.is_visible("Pass")

    ann.click("Move A down")
    expect stack_on(ann) == [second, "A", third, fourth] and ann.count(css(".arrows")) == 1
    ann.click("Put it back")
    expect stack_on(ann) == ["A", second, third, fourth] and ann.is_visible("Pass")

    for _ in 0..2 { ann.click("Move A down") }
    expect ann.is_visible("You're moving A from 1st to 3rd.")
    expect stack_on(bo) == ["A", second, third, fourth]
    ann.click("Move only")
    expect becomes_true(5s, () => stack_on(bo) == [second, third, "A", fourth])
    expect stack_on(ann) == stack_on(bo) and bo.is_visible("5 runs left")
  })
}

test "a move that was only tried is dropped when its turn or its round ends" {
  play(() => {
    (id, people) = dealt_in(["Ann", "Bo"])
    stack = with_a_on_top(people, id)
    ann = people[0].open_tab("/rooms/{id}")
    ann.click("Move A down")
    if each(true, false) {
      people[0].send(Server.turns.call_off(id, 1))
    } else {
      for _ in 0..2 { play_turn(people, id) }
    }

    expect becomes_true(5s, () => stack_on(ann) == letters_of(stack))
  })
}

test "a card can be moved by its handle, and others' cards have none" {
  play(() => {
    (id, people) = dealt_in(["Ann", "Bo"])
    _ = with_a_on_top(people, id)
    ann = people[0].open_tab("/rooms/{id}")
    expect ann.is_visible("Move card B") and not ann.is_visible("Move card C")
    ann.focus("Move card A")
    for key in ["space", "down", "down", "down", "space"] { ann.press(key) }
    ann.click("Move and run")
    expect board_of(people[1], id).runs[0].steps[3].card == 0
  })
}

test "a card can be dragged, even in a full room on a phone" {
  play(() => {
    (id, people) = dealt_in(["Ann", "Bo", "Cy", "Di", "Maximilian-Alexander-III"], :comet)
    play_turn(people, id, Move { card: 0, place: 0 })
    for _ in 0..4 { play_turn(people, id) }
    ann = people[0].open_tab("/rooms/{id}")
    ann.resize(360, 900)
    expect not ann.overflows_horizontally(css("html"))

    ann.drag("Move card A", css(".pile > li:nth-child(4)"))
    place = stack_on(ann).find("A") else panic("A is in the stack")
    expect place > 0
    ann.click("Move only")
    expect board_of(people[1], id).stack[place] == 0
  })
}

test "a run is spent once, whatever the network does" {
  play(() => {
    (id, people) = dealt_in(["Ann", "Bo"])
    ann = people[0].open_tab("/rooms/{id}")
    ann.set_network(each(:lost_request(1), :lost_reply(1), :repeat(5s)))
    ann.click("Run as it is")
    scenarios.wait(45s)
    expect ann.is_visible("4 runs left") and ann.is_visible("Bo's turn")
  })
}

test "a run that arrives after its turn was played on another device is refused" {
  play(() => {
    (id, people) = dealt_in(["Ann", "Bo"])
    ann = people[0].open_tab("/rooms/{id}")
    ann.set_network(:late_request(5s))
    ann.click("Run as it is")
    for _ in 0..2 { play_turn(people, id) }
    expect becomes_true(20s, () => ann.has_text(css("body"), "That turn has already ended."))
    scenarios.wait(10s)
    expect board_of(people[0], id).runs.is_empty()
  })
}

test "running an order again takes a second press" {
  play(() => {
    (id, people) = dealt_in(["Ann", "Bo"])
    play_turn(people, id, spends_run: true)
    bo = people[1].open_tab("/rooms/{id}")
    bo.click("Run as it is")
    result = board_of(people[0], id).runs[0].result
    expect bo.is_visible("Run 1 had this very order, and gave {result}.")
    bo.click("Not yet")
    expect bo.is_visible("4 runs left")
    bo.click("Run as it is")
    bo.click("Run it")
    expect bo.is_visible("3 runs left")
  })
}

test "the last run takes a second press" {
  play(() => {
    (id, people) = dealt_in(["Ann", "Bo"])
    for _ in 0..4 { play_turn(people, id, spends_run: true) }
    ann = people[0].open_tab("/rooms/{id}")
    expect ann.is_visible("1 run left")
    ann.click(if stack_on(ann)[0] == "A" { "Move A down" } else { "Move A up" })
    ann.click("Move and run")
    expect ann.is_visible("It's the last one. If it misses, the round is lost.")
  })
}

test "each warning about a run is given whenever it's true, whether or not the other is" {
  set_time_limit(2m)
  play(() => {
    (id, people) = dealt_in(["Ann", "Bo"])
    (spent, is_repeat) = (each(2, 4), each(true, false))
    for _ in 0..spent { play_turn(people, id, spends_run: true) }
    ann = people[0].open_tab("/rooms/{id}")
    if not is_repeat {
      ann.click(if stack_on(ann)[0] == "A" { "Move A down" } else { "Move A up" })
    }

    ann.click(if is_repeat { "Run as it is" } else { "Move and run" })
    expect ann.has_text(css("body"), "had this very order") == is_repeat
    expect ann.has_text(css("body"), "the round is lost") == (spent == 4)
  })
}

// ## Printouts

// The lines that a printout should have for someone who can read the cards of these seats.
fn expected_lines(puzzle: Puzzle, stack: [Card], seats: [Int]) -> List<Text> {
  numbers = puzzle.numbers(stack)
  List.filled_by(stack.size, place => {
    if seats.has(stack[place] / 2) { "{numbers[place]}→{numbers[place + 1]}" } else { Text("···") }
  })
}

test "each printout keeps its own order, and has only the reader's numbers" {
  play(() => {
    (id, people) = dealt_in(["Ann", "Bo", "Cy"], :comet)
    (puzzle, first) = (puzzle_of(people, id), board_of(people[0], id).stack)
    play_turn(people, id, spends_run: true)
    play_turn(people, id, Move { card: 2, place: if first[0] == 2 { 5 } else { 0 } })
    expect board_of(people[0], id).stack != first

    for seat, person in people {
      tab = person.open_tab("/rooms/{id}")
      expect on_printout(tab, "Run 1", "header small") == ["Ann"]
      expect on_printout(tab, "Run 1", ".start") == ["Start {puzzle.start}"]
      expect on_printout(tab, "Run 1", ".letter") == letters_of(first)
      expect on_printout(tab, "Run 1", ".numbers") == expected_lines(puzzle, first, [seat])
      own_cards = board_of(person, id).cards
      expect on_printout(tab, "Run 1", ".symbol")
        == first.filter_map(card => own_cards[card].face?.symbol())
      result = puzzle.numbers(first)[6]
      side = if result > puzzle.answer { "high" } else { "low" }
      expect on_printout(tab, "Run 1", "footer > *")
        == ["{result}", "{(result - puzzle.answer).abs()} too {side}"]
      expect tab.texts(css(".unspent")) == ["Run 2", "Run 3", "Run 4", "Run 5"]
    }
  })
}

test "a win turns every card over, and says whether the order was the original" {
  play(() => {
    (id, people) = dealt_in(["Ann", "Bo"])
    (puzzle, bo) = (puzzle_of(people, id), people[1].open_tab("/rooms/{id}"))
    play_turn(people, id, spends_run: true)
    order = puzzle.solutions()[each(0..puzzle.solutions().size)]
    arrange(people, id, order)
    play_turn(people, id, spends_run: true)

    expect becomes_true(5s, () => bo.is_visible("The deck gives {puzzle.answer} again!"))
    expect bo.texts(css(".pile .words strong")) == order.map(card => puzzle.wordings[card])
    expect on_printout(bo, "Run 2", ".numbers") == expected_lines(puzzle, order, [0, 1])
    expect bo.texts(css(".exact h3")) == ["Original", "Run 2"]
    was_original = on_printout(bo, "Original", ".letter") == letters_of(order)
    expect bo.is_visible("You found the original order, in 2 runs.") == was_original
    expect bo.has_text(css(".ending"), "an order of your own, in 2 runs") == not was_original
  })
}

test "a loss shows an order that would have worked, and the host can spill again" {
  play(() => {
    (id, people) = dealt_in(["Ann", "Bo"], :tides)
    puzzle = puzzle_of(people, id)
    for _ in 0..5 { play_turn(people, id, spends_run: true) }
    ann = people[0].open_tab("/rooms/{id}")
    expect ann.is_visible("Out of runs") and ann.count(css(".arrows")) == 0

    shown = on_printout(ann, "Original", ".letter")
    original = puzzle.solutions().first_where(order => letters_of(order) == shown)
      else panic("that order doesn't work")
    expect on_printout(ann, "Original", ".numbers") == expected_lines(puzzle, original, [0, 1])

    ann.click("Spill the tray")
    expect ann.is_visible("Round 2 · Tide tables") and ann.count(css(".printout")) == 0
  })
}

// ## Practice

test "a visitor can solve the practice tray without an account" {
  play(() => {
    tab = test_tabs.open_tab("/")
    captions = css(".practice .words small")
    expect tab.texts(captions) == ["4 → 11", "11 → 22", "22 → 19", "19 → 57"]
    expect tab.is_visible("This order gives 57, which is 37 too high.")
    for card in ["C", "C", "D", "D"] { tab.click("Move {card} up") }
    expect tab.texts(captions) == ["4 → 1", "1 → 3", "3 → 10", "10 → 20"]
    expect tab.is_visible("This order gives 20, which is exactly right.")
  })
}
