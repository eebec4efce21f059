// These scenes read a round back from the page, and compare it with what a test works out by hand.
import test_tabs { BrowserTab, css }
import server/scenarios { becomes_true }
import ./main { play }
import ./seating { gathered }
import ./spilling { board_of }
import ./turns { play_turn, puzzle_of }

with scenarios, test_tabs

pub fn letters_of(stack: [Card]) -> List<Text> {
  stack.map(card => Text("ABCDEFGHIJ"[card..card + 1]))
}

pub fn stack_on(tab: BrowserTab) -> List<Text> { tab.texts(css(".stack-panel .pile .letter")) }

test "a host who is alone is told to invite someone" {
  play(() => {
    (id, people) = gathered(["Ann"])
    ann = people[0].open_tab("/rooms/{id}")
    expect ann.is_disabled("Spill the tray")
    expect ann.is_visible("You need at least one friend. Send them the invitation.")
  })
}

test "the host spills a tray, and a friend sees the stack with only their own cards face up" {
  play(() => {
    (id, people) = gathered(["Ann", "Bo"])
    (ann, bo) = (people[0].open_tab("/rooms/{id}"), people[1].open_tab("/rooms/{id}"))
    expect bo.is_visible("Waiting for Ann to spill the tray")
      and not bo.is_visible("Spill the tray")
    ann.click("Tide tables")
    ann.click("Spill the tray")
    expect becomes_true(5s, () => bo.is_visible("Round 1 · Tide tables"))

    (puzzle, stack) = (puzzle_of(people, id), board_of(people[0], id).stack)
    expect bo.texts(css(".stack-end"))
      == ["Start with {puzzle.start}", "The answer should be {puzzle.answer}"]
    expect stack_on(bo) == letters_of(stack)
    expect bo.texts(css(".pile .words strong"))
      == stack.filter(card => card >= 2).map(card => puzzle.wordings[card])
    expect bo.texts(css(".pile .words small"))
      == stack.map(card => if card < 2 { Text("Ann") } else { Text("Yours") })
    expect bo.count(css(".pile .holes")) == 2

    expect ann.is_visible("Your turn") and bo.is_visible("Ann's turn")
    expect bo.is_visible("5 runs left")
    play_turn(people, id, spends_run: true)
    expect becomes_true(5s, () => bo.is_visible("Your turn"))
    expect bo.is_visible("4 runs left") and bo.count(css(".lamps .lit")) == 4
    expect bo.texts(css(".turn-order [aria-current]")) == ["Bo"]
  })
}
