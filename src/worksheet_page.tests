// These scenes use the worksheet on the page. Most begin with the round in rigging.tests.
import test_tabs { BrowserTab, css }
import server/scenarios { becomes_true }
import ../share/machine { Instruction }
import ./rigging { Draws, QueuedDraws, after_two_runs, play_rigged }
import ./worksheets { guesses_of }

with scenarios, test_tabs, Draws = QueuedDraws {}

// Each is a card's letter and a guess, as in "C Add 5".
fn pick(tab: BrowserTab, guesses: [Str]) {
  for guess in guesses { tab.type("Your guess for {guess[..1]}", guess[2..]) }
}

fn repeats_on(tab: BrowserTab) -> List<Text> { tab.texts(css(".guesses .repeat")) }

test "each of the others' cards has a list of all that the tray can hold" {
  play_rigged(() => {
    (id, people) = after_two_runs()
    bo = people[1].open_tab("/rooms/{id}")
    expect bo.texts(css(".guesses .letter")) == ["A", "B", "E", "F"]
    for choice in ["Add 1", "Add 9", "Subtract 5", "Double", "Triple", "Halve, rounding down"] {
      pick(bo, ["E {choice}"])
      expect guesses_of(people[1], id)[4]?.wording() == choice
    }

    expect bo.count(css(".guesses li:first-child option")) == 1 + 17
    bo.reload()
    expect bo.value("Your guess for E") == "Halve, rounding down"
    pick(bo, ["E No guess"])
    expect guesses_of(people[1], id).all(it => it is none)
  })
}

test "a guess that's like an own card or another guess is marked as a repeat, and is kept" {
  play_rigged(() => {
    (id, people) = after_two_runs()
    ann = people[0].open_tab("/rooms/{id}")

    // F really is Add 7, which Ann can't know.
    pick(ann, ["C Add 7"])
    expect repeats_on(ann).is_empty()
    pick(ann, ["C Double"])
    expect repeats_on(ann) == ["Repeat of B"]
    pick(ann, ["D Add 1", "E Double", "F Add 1"])
    expect repeats_on(ann)
      == ["Repeat of B and E", "Repeat of F", "Repeat of B and C", "Repeat of D"]
    expect guesses_of(people[0], id).count(it => it is not none) == 4
  })
}

test "a guess shows at once, and is saved as it was picked whatever the network does" {
  play_rigged(() => {
    (id, people) = after_two_runs()
    ann = people[0].open_tab("/rooms/{id}")
    ann.set_network(each(:late_request(3s), :late_reply(3s), :lost_reply(1)))
    pick(ann, ["C Add 5", "D Triple", "C Double", "D No guess"])
    expect repeats_on(ann) == ["Repeat of B"] and ann.value("Your guess for D") == ""
    scenarios.wait(40s)
    expect guesses_of(people[0], id) == [none, none, some(Instruction.double), none, none, none]
    expect repeats_on(ann) == ["Repeat of B"] and ann.value("Your guess for D") == ""
  })
}
