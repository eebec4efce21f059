// These scenes use the worksheet on the page. Most begin with the round in rigging.tests.
import test_tabs { BrowserTab, css }
import server/scenarios { becomes_true }
import ../share/machine { Instruction }
import ./boards { on_printout }
import ./rigging { Draws, QueuedDraws, after_two_runs, play_rigged }
import ./worksheets { guesses_of, latecomer }

with scenarios, test_tabs, Draws = QueuedDraws {}

// Each is a card's letter and a guess, as in "C Add 5".
fn pick(tab: BrowserTab, guesses: [Str]) {
  for guess in guesses { tab.type("Your guess for {guess[..1]}", guess[2..]) }
}

fn repeats_on(tab: BrowserTab) -> List<Text> { tab.texts(css(".guesses .repeat")) }

test "each of the others' cards has a list of all that the tray can hold" {
  play_rigged(() => {
    (id, people) = after_two_runs()
    bo = people[1].open_tab("/rooms/{id}")
    expect bo.texts(css(".guesses .letter")) == ["A", "B", "E", "F"]
    for choice in ["Add 1", "Add 9", "Subtract 5", "Double", "Triple", "Halve, rounding down"] {
      pick(bo, ["E {choice}"])
      expect guesses_of(people[1], id)[4]?.wording() == choice
    }

    expect bo.count(css(".guesses li:first-child option")) == 1 + 17
    bo.reload()
    expect bo.value("Your guess for E") == "Halve, rounding down"
    pick(bo, ["E No guess"])
    expect guesses_of(people[1], id).all(it => it is none)
  })
}

test "a guess that's like an own card or another guess is marked as a repeat, and is kept" {
  play_rigged(() => {
    (id, people) = after_two_runs()
    ann = people[0].open_tab("/rooms/{id}")

    // F really is Add 7, which Ann can't know.
    pick(ann, ["C Add 7"])
    expect repeats_on(ann).is_empty()
    pick(ann, ["C Double"])
    expect repeats_on(ann) == ["Repeat of B"]
    pick(ann, ["D Add 1", "E Double", "F Add 1"])
    expect repeats_on(ann)
      == ["Repeat of B and E", "Repeat of F", "Repeat of B and C", "Repeat of D"]
    expect guesses_of(people[0], id).count(it => it is not none) == 4
  })
}

test "a guess shows at once, and is saved as it was picked whatever the network does" {
  play_rigged(() => {
    (id, people) = after_two_runs()
    ann = people[0].open_tab("/rooms/{id}")
    ann.set_network(each(:late_request(3s), :late_reply(3s), :lost_reply(1)))
    pick(ann, ["C Add 5", "D Triple", "C Double", "D No guess"])
    expect repeats_on(ann) == ["Repeat of B"] and ann.value("Your guess for D") == ""
    scenarios.wait(40s)
    expect guesses_of(people[0], id) == [none, none, some(Instruction.double), none, none, none]
    expect repeats_on(ann) == ["Repeat of B"] and ann.value("Your guess for D") == ""
  })
}

// ## Checking guesses against the runs

// These are beside the guesses, and each printout has to say the same.
fn verdicts_on(tab: BrowserTab) -> List<Text> {
  verdicts = tab.texts(css(".worksheet .verdicts b"))
  expect tab.texts(css(".printout .fit")) == verdicts
  verdicts
}

fn misses_on(tab: BrowserTab) -> List<Text> {
  misses = tab.texts(css(".printout .miss"))
  expect tab.texts(css(".worksheet .verdicts small")) == misses
  misses
}

const both_fit: List<Text> = ["Run 1 fits", "Run 2 fits"]
const both_need_more: List<Text> = ["Run 1 needs more guesses", "Run 2 needs more guesses"]

test "a printout works each stretch as far as its first unguessed card" {
  play_rigged(() => {
    (id, people) = after_two_runs()
    ann = people[0].open_tab("/rooms/{id}")
    pick(ann, ["C Add 5", "E Add 1"])
    expect on_printout(ann, "Run 1", ".numbers")
      == ["6→11", "11→14", "14→15", "···", "19→38", "···"]
    expect on_printout(ann, "Run 1", ".guessed") == ["6→11", "14→15"]
    expect on_printout(ann, "Run 1", ".symbol") == ["+5?", "+3", "+1?", "×2"]
    expect verdicts_on(ann) == both_need_more and misses_on(ann).is_empty()

    pick(ann, ["C Double"])
    expect repeats_on(ann) == ["Repeat of B"]
    expect verdicts_on(ann) == ["Run 1 doesn't fit", "Run 2 doesn't fit"]
    expect misses_on(ann) == ["12 by your guesses, but 11 entered A"; 2]
    expect on_printout(ann, "Run 1", ".numbers")[..3] == ["6→12", "11→14", "14→15"]

    // F comes after the unguessed D in run 2, and D after her own B in run 1.
    pick(ann, ["F Add 4"])
    expect on_printout(ann, "Run 2", ".guessed") == ["6→12", "14→15"]
    pick(ann, ["C No guess", "E No guess", "D Subtract 1"])
    expect on_printout(ann, "Run 1", ".guessed") == ["38→37"]
    expect misses_on(ann) == ["37 by your guesses, but the run gave 19"]
  })
}

test "one run can fit when another doesn't, and wrong guesses can fit them all" {
  play_rigged(() => {
    (id, people) = after_two_runs()
    ann = people[0].open_tab("/rooms/{id}")
    pick(ann, ["C Add 5", "D Halve, rounding down", "E Add 1", "F Add 4"])
    expect verdicts_on(ann) == ["Run 1 fits", "Run 2 doesn't fit"]
    expect on_printout(ann, "Run 2", ".guessed") == ["6→11", "14→15", "15→7", "7→11"]
    expect misses_on(ann) == ["11 by your guesses, but 13 entered B"]

    pick(ann, ["E Subtract 3", "F Add 8"])
    expect verdicts_on(ann) == both_fit and misses_on(ann).is_empty() and repeats_on(ann).is_empty()
  })
}

const right_guesses: [Str] = [
  "A Add 3",
  "B Double",
  "C Add 5",
  "D Halve, rounding down",
  "E Subtract 2",
  "F Add 7",
]

test "for a watcher, the whole run is one stretch" {
  play_rigged(() => {
    (id, people) = after_two_runs()
    pick(people[0].open_tab("/rooms/{id}"), ["C Add 5"])
    di = latecomer("Di", people[0], id).open_tab("/rooms/{id}")
    expect "ABCDEF".chars.list().all(letter => di.value("Your guess for {letter}") == "")
    pick(di, right_guesses)
    expect verdicts_on(di) == both_fit and di.count(css(".face-up")) == 0
    expect on_printout(di, "Run 1", ".guessed")
      == ["6→11", "11→14", "14→12", "12→19", "19→38", "38→19"]

    pick(di, ["E No guess"])
    expect verdicts_on(di) == both_need_more
    expect on_printout(di, "Run 1", ".guessed") == ["6→11", "11→14"]
  })
}
