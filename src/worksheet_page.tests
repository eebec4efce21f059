// These scenes use the worksheet on the page. Most begin with the round in rigging.tests.
import test_tabs { BrowserTab, css }
import server/scenarios { becomes_true, kill, start }
import ../share/machine { Instruction }
import ../share/cards { Card }
import ./account { joined }
import ./deal { Deal }
import ./rigging { Draws, QueuedDraws, after_two_runs, play_rigged, spill_rigged }
import ./round { Move }
import ./samples { double_and_halve, order_of }
import ./scenes {
  arrange, board_of, gathered, guess, guesses_of, latecomer, play_turn, set_scratch,
}
import ./screens { move_by_keys, on_printout, stack_on }
import ./turns

with scenarios, test_tabs, Draws = QueuedDraws {}

// Each is a card's letter and a guess, as in "C Add 5".
fn pick(tab: BrowserTab, guesses: [Str]) {
  for words in guesses { tab.type("Your guess for {words[..1]}", words[2..]) }
}

fn repeats_on(tab: BrowserTab) -> List<Text> { tab.texts(css(".guesses .repeat")) }

test "each of the others' cards has a list of all that the tray can hold" {
  play_rigged(() => {
    (id, people) = after_two_runs()
    bo = people[1].open_tab("/rooms/{id}")
    expect bo.texts(css(".guesses .letter")) == ["A", "B", "E", "F"]
    for choice in ["Add 1", "Add 9", "Subtract 5", "Double", "Triple", "Halve, rounding down"] {
      pick(bo, ["E {choice}"])
      expect guesses_of(people[1], id)[4]?.wording() == choice
    }

    expect bo.count(css(".guesses li:first-child option")) == 1 + 17
    bo.reload()
    expect bo.value("Your guess for E") == "Halve, rounding down"
    pick(bo, ["E No guess"])
    expect guesses_of(people[1], id).all(it => it is none)
  })
}

test "a guess that's like an own card or another guess is shown as a repeat, and is kept" {
  play_rigged(() => {
    (id, people) = after_two_runs()
    ann = people[0].open_tab("/rooms/{id}")

    // F really is Add 7, which Ann can't know.
    pick(ann, ["C Add 7"])
    expect repeats_on(ann).is_empty()
    pick(ann, ["C Double"])
    expect repeats_on(ann) == ["Repeat of B"]
    pick(ann, ["D Add 1", "E Double", "F Add 1"])
    expect repeats_on(ann)
      == ["Repeat of B and E", "Repeat of F", "Repeat of B and C", "Repeat of D"]
    expect guesses_of(people[0], id).count(it => it is not none) == 4
  })
}

test "a guess shows at once, and is saved as it was picked whatever the network does" {
  play_rigged(() => {
    (id, people) = after_two_runs()
    ann = people[0].open_tab("/rooms/{id}")
    ann.set_network(each(:late_request(3s), :late_reply(3s), :lost_reply(1)))
    pick(ann, ["C Add 5", "D Triple", "C Double", "D No guess"])
    expect repeats_on(ann) == ["Repeat of B"] and ann.value("Your guess for D") == ""
    scenarios.wait(40s)
    expect guesses_of(people[0], id) == [none, none, some(Instruction.double), none, none, none]
    expect repeats_on(ann) == ["Repeat of B"] and ann.value("Your guess for D") == ""
  })
}

// ## Checking guesses against the runs

// These are beside the guesses, and each printout has to say the same.
fn fits_on(tab: BrowserTab) -> List<Text> {
  fits = tab.texts(css(".worksheet .run-fits b"))
  expect tab.texts(css(".printout .fit")) == fits
  fits
}

fn misses_on(tab: BrowserTab) -> List<Text> {
  misses = tab.texts(css(".printout .miss"))
  expect tab.texts(css(".worksheet .run-fits small")) == misses
  misses
}

const both_fit: List<Text> = ["Run 1 fits", "Run 2 fits"]
const both_need_more: List<Text> = ["Run 1 needs more guesses", "Run 2 needs more guesses"]

test "with no guesses, a printout has just the reader's own numbers and the result" {
  play_rigged(() => {
    (id, people) = gathered(["Ann", "Bo"])
    expect spill_rigged(people[0], id, double_and_halve(), order_of("CBAD")).status() == 200
    ann = people[0].open_tab("/rooms/{id}")
    expect ann.texts(css(".stack-end")) == ["Start with 6", "The answer should be 7"]
    ann.click("Run as it is")
    expect on_printout(ann, "Run 1", ".letter") == ["C", "B", "A", "D"]
    expect on_printout(ann, "Run 1", ".numbers") == ["···", "9→4", "4→8", "···"]
    expect on_printout(ann, "Run 1", "footer > *") == ["6", "1 too low"]
  })
}

test "a printout works each stretch as far as its first unguessed card" {
  play_rigged(() => {
    (id, people) = after_two_runs()
    ann = people[0].open_tab("/rooms/{id}")
    pick(ann, ["C Add 5", "E Add 1"])
    expect on_printout(ann, "Run 1", ".numbers")
      == ["6→11", "11→14", "14→15", "···", "19→38", "···"]
    expect on_printout(ann, "Run 1", ".guessed") == ["6→11", "14→15"]
    expect on_printout(ann, "Run 1", ".symbol") == ["+5?", "+3", "+1?", "×2"]
    expect fits_on(ann) == both_need_more and misses_on(ann).is_empty()

    pick(ann, ["C Double"])
    expect repeats_on(ann) == ["Repeat of B"]
    expect fits_on(ann) == ["Run 1 doesn't fit", "Run 2 doesn't fit"]
    expect misses_on(ann) == ["12 by your guesses, but 11 entered A"; 2]
    expect on_printout(ann, "Run 1", ".numbers")[..3] == ["6→12", "11→14", "14→15"]

    // F comes after the unguessed D in run 2, and D after her own B in run 1.
    pick(ann, ["F Add 4"])
    expect on_printout(ann, "Run 2", ".guessed") == ["6→12", "14→15"]
    pick(ann, ["C No guess", "E No guess", "D Subtract 1"])
    expect on_printout(ann, "Run 1", ".guessed") == ["38→37"]
    expect misses_on(ann) == ["37 by your guesses, but the run gave 19"]
  })
}

test "one run can fit when another doesn't, and wrong guesses can fit them all" {
  play_rigged(() => {
    (id, people) = after_two_runs()
    ann = people[0].open_tab("/rooms/{id}")
    pick(ann, ["C Add 5", "D Halve, rounding down", "E Add 1", "F Add 4"])
    expect fits_on(ann) == ["Run 1 fits", "Run 2 doesn't fit"]
    expect on_printout(ann, "Run 2", ".guessed") == ["6→11", "14→15", "15→7", "7→11"]
    expect misses_on(ann) == ["11 by your guesses, but 13 entered B"]

    pick(ann, ["E Subtract 3", "F Add 8"])
    expect fits_on(ann) == both_fit and misses_on(ann).is_empty() and repeats_on(ann).is_empty()
  })
}

const right_guesses: [Str] = [
  "A Add 3",
  "B Double",
  "C Add 5",
  "D Halve, rounding down",
  "E Subtract 2",
  "F Add 7",
]

test "for a watcher, the whole run is one stretch" {
  play_rigged(() => {
    (id, people) = after_two_runs()
    pick(people[0].open_tab("/rooms/{id}"), ["C Add 5"])
    di = latecomer("Di", people[0], id).open_tab("/rooms/{id}")
    expect "ABCDEF".chars.list().all(letter => di.value("Your guess for {letter}") == "")
    pick(di, right_guesses)
    expect fits_on(di) == both_fit and di.count(css(".face-up")) == 0
    expect on_printout(di, "Run 1", ".guessed")
      == ["6→11", "11→14", "14→12", "12→19", "19→38", "38→19"]

    pick(di, ["E No guess"])
    expect fits_on(di) == both_need_more
    expect on_printout(di, "Run 1", ".guessed") == ["6→11", "11→14"]
  })
}

// ## Looking ahead

fn stack_forecast(tab: BrowserTab) -> Text { tab.texts(css(".stack-panel .forecast")).join("") }
fn scratch_forecast(tab: BrowserTab) -> Text { tab.texts(css(".scratch .forecast")).join("") }
fn scratch_on(tab: BrowserTab) -> Text { tab.texts(css(".scratch .letter")).join("") }
fn scratch_numbers(tab: BrowserTab) -> List<Text> { tab.texts(css(".scratch .after .guessed")) }

// E and F are wrong.
const anns_guesses: [Str] = ["C Add 5", "D Halve, rounding down", "E Subtract 3", "F Add 8"]

test "the stack says what it would give, with a move that's being tried, or what's missing" {
  play_rigged(() => {
    (id, people) = after_two_runs()
    ann = people[0].open_tab("/rooms/{id}")
    pick(ann, ["C Add 5", "E Add 1"])
    expect stack_forecast(ann) == "Guess D and F to see what the stack gives by your guesses."
    expect scratch_numbers(ann) == ["11", "14", "15"]
    pick(ann, ["D Halve, rounding down", "F Add 4"])
    expect stack_forecast(ann) == "By your guesses, the stack gives 22, which is 10 too low."
    pick(ann, anns_guesses)
    expect stack_forecast(ann) == "By your guesses, the stack gives 26, which is 6 too low."

    // A real run of this would give 28.
    for _ in 0..2 { ann.click("Move A down") }
    expect stack_forecast(ann) == "By your guesses, the stack gives 30, which is 2 too low."
    expect scratch_on(ann) == "CAEDFB"
    ann.click("Put it back")
    expect stack_forecast(ann) == "By your guesses, the stack gives 26, which is 6 too low."
  })
}

test "a scratch order that reaches the answer wins nothing, and is kept until it's sent back" {
  set_time_limit(2m)
  play_rigged(() => {
    (id, people) = after_two_runs()
    (ann, bo) = (people[0].open_tab("/rooms/{id}"), people[1].open_tab("/rooms/{id}"))
    bos_screen = bo.screen()
    pick(ann, anns_guesses)
    move_by_keys(ann, "C", ["down", "down", "down"])
    expect scratch_on(ann) == "AEDCFB" and scratch_numbers(ann) == ["9", "6", "3", "8", "16", "32"]
    expect scratch_forecast(ann)
      == "By your guesses, this order gives 32, which is the answer. Only a real run can win."
    scenarios.wait(5s)
    expect ann.is_visible("3 runs left") and stack_on(ann).join("") == "CAEDFB"
    expect bo.screen() == bos_screen

    kill()
    start([])
    phone = people[0].open_tab("/rooms/{id}", browser: "phone")
    expect phone.value("Your guess for E") == "Subtract 3"
    expect scratch_on(phone) == "AEDCFB" and scratch_numbers(phone) == scratch_numbers(ann)

    play_turn(people, id, Move { card: 1, place: 0 })
    expect becomes_true(5s, () => stack_on(phone)[0] == "B") and scratch_on(phone) == "AEDCFB"
    arrange(people, id, order_of("AEDCFB"))
    play_turn(people, id, spends_run: true)
    expect becomes_true(5s, () => phone.is_visible("2 runs left"))
    expect on_printout(phone, "Run 3", "footer strong") == ["30"]
    expect fits_on(phone) == both_fit + ["Run 3 doesn't fit"]
    expect misses_on(phone) == ["16 by your guesses, but 15 entered B"]

    play_turn(people, id, Move { card: 4, place: 0 })
    expect becomes_true(5s, () => stack_on(phone)[0] == "E") and scratch_on(phone) == "AEDCFB"
    phone.click("Back to the stack")
    expect scratch_on(phone) == "EADCFB"
    play_turn(people, id, Move { card: 1, place: 1 })
    expect becomes_true(5s, () => scratch_on(phone) == "EBADCF")
  })
}

test "a scratch card can be moved by touch, and one that's put back isn't a rearrangement" {
  play_rigged(() => {
    (id, people) = after_two_runs()
    bo = people[1].open_tab("/rooms/{id}")
    bo.resize(320, 600)
    move_by_keys(bo, "E", ["down", "up"])
    expect bo.is_disabled("Back to the stack") and board_of(people[1], id).scratch_order is none

    bo.tap("Move scratch card E")
    bo.tap(css(".scratch li:first-child"))
    expect scratch_on(bo) == "ECADFB"
    expect board_of(people[1], id).scratch_order == order_of("ECADFB")
  })
}

test "scratch moves build on each other while they're still being saved" {
  play_rigged(() => {
    (id, people) = after_two_runs()
    ann = people[0].open_tab("/rooms/{id}")
    ann.set_network(each(:late_request(3s), :lost_reply(1)))
    move_by_keys(ann, "C", ["down"])
    move_by_keys(ann, "B", ["up"])
    expect scratch_on(ann) == "ACEDBF"
    scenarios.wait(40s)
    expect board_of(people[0], id).scratch_order == order_of("ACEDBF")
  })
}

// ## Once the round is over

fn total_on(tab: BrowserTab) -> List<Text> { tab.texts(css(".round-score")) }

// Each guessed card's letter, its true face, Right or Wrong, and the guess, from the top down.
fn results_on(tab: BrowserTab) -> List<Text> {
  parts = css(".punched-card:has(.guess-result) :is(.letter, .words strong, .guess-result > *)")
  tab.texts(parts).chunks(4).map(card => card.join(" | "))
}

const anns_results: List<Text> = [
  "C | Add 5 | Right | Your guess: Add 5",
  "E | Subtract 2 | Wrong | Your guess: Subtract 3",
  "D | Halve, rounding down | Right | Your guess: Halve, rounding down",
  "F | Add 7 | Wrong | Your guess: Add 8",
]

test "the end of a round judges each person's own guesses, and past rounds show the same" {
  set_time_limit(2m)
  play_rigged(() => {
    (id, people) = after_two_runs()
    (ann, bo) = (people[0].open_tab("/rooms/{id}"), people[1].open_tab("/rooms/{id}"))
    di = latecomer("Di", people[0], id).open_tab("/rooms/{id}")
    pick(ann, anns_guesses)
    set_scratch(people[0], id, "AEDCFB")
    pick(di, right_guesses)
    pick(di, ["B No guess"])
    expect total_on(di).is_empty() and results_on(di).is_empty()

    ann.click("Call off the round")
    ann.click("Call it off")
    expect becomes_true(5s, () => total_on(di) == ["You guessed 5 of 6 cards right"])
    expect total_on(ann) == ["You guessed 2 of 4 cards right"] and results_on(ann) == anns_results
    expect bo.is_visible("This round was called off")
      and total_on(bo).is_empty()
      and results_on(bo).is_empty()
    expect ann.count(css(".worksheet, .scratch, .forecast, .fit, .miss, .guessed")) == 0
    expect on_printout(ann, "Run 2", ".numbers")
      == ["6→11", "11→14", "14→12", "12→6", "6→13", "13→26"]

    ann.click("Spill the tray")
    expect "CDEFGH".chars.list().all(letter => ann.value("Your guess for {letter}") == "")
    expect scratch_on(ann) == stack_on(ann).join("") and total_on(ann).is_empty()
    ann.visit("/rooms/{id}/rounds/1")
    expect total_on(ann) == ["You guessed 2 of 4 cards right"] and results_on(ann) == anns_results
    expect ann.count(css(".worksheet, .scratch, .forecast, .fit, .miss, .guessed")) == 0
  })
}

test "a guess that arrives after the round has ended is never counted" {
  play_rigged(() => {
    (id, people) = after_two_runs()
    bo = people[1].open_tab("/rooms/{id}")
    pick(bo, ["A Add 4"])
    bo.set_network(:late_request(10s))
    pick(bo, ["A Add 3"])
    people[0].send(Server.turns.call_off(id, 1))
    expect becomes_true(20s, () => not total_on(bo).is_empty())
    expect total_on(bo) == ["You guessed 0 of 4 cards right"]
    expect becomes_true(20s, () => bo.has_text(css("body"), "That round is over."))
    scenarios.wait(30s)  // for any copy that was sent again
    expect results_on(bo) == ["A | Add 3 | Wrong | Your guess: Add 4"]
  })
}

// ## The other trays, and a phone

test "a watcher's scratch order of a comet goes below zero, as a real run would" {
  play_rigged(() => {
    (id, people) = gathered(["Ann", "Bo"])
    dealt = Deal {
      start: 2,
      answer: 66,
      faces: [:add(9), :double, :triple, :reverse_digits],
      original: order_of("ABCD"),
    }

    expect spill_rigged(people[0], id, dealt, order_of("BDCA"), :comet).status() == 200
    cy = latecomer("Cy", people[0], id).open_tab("/rooms/{id}")
    pick(cy, [
      "B Subtract 5",
      "D Halve, rounding down",
      "C Take it from 50",
      "A Reverse the digits",
    ])
    expect scratch_numbers(cy) == ["-3", "-2", "52", "25"]
    expect scratch_forecast(cy) == "By your guesses, this order gives 25, which is 41 too low."
  })
}

test "a full room's worksheet fits a narrow phone, with the largest numbers" {
  set_time_limit(2m)
  play_rigged(() => {
    (id, people) = gathered(["Ann", "Bo", "Cy", "Di", "Maximilian-Alexander-III"])
    faces: List<Instruction> = [
      :reverse_digits, :triple, :take_from(50), :add(1), :add(2),
      :add(3), :add(4), :add(5), :subtract(1), :subtract(2),
    ]

    // Ann's cards are on top, and make 63 of the 12.
    dealt = Deal { start: 12, answer: 15, faces, original: order_of("CDEFGHIJAB") }
    expect spill_rigged(people[0], id, dealt, order_of("ABCDEFGHIJ"), :comet).status() == 200
    for _ in 0..4 { play_turn(people, id, spends_run: true) }
    play_turn(people, id)
    for card in 2..10 { guess(people[0], id, Card(card), :triple) }
    ann = people[0].open_tab("/rooms/{id}")
    ann.resize(320, 640)
    anything = css(
      "html, .play-area section, .play-area section :not(.sr-only, .shortened, option, wbr, svg *)"
    )
    expect scratch_numbers(ann).last() == "413343"
    expect ann.count(css(".guessed")) >= 4 * 8 and repeats_on(ann).size == 8
    expect not ann.overflows_horizontally(anything)

    // The turn's buttons are still with the stack, and the fits with the guesses.
    expect gap_between(ann, ".pile", ".turn-buttons") < 130.0
    expect gap_between(ann, ".guesses", ".run-fits") < 20.0

    people[0].send(Server.turns.call_off(id, 1))
    expect becomes_true(5s, () => results_on(ann).size == 8)
    expect not ann.overflows_horizontally(anything)
  })
}

fn gap_between(tab: BrowserTab, upper: Str, lower: Str) -> F64 {
  above = tab.bounding_box(css(upper))
  (tab.bounding_box(css(lower)).y - above.y - above.height).abs()
}

test "how to play explains the worksheet" {
  play_rigged(() => {
    ann = joined("Ann").open_tab("/how-to-play")
    for words in ["private worksheet", "needs more guesses", "by your guesses", "scratch order"] {
      expect ann.has_text(css(".steps"), words)
    }
  })
}
