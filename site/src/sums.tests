import ../../share/trays { Tray }

fn guessed(instruction: Instruction?) -> KnownCard { KnownCard { instruction } }

fn own(instruction: Instruction, input: Int) -> KnownCard {
  KnownCard { instruction, true_input: input }
}

test "cards work as in a real run, below zero too" {
  program: List<Instruction> = [:subtract(5), :halve, :take_from(50), :reverse_digits]
  expect of(2, program.map(it => guessed(it))).filter_map(sum => sum?.output) == [-3, -2, 52, 25]
}

test "each stretch begins from its true number, and stops at an unguessed card" {
  run = [guessed(:double), own(:add(3), 11), guessed(:add(1)), guessed(none), guessed(:halve)]
  checked = check_run(6, run, 19)
  expect checked.sums.map(sum => sum.map(it => (it.input, it.output)))
    == [some((6, 12)), some((11, 14)), some((14, 15)), none, none]
  expect checked.misses == [some(Miss { guessed: 12, actual: 11 }), none, none, none, none]
  expect checked.fit is :does_not_fit
}

// A card in a made-up run. A guess of none is left blank, and one past the tray's end is right.
data DrawnCard { face: u8, is_mine: Bool, guess: u8? }

test "agrees with checking one stretch at a time" (start: i8, drawn: List<DrawnCard>) {
  box = Tray.comet.instructions()
  hand = drawn[..min(drawn.size, 10)]
  faces = hand.map(card => box[card.face % box.size])
  guesses = List.filled_by(hand.size, i => hand[i].guess.map(it => box.get(it) else faces[i]))
  numbers = machine.inputs(start, faces) + [machine.run(start, faces)]

  var misses = List<Miss>(), from = 0, lacks_a_guess = false
  for to in 0..=hand.size {
    if to < hand.size and not hand[to].is_mine { continue }
    stretch = guesses[from..to].filter_map(it => it)
    reached = machine.run(numbers[from], stretch)
    if stretch.size < to - from {
      lacks_a_guess = true
    } else if reached != numbers[to] {
      misses.push(Miss { guessed: reached, actual: numbers[to] })
    }

    from = to + 1
  }

  known = List.filled_by(hand.size, i => {
    if hand[i].is_mine { own(faces[i], numbers[i]) } else { guessed(guesses[i]) }
  })

  checked = check_run(start, known, numbers[hand.size])
  expect checked.misses.filter_map(it => it) == misses
  expect (checked.fit is :does_not_fit) == not misses.is_empty()
  expect (checked.fit is :needs_guesses) == (misses.is_empty() and lacks_a_guess)
}
