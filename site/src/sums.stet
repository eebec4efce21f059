// The worksheet's arithmetic. It's only given what's on the viewer's own screen.
import ../../share/machine { Instruction }

// A card as the viewer knows it. `instruction` is their own card's or their guess, and `true_input`
// is what a run showed entering it.
pub data KnownCard { instruction: Instruction?, true_input: Int? = none }

pub data Sum { input: Int, output: Int }

// The sum that each card does. An unguessed card has none, and nor do those after it, until one
// has a true input.
pub fn of(start: Int, known: [KnownCard]) -> List<Sum?> {
  claim result.size == known.size
  claim every place in 0..known.size { is_sum_at(result[place], start, known, place) }

  var sums = List<Sum?>(), carried = some(start)
  for done, card in known {
    invariant sums.size == done and carried == reckoned(start, known[..done])
    invariant every place in 0..done { is_sum_at(sums[place], start, known, place) }

    entering = if card.true_input is none { carried } else { card.true_input }
    sum = if entering is some(input) and card.instruction is some(instruction) {
      some(Sum { input, output: instruction.apply(input) })
    } else {
      none
    }

    sums.push(sum)
    carried = sum?.output
  }

  sums
}

// ## Checking a run

// A stretch that's fully guessed, and ends on the wrong number.
pub data Miss { guessed: Int, actual: Int }

pub table Fit   | words: Str {
  does_not_fit  | "doesn't fit"
  needs_guesses | "needs more guesses"
  fits          | "fits"
}

// Both lists are by place. A miss is at the last card of its stretch.
pub data CheckedRun { sums: List<Sum?>, misses: List<Miss?>, fit: Fit }

pub fn check_run(start: Int, known: [KnownCard], run_gave: Int) -> CheckedRun {
  claim result.misses.size == known.size
  claim every place in 0..known.size {
    (result.misses[place] is not none) == ends_wrongly(start, known, run_gave, place)
  }

  spec has_miss = any place in 0..known.size { ends_wrongly(start, known, run_gave, place) }
  claim (result.fit is :does_not_fit) == has_miss
  claim (result.fit is :fits)
    == (not has_miss and every card in known { card.instruction is not none })

  sums = of(start, known)
  misses = List.filled_by(known.size, place => {
    miss(sums[place], if place + 1 < known.size { known[place + 1].true_input } else { run_gave })
  })

  fit = if misses.any(it => it is not none) {
    Fit.does_not_fit
  } else if known.any(card => card.instruction is none) {
    Fit.needs_guesses
  } else {
    Fit.fits
  }

  CheckedRun { sums, misses, fit }
}

fn miss(sum: Sum?, true_output: Int?) -> Miss? {
  (guessed, actual) = (try sum?.output, try true_output)
  if guessed == actual { none } else { Miss { guessed, actual } }
}

// ## What the claims mean

// The number that leaves the last of these cards, if the viewer can work it out.
spec fn reckoned(start: Int, known: [KnownCard]) -> Int? {
  last_card = known.last() else return start
  instruction = try last_card.instruction
  input = last_card.true_input else try reckoned(start, known[..known.size - 1])
  machine.as_worded(instruction, input)
}

spec fn is_sum_at(sum: Sum?, start: Int, known: [KnownCard], place: Int) -> Bool {
  shown = sum else return reckoned(start, known[..place + 1]) is none
  reckoned(start, known[..place + 1]) == shown.output
    and if known[place].true_input is some(input) {
      shown.input == input
    } else {
      reckoned(start, known[..place]) == shown.input
    }
}

spec fn ends_wrongly(start: Int, known: [KnownCard], run_gave: Int, place: Int) -> Bool {
  guessed = reckoned(start, known[..place + 1]) else return false
  if place == known.size - 1 { return guessed != run_gave }
  known[place + 1].true_input is some(actual) and guessed != actual
}

// Every guess that's been made is right, and each true input is that of a real run of these cards.
spec fn is_right_so_far(start: Int, known: [KnownCard], truth: [Instruction]) -> Bool {
  known.size == truth.size and every place in 0..known.size {
    (if known[place].instruction is some(instruction) { instruction == truth[place] })
      and if known[place].true_input is some(input) {
        input == machine.worked_out(start, truth[..place])
      }
  }
}

// Right guesses only ever show the number that a real run would, and show it once there's one for
// each card.
pub proof fn right_guesses_give_true_numbers(
  start: Int,
  known: [KnownCard],
  truth: [Instruction],
  count: Int,
) {
  require is_right_so_far(start, known, truth) and 0 <= count <= known.size
  claim if reckoned(start, known[..count]) is some(number) {
    number == machine.worked_out(start, truth[..count])
  } else {
    any place in 0..count { known[place].instruction is none }
  }

  if count > 0 {
    right_guesses_give_true_numbers(start, known, truth, count - 1)
  }
}

// So nobody is talked out of guesses that are right.
pub proof fn right_guesses_never_miss(
  start: Int,
  known: [KnownCard],
  truth: [Instruction],
  place: Int,
) {
  require is_right_so_far(start, known, truth) and 0 <= place < known.size
  claim not ends_wrongly(start, known, machine.worked_out(start, truth), place)

  right_guesses_give_true_numbers(start, known, truth, place + 1)
}
