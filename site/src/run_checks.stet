// Whether each run fits the viewer's guesses.
import icons { Icon }
import ../../share/cards
import ../../src/boards { Board }
import ../../src/sight { Step }
import ./beliefs { believed }
import ./sums { CheckedRun, Fit, KnownCard }

pub fn check(board: Board, steps: [Step], result: Int) -> CheckedRun {
  known = steps.map(step => KnownCard {
    instruction: believed(board.cards[step.card]),
    true_input: step.input,
  })

  sums.check_run(board.start, known, result)
}

// Gives both numbers, if a stretch ends wrongly at this place.
pub fn miss_at(checked: CheckedRun, steps: [Step], place: Int) -> Text? {
  miss = try checked.misses[place]
  truth = if steps.get(place + 1) is some(next) {
    "{miss.actual} entered {cards.letter(next.card)}"
  } else {
    "the run gave {miss.actual}"
  }

  "{miss.guessed} by your guesses, but {truth}"
}

pub view FitIcon(fit: Fit) {
  <Icon
    name={match fit {
      :does_not_fit => icons.triangle_alert
      :needs_guesses => icons.ellipsis
      :fits => icons.check
    }}
  />
}

// This goes beside the guesses, and says the same as each printout.
pub view RunFits(board: Board) {
  <ul class="run-fits" aria-label="How your guesses fit the runs" aria-live="polite">
    for run in board.runs {
      checked = check(board, run.steps, run.result)
      <li class.danger={checked.fit is :does_not_fit}>
        <FitIcon fit={checked.fit}/>
        <div>
          <b>"Run {run.number} {checked.fit.words}"</b>
          for place in 0..run.steps.size {
            if miss_at(checked, run.steps, place) is some(words) { <small>{words}</small> }
          }
        </div>
      </li>
    }
  </ul>
}
