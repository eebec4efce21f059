// What the machine printed for each trial run, as far as this person may see it.
import ../../share/limits { max_runs }
import ../../src/boards { Board, ShownCard }
import ../../src/sight { Step }
import ./punched_card { Letter }
import ./run_checks { FitIcon }
import ./sums { Sum }

pub view Printouts(board: Board) {
  <section class="card stack">
    <hgroup>
      <h2>"Trial runs"</h2>
      if board.outcome is :in_play {
        <p>
          "Everyone sees each result. Only you see the numbers that pass through your cards. Those in "
          <span class="guessed">"italics"</span>
          " are by your guesses."
        </p>
      } else if board.runs.is_empty() {
        <p>"None were spent."</p>
      }
    </hgroup>
    <div class="printouts">
      for run in board.runs {
        <Printout
          title="Run {run.number}"
          subtitle={run.spent_by}
          board={board}
          steps={run.steps}
          result={run.result}
        />
      }
      if board.outcome is :in_play {
        for number in board.runs.size + 1..=max_runs { <p class="unspent">"Run {number}"</p> }
      }
    </div>
  </section>
}

// This is only sent once the round is over.
pub view OriginalPrintout(board: Board) {
  steps = board.original else return

  <Printout
    title="Original"
    subtitle="as it was before the spill"
    board={board}
    steps={steps}
    result={board.answer}
  />
}

view Printout(title: Str, subtitle: Str, board: Board, steps: List<Step>, result: Int) {
  live checked = run_checks.check(board, steps, result)

  <article class="printout" class.exact={result == board.answer} aria-label={title}>
    <header><h3>{title}</h3><small>{subtitle}</small></header>
    <p class="start">"Start " <b>{board.start}</b></p>
    <ol>
      for place, step in steps key step.card {
        <StepLine
          shown={board.cards[step.card]}
          sum={@checked.sums[place]}
          miss={run_checks.miss_at(@checked, steps, place)}
        />
      }
    </ol>
    <footer><strong>{result}</strong><small>{verdict(result, board.answer)}</small></footer>
    if board.outcome is :in_play {
      <p class="fit {@checked.fit.name}">
        <FitIcon fit={@checked.fit}/>"{title} {@checked.fit.words}"
      </p>
    }
  </article>
}

// What comes out of a card isn't sent, but anyone who can read or guess the card can work it out.
view StepLine(shown: ShownCard, sum: Sum?, miss: Text?) {
  <li>
    <Letter card={shown.card}/>
    if sum is some(done) and shown.face is some(instruction) {
      <span class="symbol" data-tip={instruction.wording()}>{instruction.symbol()}</span>
      <span class="numbers"><b>{done.input}</b>"→{done.output}"</span>
    } else if sum is some(done) and shown.guess is some(guess) {
      <span class="symbol" data-tip="Your guess: {guess.wording()}">"{guess.symbol()}?"</span>
      <span class="sr-only">"By your guesses:"</span>
      <span class="numbers guessed">"{done.input}"<wbr/>"→{done.output}"</span>
    } else {
      <span class="numbers hidden" role="img" aria-label="hidden">"···"</span>
    }
    if miss is some(words) {
      <span class="miss"><FitIcon fit={:does_not_fit}/>{words}</span>
    }
  </li>
}

pub fn verdict(result: Int, answer: Int) -> Text {
  if result == answer { return "Exactly right" }
  if result > answer { "{result - answer} too high" } else { "{answer - result} too low" }
}

expect [21, 25, -2].map(result => verdict(result, 21))
  == ["Exactly right", "4 too high", "23 too low"]
