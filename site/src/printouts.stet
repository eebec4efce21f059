// What the machine printed for each trial run, as far as this person may see it.
import ../../share/limits { max_runs }
import ../../share/machine { Instruction }
import ../../src/boards { Board }
import ../../src/sight { Step }
import ./punched_card { Letter }

pub view Printouts(board: Board) {
  <section class="card stack">
    <hgroup>
      <h2>"Trial runs"</h2>
      if board.outcome is :in_play {
        <p>"Everyone sees each result. Only you see the numbers that pass through your cards."</p>
      } else if board.runs.is_empty() {
        <p>"None were spent."</p>
      }
    </hgroup>
    <div class="printouts">
      for run in board.runs {
        <Printout
          title="Run {run.number}"
          subtitle={run.spent_by}
          board={board}
          steps={run.steps}
          result={run.result}
        />
      }
      if board.outcome is :in_play {
        for number in board.runs.size + 1..=max_runs { <p class="unspent">"Run {number}"</p> }
      }
    </div>
  </section>
}

// This is only sent once the round is over.
pub view OriginalPrintout(board: Board) {
  steps = board.original else return

  <Printout
    title="Original"
    subtitle="as it was before the spill"
    board={board}
    steps={steps}
    result={board.answer}
  />
}

view Printout(title: Str, subtitle: Str, board: Board, steps: List<Step>, result: Int) {
  <article class="printout" class.exact={result == board.answer} aria-label={title}>
    <header><h3>{title}</h3><small>{subtitle}</small></header>
    <p class="start">"Start " <b>{board.start}</b></p>
    <ol>
      for step in steps key step.card {
        <StepLine step={step} face={board.cards[step.card].face}/>
      }
    </ol>
    <footer><strong>{result}</strong><small>{verdict(result, board.answer)}</small></footer>
  </article>
}

// What comes out of a card isn't sent, but anyone who can read the card can work it out.
view StepLine(step: Step, face: Instruction?) {
  <li>
    <Letter card={step.card}/>
    if step.input is some(input) and face is some(instruction) {
      <span class="symbol" data-tip={instruction.wording()}>{instruction.symbol()}</span>
      <span class="numbers"><b>{input}</b>"→{instruction.apply(input)}"</span>
    } else {
      <span class="numbers hidden" role="img" aria-label="hidden">"···"</span>
    }
  </li>
}

pub fn verdict(result: Int, answer: Int) -> Text {
  if result == answer { return "Exactly right" }
  if result > answer { "{result - answer} too high" } else { "{answer - result} too low" }
}

expect [21, 25, -2].map(result => verdict(result, 21))
  == ["Exactly right", "4 too high", "23 too low"]
