// How a round ended.
import icons { Icon }
import ../../src/boards { Board }
import ./guess_results { RoundScore }

pub view Ending(board: Board) {
  <section class="ending {board.outcome.name}" role="status">
    <Icon name={if board.outcome is :won { icons.party_popper } else { icons.layers }}/>
    <div>
      <h2>{headline(board)}</h2>
      <p>{explanation(board)}</p>
      <RoundScore board={board}/>
    </div>
  </section>
}

fn headline(board: Board) -> Text {
  match board.outcome {
    :won => "The deck gives {board.answer} again!"
    :lost => "Out of runs"
    :called_off | :in_play => "This round was called off"
  }
}

fn explanation(board: Board) -> Text {
  if board.outcome is not :won {
    return "The cards are face up now, and the original order is printed below them."
  }

  runs = board.runs.size.with_noun("run", "runs")
  if (board.original else []).map(step => step.card) == board.stack {
    "You found the original order, in {runs}."
  } else {
    "You found an order of your own, in {runs}. It isn't the original, and it counts just the same."
  }
}
