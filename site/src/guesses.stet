// The part of the worksheet where the viewer picks a guess for each of the others' cards.
import icons { Icon }
import ../../share/cards { Card }
import ../../share/wording
import ../../src/boards { Board, ShownCard }
import ./beliefs { believed }
import ./punched_card { Letter }
import ./run_checks { RunFits }
import ./saving
import ./score_so_far { ScoreSoFar }

pub view Guesses(board: Board) {
  <section class="card stack worksheet" aria-label="Your worksheet">
    <hgroup>
      <h2>"Your worksheet"</h2>
      <p>"Guess the others' cards, and it does the sums. Only you can see it."</p>
    </hgroup>
    <ScoreSoFar key={board.turn.round} room_id={board.turn.room_id}/>
    <ul class="guesses">
      for shown in board.cards if not shown.is_mine { <GuessRow board={board} shown={shown}/> }
    </ul>
    if not board.runs.is_empty() { <RunFits board={board}/> }
  </section>
}

view GuessRow(board: Board, shown: ShownCard) {
  live choices = board.tray.instructions()
  live repeated = repeated_by(shown, board.cards)

  fn save(picked: Str) {
    guess = @choices.first_where(choice => choice.wording() == picked)
    saving.save(board, :guess(shown.card, guess))
  }

  <li>
    <Letter card={shown.card}/>
    <select
      aria-label="Your guess for {cards.letter(shown.card)}"
      value={shown.guess?.wording() else ""}
      on.change={save(value)}
    >
      <option value="">"No guess"</option>
      for i, choice in @choices key i {
        <option value={choice.wording()}>{choice.wording()}</option>
      }
    </select>
    if not @repeated.is_empty() {
      <small class="repeat warning">
        <Icon name={icons.repeat}/>"Repeat of {wording.listed(@repeated)}"
      </small>
    }
  </li>
}

// The other cards that the viewer takes to say the same as this guess.
fn repeated_by(shown: ShownCard, all: [ShownCard]) -> List<Card> {
  guess = shown.guess else return []
  all.filter(other => other.card != shown.card and believed(other) == guess).map(it => it.card)
}
