// Which of the viewer's guesses were right, once the round is over.
import icons { Icon }
import ../../share/score { GuessedCard }
import ../../src/boards { Board, ShownCard }

// Gives none for a card that's face down, which none is by now.
fn as_guessed(shown: ShownCard) -> GuessedCard? {
  GuessedCard { is_own: shown.is_mine, guess: shown.guess, face: try shown.face }
}

// This goes on the card that was guessed.
pub view GuessResult(shown: ShownCard) {
  guess = shown.guess else return
  is_right = as_guessed(shown)?.is_right() == true

  <span class="guess-result" class.right={is_right}>
    <b>
      if is_right {
        <Icon name={icons.check}/> "Right"
      } else {
        <Icon name={icons.x}/> "Wrong"
      }
    </b>
    <span>"Your guess: " <i>{guess.wording()}</i></span>
  </span>
}

pub view RoundScore(board: Board) {
  if score.of_round(board.cards.filter_map(as_guessed)) is some(counted) {
    <p class="round-score">"You guessed {counted.wording()} cards right"</p>
  }
}
