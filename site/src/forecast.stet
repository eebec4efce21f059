// What an order that hasn't been run would give, by the viewer's cards and guesses.
import ../../share/cards { Card }
import ../../share/wording
import ../../src/boards { Board }
import ./beliefs { believed }
import ./printouts
import ./sums { KnownCard, Sum }

pub fn sums_of(board: Board, order: [Card]) -> List<Sum?> {
  sums.of(board.start, order.map(card => KnownCard { instruction: believed(board.cards[card]) }))
}

// `subject` is what to call the order, such as "the stack".
pub view Forecast(board: Board, order: List<Card>, subject: Str) {
  live missing = board.cards.filter(shown => believed(shown) is none).map(shown => shown.card)

  <p class="forecast" aria-live="polite">
    if sums_of(board, order)[order.size - 1] is some(last) {
      "By your guesses, {subject} gives "
      <strong class="guessed">{last.output}</strong>
      if last.output == board.answer {
        ", which is the answer. Only a real run can win."
      } else {
        ", which is {printouts.verdict(last.output, board.answer)}."
      }
    } else {
      "Guess {wording.listed(@missing)} to see what {subject} gives by your guesses."
    }
  </p>
}
