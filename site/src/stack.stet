// The stack of cards, between the starting number and the answer.
import ../../src/boards { Board, ShownCard }
import ./punched_card { PunchedCard }

pub view Stack(board: Board) {
  <section class="stack-panel" aria-label="The stack">
    <Ends start={board.start} answer={board.answer}>
      <ul class="pile">
        for card in board.stack key card { <li><StackedCard shown={board.cards[card]}/></li> }
      </ul>
    </Ends>
  </section>
}

pub view Ends(start: Int, answer: Int, children: view()) {
  <p class="stack-end start">"Start with " <strong>{start}</strong></p>
  children()
  <p class="stack-end answer">"The answer should be " <strong>{answer}</strong></p>
}

view StackedCard(shown: ShownCard) {
  caption = if shown.is_mine { "Yours" } else { shown.holder }
  <PunchedCard card={shown.card} face={shown.face} caption={caption}/>
}
