// A private copy of the stack, in which anyone's card can be moved.
import extra/sortable { Sortable }
import ../../share/cards { Card }
import ../../src/boards { Board, ShownCard }
import ./forecast { Forecast }
import ./punched_card { Letter }
import ./saving
import ./sums { Sum }

pub view ScratchOrder(board: Board) {
  live order = board.scratch_order else board.stack
  live worked = forecast.sums_of(board, @order)

  // Putting a card down where it was isn't rearranging.
  fn slide(card: Card, place: Int) {
    after = cards.moved(@order, card, place) else return
    if after != @order { saving.save(board, :scratch_order(after)) }
  }

  <section class="card stack scratch" aria-label="Your scratch order">
    <hgroup>
      <h2>"Your scratch order"</h2>
      <p>"Drag anyone's card, or tap its handle and then a place. Nothing real moves."</p>
    </hgroup>
    <p class="scratch-start">"Start with " <strong>{board.start}</strong></p>
    <Sortable
      class="scratch-cards"
      label="Scratch cards, from the top"
      items={@order}
      id={card => card}
      name={card => "scratch card {cards.letter(card)}"}
      on.move={slide(value.id, value.to.index)}
    >
      view row(card) {
        <ScratchCard
          shown={board.cards[card]}
          sum={@order.find(card).map(place => @worked[place]) else none}
        />
      }
    </Sortable>
    <Forecast board={board} order={@order} subject="this order"/>
    <div class="row">
      <button
        class="small"
        disabled={board.scratch_order is none}
        on.click={saving.save(board, :scratch_order(none))}
      >
        "Back to the stack"
      </button>
      if board.scratch_order is none { <small class="muted">"It's following the stack."</small> }
    </div>
  </section>
}

view ScratchCard(shown: ShownCard, sum: Sum?) {
  <div class="scratch-card">
    <Letter card={shown.card}/>
    if shown.face is some(instruction) {
      <b class="says">{instruction.wording()}</b>
    } else if shown.guess is some(guess) {
      <i class="says">"{guess.wording()}?"</i>
    } else {
      <span class="says muted">"No guess"</span>
    }
    if sum is some(done) {
      <span class="after">"→ " <span class="guessed">{done.output}</span></span>
    }
  </div>
}
