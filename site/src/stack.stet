// The stack of cards, between the starting number and the answer. On their turn, a player tries a
// move here, and nobody else sees it until they end the turn.
import icons { Icon }
import extra/sortable { Sortable }
import ../../share/cards { Card }
import ../../share/round_name { Turn }
import ../../src/boards { Board, ShownCard }
import ../../src/round { Move }
import ./flags { FlagTag }
import ./forecast { Forecast }
import ./guess_results { GuessResult }
import ./jumps
import ./pencil_note { PencilNote }
import ./punched_card { PunchedCard, Side }
import ./turn_buttons { TurnButtons }

// A plan is only for the turn that it was made in.
data Plan { turn: Turn, move: Move }

// `children` go at its head.
pub view Stack(board: Board, children: view() = view() {}) {
  var plan: Plan? = none
  live move: Move? = if @plan is some(plan) and board.is_my_turn and plan.turn == board.turn {
    plan.move
  } else {
    none
  }

  live order = after_move(board.stack, @move)

  fn slide(card: Card, place: Int) {
    if not may_move(board.cards[card], board.is_my_turn, @move) { return }
    is_back = board.stack.find(card) == place
    @plan = if is_back { none } else { Plan { turn: board.turn, move: Move { card, place } } }
  }

  <section class="stack-panel jump-target" aria-label="The stack" id={jumps.stack_id} tabindex="-1">
    <div class="deck">
      children()
      <Ends start={board.start} answer={board.answer}>
        <Pile order={@order} on.slide={slide(value.card, value.place)}>
          view row(card) {
            shown = board.cards[card]
            <PunchedCard card={card} side={side_of(shown)}>
              if board.outcome is :in_play {
                if shown.flag is some(flag) { <FlagTag flag={flag}/> }
                if not shown.is_mine { <PencilNote board={board} shown={shown}/> }
              } else {
                <GuessResult shown={shown}/>
              }
              if may_move(shown, board.is_my_turn, @move) {
                <Arrows card={card} order={@order} on.slide={slide(card, value)}/>
              }
            </PunchedCard>
          }
        </Pile>
      </Ends>
    </div>
    if board.outcome is :in_play {
      <Forecast board={board} order={@order} subject="the stack"/>
    }
    if board.is_my_turn {
      <TurnButtons
        key={board.turn.count}
        board={board}
        move={@move}
        order={@order}
        on.undo={@plan = none}
      />
    }
  </section>
}

fn after_move(stack: List<Card>, move: Move?) -> List<Card> {
  Move { card, place } = move else return stack
  cards.moved(stack, card, place) else stack
}

// Once one card has moved, the other has to stay.
fn may_move(shown: ShownCard, is_my_turn: Bool, move: Move?) -> Bool {
  is_my_turn and shown.is_mine and (move is none or move?.card == shown.card)
}

fn side_of(shown: ShownCard) -> Side {
  instruction = shown.face else return :back(shown.holder)
  :face(instruction, caption(shown))
}

// Once another's card is face up, its caption has the viewer's note, to compare with the truth.
fn caption(shown: ShownCard) -> Text {
  if shown.is_mine { return "Yours" }
  if shown.note.is_empty() { return shown.holder }
  "{shown.holder} · your note “{shown.note}”"
}

pub view Ends(start: Int, answer: Int, children: view()) {
  <p class="stack-end">"Start with " <strong>{start}</strong></p>
  children()
  <p class="stack-end">"The answer should be " <strong>{answer}</strong></p>
}

// Only a row that has Arrows in it shows a handle to drag it by (stack.css).
pub view Pile(order: List<Card>, row: view(Card), on.slide: Move) {
  <Sortable
    class="pile"
    label="Cards, from the top"
    items={order}
    id={card => card}
    name={card => "card {cards.letter(card)}"}
    row={row}
    by_handle_only
    on.move={on.slide(Move { card: value.id, place: value.to.index })}
  />
}

// `on.slide` is given the card's new place.
pub view Arrows(card: Card, order: List<Card>, on.slide: Int) {
  live place = order.find(card) else 0
  live letter = cards.letter(card)

  <div class="arrows">
    <button aria-label="Move {@letter} up" disabled={@place == 0} on.click={on.slide(@place - 1)}>
      <Icon name={icons.arrow_up}/>
    </button>
    <button
      aria-label="Move {@letter} down"
      disabled={@place == order.size - 1}
      on.click={on.slide(@place + 1)}
    >
      <Icon name={icons.arrow_down}/>
    </button>
  </div>
}
