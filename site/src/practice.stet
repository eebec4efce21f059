// A small tray to try alone, with every card face up.
import ../../share/cards { Card }
import ../../share/machine { Instruction }
import ./printouts
import ./punched_card { PunchedCard }
import ./stack { Arrows, Ends, Pile }

const start = 4
const answer = 20
const faces: List<Instruction> = [:add(7), :double, :subtract(3), :triple]

pub view Practice() {
  var order: List<Card> = [0, 1, 2, 3]
  live program = @order.map(card => faces[card])
  live inputs = machine.inputs(start, @program)
  live output = machine.run(start, @program)

  fn slide(card: Card, place: Int) { @order = cards.moved(@order, card, place) else return }

  <section class="card stack practice">
    <hgroup>
      <h2>"Try it face up"</h2>
      <p>"Put these in an order that gives {answer}. In a real round, you'd read only two."</p>
    </hgroup>
    <Ends start={start} answer={answer}>
      <Pile order={@order} on.slide={slide(value.card, value.place)}>
        view row(card) {
          input = @inputs[@order.find(card) else 0]
          caption = "{input} → {faces[card].apply(input)}"
          <PunchedCard card={card} side={:face(faces[card], caption)}>
            <Arrows card={card} order={@order} on.slide={slide(card, value)}/>
          </PunchedCard>
        }
      </Pile>
    </Ends>
    <p class="alert" class.success={@output == answer} role="status">
      "This order gives {@output}, which is {printouts.verdict(@output, answer).lower_ascii()}."
    </p>
  </section>
}
