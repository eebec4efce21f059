// A punched card, face up or face down.
import ../../share/cards { Card }
import ../../share/machine { Instruction }
import ../../share/name_display

// A card's face has a caption under its instruction, and its back has the name of whoever holds it.
pub type Side = face(instruction: Instruction, caption: Text) | back(holder: Text)

// `children` go at the card's right-hand end.
pub view PunchedCard(card: Card, side: Side, children: view()) {
  <div class="punched-card seat-{cards.holder(card)}" class.face-up={side is :face(_, _)}>
    <Letter card={card}/>
    <div class="words">
      match side {
        :face(instruction, caption) => {
          <strong>{instruction.wording()}</strong>
          <small>{caption}</small>
        }
        :back(holder) => <HolderName name={holder}/>
      }
    </div>

    // The holes spell out the instruction, so a card's back has none.
    if side is :face(instruction, _) { <Holes text={instruction.wording()}/> }
    children()
  </div>
}

// A card's back has little room, so a name may be cut short there, but not its number.
view HolderName(name: Str) {
  (own, number) = name_display.cut_number(name)

  <small>
    <span class="shortened">{own}</span>
    {number}
  </small>
}

pub view Letter(card: Card) {
  <span class="letter seat-{cards.holder(card)}">{cards.letter(card)}</span>
}

view Holes(text: Str) {
  <svg class="holes" viewBox="0 0 120 48" preserveAspectRatio="xMinYMid slice" aria-hidden="true">
    for row in 2..12 {
      <line x1="0" x2="120" y1={row * 4 + 2} y2={row * 4 + 2}/>
    }
    for column, symbol in text.upper_ascii().bytes key column {
      for row in punched_rows(symbol) key row {
        <rect x={column * 6} y={row * 4} width="2.5" height="3.5"/>
      }
    }
  </svg>
}

// Hollerith's code, as rows counted from the top. The digit rows 0 to 9 lie under two zone rows.
fn punched_rows(symbol: u8) -> List<Int> {
  code = Int(symbol)
  match symbol {
    '0'..='9' => [2 + code - '0']
    'A'..='I' => [0, 3 + code - 'A']
    'J'..='R' => [1, 3 + code - 'J']
    'S'..='Z' => [2, 4 + code - 'S']
    else => []
  }
}

expect "AJSZ07 ".bytes.map(punched_rows) == [[0, 3], [1, 3], [2, 4], [2, 11], [2], [9], []]
