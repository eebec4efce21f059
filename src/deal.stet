// A deal is the secret half of a round: what each card says, and the order that they fell out of.
import ../share/cards { Card }
import ../share/limits { max_cards }
import ../share/machine { Instruction }

// `faces` has each card's instruction, by its number.
pub data Deal { start: Int, answer: Int, faces: List<Instruction>, original: List<Card> }
  where faces.size <= max_cards and cards.is_full_stack(original, faces.size)

// The instructions that the machine reads from a stack.
pub fn program(faces: [Instruction], stack: [Card]) -> List<Instruction> {
  stack.map(card => faces[card])
}

pub fn Deal.result_of(self, stack: [Card]) -> Int {
  claim result == @number_after(stack)

  machine.run(@start, program(@faces, stack))
}

// The number that enters each card of the stack, from the top down.
pub fn Deal.inputs_of(self, stack: [Card]) -> List<Int> {
  claim result.size == stack.size
  claim every place in 0..stack.size { result[place] == @number_after(stack[..place]) }

  machine.inputs(@start, program(@faces, stack))
}

// What the start becomes when these cards each do what they say, from the top down.
pub spec fn Deal.number_after(self, stack: [Card]) -> Int {
  machine.worked_out(@start, stack.map(card => @faces[card]))
}
