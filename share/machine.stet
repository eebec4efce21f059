// What the cards say, and what the machine does with them.

pub type Amount = Int where 1 <= it <= 99

pub type Instruction =
  | add(Amount)
  | subtract(Amount)
  | double
  | triple
  | halve
  | take_from(Amount)
  | reverse_digits

pub fn Instruction.apply(self, number: Int) -> Int {
  claim result == as_worded(self, number)

  match self {
    :add(amount) => number + amount
    :subtract(amount) => number - amount
    :double => number * 2
    :triple => number * 3
    :halve => number.floor_div(2)
    :take_from(amount) => amount - number
    :reverse_digits => if number < 0 { -reversed(-number) } else { reversed(number) }
  }
}

fn reversed(number: Int) -> Int {
  claim result == backwards(number, 0)

  var rest = number, digits = 0
  while rest > 0 {
    invariant backwards(rest, digits) == backwards(number, 0)

    digits = digits * 10 + rest % 10
    rest /= 10
  }

  digits
}

pub fn Instruction.wording(self) -> Text {
  match self {
    :add(amount) => "Add {amount}"
    :subtract(amount) => "Subtract {amount}"
    :double => "Double"
    :triple => "Triple"
    :halve => "Halve, rounding down"
    :take_from(amount) => "Take it from {amount}"
    :reverse_digits => "Reverse the digits"
  }
}

// A short form, for a printout.
pub fn Instruction.symbol(self) -> Text {
  match self {
    :add(amount) => "+{amount}"
    :subtract(amount) => "−{amount}"
    :double => "×2"
    :triple => "×3"
    :halve => "÷2"
    :take_from(amount) => "{amount}−n"
    :reverse_digits => "rev"
  }
}

// The number that comes out when `start` goes through each instruction in turn.
pub fn run(start: Int, program: [Instruction]) -> Int {
  claim result == worked_out(start, program)

  var number = start
  for done, instruction in program {
    invariant number == worked_out(start, program[..done])

    number = instruction.apply(number)
  }

  number
}

// The number that enters each instruction.
pub fn inputs(start: Int, program: [Instruction]) -> List<Int> {
  claim result.size == program.size
  claim every place in 0..program.size { result[place] == worked_out(start, program[..place]) }

  List.filled_by(program.size, place => run(start, program[..place]))
}

// ## What the claims mean by running cards
// These share no code with the machine, so that a slip in one is noticed.

// The last card does what it says to the number that the others have left.
pub spec fn worked_out(start: Int, program: [Instruction]) -> Int {
  last_card = program.last() else return start
  as_worded(last_card, worked_out(start, program[..program.size - 1]))
}

pub spec fn as_worded(instruction: Instruction, number: Int) -> Int {
  match instruction {
    :add(amount) => number + amount
    :subtract(amount) => number - amount
    :double => number + number
    :triple => number + number + number
    :halve => (number - number.floor_mod(2)) / 2
    :take_from(amount) => amount - number
    :reverse_digits => if number >= 0 { backwards(number, 0) } else { -backwards(-number, 0) }
  }
}

// The number that's made by writing these digits, last first, after those that are `written`.
spec fn backwards(number: Int, written: Int) -> Int {
  if number <= 0 { written } else { backwards(number / 10, 10 * written + number % 10) }
}
