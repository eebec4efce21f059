// What the cards say, and what the machine does with them.

pub type Amount = Int where 1 <= it <= 99

pub type Instruction =
  | add(Amount)
  | subtract(Amount)
  | double
  | triple
  | halve
  | take_from(Amount)
  | reverse_digits

pub fn Instruction.apply(self, number: Int) -> Int {
  match self {
    :add(amount) => number + amount
    :subtract(amount) => number - amount
    :double => number * 2
    :triple => number * 3
    :halve => number.floor_div(2)
    :take_from(amount) => amount - number
    :reverse_digits => if number < 0 { -reversed(-number) } else { reversed(number) }
  }
}

fn reversed(number: Int) -> Int {
  var rest = number, digits = 0
  while rest > 0 {
    digits = digits * 10 + rest % 10
    rest /= 10
  }

  digits
}

pub fn Instruction.wording(self) -> Text {
  match self {
    :add(amount) => "Add {amount}"
    :subtract(amount) => "Subtract {amount}"
    :double => "Double"
    :triple => "Triple"
    :halve => "Halve, rounding down"
    :take_from(amount) => "Take it from {amount}"
    :reverse_digits => "Reverse the digits"
  }
}

// A short form, for a printout.
pub fn Instruction.symbol(self) -> Text {
  match self {
    :add(amount) => "+{amount}"
    :subtract(amount) => "−{amount}"
    :double => "×2"
    :triple => "×3"
    :halve => "÷2"
    :take_from(amount) => "{amount}−n"
    :reverse_digits => "rev"
  }
}

// The number that comes out when `start` goes through each instruction in turn.
pub fn run(start: Int, program: [Instruction]) -> Int {
  var number = start
  for instruction in program { number = instruction.apply(number) }
  number
}

// The number that enters each instruction.
pub fn inputs(start: Int, program: [Instruction]) -> List<Int> {
  List.filled_by(program.size, place => run(start, program[..place]))
}
