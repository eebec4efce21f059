// The trays that a host can spill, from the gentlest to the hardest.
import ./machine { Instruction }

// A twist is a card that does more than add or subtract. Twists are what make the order matter.
pub table Tray | title: Str      | level: Str | twist_count: Int | summary: Str {
  payroll      | "Mill payroll"  | "Gentle"   | 1                | "One card doubles or triples. The rest add or subtract."
  tides        | "Tide tables"   | "Tricky"   | 2                | "Two cards double, triple or halve. The rest add or subtract."
  comet        | "Comet's orbit" | "Fiendish" | 3                | "Three cards twist the number, and may even reverse its digits."
}

// The twists that a tray's are drawn from.
pub fn Tray.twists(self) -> List<Instruction> {
  match self {
    :payroll => [:double, :triple]
    :tides => [:double, :triple, :halve]
    :comet => [:double, :triple, :halve, :take_from(50), :reverse_digits]
  }
}

// The cards that fill out every tray. No deal has two cards alike.
pub const plain_cards: List<Instruction> = [
  :add(1), :add(2), :add(3), :add(4), :add(5), :add(6), :add(7), :add(8), :add(9),
  :subtract(1), :subtract(2), :subtract(3), :subtract(4), :subtract(5),
]

// Every instruction that a tray can hold.
pub fn Tray.instructions(self) -> List<Instruction> { plain_cards + @twists() }
