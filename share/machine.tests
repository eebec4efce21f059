test "each instruction does what it says" {
  expect Instruction.add(7).apply(5) == 12
  expect Instruction.subtract(7).apply(5) == -2
  expect Instruction.double.apply(-4) == -8
  expect Instruction.triple.apply(5) == 15
  expect Instruction.take_from(20).apply(6) == 14
}

test "halving rounds down, even below zero" {
  expect [8, 7, 0, -7].map(number => Instruction.halve.apply(number)) == [4, 3, 0, -4]
}

test "reversing keeps the sign, and drops leading zeros" {
  reversals = [123, 40, 7, 0, -52].map(number => Instruction.reverse_digits.apply(number))
  expect reversals == [321, 4, 7, 0, -25]
}

test "a program runs from the top down" {
  expect run(3, [:add(7), :double, :subtract(1)]) == 19
  expect run(3, [:double, :subtract(1), :add(7)]) == 12
  expect inputs(3, [:add(7), :double, :subtract(1)]) == [3, 10, 20]
  expect run(3, []) == 3
}

test "a card's wording and its symbol agree" {
  all: [Instruction] = [
    :add(7), :subtract(3), :double, :triple, :halve, :take_from(50), :reverse_digits,
  ]
  expect all.map(it => "{it.wording()}: {it.symbol()}") == [
    "Add 7: +7",
    "Subtract 3: −3",
    "Double: ×2",
    "Triple: ×3",
    "Halve, rounding down: ÷2",
    "Take it from 50: 50−n",
    "Reverse the digits: rev",
  ]
}
