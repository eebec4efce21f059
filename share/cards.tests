test "the first player holds A and B, and the fifth I and J" {
  cards: [Card] = [0, 1, 2, 8, 9]
  expect cards.map(letter) == ["A", "B", "C", "I", "J"]
  expect cards.map(holder) == [0, 0, 1, 4, 4]
}

test "a card slides up or down, or back where it was" {
  expect moved([2, 0, 3, 1], 3, 0) == [3, 2, 0, 1]
  expect moved([2, 0, 3, 1], 2, 2) == [0, 3, 2, 1]
  expect moved([2, 0, 3, 1], 0, 1) == [2, 0, 3, 1]
  expect moved([2, 0, 3, 1], 0, each(-1, 4)) is none
  expect moved([2, 0, 3, 1], 4, 0) is none
}

test "a full stack has no card missing, doubled or extra" {
  expect is_full_stack([2, 0, 3, 1], 4)
  expect not is_full_stack([2, 0, 1], 4)
  expect not is_full_stack([2, 0, 2, 1], 4)
  expect not is_full_stack([2, 0, 4, 1], 4)
}

test "swapping two cards that are apart isn't a move of one" {
  expect moves_only(0, [0, 1, 2], [1, 2, 0])
  expect not moves_only(each(0, 1, 2), [0, 1, 2], [2, 1, 0])
}
