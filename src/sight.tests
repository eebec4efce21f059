import ./samples { after_runs, sample_deal }

// The sample's stack is add 2, add 7, double, subtract 1. So 3 becomes 5, 12, 24 and 23.
fn inputs_seen(played: Round, viewer: Str) -> List<Int?> {
  of(played, sample_deal(), viewer).runs[0].map(step => step.input)
}

test "a player reads their own two cards, and the numbers that entered them" {
  played = after_runs([23])
  expect of(played, sample_deal(), "ann").faces == [some(:add(7)), some(:subtract(1)), none, none]
  expect of(played, sample_deal(), "bo").faces == [none, none, some(:add(2)), some(:double)]
  expect inputs_seen(played, "ann") == [none, some(5), none, some(24)]
  expect inputs_seen(played, "bo") == [some(3), none, some(12), none]
  expect of(played, sample_deal(), each("ann", "bo")).original is none
}

test "someone who is only watching reads nothing" {
  expect of(after_runs([23]), sample_deal(), "cy").faces.all(face => face is none)
  expect inputs_seen(after_runs([23]), "cy").all(input => input is none)
}

test "everything is turned over once the round is over" {
  played = after_runs([23, 23, 23, 23, 23])
  seen = of(played, sample_deal(), each("ann", "cy"))
  expect seen.faces.filter_map(face => face) == sample_deal().faces
  expect inputs_seen(played, "ann").filter_map(input => input) == [3, 5, 12, 24]
  expect (seen.original else []).map(step => (step.card, step.input else 0))
    == [(0, 3), (3, 10), (1, 20), (2, 19)]
}
