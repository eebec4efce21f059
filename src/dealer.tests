import ./puzzles { by_hand }

fn worked_out(dealt: Deal, stack: [Card]) -> Int {
  var number = dealt.start
  for card in stack { number = by_hand(dealt.faces[card].wording(), number) }
  number
}

test "every deal has an order that works, and lands in one that doesn't" {
  (tray, players) = (each(Tray.all), PlayerCount(each(2..=5)))
  for _ in 0..100 {
    Spill { deal: dealt, stack } = spill(tray, players)
    expect dealt.faces.size == 2 * players
    expect dealt.original.sorted() == stack.sorted()
    expect worked_out(dealt, dealt.original) == dealt.answer
    expect worked_out(dealt, stack) == dealt.result_of(stack)
    expect worked_out(dealt, stack) != dealt.answer
    expect 1 <= dealt.answer <= 200 and dealt.answer != dealt.start
    for place in 0..stack.size {
      expect 1 <= worked_out(dealt, dealt.original[..place]) <= 200
    }
  }
}

test "each tray has the twists that it promises, and no two cards alike" {
  (tray, twist_count) = each((Tray.payroll, 1), (Tray.tides, 2), (Tray.comet, 3))
  players = PlayerCount(each(2, 5))
  for _ in 0..50 {
    faces = spill(tray, players).deal.faces
    expect faces.count(face => face is not :add(_) | :subtract(_)) == twist_count
    expect Set.of(faces.map(face => face.wording())).size == faces.size
  }
}

test "a card's letter doesn't say whether it's the twist, or where it belongs" {
  var twists = [0; 4], firsts = [0; 4]
  for _ in 0..1_000 {
    dealt = spill(:payroll, 2).deal
    twists[dealt.faces.find_where(face => face is :double | :triple) else panic("no twist")] += 1
    firsts[dealt.original[0]] += 1
  }

  // Each should come to 250, and this allows over six standard deviations.
  expect (twists[..] + firsts).all(count => 160 < count < 340)
}
