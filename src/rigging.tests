// For scenes that need a deal of their own choosing.
import server/scenarios { Reply, TestClient }
import ../share/cards { Card }
import ../share/trays { Tray, plain_cards }
import ./deal { Deal }
import ./main { serve, server_settings }
import ./round { Move }
import ./samples { double_and_halve, order_of }
import ./scenes { board_of, gathered, play_turn, puzzle_of }
import ./spilling

// The numbers that the server is to draw next.
pub port Draws {
  queue(numbers: [Int])
  next() -> Int?

  // Whether the server has drawn just the numbers that were last queued, and no more.
  came_out_even() -> Bool
}

pub shared type QueuedDraws { pub left: Deque<Int> = Deque(), pub has_run_out: Bool = false }

pub QueuedDraws is Draws {
  fn queue(edit self, numbers: [Int]) {
    for number in numbers { @left.push_back(number) }
    @has_run_out = false
  }

  fn next(edit self) -> Int? {
    if @left.is_empty() { @has_run_out = true }
    @left.pop_front()
  }

  fn came_out_even(self) -> Bool { @left.is_empty() and not @has_run_out }
}

type RiggedRandom {}

RiggedRandom is Random {
  forward bytes

  fn below(self, n: Int) -> Int { Draws.next() else Random.below(n) }
}

pub fn play_rigged(scene: fn()) {
  scenarios.run(() => {
    with Random = RiggedRandom {} { serve() }
  }, settings: server_settings(), scene)
}

pub type NotDealt {}

// Has the host spill the tray, and the dealer come up with just this deal and stack. Fails if the
// dealer throws them away and draws again, as it does if the stack already gives the answer.
pub fn spill_rigged(
  host: TestClient,
  id: Str,
  dealt: Deal,
  stack: [Card],
  tray: Tray = :tides,
) -> Reply {
  twists = dealt.faces.filter(face => tray.twists().has(face))
  plain = dealt.faces.filter(face => plain_cards.has(face))
  in_order = List.filled_by(stack.size, number => Card(number))
  Draws.queue(draws_for(tray.twists(), twists))
  Draws.queue(draws_for(plain_cards, plain))
  Draws.queue(draws_for(twists + plain, dealt.faces))
  Draws.queue([dealt.start - 2])
  Draws.queue(draws_for(in_order, dealt.original))
  Draws.queue(draws_for(in_order, stack))
  reply = host.post_call(Server.spilling.spill(id, tray, stack.size / 2))

  // The dealer works the answer out for itself.
  has_true_answer = dealt.result_of(dealt.original) == dealt.answer
  if not Draws.came_out_even() or not has_true_answer { fail NotDealt {} }
  reply
}

fn draws_for<T: Copy + Owned + Equal>(box: [T], hand: [T]) -> List<Int> {
  var left = List<T>(), draws = List<Int>()
  left.extend(box)
  for item in hand {
    place = left.find(item) else panic("that isn't in the box")
    _ = left.swap_remove(place)
    draws.push(place)
  }

  draws
}

// Ann, Bo and Cy have spent two runs of the tide tables, and it's Ann's turn. Returns the room's
// id, and them.
pub fn after_two_runs() -> (Text, List<TestClient>) {
  (id, people) = gathered(["Ann", "Bo", "Cy"])
  dealt = Deal {
    start: 6,
    answer: 32,
    faces: [:add(3), :double, :add(5), :halve, :subtract(2), :add(7)],
    original: order_of("DACFEB"),
  }

  expect spill_rigged(people[0], id, dealt, order_of("CAEFBD")).status() == 200
  play_turn(people, id, spends_run: true)
  play_turn(people, id, Move { card: 3, place: 3 }, spends_run: true)
  play_turn(people, id)
  (id, people)
}

test "a rigged round has just the cards and the runs that were asked for"
    with scenarios, Draws = QueuedDraws {} {
  play_rigged(() => {
    (id, people) = after_two_runs()
    expect puzzle_of(people, id).wordings
      == ["Add 3", "Double", "Add 5", "Halve, rounding down", "Subtract 2", "Add 7"]
    seen = board_of(people[0], id)
    expect seen.runs.map(run => (run.steps.map(step => step.card), run.result))
      == [(order_of("CAEFBD"), 19), (order_of("CAEDFB"), 26)]
    expect (seen.start, seen.answer, seen.stack) == (6, 32, order_of("CAEDFB")) and seen.is_my_turn
  })
}

test "a deal that wouldn't be played as it's written is noticed"
    with scenarios, Draws = QueuedDraws {} {
  (dealt, stack) = each(
    (double_and_halve(), "CABD"),  // This stack already gives the answer.
    (Deal { ..double_and_halve(), answer: 9 }, "CBAD"),
  )

  play_rigged(() => {
    (id, people) = gathered(["Ann", "Bo"])
    expect spill_rigged(people[0], id, dealt, order_of(stack)) fails NotDealt {}
  })
}
