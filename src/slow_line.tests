// These scenes play on a line where every reply is late.
import net
import tasks
import test_tabs { BrowserTab, css }
import server/scenarios { TestClient, becomes_true }
import ../share/cards { Card }
import ../share/machine { Instruction }
import ./boards { Board }
import ./leaving
import ./main { serve, server_settings }
import ./scenes { board_of, code_of, dealt_in, play_turn }
import ./screens { move_by_keys }
import ./seating

with scenarios, test_tabs, Lag = SetLag {}

// How long each reply takes.
port Lag {
  set(reply_time: Duration)
  reply_time() -> Duration
}

shared type SetLag { current: Duration = 0s }

SetLag is Lag {
  fn set(edit self, reply_time: Duration) { @current = reply_time }
  fn reply_time(self) -> Duration { @current }
}

type LaggingNet {}

LaggingNet is Net {
  forward listen,
    listen_as,
    accept,
    connect,
    connect_public,
    read,
    read_some,
    peek,
    write_pieces,
    write_counted,
    write_some,
    wait_for_any,
    wait_for_close,
    bytes_written,
    unacked_bytes,
    peer_key,
    cancel_on_close,
    shutdown,
    cancel_holder,
    close,
    reset_on_close,
    is_open,
    keep_open,
    attach_to_task

  fn write(self, c: net.Conn, bytes: [u8]) -> Net.write {
    if bytes.starts_with("HTTP/") { _ = tasks.sleep(Lag.reply_time()) }
    Net.write(c, bytes)
  }
}

fn play_lagging(scene: fn()) {
  scenarios.run(() => {
    with Net = LaggingNet {} { serve() }
  }, settings: server_settings(), scene)
}

const long_note = "maybe add seven or else it is a double"

fn wait_until(time: Moment) {
  if Clock.now() < time { scenarios.wait(time - Clock.now()) }
}

// Types at the end of a note, at five keys a second. That goes by the clock, since a step may take
// up to half a second.
fn pencil(tab: BrowserTab, letter: Str, text: Str) {
  tab.focus("Your private note on {letter}")
  tab.press("end")
  began = Clock.now()
  for index, char in text.chars.list() {
    wait_until(began + 200ms * index)
    tab.press(if char == ' ' { "space" } else { "{char}" })
  }
}

// The person's board as the server has it, this long after `steps` began.
fn board_after(time: Duration, person: TestClient, id: Str, steps: fn()) -> Board {
  began = Clock.now()
  steps()
  expect Clock.now() <= began + time
  wait_until(began + time)
  board_of(person, id)
}

test "a long note doesn't hold up a pass" {
  set_time_limit(2m)
  (reply_time, limit) = each((600ms, 2s), (1200ms, 4s))
  play_lagging(() => {
    (id, people) = dealt_in(["Ann", "Bo"])
    ann = people[0].open_tab("/rooms/{id}")
    Lag.set(reply_time)
    pencil(ann, "C", long_note)
    saved = board_after(limit, people[0], id, () => ann.click("Pass"))
    expect saved.seat_to_play == 1 and saved.cards[2].note == long_note
  })
}

test "a long note and the guess after it are kept, whoever then ends the round" {
  set_time_limit(2m)
  play_lagging(() => {
    (id, people) = dealt_in(["Ann", "Bo"])
    for _ in 0..4 { play_turn(people, id, spends_run: true) }
    ann = people[0].open_tab("/rooms/{id}")
    Lag.set(600ms)
    pencil(ann, "C", long_note)
    ann.type("Your guess for C", "Double")
    if each(true, false) {
      scenarios.wait(5s)
      people[1].send(Server.leaving.leave(id, :the_round))
    } else {
      ann.click("Run as it is")
      ann.click("Run it")
    }

    expect becomes_true(5s, () => ann.is_visible("Bo · your note “{long_note}”"))
    is_right = board_of(people[0], id).cards[2].face == some(Instruction.double)
    expect ann.texts(css(".guess-result > *"))
      == [if is_right { "Right" } else { "Wrong" }, "Your guess: Double"]
    expect not ann.screen().contains("That round is over.")
  })
}

test "a note is all saved though its writer at once leaves the screen, or signs out" {
  set_time_limit(2m)
  play_lagging(() => {
    (id, people) = dealt_in(["Ann", "Bo"])
    ann = people[0].open_tab("/rooms/{id}")
    Lag.set(1200ms)
    pencil(ann, "C", "add 7")
    ann.click(each("Past rounds", "Sign out"))
    scenarios.wait(10s)
    expect scenarios.stored_rows("notes").map(row => row.value.contains("add 7")) == [true]
  })
}

test "a long outage takes back all that was waiting, and the next note is saved" {
  play_lagging(() => {
    (id, people) = dealt_in(["Ann", "Bo"])
    ann = people[0].open_tab("/rooms/{id}")
    ann.set_network(:offline)
    pencil(ann, "C", "add 7")
    ann.type("Your guess for C", "Double")
    scenarios.wait(45s)
    ann.set_network(:ok)
    scenarios.wait(30s)
    expect ann.value("Your private note on C") == "" and ann.value("Your guess for C") == ""
    expect ann.has_text(
      css("body"),
      "While saving your note on C, “add 7”; your guess for C: The server can't be reached.",
    )

    pencil(ann, "D", "halves")
    scenarios.wait(1s)
    saved = board_of(people[0], id)
    expect saved.cards.map(it => it.note) == ["", "", "", "halves"] and saved.cards[2].guess is none
  })
}

// ## Any jottings, and whatever comes next

// Bo's and Cy's.
type OthersCard = Int where 2 <= it <= 5

// Each takes a fifth of a second. `next_guess` is what an arrow key does in a list of guesses.
type Stroke = types(OthersCard) | rubs_out(OthersCard) | next_guess(OthersCard) | slides(OthersCard)

// What someone has put on each card, and their scratch order.
data Written { notes: List<Text>, guesses: List<Instruction?>, scratch_order: List<Card>? }

fn written_in(board: Board) -> Written {
  Written {
    notes: board.cards.map(it => it.note),
    guesses: board.cards.map(it => it.guess),
    scratch_order: board.scratch_order,
  }
}

// Makes each stroke on the page, and returns what they should leave.
fn make_strokes(tab: BrowserTab, board: Board, strokes: [Stroke]) -> Written {
  (began, choices) = (Clock.now(), board.tray.instructions())
  var written = written_in(board)
  for index, stroke in strokes {
    wait_until(began + 200ms * index)
    match stroke {
      :types(card) => {
        pencil(tab, cards.letter(Card(card)), "{index % 10}")
        written.notes[card].add("{index % 10}")
      }
      :rubs_out(card) => {
        tab.press_in("Your private note on {cards.letter(Card(card))}", "end")
        tab.press("backspace")
        written.notes[card].truncate(max(0, written.notes[card].size - 1))
      }
      :next_guess(card) => {
        place = choices.find_where(it => written.guesses[card] == it) else -1
        next = choices[(place + 1) % choices.size]
        tab.type("Your guess for {cards.letter(Card(card))}", next.wording())
        written.guesses[card] = next
      }
      :slides(card) => {
        var order = copy (written.scratch_order else board.stack)
        from = order.find(Card(card)) else panic("an order has every card")
        move_by_keys(tab, cards.letter(Card(card)), [if from == 0 { "down" } else { "up" }])
        order.swap(from, if from == 0 { 1 } else { from - 1 })
        written.scratch_order = order
      }
    }
  }

  written
}

type NextStep = nothing | pass | last_run | flag | call_off | leave | show_out

fn take_step(tab: BrowserTab, step: NextStep) {
  labels: List<Str> = match step {
    :nothing => []
    :pass => ["Pass"]
    :last_run => ["Run as it is", "Run it"]
    :flag => ["Flag A stay"]
    :call_off => ["Call off the round", "Call it off"]
    :leave => ["Leave the room", "Leave"]
    :show_out => ["Show Bo out", "Show them out"]
  }

  for label in labels { tab.click(label) }
}

fn has_taken_effect(step: NextStep, board: Board) -> Bool {
  match step {
    :nothing => true
    :pass => board.seat_to_play == 1
    :last_run => board.outcome is :lost
    :flag => board.cards[0].flag is not none
    :call_off | :leave | :show_out => board.outcome is :called_off
  }
}

// Ann writes on the cards on a slow line, and takes one more step.
fn check_keeps_up(strokes: [Stroke], step: NextStep, reply_time: Duration) {
  play_lagging(() => {
    (id, people) = dealt_in(["Ann", "Bo", "Cy"])
    for turn in 0..6 { play_turn(people, id, spends_run: turn < 4) }
    (ann, opened) = (people[0].open_tab("/rooms/{id}"), board_of(people[0], id))
    Lag.set(reply_time)
    written = make_strokes(ann, opened, strokes)
    for card in 2..6 {
      expect ann.value("Your private note on {cards.letter(Card(card))}") == written.notes[card]
    }

    began = Clock.now()
    take_step(ann, step)
    wait_until(began + reply_time * 3)
    Lag.set(0s)
    expect has_taken_effect(step, board_of(people[2], id))
    if step is :leave {
      _ = people[0].send(Server.seating.enter(code_of(people[2], id)))
    }

    expect written_in(board_of(people[0], id)) == written

    // Nothing older is still on its way.
    scenarios.wait(10s)
    expect written_in(board_of(people[0], id)) == written
  })
}

test "whatever follows some jottings is saved within three replies, and so are they" {
  set_time_limit(3m)
  strokes: List<Stroke> = [2, 3, 4, 5].flat_map(card => [:types(card), :next_guess(card)])
  check_keeps_up(strokes + [:slides(4), :types(2)], each(NextStep.all), 1200ms)
}

test "any notes, guesses and scratch moves are saved within three replies" (
  strokes: [Stroke; 16],
  step: NextStep,
  is_very_slow: Bool,
) {
  set_time_limit(3m)
  check_keeps_up(strokes, step, if is_very_slow { 1200ms } else { 600ms })
}
