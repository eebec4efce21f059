// These scenes play on a line where every reply is late.
import net
import tasks
import test_tabs { BrowserTab, css }
import server/scenarios { TestClient, becomes_true }
import ../share/machine { Instruction }
import ./boards { Board }
import ./leaving
import ./main { serve, server_settings }
import ./spilling { board_of, dealt_in }
import ./turns { play_turn }

with scenarios, test_tabs, Lag = SetLag {}

// How long each reply takes.
port Lag {
  set(reply_time: Duration)
  reply_time() -> Duration
}

shared type SetLag { current: Duration = 0s }

SetLag is Lag {
  fn set(edit self, reply_time: Duration) { @current = reply_time }
  fn reply_time(self) -> Duration { @current }
}

type LaggingNet {}

LaggingNet is Net {
  forward listen,
    listen_as,
    accept,
    connect,
    connect_public,
    read,
    read_some,
    peek,
    write_pieces,
    write_counted,
    write_some,
    wait_for_any,
    wait_for_close,
    bytes_written,
    unacked_bytes,
    peer_key,
    cancel_on_close,
    shutdown,
    cancel_holder,
    close,
    reset_on_close,
    is_open,
    keep_open,
    attach_to_task

  fn write(self, c: net.Conn, bytes: [u8]) -> Net.write {
    if bytes.starts_with("HTTP/") { _ = tasks.sleep(Lag.reply_time()) }
    Net.write(c, bytes)
  }
}

fn play_lagging(scene: fn()) {
  scenarios.run(() => {
    with Net = LaggingNet {} { serve() }
  }, settings: server_settings(), scene)
}

const long_note = "maybe add seven or else it is a double"

fn wait_until(time: Moment) {
  if Clock.now() < time { scenarios.wait(time - Clock.now()) }
}

// Types at the end of a note, at five keys a second. That goes by the clock, since a step may take
// up to half a second.
fn pencil(tab: BrowserTab, letter: Str, text: Str) {
  tab.focus("Your private note on {letter}")
  tab.press("end")
  began = Clock.now()
  for index, char in text.chars.list() {
    wait_until(began + 200ms * index)
    tab.press(if char == ' ' { "space" } else { "{char}" })
  }
}

// The person's board as the server has it, this long after `steps` began.
fn board_after(time: Duration, person: TestClient, id: Str, steps: fn()) -> Board {
  began = Clock.now()
  steps()
  expect Clock.now() <= began + time
  wait_until(began + time)
  board_of(person, id)
}

test "a long note doesn't hold up a pass" {
  set_time_limit(2m)
  (reply_time, limit) = each((600ms, 2s), (1200ms, 4s))
  play_lagging(() => {
    (id, people) = dealt_in(["Ann", "Bo"])
    ann = people[0].open_tab("/rooms/{id}")
    Lag.set(reply_time)
    pencil(ann, "C", long_note)
    saved = board_after(limit, people[0], id, () => ann.click("Pass"))
    expect saved.seat_to_play == 1 and saved.cards[2].note == long_note
  })
}

test "a long note and the guess after it are kept, whoever then ends the round" {
  set_time_limit(2m)
  play_lagging(() => {
    (id, people) = dealt_in(["Ann", "Bo"])
    for _ in 0..4 { play_turn(people, id, spends_run: true) }
    ann = people[0].open_tab("/rooms/{id}")
    Lag.set(600ms)
    pencil(ann, "C", long_note)
    ann.type("Your guess for C", "Double")
    if each(true, false) {
      scenarios.wait(5s)
      people[1].send(Server.leaving.leave(id, :the_round))
    } else {
      ann.click("Run as it is")
      ann.click("Run it")
    }

    expect becomes_true(5s, () => ann.is_visible("Bo · your note “{long_note}”"))
    is_right = board_of(people[0], id).cards[2].face == some(Instruction.double)
    expect ann.texts(css(".marked-guess > *"))
      == [if is_right { "Right" } else { "Wrong" }, "Your guess: Double"]
    expect not ann.screen().contains("That round is over.")
  })
}
