// These scenes start the server on a room that an earlier release saved.
import test_tabs { css }
import server/members
import server/private_rows { Private }
import server/rules
import server/saved_state
import server/scenarios { TestClient, anonymous, as_user, kill, run_command, start }
import server/store
import ../share/machine { Instruction }
import ./account { joined_as }
import ./deal { Deal }
import ./given_name { GivenNameIndexes }
import ./history
import ./keys { NoteOrGuessKey, RoundKey }
import ./leaving
import ./line { Line }
import ./main { serve, server_settings }
import ./room { Room, RoomIndexes }
import ./round { Round }
import ./samples { sample_deal, sample_round }
import ./scenes {
  board_of, guess, guesses_of, latecomer, names_in, openers, play_turn, set_scratch,
}
import ./seating
import ./state { Note, UserName }
import ./talk

with scenarios

const code = "K7QM2-X9DHT"

// Has an earlier release, whose state was an S, save some accounts and a room. `fill` is given the
// accounts' ids. Then starts today's server on that data, and signs everyone in for the scene.
fn play_upgraded<S: saved_state.Stored>(
  account_count: Int,
  fill: fn(edit S, List<Text>, Moment),
  scene: fn([TestClient]),
) {
  scenarios.run(
    serve,
    autostart: false,
    settings: server_settings(),
    other_programs: _ => save_as_earlier_release(account_count, fill),
    () => {
      expect run_command("", program: "older").exit_code == 0
      start([])
      scene(List.filled_by(account_count, i => signed_in("person{i}")))
    },
  )
}

fn save_as_earlier_release<S: saved_state.Stored>(
  account_count: Int,
  fill: fn(edit S, List<Text>, Moment),
) -> u8 {
  older = saved_state.Database<S>.new()
  with saved_state.Store = older.open(state.store_options) {
    password = members.hash_password("a-password", older)
    older.change(rules.no_caller(), (db, tx) => {
      var ids = List<Text>()
      for i in 0..account_count {
        ids.push(members.add_account(edit tx, "person{i}@example.com", password, older).id)
      }

      fill(edit db, ids, tx.now)
    })
  } catch e {
    panic("{e}")
  }

  0
}

fn signed_in(mailbox: Str) -> TestClient {
  signing_in = Server.account.sign_in("{mailbox}@example.com", "a-password")
  as_user(mailbox).with_login(anonymous().post_call(signing_in))
}

// ## From before rooms gave out names, and rounds had worksheets

// The tables that such a room has rows in.
type OlderState {
  names: store.Table<Text, UserName> = store.Table(),
  rooms: store.Table<Text, Room, store.InMemory, RoomIndexes> = store.Table(),
  rounds: store.Table<RoundKey, Round> = store.Table(),
  deals: store.Table<RoundKey, Private<Deal>> = store.Table(),
  lines: store.Table<(Text, Int), Line> = store.Table(),
  notes: store.Table<NoteOrGuessKey, Private<Note>> = store.Table(),
}

OlderState is store.Tables

OlderState is saved_state.Stored {
  keeps_members = true
  keeps_jobs = true

  fn rules(_before: OlderState, _after: OlderState, edit _tx: saved_state.Tx) {}
}

const account_names: List<UserName> = ["ANN", "Ann", "Bo", "Ann", "\u{3164}"]

// Three people are in the middle of a round, and a fourth has left. They came in the opposite order
// to that of their accounts' ids. The fifth account has a name that's no longer allowed.
fn fill_older_room(edit db: OlderState, ids: List<Text>, now: Moment) {
  for i, name in account_names { db.names.insert(ids[i], name) }
  [gone, second_ann, bo, ann, _] = ids else panic("there are five")
  players: List<Text> = [ann, bo, second_ann]
  db.rooms.put("room", Room { name: "Night shift", people: players, invitation: code })
  db.lines.put(("room", 1), Line { author_id: gone, at: now, event: :left })
  db.rounds.put(("room", 1), Round { ..sample_round(), players, stack: [2, 0, 3, 1, 4, 5] })
  db.notes.put(("room", 1, 2, ann), Private<Note>(ann, "adds?"))
  db.deals.put(("room", 1), Private("room", Deal {
    ..sample_deal(),
    faces: sample_deal().faces + [:add(5), :subtract(5)],
    original: [0, 3, 1, 2, 4, 5],
  }))
}

test "an older room's people are numbered in the order that they came, and play on" {
  play_upgraded(account_names.size, fill_older_room, accounts => {
    players = accounts[1..4].reversed()
    expect names_in("room", players[0]) == ["Ann", "Bo", "Ann (2)"]
    for spends_run in [false, false, true] { play_turn(players, "room", spends_run: spends_run) }
    run = copy board_of(players[1], "room").runs[0]
    expect run.spent_by == "Ann (2)" and run.result == 23

    players[0].send(Server.leaving.leave("room", :the_round))
    kill()
    start([])
    expect joined_as("Ann", "third").send(Server.seating.enter(code)) == "room"
    expect names_in("room", players[1]) == ["Bo", "Ann (2)", "Ann (3)"]
    expect board_of(players[1], "room").players == ["Ann", "Bo", "Ann (2)"]
  })
}

test "someone who had left an older room is named if they return, and so is an older account" {
  play_upgraded(account_names.size, fill_older_room, accounts => {
    [gone, _, bo, _, unseen] = accounts else panic("there are five")
    expect bo.send(Server.talk.recent("room"))[0].author == "ANN"
    for person in [copy gone, copy unseen] { _ = person.send(Server.seating.enter(code)) }
    expect names_in("room", unseen) == ["Ann", "Bo", "Ann (2)", "ANN (3)", "\u{3164}"]
  })
}

test "an older round has its pencil notes and an empty worksheet, and plays on" {
  play_upgraded(account_names.size, fill_older_room, accounts => {
    players = accounts[1..4].reversed()
    opened = board_of(players[0], "room")
    expect opened.cards.map(it => it.note) == ["", "", "adds?", "", "", ""]
    expect opened.cards.all(it => it.guess is none) and opened.scratch_order is none

    guess(players[0], "room", 2, :add(2))
    set_scratch(players[0], "room", "FEDCBA")
    play_turn(players, "room", spends_run: true)
    expect guesses_of(players[0], "room")[2]?.wording() == "Add 2"
    expect board_of(players[0], "room").runs[0].result == 23
  })
}

// ## From before there were scores

type UnscoredState {
  rooms: store.Table<Text, Room, store.InMemory, RoomIndexes> = store.Table(),
  rounds: store.Table<RoundKey, Round> = store.Table(),
  given_names: store.Table<(Text, Text), Text, store.InMemory, GivenNameIndexes> = store.Table(),
  deals: store.Table<RoundKey, Private<Deal>> = store.Table(),
  guesses: store.Table<NoteOrGuessKey, Private<Instruction>> = store.Table(),
}

UnscoredState is store.Tables

UnscoredState is saved_state.Stored {
  keeps_members = true
  keeps_jobs = true

  fn rules(_before: UnscoredState, _after: UnscoredState, edit _tx: saved_state.Tx) {}
}

fn seat(edit db: UnscoredState, players: List<Text>, names: [Str]) {
  for i, name in names { db.given_names.put(("room", players[i]), name) }
  db.rooms.put("room", Room { name: "Night shift", people: players, invitation: code })
}

// Ann and Bo have finished a round, in which she guessed one of his cards rightly.
fn fill_unscored_room(edit db: UnscoredState, players: List<Text>, _now: Moment) {
  seat(edit db, players, ["Ann", "Bo"])
  db.rounds.put(("room", 1), Round { ..sample_round(), players, is_called_off: true })
  db.deals.put(("room", 1), Private("room", sample_deal()))
  db.guesses.put(("room", 1, 3, players[0]), Private(players[0], Instruction.double))
}

test "a round that ended before there were scores counts toward one" with test_tabs {
  play_upgraded(2, fill_unscored_room, accounts => {
    ann = accounts[0].open_tab("/rooms/room/rounds")
    expect ann.texts(css(".stats dd")) == ["0", "0", "1 of 2", "None yet"]
    expect accounts[1].send(Server.history.my_score("room")) is none
  })
}

// ## From before the first turn followed the last round's

// Bo and Ann have finished three rounds. Bo began the third, which ended after this many turns.
fn fill_three_rounds(edit db: UnscoredState, players: List<Text>, turns_taken: Int) {
  seat(edit db, players, ["Bo", "Ann"])
  for number in 1..=3 {
    seat_to_play = (number - 1 + turns_taken) % 2
    played = Round { ..sample_round(), players, seat_to_play, turns_taken, is_called_off: true }
    db.rounds.put(("room", number), played)
    db.deals.put(("room", number), Private("room", sample_deal()))
  }
}

test "the first turn goes on from a round that an earlier release saved" {
  turns_taken = each(0, 3)
  play_upgraded<UnscoredState>(
    2,
    (db, players, _) => fill_three_rounds(edit db, players, turns_taken),
    accounts => {
      _ = latecomer("Cy", accounts[0], "room")
      expect openers(3, accounts[0], "room") == ["Ann", "Cy", "Bo"]
    },
  )
}
