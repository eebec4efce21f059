// The steps that scenes share, each taken by calling the server.
import calls { Seen }
import server/scenarios { TestClient }
import ../share/cards { Card }
import ../share/machine { Instruction }
import ../share/round_name { CardName, RoundName }
import ../share/trays { Tray }
import ./account { joined, joined_as }
import ./boards { Board }
import ./leaving
import ./puzzles { Puzzle }
import ./rooms
import ./round { Move }
import ./samples { order_of }
import ./seating
import ./spilling
import ./turns
import ./worksheets

// ## Rooms

// The names may be the same, since the addresses are person0@example.com and so on.
pub fn accounts_named(names: [Str]) -> List<TestClient> {
  List.filled_by(names.size, i => joined_as(names[i], "person{i}"))
}

// Has the first of these people open a room, and the rest come in. Returns its id, and them.
pub fn gathered(names: [Str]) -> (Text, List<TestClient>) {
  people = accounts_named(names)
  id = people[0].send(Server.seating.open("Night shift"))
  for guest in people[1..] { _ = guest.send(Server.seating.enter(code_of(people[0], id))) }
  (id, people)
}

// Has someone new come into the host's room.
pub fn latecomer(name: Str, host: TestClient, id: Str) -> TestClient {
  person = joined(name)
  _ = person.send(Server.seating.enter(code_of(host, id)))
  person
}

pub fn code_of(member: TestClient, id: Str) -> Text {
  member.send(Server.rooms.show(id)).invitation
}

pub fn id_in(person: TestClient, room_id: Str) -> Text {
  everyone = person.send(Server.rooms.show(room_id)).people
  copy (everyone.first_where(it => it.is_me) else panic("they're in the room")).id
}

pub fn names_in(id: Str, member: TestClient) -> List<Text> {
  member.send(Server.rooms.show(id)).people.map(it => it.name)
}

// ## Rounds

// Gathers these people, and has the first spill the tray. Returns the room's id, and them.
pub fn dealt_in(names: [Str], tray: Tray = :payroll) -> (Text, List<TestClient>) {
  (id, people) = gathered(names)
  people[0].send(Server.spilling.spill(id, tray, people.size))
  (id, people)
}

pub fn board_of(person: TestClient, id: Str) -> Board {
  person.send(Server.boards.latest(id)) else panic("the tray hasn't been spilled")
}

pub fn puzzle_of(players: [TestClient], id: Str) -> Puzzle {
  faces = players.flat_map(player => board_of(player, id).cards.filter_map(shown => shown.face))
  seen = board_of(players[0], id)
  Puzzle { start: seen.start, answer: seen.answer, wordings: faces.map(face => face.wording()) }
}

// Has whoever's turn it is play it.
pub fn play_turn(players: [TestClient], id: Str, move: Move? = none, spends_run: Bool = false) {
  seen = board_of(players[0], id)
  players[seen.seat_to_play].send(Server.turns.finish(Seen.of(seen.turn), move, spends_run))
}

// Puts the stack in this order from the top down, with each card moved by its holder.
pub fn arrange(players: [TestClient], id: Str, order: [Card]) {
  for place, card in order {
    while board_of(players[0], id).seat_to_play != card / 2 { play_turn(players, id) }
    play_turn(players, id, Move { card, place })
  }
}

pub fn win(players: [TestClient], id: Str) {
  arrange(players, id, puzzle_of(players, id).solutions()[0])
  play_turn(players, id, spends_run: true)
}

pub type Ending = won | lost | called_off | player_left

// Ends a round in which no run has been spent. It's the last of the players who leaves.
pub fn end_round(players: [TestClient], id: Str, ending: Ending) {
  match ending {
    :won => win(players, id)
    :lost => for _ in 0..5 { play_turn(players, id, spends_run: true) }
    :called_off => players[0].send(Server.turns.call_off(id, board_of(players[0], id).turn.round))
    :player_left => players[players.size - 1].send(Server.leaving.leave(id, :the_round))
  }
}

// Has the host spill this many rounds, and call each off. Returns who began them.
pub fn openers(count: Int, host: TestClient, id: Str) -> List<Text> {
  List.filled_by(count, _ => {
    host.send(Server.spilling.spill(id, :payroll, host.send(Server.rooms.show(id)).people.size))
    spilled = board_of(host, id)
    host.send(Server.turns.call_off(id, spilled.turn.round))
    spilled.players[spilled.seat_to_play]
  })
}

// ## Worksheets

pub fn guess(person: TestClient, id: Str, card: Card, instruction: Instruction?, round: Int = 1) {
  person.send(Server.worksheets.set_guess(CardName { room_id: id, round, card }, instruction))
}

// Looks over the players' shoulders, and has someone guess the others' cards in the latest round.
// In `pattern`, "r" is a right guess, "w" a wrong one, "c" a right one that's then cleared, and "."
// none.
pub fn guess_by_pattern(person: TestClient, players: [TestClient], id: Str, pattern: Str) {
  (seen, truth) = (board_of(person, id), puzzle_of(players, id).wordings)
  for place, shown in seen.cards.filter(it => not it.is_mine) {
    letter = pattern.bytes.get(place) else '.'
    if letter == '.' { continue }
    picked = seen.tray.instructions()
      .first_where(it => (it.wording() == truth[shown.card]) == (letter != 'w'))
    guess(person, id, shown.card, picked, round: seen.turn.round)
    if letter == 'c' { guess(person, id, shown.card, none, round: seen.turn.round) }
  }
}

pub fn guesses_of(person: TestClient, id: Str) -> List<Instruction?> {
  board_of(person, id).cards.map(shown => shown.guess)
}

pub fn set_scratch(person: TestClient, id: Str, letters: Str?) {
  name = RoundName { room_id: id, round: 1 }
  person.send(Server.worksheets.set_scratch_order(name, letters.map(it => order_of(it))))
}
