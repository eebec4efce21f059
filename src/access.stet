// Who may see and do what. Queries and mutations get their rows from these functions, and don't
// test the user themselves.
import calls
import server/backend { User }
import server/private_rows
import ../share/cards { Card }
import ../share/flag { Flag }
import ../share/invitation_code
import ../share/machine { Instruction }
import ../share/score { Score }
import ./deal { Deal }
import ./keys { RoundKey }
import ./line { Line }
import ./room { Room }
import ./round { Round }
import ./sight { Sight }
import ./state { State }

// The rooms that the user is in, with their ids, newest first.
pub fn rooms(db: State, user: User) -> List<(Text, Room)> {
  db.rooms.all_with_key(it => it.person, user.id).to_list().reversed()
}

// Someone who is in a room. Only this module can make one, so no export can skip the check.
pub check Member { pub readonly id: Text, pub readonly room_id: Text, pub readonly room: Room }

// A stranger can't tell a room that they're not in from one that doesn't exist.
pub fn member(db: State, user: User, room_id: Str) -> Member {
  claim succeeds == (db.rooms.row(room_id) is some(saved) and saved.people.has(user.id))
  claim if succeeds {
    result.id == user.id and result.room_id == room_id and db.rooms.row(room_id) == result.room
  }

  if db.rooms.get(room_id) is some(room) and room.people.has(user.id) {
    return Member { id: user.id, room_id, room }
  }

  fail calls.not_found("You aren't in that room. Ask someone there for an invitation.")
}

pub fn Member.is_host(self) -> Bool { @room.host() == @id }

// `action` completes the refusal, "Only the host can …".
pub fn host(db: State, user: User, room_id: Str, action: Str) -> Member {
  found = member(db, user, room_id)
  if not found.is_host() { fail calls.forbidden("Only the host can {action}.") }
  found
}

// The room that a code invites anyone to, and its id.
pub fn invited_room(db: State, typed_code: Str) -> (Text, Room) {
  claim if succeeds {
    db.rooms.row(result.0) == result.1 and result.1.invitation == invitation_code.tidied(typed_code)
  }

  db.rooms.find(it => it.invitation, invitation_code.tidied(typed_code))
    else fail calls.not_found("That invitation doesn't work. Check the code, or ask for a new one.")
}

pub fn lines(db: State, viewer: Member) -> List<((Text, Int), Line)> {
  db.lines.all().under(viewer.room_id).to_list()
}

// ## Rounds

// The number of the room's latest round, or 0 before the first.
pub fn round_count(db: State, viewer: Member) -> Int { db.rounds.count_under(viewer.room_id) }

pub fn latest_round(db: State, viewer: Member) -> Round? {
  db.rounds.get(keys.for_round(viewer, round_count(db, viewer)))
}

pub fn rounds(db: State, viewer: Member) -> List<(RoundKey, Round)> {
  db.rounds.all().under(viewer.room_id).to_list()
}

pub fn numbered_round(db: State, viewer: Member, number: Int) -> Round {
  db.rounds.get(keys.for_round(viewer, number)) else fail calls.not_found("There's no such round.")
}

pub fn round_in_play(db: State, viewer: Member, number: Int) -> Round {
  current = numbered_round(db, viewer, number)
  if not current.is_in_play() { fail calls.invalid("That round is over.") }
  current
}

// All that the viewer may know of a round's deal. No query can get the deal itself.
pub fn sight_of(db: State, viewer: Member, number: Int) -> Sight {
  played = numbered_round(db, viewer, number)
  sight.of(played, deal_of(db, viewer, number), viewer.id)
}

fn check_is_playing(played: Round, viewer: Member) {
  if not played.players.has(viewer.id) { fail calls.forbidden("You're only watching this round.") }
}

pub fn check_is_to_play(played: Round, viewer: Member) {
  check_is_playing(played, viewer)
  if played.player_to_play() != viewer.id { fail calls.forbidden("It isn't your turn.") }
}

pub fn check_is_waiting(played: Round, viewer: Member) {
  check_is_playing(played, viewer)
  if played.player_to_play() == viewer.id {
    fail calls.forbidden("It's your own turn. You can pass.")
  }
}

// What comes out of the machine for this stack. main.stet lets only `turns.finish` ask.
pub fn trial_run(db: State, viewer: Member, number: Int, stack: [Card]) -> Int {
  deal_of(db, viewer, number).result_of(stack)
}

fn deal_of(db: State, viewer: Member, number: Int) -> Deal {
  stored = db.deals.get(keys.for_round(viewer, number)) else panic("a round is saved with its deal")
  stored.read(private_rows.read_as(viewer.room_id)) else panic("a room owns its deals")
}

// This is for claims, so no code can call it.
pub spec fn saved_deal(db: State, room_id: Str, number: Int) -> Deal? {
  stored = try db.deals.row((room_id, number))
  stored.read(private_rows.read_as(room_id))
}

// ## Flags, pencil notes and worksheets

pub fn check_holds(played: Round, viewer: Member, card: Card) {
  if played.players.get(cards.holder(card)) != viewer.id {
    fail calls.forbidden("You can only flag your own cards.")
  }
}

// `action` completes the refusal, "You can only … other people's cards."
pub fn check_is_anothers(played: Round, viewer: Member, card: Card, action: Str) {
  holder = played.players.get(cards.holder(card)) else fail calls.not_found("There's no such card.")
  if holder == viewer.id {
    fail calls.forbidden("You can only {action} other people's cards.")
  }
}

pub fn flag_on(db: State, viewer: Member, number: Int, card: Card) -> Flag? {
  db.flags.get(keys.for_flag(viewer, number, card))
}

// The viewer's own note, which is blank if they haven't made one.
pub fn note_on(db: State, viewer: Member, number: Int, card: Card) -> Text {
  stored = db.notes.get(keys.for_note_or_guess(viewer, number, card)) else return ""
  stored.read(private_rows.read_as(viewer.id)) else panic("a note is saved under its writer")
}

// The viewer's own guess, if they've made one.
pub fn guess_on(db: State, viewer: Member, number: Int, card: Card) -> Instruction? {
  stored = try db.guesses.get(keys.for_note_or_guess(viewer, number, card))
  guess =
    stored.read(private_rows.read_as(viewer.id)) else panic("a guess is saved under its writer")
  some(guess)
}

// The viewer's own score in one round, if it's over and they have a guess in it.
pub fn score_in(db: State, viewer: Member, number: Int, played: Round) -> Score? {
  claim if db.rounds.row((viewer.room_id, number)) is some(saved) and identical(saved, played) {
    is_true_score(result, db, viewer.id, viewer.room_id, number)
  }

  guesses = List.filled_by(played.stack.size, card => guess_on(db, viewer, number, Card(card)))
  sight.score_of(played, deal_of(db, viewer, number), viewer.id, guesses)
}

// It's the score that this person's saved guesses earn against that round's saved deal.
pub spec fn is_true_score(
  given: Score?,
  db: State,
  person: Str,
  room_id: Str,
  number: Int,
) -> Bool {
  played = db.rounds.row((room_id, number)) else return false
  dealt = saved_deal(db, room_id, number) else return false
  guesses =
    range_list(0, played.stack.size).map(card => saved_guess(db, person, room_id, number, card))
  sight.is_score(given, played, dealt, person, guesses)
}

spec fn saved_guess(db: State, person: Str, room_id: Str, number: Int, card: Int) -> Instruction? {
  stored = try db.guesses.row((room_id, number, card, person))
  stored.read(private_rows.read_as(person))
}

// The viewer's own scratch order, if they've arranged one.
pub fn scratch_order(db: State, viewer: Member, number: Int) -> List<Card>? {
  stored = try db.scratch_orders.get(keys.for_scratch_order(viewer, number))
  order =
    stored.read(private_rows.read_as(viewer.id)) else panic("an order is saved under its writer")
  some(order)
}
