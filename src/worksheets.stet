// Saves jottings, which are what someone writes for themselves during a round: their pencil notes,
// and the guesses and scratch order on their worksheet. Those come back on their own board, and
// their page does the sums, so nothing here or there needs the deal.
import calls { CallError }
import error
import server/backend { User }
import server/private_rows { Private }
import ../share/cards { Card }
import ../share/limits { max_cards }
import ../share/machine { Instruction }
import ../share/round_name { CardName, RoundName }
import ./access
import ./keys
import ./round { Round }
import ./state { State }

pub type Note = state.Note

pub type Jotting = note(Card, Note) | guess(Card, Instruction?) | scratch_order(List<Card>?)

// That's enough for a note and a guess on every card, and a scratch order. It's never empty, since
// it's each jotting that checks who is saving it.
pub type Jottings = List<Jotting> where 1 <= it.size <= 2 * max_cards + 1

// The page saves all its jottings by this call, several at a time, so that on a slow line they
// don't each wait for a reply. `marks` is their name in the request, which open tabs still send.
export mutation save(user: User, edit db: State, name: RoundName, marks: Jottings) {
  claim identical(db, State {
    ..old db,
    notes: db.notes,
    guesses: db.guesses,
    scratch_orders: db.scratch_orders,
  })

  for jotting in marks {
    match jotting {
      :note(card, note) => save_note(user, edit db, name.card(card), note)
      :guess(card, guess) => save_guess(user, edit db, name.card(card), guess)
      :scratch_order(order) => save_scratch_order(user, edit db, name, order)
    }
  }
}

// ## Each kind of jotting
// Anyone in the room can make these, even if they're only watching. Each lists the failures that
// any export has, so that an older route can claim to be the same as it.

// A blank note rubs it out.
pub fn save_note(user: User, edit db: State, name: CardName, note: Note)
    fails CallError | error.Error {
  claim succeeds
    == (open_round(old db, user.id, name.room_id, name.round) is some(current)
      and current.players.get(name.card / 2) is some(holder)
      and holder != user.id)

  writer = access.member(db, user, name.room_id)
  played = access.round_in_play(db, writer, name.round)
  access.check_is_anothers(played, writer, name.card, "pencil notes on")

  key = keys.for_note_or_guess(writer, name.round, name.card)
  if note.is_blank() { db.notes.remove(key) } else { db.notes.put(key, Private(writer.id, note)) }
}

// Passing none clears the guess.
fn save_guess(user: User, edit db: State, name: CardName, guess: Instruction?)
    fails CallError | error.Error {
  spec key = (name.room_id, name.round, Int(name.card), user.id)
  claim succeeds
    == (open_round(old db, user.id, name.room_id, name.round) is some(current)
      and current.players.get(name.card / 2) is some(holder)
      and holder != user.id
      and if guess is some(wanted) { current.tray.instructions().has(wanted) })

  // It's saved as it was given, and nothing else changes.
  claim if succeeds { db.guesses.row(key) == guess.map(it => Private(user.id, it)) }
  claim db.guesses.differs_only_at(old db.guesses, key)
  claim identical(db, State { ..old db, guesses: db.guesses })

  writer = access.member(db, user, name.room_id)
  played = access.round_in_play(db, writer, name.round)
  access.check_is_anothers(played, writer, name.card, "guess")

  row_key = keys.for_note_or_guess(writer, name.round, name.card)
  instruction = guess else return db.guesses.remove(row_key)
  if not played.tray.instructions().has(instruction) {
    fail calls.invalid("This round's tray has no such card.")
  }

  db.guesses.put(row_key, Private(writer.id, instruction))
}

// Passing none has it follow the stack again.
fn save_scratch_order(user: User, edit db: State, name: RoundName, order: List<Card>?)
    fails CallError | error.Error {
  spec key = (name.room_id, name.round, user.id)
  claim succeeds
    == (open_round(old db, user.id, name.room_id, name.round) is some(current)
      and if order is some(wanted) { cards.is_full_stack(wanted, 2 * current.players.size) })

  // It's saved as it was given, and nothing else changes.
  claim if succeeds {
    db.scratch_orders.row(key) == order.map(it => Private(user.id, it))
  }

  claim db.scratch_orders.differs_only_at(old db.scratch_orders, key)
  claim identical(db, State { ..old db, scratch_orders: db.scratch_orders })

  writer = access.member(db, user, name.room_id)
  played = access.round_in_play(db, writer, name.round)

  row_key = keys.for_scratch_order(writer, name.round)
  arranged = order else return db.scratch_orders.remove(row_key)
  if not cards.is_full_stack(arranged, played.stack.size) {
    fail calls.invalid("An order needs each of the round's cards exactly once.")
  }

  db.scratch_orders.put(row_key, Private(writer.id, arranged))
}

// The round, if the user is in its room and it's in play.
spec fn open_round(db: State, user_id: Str, room_id: Str, number: Int) -> Round? {
  played = try db.rounds.row((room_id, number))
  is_in_room = db.rooms.row(room_id)?.people.has(user_id) == true
  if is_in_room and played.is_in_play() { played } else { none }
}

// ## Older routes
// An earlier release's page saved one jotting at a time, by these and by `markings.set_note`. They
// still answer, for a tab that's been open since then. Today's page may not call them (app.stet).

export mutation set_guess(user: User, edit db: State, name: CardName, guess: Instruction?) {
  claim same as save_guess

  save_guess(user, edit db, name, guess)
}

export mutation set_scratch_order(user: User, edit db: State, name: RoundName, order: List<Card>?) {
  claim same as save_scratch_order

  save_scratch_order(user, edit db, name, order)
}
