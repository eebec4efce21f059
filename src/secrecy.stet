// Proves that what someone is sent doesn't depend on a secret. Each proof makes a call in two
// worlds that differ only in that secret, and compares what comes of it. Nothing calls this code.
import calls { CallError, Seen }
import error
import server/backend { Tx, User }
import server/private_rows { Private }
import ../share/cards { Card }
import ../share/invitation_code
import ../share/machine { Instruction }
import ../share/round_name { Turn }
import ../share/score { Score }
import ./access
import ./account
import ./boards { Board }
import ./deal { Deal }
import ./history { PastRound }
import ./keys { NoteOrGuessKey, RoundKey, ScratchOrderKey }
import ./rooms { ListedRoom, ShownRoom }
import ./round { Move, Round }
import ./seating { Invitation }
import ./state { Note, State }
import ./talk { ShownLine }
import ./turns

// Every query, with its arguments. Add a case for each new one.
pub type Query =
  | my_name
  | my_rooms
  | room(id: Text)
  | invitation(code: Text)
  | latest_board(id: Text)
  | past_board(id: Text, number: Int)
  | history(id: Text)
  | my_score(id: Text)
  | talk(id: Text)

type Reply =
  | name(Text)
  | rooms(List<ListedRoom>)
  | room(ShownRoom)
  | invitation(Invitation)
  | board(Board?)
  | history(List<PastRound>)
  | score(Score?)
  | talk(List<ShownLine>)

type Outcome<T, E> = replied(T) | refused(E)

// A refusal can give a secret away too, so it's compared as a reply is.
fn outcome<T, E>(call: fn() -> T fails E) -> Outcome<T, E> {
  :replied(call() catch refusal { return :refused(refusal) })
}

fn reply_to(db: State, user: User, query: Query) -> Reply {
  match query {
    :my_name => :name(account.my_name(user, db))
    :my_rooms => :rooms(rooms.mine(user, db))
    :room(id) => :room(rooms.show(user, db, id))
    :invitation(code) => :invitation(seating.invitation(user, db, code))
    :latest_board(id) => :board(boards.latest(user, db, id))
    :past_board(id, number) => :board(boards.past(user, db, id, number))
    :history(id) => :history(history.rounds(user, db, id))
    :my_score(id) => :score(history.my_score(user, db, id))
    :talk(id) => :talk(talk.recent(user, db, id))
  }
}

// ## The cards

fn replace_deal(edit db: State, key: RoundKey, other: Deal) {
  (room_id, _) = key
  db.deals.put(key, Private(room_id, other))
}

// No query but the board depends at all on a deal that's in play, so a score is never a hint.
pub fn cards_change_no_other_reply(
  edit db: State,
  user: User,
  query: Query,
  key: RoundKey,
  other: Deal,
) -> ProofOnly<Bool> fails nothing {
  proved require query is not :latest_board(_) and db.rounds.row(key)?.is_in_play() == true
  claim result

  before = outcome(() => reply_to(db, user, query))
  replace_deal(edit db, key, other)
  after = outcome(() => reply_to(db, user, query))
  prove identical(before, after) by { cases query }
  proof_only(identical(before, after))
}

// Two deals for this round give the viewer the same cards, and the same inputs in each run that was
// spent. Everyone else's cards may differ, and so may the original order. For someone who holds no
// cards, that's any two deals of the right size.
spec fn look_alike(first: Deal, second: Deal, played: Round, viewer: Str) -> Bool {
  count = played.stack.size
  first.faces.size == count
    and second.faces.size == count
    and (every card in 0..count {
      if played.players.get(card / 2) == viewer { first.faces[card] == second.faces[card] }
    })
    and every run in played.runs {
      run.stack.all(card => card < count) and every place in 0..run.stack.size {
        if played.players.get(run.stack[place] / 2) == viewer {
          first.number_after(run.stack[..place]) == second.number_after(run.stack[..place])
        }
      }
    }
}

// The board is the same for any two deals that look alike to whoever asks.
pub fn hidden_cards_change_no_board(
  edit db: State,
  user: User,
  id: Text,
  key: RoundKey,
  first: Deal,
  second: Deal,
) -> ProofOnly<Bool> fails nothing {
  proved require db.rounds.row(key) is some(played)
    and played.is_in_play()
    and look_alike(first, second, played, user.id)
  claim result

  replace_deal(edit db, key, first)
  spec first_world = db
  before = outcome(() => boards.latest(user, db, id))
  replace_deal(edit db, key, second)
  after = outcome(() => boards.latest(user, db, id))

  // These steps take the prover through the two boards, a part at a time.
  if before is :replied(some(one)) and after is :replied(some(other)) {
    spec number = one.turn.round
    spec one_deal = access.saved_deal(first_world, id, number) else first
    spec other_deal = access.saved_deal(db, id, number) else first
    prove one.turn == other.turn
    prove number == db.rounds.count_in(:under(id))
    prove one.cards.size == other.cards.size and one.runs.size == other.runs.size
    prove if key == (id, number) {
      identical(one_deal, first) and identical(other_deal, second)
    } else {
      identical(one_deal, other_deal)
    }

    prove every i in 0..one.cards.size { identical(one.cards[i].face, other.cards[i].face) }
    prove every i in 0..one.cards.size { identical(one.cards[i], other.cards[i]) }
    prove identical(one.cards, other.cards)
    prove every i in 0..one.runs.size { identical(one.runs[i].steps, other.runs[i].steps) }
    prove every i in 0..one.runs.size { identical(one.runs[i], other.runs[i]) }
    prove identical(one.runs, other.runs)
    prove identical(one.original, other.original)
    prove identical(one, other)
  }

  proof_only(identical(before, after))
}

// Ending a turn is the only mutation that can open a deal (see main.stet). Whatever the cards are,
// it's accepted or refused in the same words. It saves the same rows too, unless it spends a run
// whose result is different.
pub fn cards_change_only_a_runs_result(
  edit db: State,
  edit other_db: State,
  edit tx: Tx,
  edit same_tx: Tx,
  user: User,
  seen: Seen<Turn>,
  move: Move?,
  spends_run: Bool,
  key: RoundKey,
  other: Deal,
) -> ProofOnly<Bool> fails nothing {
  proved require identical(db, other_db) and identical(tx, same_tx)
  claim result

  replace_deal(edit other_db, key, other)
  one = refusal_of_turn(edit db, edit tx, user, seen, move, spends_run)
  two = refusal_of_turn(edit other_db, edit same_tx, user, seen, move, spends_run)
  spec played = (seen.value.room_id, seen.value.round)
  spec results_differ = spends_run
    and one is none
    and db.rounds.row(played)?.runs.last()?.result
      != other_db.rounds.row(played)?.runs.last()?.result
  prove identical(one, two)
  prove if not results_differ { identical(db.rounds.contents(), other_db.rounds.contents()) }
  prove if not results_differ { identical(db.lines.contents(), other_db.lines.contents()) }
  prove if not results_differ { identical(db.flags.contents(), other_db.flags.contents()) }
  proof_only(identical(one, two) and (results_differ or agree_but_for_deals(db, other_db)))
}

type Refusal = refused(CallError) | failed(error.Error)

fn refusal_of_turn(
  edit db: State,
  edit tx: Tx,
  user: User,
  seen: Seen<Turn>,
  move: Move?,
  spends_run: Bool,
) -> Refusal? {
  turns.finish(user, edit db, edit tx, seen, move, spends_run) catch failure {
    return match failure {
      CallError(e) => Refusal.refused(e)
      error.Error(e) => Refusal.failed(e)
    }
  }

  none
}

spec fn agree_but_for_deals(one: State, other: State) -> Bool {
  State {
    names,
    rooms: rooms_saved,
    rounds,
    given_names,
    deals: _,
    lines,
    flags,
    notes,
    guesses,
    scratch_orders,
  } = one

  identical(names.contents(), other.names.contents())
    and identical(rooms_saved.contents(), other.rooms.contents())
    and identical(rounds.contents(), other.rounds.contents())
    and identical(given_names.contents(), other.given_names.contents())
    and identical(lines.contents(), other.lines.contents())
    and identical(flags.contents(), other.flags.contents())
    and identical(notes.contents(), other.notes.contents())
    and identical(guesses.contents(), other.guesses.contents())
    and identical(scratch_orders.contents(), other.scratch_orders.contents())
}

// ## Pencil notes and worksheets

fn writer_of(key: NoteOrGuessKey) -> Str {
  (_, _, _, writer) = key
  writer
}

fn arranger_of(key: ScratchOrderKey) -> Str {
  (_, _, arranger) = key
  arranger
}

// Writing, changing or rubbing out a note makes no difference to anyone but its writer.
pub fn others_notes_change_no_reply(
  edit db: State,
  user: User,
  query: Query,
  key: NoteOrGuessKey,
  note: Note?,
) -> ProofOnly<Bool> fails nothing {
  proved require writer_of(key) != user.id
  claim result

  before = outcome(() => reply_to(db, user, query))
  one = past_rounds_behind(db, user, query)
  if note is some(text) {
    db.notes.put(key, Private(writer_of(key), text))
  } else {
    db.notes.remove(key)
  }

  after = outcome(() => reply_to(db, user, query))
  other = past_rounds_behind(db, user, query)
  prove identical(one, other)
  prove identical(before, after) by { cases query }
  proof_only(identical(before, after))
}

// Making, changing or clearing a guess makes no difference to anyone else, in any round. So nobody
// else can tell any part of its writer's score.
pub fn others_guesses_change_no_reply(
  edit db: State,
  user: User,
  query: Query,
  key: NoteOrGuessKey,
  guess: Instruction?,
) -> ProofOnly<Bool> fails nothing {
  proved require writer_of(key) != user.id
  claim result

  before = outcome(() => reply_to(db, user, query))
  one = past_rounds_behind(db, user, query)
  if guess is some(made) {
    db.guesses.put(key, Private(writer_of(key), made))
  } else {
    db.guesses.remove(key)
  }

  after = outcome(() => reply_to(db, user, query))
  other = past_rounds_behind(db, user, query)

  // These steps take the prover through the past rounds, which a score is added up from.
  prove one.size == other.size
  prove every i in 0..one.size { identical(one[i].score, other[i].score) }
  prove identical(one, other)
  prove identical(before, after) by { cases query }
  proof_only(identical(before, after))
}

fn past_rounds_behind(db: State, user: User, query: Query) -> List<PastRound> {
  match query {
    :history(id) | :my_score(id) => history.rounds(user, db, id) catch _ { [] }
    else => []
  }
}

// Nor does arranging a scratch order, or dropping it.
pub fn others_scratch_orders_change_no_reply(
  edit db: State,
  user: User,
  query: Query,
  key: ScratchOrderKey,
  order: List<Card>?,
) -> ProofOnly<Bool> fails nothing {
  proved require arranger_of(key) != user.id
  claim result

  before = outcome(() => reply_to(db, user, query))
  if order is some(arranged) {
    db.scratch_orders.put(key, Private(arranger_of(key), arranged))
  } else {
    db.scratch_orders.remove(key)
  }

  after = outcome(() => reply_to(db, user, query))
  prove identical(before, after) by { cases query }
  proof_only(identical(before, after))
}

// ## Rooms

// Someone who asks about a room that they aren't in is told just what an empty server would tell
// them.
pub fn strangers_learn_nothing(db: State, user: User, query: Query) -> ProofOnly<Bool>
    fails nothing {
  claim result

  is_stranger = match query {
    :room(id) | :latest_board(id) | :past_board(id, _) | :history(id) | :my_score(id) | :talk(id) =>
      db.rooms.get(id)?.people.has(user.id) != true
    :my_name | :my_rooms | :invitation(_) => false
  }

  if not is_stranger { return proof_only(true) }
  here = outcome(() => reply_to(db, user, query))
  when_empty = outcome(() => reply_to(State {}, user, query))
  proof_only(identical(here, when_empty))
}

// Any two codes that no room has are refused in the same words, both for looking and for coming in.
// So one that has been replaced is no better than one that's made up.
pub fn dead_codes_are_alike(
  edit db: State,
  edit tx: Tx,
  user: User,
  replaced: Text,
  made_up: Text,
) -> ProofOnly<Bool> fails nothing {
  proved require is_dead(db, replaced) and is_dead(db, made_up)
  claim result

  look = outcome(() => seating.invitation(user, db, replaced))
  other_look = outcome(() => seating.invitation(user, State {}, made_up))
  entry = outcome(() => seating.enter(user, edit db, edit tx, replaced))
  other_entry = outcome(() => seating.enter(user, edit db, edit tx, made_up))
  proof_only(identical(look, other_look) and identical(entry, other_entry) and entry is :refused(_))
}

spec fn is_dead(db: State, code: Str) -> Bool {
  every id: Text { db.rooms.row(id)?.invitation != invitation_code.tidied(code) }
}
