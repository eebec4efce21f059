// What players put on the backs of cards: flags on their own, and pencil notes on other people's.
import calls
import server/backend { User }
import server/private_rows { Private }
import ../share/flag { Flag }
import ../share/round_name { CardName }
import ./access
import ./keys
import ./state { State }

pub type Note = state.Note

// Passing none takes the flag off.
export mutation set_flag(user: User, edit db: State, name: CardName, flag: Flag?) {
  claim succeeds == (holder_in_play(old db, user.id, name) == user.id)

  player = access.member(db, user, name.room_id)
  access.check_holds(access.round_in_play(db, player, name.round), player, name.card)

  key = keys.for_flag(player, name.round, name.card)
  if flag is some(chosen) { db.flags.put(key, chosen) } else { db.flags.remove(key) }
}

// Anyone in the room can keep notes, even if they're only watching.
export mutation set_note(user: User, edit db: State, name: CardName, note: Note) {
  claim succeeds == (holder_in_play(old db, user.id, name) is some(holder) and holder != user.id)

  writer = access.member(db, user, name.room_id)
  played = access.round_in_play(db, writer, name.round)
  access.check_is_anothers(played, writer, name.card, "pencil notes on")

  key = keys.for_note_or_guess(writer, name.round, name.card)
  if note.is_blank() { db.notes.remove(key) } else { db.notes.put(key, Private(writer.id, note)) }
}

// Whoever holds the card, if the user is in its room and its round is in play.
spec fn holder_in_play(db: State, user_id: Str, name: CardName) -> Text? {
  played = try db.rounds.row((name.room_id, name.round))
  is_in_room = db.rooms.row(name.room_id)?.people.has(user_id) == true
  if is_in_room and played.is_in_play() { played.players.get(name.card / 2) } else { none }
}
