// The flags that players put on their own cards, for everyone to see. This file's name is part of
// its routes' addresses.
import server/backend { User }
import ../share/flag { Flag }
import ../share/round_name { CardName }
import ./access
import ./keys
import ./state { Note, State }
import ./worksheets

// Passing none takes the flag off.
export mutation set_flag(user: User, edit db: State, name: CardName, flag: Flag?) {
  claim succeeds == (holder_in_play(old db, user.id, name) == user.id)

  player = access.member(db, user, name.room_id)
  access.check_holds(access.round_in_play(db, player, name.round), player, name.card)

  key = keys.for_flag(player, name.round, name.card)
  if flag is some(chosen) { db.flags.put(key, chosen) } else { db.flags.remove(key) }
}

// Whoever holds the card, if the user is in its room and its round is in play.
spec fn holder_in_play(db: State, user_id: Str, name: CardName) -> Text? {
  played = try db.rounds.row((name.room_id, name.round))
  is_in_room = db.rooms.row(name.room_id)?.people.has(user_id) == true
  if is_in_room and played.is_in_play() { played.players.get(name.card / 2) } else { none }
}

// ## An older route
// Notes belong to worksheets.stet. This is only here to keep its address, as the two at the end of
// that file are.

export mutation set_note(user: User, edit db: State, name: CardName, note: Note) {
  claim same as worksheets.save_note

  worksheets.save_note(user, edit db, name, note)
}
