// How a room, and what people write in it, may change. `State.rules` holds every change to these.
import server/private_rows { Private }
import ../share/limits { cards_each, lines_kept }
import ./naming
import ./state { State }

// ## The log, flags, notes and worksheets

pub fn writes_own_lines(before: State, after: State, user: Str) -> Bool {
  after.lines.all_changes(before.lines, (_, _, line) => line is none or line?.author_id == user)
}

// A line only goes to make way for a newer one, or with its room.
pub fn keeps_lines(before: State, after: State) -> Bool {
  after.lines.all_changes(before.lines, ((room_id, number), old_line, line) => {
    old_line is none
      or (line is none
        and (after.lines.has((room_id, number + lines_kept)) or not after.rooms.has(room_id)))
  })
}

pub fn flags_own_cards(before: State, after: State, user: Str) -> Bool {
  after.flags.all_changes(before.flags, ((room_id, number, card), _, _) => {
    not after.rooms.has(room_id)
      or (after.rounds.get((room_id, number)) is some(played)
        and played.players.get(card / cards_each) == user)
  })
}

pub fn changes_own_notes(before: State, after: State, user: Str) -> Bool {
  after.notes.all_changes(before.notes, ((room_id, _, _, writer), _, note) => {
    is_own_change(after, user, room_id, writer, note)
  })
}

pub fn changes_own_worksheet(before: State, after: State, user: Str) -> Bool {
  own_guesses = after.guesses.all_changes(before.guesses, ((room_id, _, _, writer), _, guess) => {
    is_own_change(after, user, room_id, writer, guess)
  })

  own_orders = after.scratch_orders.all_changes(
    before.scratch_orders,
    ((room_id, _, writer), _, order) => is_own_change(after, user, room_id, writer, order),
  )

  own_guesses and own_orders
}

// The row is under the user's name and they own it, or else it has gone with its room.
fn is_own_change<T>(
  after: State,
  user: Str,
  room_id: Str,
  writer: Str,
  new_row: Private<T>?,
) -> Bool {
  written = new_row else return writer == user or not after.rooms.has(room_id)
  writer == user and written.owner == user
}

// A round's flags, notes and worksheets are part of its record once it's over.
pub fn writes_only_in_play(before: State, after: State) -> Bool {
  flags_in_play = after.flags.all_changes(before.flags, ((room_id, number, _), _, _) => {
    may_write(before, after, room_id, number)
  })

  notes_in_play = after.notes.all_changes(before.notes, ((room_id, number, _, _), _, _) => {
    may_write(before, after, room_id, number)
  })

  guesses_in_play = after.guesses.all_changes(before.guesses, ((room_id, number, _, _), _, _) => {
    may_write(before, after, room_id, number)
  })

  orders_in_play = after.scratch_orders.all_changes(
    before.scratch_orders,
    ((room_id, number, _), _, _) => may_write(before, after, room_id, number),
  )

  flags_in_play and notes_in_play and guesses_in_play and orders_in_play
}

fn may_write(before: State, after: State, room_id: Str, number: Int) -> Bool {
  before.rounds.get((room_id, number))?.is_in_play() == true or not after.rooms.has(room_id)
}

// ## Who is in a room, and who runs it

// A room that doesn't exist has nobody in it.
pub fn seats_fairly(before: State, after: State, user: Str) -> Bool {
  after.rooms.all_changes(before.rooms, (_, old_room, new_room) => {
    is_fair_seating(old_room?.people else [], new_room?.people else [], user)
  })
}

fn is_fair_seating(before: [Text], after: [Text], user: Str) -> Bool {
  is_host = before.first() == user
  after.all(person => person == user or before.has(person))
    and before.all(person => person == user or is_host or after.has(person))
}

// The first in a room is its host, so whoever could change the order could take the room.
pub fn keeps_seats_in_order(before: State, after: State, user: Str) -> Bool {
  after.rooms.all_changes(before.rooms, (_, old_room, new_room) => {
    now = new_room else return true
    was = old_room?.people else []
    if now.people.has(user) and not was.has(user) {
      now.people == was + [Text(user)]
    } else {
      now.people == was.filter(person => now.people.has(person))
    }
  })
}

pub fn is_run_by_host(before: State, after: State, user: Str) -> Bool {
  after.rooms.all_changes(before.rooms, (_, old_room, new_room) => {
    (some(was), some(now)) = (old_room, new_room) else return true
    was.people[0] == user or (now.name == was.name and now.invitation == was.invitation)
  })
}

pub fn replaces_invitation(before: State, after: State, user: Str) -> Bool {
  after.rooms.all_changes(before.rooms, (_, old_room, new_room) => {
    (some(was), some(now)) = (old_room, new_room) else return true
    now.invitation != was.invitation
      or was.people.all(person => person == user or now.people.has(person))
  })
}

pub fn deletes_rooms_whole(before: State, after: State, user: Str) -> Bool {
  State {
    names: _,
    rooms,
    rounds,
    given_names,
    deals,
    lines,
    flags,
    notes,
    guesses,
    scratch_orders,
  } = after

  rooms.all_changes(before.rooms, (id, old_room, new_room) => {
    (some(was), none) = (old_room, new_room) else return true
    was.people.all(person => person == user)
      and rounds.count_under(id) == 0
      and given_names.count_under(id) == 0
      and deals.count_under(id) == 0
      and lines.count_under(id) == 0
      and flags.count_under(id) == 0
      and notes.count_under(id) == 0
      and guesses.count_under(id) == 0
      and scratch_orders.count_under(id) == 0
  })
}

// ## People's names

pub fn sets_own_account_name(before: State, after: State, user: Str) -> Bool {
  after.names.all_changes(before.names, (id, _, _) => id == user)
}

pub fn keeps_names_unchanged(before: State, after: State) -> Bool {
  after.given_names.all_changes(before.given_names, ((room_id, _), old_name, _) => {
    old_name is none or not after.rooms.has(room_id)
  })
}

pub fn names_newcomers(before: State, after: State) -> Bool {
  has_their_names = after.rooms.all_changes(before.rooms, (id, _, new_room) => {
    now = new_room else return true
    now.people.all(person => is_in(before, id, person) or after.given_names.has((id, person)))
  })

  has_their_names and after.given_names.all_changes(before.given_names, ((id, person), _, name) => {
    name is none or is_in(after, id, person)
  })
}

// A name matches only itself.
pub fn tells_names_apart(before: State, after: State) -> Bool {
  after.given_names.all_changes(before.given_names, ((room_id, _), _, new_name) => {
    name = new_name else return true
    naming.match_count(after, room_id, name) <= 1
  })
}

// ## Everything in a room

pub fn keeps_strangers_out(before: State, after: State, user: Str) -> Bool {
  State {
    names: _,
    rooms: _,
    rounds,
    given_names: _,
    deals,
    lines,
    flags,
    notes,
    guesses,
    scratch_orders,
  } = after

  rounds.all_changes(before.rounds, (key, _, _) => is_in(before, key.0, user))
    and deals.all_changes(before.deals, (key, _, _) => is_in(before, key.0, user))
    and flags.all_changes(before.flags, (key, _, _) => is_in(before, key.0, user))
    and notes.all_changes(before.notes, (key, _, _) => is_in(before, key.0, user))
    and guesses.all_changes(before.guesses, (key, _, _) => is_in(before, key.0, user))
    and scratch_orders.all_changes(before.scratch_orders, (key, _, _) => is_in(before, key.0, user))
    // Coming in adds a line.
    and lines.all_changes(before.lines, (key, _, _) => {
      is_in(before, key.0, user) or is_in(after, key.0, user)
    })
}

fn is_in(db: State, room_id: Str, user: Str) -> Bool {
  db.rooms.get(room_id)?.people.has(user) == true
}
