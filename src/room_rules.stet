// How a room, and what people write in it, may change. `State.rules` holds every change to these.
import ../share/limits { cards_each, lines_kept }
import ./naming
import ./state { State }

pub fn sets_own_name(before: State, after: State, user: Str) -> Bool {
  after.names.all_changes(before.names, (id, _, _) => id == user)
}

// A room that doesn't exist has nobody in it.
pub fn seats_fairly(before: State, after: State, user: Str) -> Bool {
  after.rooms.all_changes(before.rooms, (_, old_room, new_room) => {
    is_fair_seating(old_room?.people else [], new_room?.people else [], user)
  })
}

fn is_fair_seating(before: [Text], after: [Text], user: Str) -> Bool {
  is_host = before.first() == user
  after.all(person => person == user or before.has(person))
    and before.all(person => person == user or is_host or after.has(person))
}

// The first in a room is its host, so whoever could change the order could take the room.
pub fn keeps_seats_in_order(before: State, after: State, user: Str) -> Bool {
  after.rooms.all_changes(before.rooms, (_, old_room, new_room) => {
    now = new_room else return true
    was = old_room?.people else []
    if now.people.has(user) and not was.has(user) {
      now.people == was + [Text(user)]
    } else {
      now.people == was.filter(person => now.people.has(person))
    }
  })
}

pub fn is_run_by_host(before: State, after: State, user: Str) -> Bool {
  after.rooms.all_changes(before.rooms, (_, old_room, new_room) => {
    (some(was), some(now)) = (old_room, new_room) else return true
    was.people[0] == user or (now.name == was.name and now.invitation == was.invitation)
  })
}

pub fn replaces_invitation(before: State, after: State, user: Str) -> Bool {
  after.rooms.all_changes(before.rooms, (_, old_room, new_room) => {
    (some(was), some(now)) = (old_room, new_room) else return true
    now.invitation != was.invitation
      or was.people.all(person => person == user or now.people.has(person))
  })
}

pub fn deletes_rooms_whole(before: State, after: State, user: Str) -> Bool {
  State {
    names: _,
    rooms,
    rounds,
    given_names,
    deals,
    lines,
    flags,
    notes,
    guesses,
    scratch_orders,
  } = after

  rooms.all_changes(before.rooms, (id, old_room, new_room) => {
    (some(was), none) = (old_room, new_room) else return true
    was.people.all(person => person == user)
      and rounds.count_under(id) == 0
      and given_names.count_under(id) == 0
      and deals.count_under(id) == 0
      and lines.count_under(id) == 0
      and flags.count_under(id) == 0
      and notes.count_under(id) == 0
      and guesses.count_under(id) == 0
      and scratch_orders.count_under(id) == 0
  })
}

pub fn names_its_people(before: State, after: State) -> Bool {
  names_newcomers = after.rooms.all_changes(before.rooms, (id, _, new_room) => {
    now = new_room else return true
    now.people.all(person => is_in(before, id, person) or after.given_names.has((id, person)))
  })

  names_newcomers and after.given_names.all_changes(before.given_names, ((id, person), _, name) => {
    name is none or is_in(after, id, person)
  })
}

// A name matches only itself.
pub fn tells_names_apart(before: State, after: State) -> Bool {
  after.given_names.all_changes(before.given_names, ((room_id, _), _, new_name) => {
    name = new_name else return true
    naming.match_count(after, room_id, name) <= 1
  })
}

pub fn keeps_given_names(before: State, after: State) -> Bool {
  after.given_names.all_changes(before.given_names, ((room_id, _), old_name, _) => {
    old_name is none or not after.rooms.has(room_id)
  })
}

pub fn writes_own_lines(before: State, after: State, user: Str) -> Bool {
  after.lines.all_changes(before.lines, (_, _, line) => line is none or line?.author_id == user)
}

// A line only goes to make way for a newer one, or with its room.
pub fn keeps_lines(before: State, after: State) -> Bool {
  after.lines.all_changes(before.lines, ((room_id, number), old_line, line) => {
    old_line is none
      or (line is none
        and (after.lines.has((room_id, number + lines_kept)) or not after.rooms.has(room_id)))
  })
}

pub fn flags_own_cards(before: State, after: State, user: Str) -> Bool {
  after.flags.all_changes(before.flags, ((room_id, number, card), _, _) => {
    not after.rooms.has(room_id)
      or (after.rounds.get((room_id, number)) is some(played)
        and played.players.get(card / cards_each) == user)
  })
}

pub fn changes_own_notes(before: State, after: State, user: Str) -> Bool {
  after.notes.all_changes(before.notes, ((room_id, _, _, writer), _, note) => {
    written = note else return writer == user or not after.rooms.has(room_id)
    writer == user and written.owner == user
  })
}

pub fn changes_own_worksheet(before: State, after: State, user: Str) -> Bool {
  own_guesses = after.guesses.all_changes(before.guesses, ((room_id, _, _, writer), _, guess) => {
    written = guess else return writer == user or not after.rooms.has(room_id)
    writer == user and written.owner == user
  })

  own_orders = after.scratch_orders.all_changes(
    before.scratch_orders,
    ((room_id, _, writer), _, order) => {
      written = order else return writer == user or not after.rooms.has(room_id)
      writer == user and written.owner == user
    },
  )

  own_guesses and own_orders
}

// A round's flags, notes and worksheets are part of its record once it's over.
pub fn marks_only_in_play(before: State, after: State) -> Bool {
  after.flags.all_changes(before.flags, (key, _, _) => may_mark(before, after, key.0, key.1))
    and after.notes.all_changes(before.notes, (key, _, _) => may_mark(before, after, key.0, key.1))
    and after.guesses.all_changes(
      before.guesses,
      (key, _, _) => may_mark(before, after, key.0, key.1),
    )
    and after.scratch_orders.all_changes(
      before.scratch_orders,
      (key, _, _) => may_mark(before, after, key.0, key.1),
    )
}

fn may_mark(before: State, after: State, room_id: Str, number: Int) -> Bool {
  before.rounds.get((room_id, number))?.is_in_play() == true or not after.rooms.has(room_id)
}

pub fn keeps_strangers_out(before: State, after: State, user: Str) -> Bool {
  State {
    names: _,
    rooms: _,
    rounds,
    given_names: _,
    deals,
    lines,
    flags,
    notes,
    guesses,
    scratch_orders,
  } = after

  rounds.all_changes(before.rounds, (key, _, _) => is_in(before, key.0, user))
    and deals.all_changes(before.deals, (key, _, _) => is_in(before, key.0, user))
    and flags.all_changes(before.flags, (key, _, _) => is_in(before, key.0, user))
    and notes.all_changes(before.notes, (key, _, _) => is_in(before, key.0, user))
    and guesses.all_changes(before.guesses, (key, _, _) => is_in(before, key.0, user))
    and scratch_orders.all_changes(before.scratch_orders, (key, _, _) => is_in(before, key.0, user))
    // Coming in adds a line.
    and lines.all_changes(before.lines, (key, _, _) => {
      is_in(before, key.0, user) or is_in(after, key.0, user)
    })
}

fn is_in(db: State, room_id: Str, user: Str) -> Bool {
  db.rooms.get(room_id)?.people.has(user) == true
}
