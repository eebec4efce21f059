// What people go by in a room, so that two of the same name can be told apart.
import server/rules
import ../share/name_display { numbered }
import ./account
import ./given_name
import ./state { database, State }

// The name is fit to show beside any text. Someone who left before rooms gave out names has only
// their account's.
pub fn name_in(db: State, room_id: Str, person_id: Str) -> Text {
  name_display.isolated(
    db.given_names.get((room_id, person_id)) else account.name_of(db, person_id)
  )
}

// Someone who has been in the room before keeps the name that they had.
pub fn give_name(edit db: State, room_id: Str, person_id: Str) {
  if db.given_names.has((room_id, person_id)) { return }
  name = free_name(db, room_id, account.name_of(db, person_id))
  db.given_names.insert((room_id, person_id), name)
}

fn free_name(db: State, room_id: Str, own_name: Str) -> Text {
  claim match_count(db, room_id, result) == 0

  // No lower number would have done.
  claim any lowest: Int {
    lowest >= 1
      and result == numbered(own_name, lowest)
      and every lower in 1..lowest { match_count(db, room_id, numbered(own_name, lower)) > 0 }
  }

  var number = 1
  while match_count(db, room_id, numbered(own_name, number)) > 0 { number += 1 }
  numbered(own_name, number)
}

// How many of the names that the room has given out match this one.
pub fn match_count(db: State, room_id: Str, name: Str) -> Int {
  db.given_names.count_by(it => it.matching, (room_id, given_name.match_key(name)))
}

// A room that an earlier release saved has given out no names. This gives them in the order that
// its people came. It has to finish before any call is served, and can carry on after a crash.
pub fn name_people_in_older_rooms() {
  for (id, person) in unnamed_people(database.state()) {
    database.change(rules.no_caller(), (db, _) => {
      if db.rooms.get(id)?.people.has(person) != true { panic("nobody can have left yet") }
      give_name(edit db, id, person)
    })
  }
}

// By room and person, with each room's in the order that they came.
fn unnamed_people(db: State) -> List<(Text, Text)> {
  var unnamed = List<(Text, Text)>()
  for row in db.rooms.all() {
    for person in row.value().people {
      if not db.given_names.has((row.key(), person)) { unnamed.push((row.key(), person)) }
    }
  }

  unnamed
}
