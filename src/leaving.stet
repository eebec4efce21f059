// Leaving a room, or being shown out of it.
import calls
import server/backend { After, Tx, User }
import ../share/invitation_code
import ./access { Member }
import ./naming
import ./room { Room }
import ./rooms { Loss }
import ./state { State }
import ./talk
import ./turns

// `warned_of` is what the page said would be lost.
export mutation leave(user: User, edit db: State, edit tx: Tx, id: Text, warned_of: Loss) {
  claim if succeeds { loses_no_more_than(warned_of, old db, db, id) }

  // Nobody who knows what it costs is kept in a room.
  claim succeeds == is_ready_to_go(old db, id, user.id, warned_of)
  claim if succeeds { db.rooms.row(id)?.people.has(user.id) != true }

  leaver = access.member(db, user, id)
  check_was_warned(db, leaver, leaver.id, warned_of)
  others = leaver.room.people_but(leaver.id)
  if others.is_empty() { return delete_room(edit db, id) }

  talk.record(edit db, tx, id, :left)
  end_round_of(edit db, tx, leaver, leaver.id)
  db.rooms.put(id, Room { ..leaver.room, people: others })
}

// The room gets a new invitation, or they could walk straight back in.
export mutation show_out(
  _user: User,
  id: Text,
  person_id: Text,
  warned_of: Loss,
) -> After<ShowingOut, ()> {
  After(ShowingOut { room_id: id, person_id, warned_of, invitation: invitation_code.random() })
}

data ShowingOut { room_id: Text, person_id: Text, warned_of: Loss, invitation: Text }

ShowingOut is backend.Change {
  fn save(self, user: User, edit db: State, edit tx: Tx) {
    claim if succeeds { loses_no_more_than(@warned_of, old db, db, @room_id) }
    claim succeeds
      == ((old db).rooms.row(@room_id) is some(was)
        and was.people[0] == user.id
        and @person_id != user.id
        and is_ready_to_go(old db, @room_id, @person_id, @warned_of))
    claim if succeeds {
      (old db).rooms.row(@room_id) is some(was)
        and db.rooms.row(@room_id) is some(now)
        and now.people == was.people.filter(person => person != @person_id)
    }

    host = access.host(db, user, @room_id, "show someone out")
    if @person_id == host.id { fail calls.invalid("To go yourself, leave the room.") }
    if not host.room.people.has(@person_id) { fail calls.not_found("They've already left.") }
    check_was_warned(db, host, @person_id, @warned_of)

    talk.record(edit db, tx, @room_id, :showed_out(naming.name_in(db, @room_id, @person_id)))
    end_round_of(edit db, tx, host, @person_id)
    others = host.room.people_but(@person_id)
    db.rooms.put(@room_id, Room { ..host.room, people: others, invitation: @invitation })
  }
}

// The room may have changed since the page asked. It's no matter if less would now be lost.
fn check_was_warned(db: State, caller: Member, person_id: Str, warned_of: Loss) {
  loss = rooms.loss_without(db, caller, person_id)
  if loss == warned_of { return }
  match loss {
    :their_seat => {}
    :the_round => fail calls.invalid("A round has just begun, and this would call it off.")
    :the_room => fail calls.invalid("Everyone else has just left, so this would delete the room.")
  }
}

// Nobody else may move a player's cards, so their round can't go on without them.
fn end_round_of(edit db: State, tx: Tx, caller: Member, person_id: Str) {
  current = access.latest_round(db, caller) else return
  if current.is_in_play() and current.players.has(person_id) {
    turns.end_early(edit db, tx, caller, access.round_count(db, caller))
  }
}

fn delete_room(edit db: State, id: Str) {
  db.rooms.remove(id)
  _ = db.rounds.remove_range(:under(id))
  _ = db.given_names.remove_range(:under(id))
  _ = db.deals.remove_range(:under(id))
  _ = db.lines.remove_range(:under(id))
  _ = db.flags.remove_range(:under(id))
  _ = db.notes.remove_range(:under(id))
  _ = db.guesses.remove_range(:under(id))
  _ = db.scratch_orders.remove_range(:under(id))
}

// A room is only deleted, and a round is only called off, by someone who was warned of that.
spec fn loses_no_more_than(warned_of: Loss, before: State, after: State, id: Str) -> Bool {
  if after.rooms.row(id) is none { return warned_of is :the_room }
  warned_of is :the_round or identical(after.rounds.contents(), before.rounds.contents())
}

// The person is in the room, and the warning named whatever would end if they went.
spec fn is_ready_to_go(db: State, id: Str, person_id: Str, warned_of: Loss) -> Bool {
  left = db.rooms.row(id) else return false
  if not left.people.has(person_id) { return false }
  if left.people.all(person => person == person_id) { return warned_of is :the_room }
  latest = db.rounds.row((id, db.rounds.count_in(:under(id)))) else return true
  warned_of is :the_round or not (latest.is_in_play() and latest.players.has(person_id))
}
