// Opening a room, coming into one, and replacing its invitation.
import calls
import server/backend { After, Tx, User }
import ../share/invitation_code
import ../share/limits { max_players, max_rooms_each }
import ./access
import ./naming
import ./room { Room }
import ./state { State }
import ./talk

pub type RoomName = room.RoomName

// Returns the new room's id. A transaction can't draw random numbers, so the code is drawn first.
export mutation open(_user: User, name: RoomName) -> After<Opening, Text> {
  After(Opening { name, invitation: invitation_code.random() })
}

data Opening { name: RoomName, invitation: Text }

Opening is backend.Change {
  fn save(self, user: User, edit db: State, edit tx: Tx) -> Text {
    check_room_allowance(db, user)
    id = tx.new_id()
    db.rooms.insert(id, Room { name: @name, people: [user.id], invitation: @invitation })
    naming.give_name(edit db, id, user.id)
    id
  }
}

// `my_room_id` is there if the user is in the room already.
pub data Invitation { room_name: Text, people: List<Text>, is_full: Bool, my_room_id: Text? }

export query invitation(user: User, db: State, code: Text) -> Invitation {
  (id, invited) = access.invited_room(db, code)
  Invitation {
    room_name: invited.shown_name(),
    people: invited.people.map(person => naming.name_in(db, id, person)),
    is_full: invited.people.size >= max_players,
    my_room_id: if invited.people.has(user.id) { id } else { none },
  }
}

// Returns the room's id.
export mutation enter(user: User, edit db: State, edit tx: Tx, code: Text) -> Text {
  // Coming in seats the user in the room that has this invitation, and touches no other.
  claim if succeeds {
    (old db).rooms.row(result)?.invitation == invitation_code.tidied(code)
      and db.rooms.row(result)?.people.has(user.id) == true
      and db.rooms.differs_only_at(old db.rooms, result)
  }

  (id, invited) = access.invited_room(db, code)
  if invited.people.has(user.id) { return id }
  if invited.people.size >= max_players {
    fail calls.invalid("That room is full. It seats {max_players}.")
  }

  check_room_allowance(db, user)
  db.rooms.put(id, Room { ..invited, people: invited.people + [user.id] })
  naming.give_name(edit db, id, user.id)
  talk.record(edit db, tx, id, :came_in)
  id
}

fn check_room_allowance(db: State, user: User) {
  if access.rooms(db, user).size >= max_rooms_each {
    fail calls.invalid("You're in {max_rooms_each} rooms already. Leave one of them first.")
  }
}

export mutation replace_invitation(_user: User, id: Text) -> After<NewInvitation, ()> {
  After(NewInvitation { room_id: id, code: invitation_code.random() })
}

data NewInvitation { room_id: Text, code: Text }

NewInvitation is backend.Change {
  fn save(self, user: User, edit db: State, edit tx: Tx) {
    // The host can do this at any time, and nobody else can.
    claim succeeds == ((old db).rooms.row(@room_id)?.people.first() == user.id)

    // The room has another code, and nothing else changes but the log.
    claim if succeeds {
      (old db).rooms.row(@room_id) is some(was)
        and db.rooms.row(@room_id) == Room { ..was, invitation: @code }
        and @code != was.invitation
        and db.rooms.differs_only_at(old db.rooms, @room_id)
        and identical(db, State { ..old db, rooms: db.rooms, lines: db.lines })
    }

    host = access.host(db, user, @room_id, "replace the invitation")
    if @code == host.room.invitation { panic("the same random code was drawn twice") }
    db.rooms.put(@room_id, Room { ..host.room, invitation: @code })
    talk.record(edit db, tx, @room_id, :replaced_invitation)
  }
}
