// Opening a room, and listing a person's rooms.
import calls
import server/backend { Tx, User }
import ../share/limits { max_rooms_each }
import ./access
import ./account
import ./room { Room }
import ./state { State }

pub type RoomName = room.RoomName

pub data ListedRoom { key id: Text, name: Text, people: List<Text> }

export query mine(user: User, db: State) -> List<ListedRoom> {
  access.rooms(db, user).map(((id, saved)) => ListedRoom {
    id,
    name: saved.name,
    people: saved.people.map(person => account.name_of(db, person)),
  })
}

// Returns the new room's id.
export mutation open(user: User, edit db: State, edit tx: Tx, name: RoomName) -> Text {
  check_room_allowance(db, user)
  id = tx.new_id()
  db.rooms.insert(id, Room { name, people: [user.id] })
  id
}

fn check_room_allowance(db: State, user: User) {
  if access.rooms(db, user).size >= max_rooms_each {
    fail calls.invalid("You're in {max_rooms_each} rooms already. Leave one of them first.")
  }
}
