// A room is a group of friends who play one round after another.
import server/store
import ../share/limits { max_players }
import ../share/name_display

pub type RoomName = Text
  where not it.is_blank() and it.char_count() <= 40, "Enter a name of up to 40 characters."

// `people` has their ids in the order that they came. The first is the host. Whoever knows the
// `invitation` code can come in.
pub data Room { name: RoomName, people: List<Text>, invitation: Text }
  where 1 <= people.size <= max_players

pub fn Room.host(self) -> Str { @people[0] }

pub fn Room.shown_name(self) -> Text { name_display.isolated(@name) }

pub fn Room.people_but(self, person_id: Str) -> List<Text> {
  // Everyone else stays, in the same order.
  claim every person in @people { result.has(person) == (person != person_id) }
  claim result == @people.filter(person => result.has(person))

  @people.filter(person => person != person_id)
}

pub data RoomIndexes { person: store.Index<Text>, invitation: store.Index<Text> }

pub RoomIndexes is store.Indexes<Text, Room> {
  fn add_keys(edit self, _id: Text, room: Room) {
    claim every code: Text {
      @invitation.has(code) == (code == room.invitation or (old @invitation).has(code))
    }

    @invitation.add_unique(room.invitation)
    for person in room.people { @person.add(person) }
  }
}
