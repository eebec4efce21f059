// Who may see and do what. Queries and mutations get their rows from these functions, and don't
// test the user themselves.
import server/backend { User }
import ./room { Room }
import ./state { State }

// The rooms that the user is in, with their ids, newest first.
pub fn rooms(db: State, user: User) -> List<(Text, Room)> {
  db.rooms.all_with_key(it => it.person, user.id).to_list().reversed()
}
