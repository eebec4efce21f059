// A person's rooms, and who is in each.
import server/backend { User }
import ./access { Member }
import ./naming
import ./state { State }

pub type Activity = between_rounds | my_turn | waiting_for(name: Text)

pub data ListedRoom { key id: Text, name: Text, people: List<Text>, activity: Activity }

export query mine(user: User, db: State) -> List<ListedRoom> {
  claim if succeeds {
    every listed in result { db.rooms.row(listed.id)?.people.has(user.id) == true }
  }

  access.rooms(db, user).map(((id, saved)) => ListedRoom {
    id,
    name: saved.shown_name(),
    people: saved.people.map(person => naming.name_in(db, id, person)),
    activity: activity_in(db, access.member(db, user, id)),
  })
}

fn activity_in(db: State, viewer: Member) -> Activity {
  current = access.latest_round(db, viewer) else return :between_rounds
  if not current.is_in_play() { return :between_rounds }
  if current.is_waiting_for(viewer.id) { return :my_turn }
  :waiting_for(naming.name_in(db, viewer.room_id, current.player_to_play()))
}

// What's lost if a person goes.
pub type Loss = their_seat | the_round | the_room

pub fn loss_without(db: State, viewer: Member, person_id: Str) -> Loss {
  if viewer.room.people_but(person_id).is_empty() { return :the_room }
  current = access.latest_round(db, viewer) else return :their_seat
  if current.is_in_play() and current.players.has(person_id) { :the_round } else { :their_seat }
}

pub data Person { key id: Text, name: Text, is_host: Bool, is_me: Bool, loss: Loss }

pub data ShownRoom { id: Text, name: Text, invitation: Text, people: List<Person>, is_host: Bool }

export query show(user: User, db: State, id: Text) -> ShownRoom {
  member = access.member(db, user, id)
  people = member.room.people.map(person => Person {
    id: person,
    name: naming.name_in(db, id, person),
    is_host: person == member.room.host(),
    is_me: person == member.id,
    loss: loss_without(db, member, person),
  })

  ShownRoom {
    id,
    name: member.room.shown_name(),
    invitation: member.room.invitation,
    people,
    is_host: member.is_host(),
  }
}
