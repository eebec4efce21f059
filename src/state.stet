// What the server saves, and the rules that every change has to follow.
import server/members
import server/saved_state
import server/store
import ./room { Room, RoomIndexes }

// A form shows the message that follows each `where`.
pub type UserName = Text
  where not it.is_blank() and it.char_count() <= 24, "Enter a name of up to 24 characters."

pub type State {
  // By user id. Others are shown these, and never an email address.
  pub names: store.Table<Text, UserName> = store.Table(),
  pub rooms: store.Table<Text, Room, store.InMemory, RoomIndexes> = store.Table(),  // by id
}

pub State is store.Tables

pub const database = saved_state.Database<State>.new()

// Users sign in with an email address that they've shown is theirs. Their session is in a cookie.
pub const store_options: saved_state.Options = saved_state.Options {
  members: members.Options { token_transport: :cookie, names: :confirmed_emails },
}

pub State is saved_state.Stored {
  keeps_members = true
  keeps_jobs = true

  // This runs after every change, whichever mutation made it. If a rule is broken, nothing is
  // saved.
  fn rules(before: State, after: State, edit tx: saved_state.Tx) {
    State { names, rooms } = after

    only_own_name = names.all_changes(before.names, (id, _, _) => id == tx.user_id)
    tx.guard_rule("nobody sets someone else's name", only_own_name)

    is_fair_seating = rooms.all_changes(before.rooms, (_, old_room, new_room) => {
      room.is_fair_change(old_room?.people else [], new_room?.people else [], tx.user_id)
    })

    tx.guard_rule("people seat only themselves, and only the host unseats others", is_fair_seating)
  }
}
