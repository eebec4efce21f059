// What the server saves, and the rules that every change has to follow.
import server/members
import server/private_rows { Private }
import server/saved_state
import server/store
import ../share/flag { Flag }
import ../share/limits { cards_each }
import ./deal { Deal }
import ./fair_play
import ./line { Line }
import ./room { Room, RoomIndexes }
import ./round { Round }

// A form shows the message that follows each `where`.
pub type UserName = Text
  where not it.is_blank() and it.char_count() <= 24, "Enter a name of up to 24 characters."

pub type Note = Text where it.char_count() <= 40, "Keep a note to 40 characters."

// A room's id, and the round's number there. The first is 1.
pub type RoundKey = (Text, Int)

pub type State {
  // By user id. Others are shown these, and never an email address.
  pub names: store.Table<Text, UserName> = store.Table(),
  pub rooms: store.Table<Text, Room, store.InMemory, RoomIndexes> = store.Table(),  // by id
  pub rounds: store.Table<RoundKey, Round> = store.Table(),

  // Each is owned by its room. main.stet lists the only code that can look inside one.
  pub deals: store.Table<RoundKey, Private<Deal>> = store.Table(),
  pub lines: store.Table<(Text, Int), Line> = store.Table(),       // by room and number
  pub flags: store.Table<(Text, Int, Int), Flag> = store.Table(),  // by room, round and card

  // By room, round, card and writer. Each is owned by its writer.
  pub notes: store.Table<(Text, Int, Int, Text), Private<Note>> = store.Table(),
}

pub State is store.Tables

pub const database = saved_state.Database<State>.new()

// Users sign in with an email address that they've shown is theirs. Their session is in a cookie.
pub const store_options: saved_state.Options = saved_state.Options {
  members: members.Options { token_transport: :cookie, names: :confirmed_emails },
}

pub State is saved_state.Stored {
  keeps_members = true
  keeps_jobs = true

  // This runs after every change, whichever mutation made it. If a rule is broken, nothing is
  // saved.
  fn rules(before: State, after: State, edit tx: saved_state.Tx) {
    State { names, rooms, rounds, deals, lines, flags, notes } = after

    only_own_name = names.all_changes(before.names, (id, _, _) => id == tx.user_id)
    tx.guard_rule("nobody sets someone else's name", only_own_name)

    is_fair_seating = rooms.all_changes(before.rooms, (_, old_room, new_room) => {
      room.is_fair_change(old_room?.people else [], new_room?.people else [], tx.user_id)
    })

    tx.guard_rule("people seat only themselves, and only the host unseats others", is_fair_seating)

    is_hosts_spill = rounds.all_changes(before.rounds, (key, old_round, new_round) => {
      if old_round is not none { return true }
      spilled = new_round else return true
      before.rooms.get(key.0) is some(spilled_in)
        and spilled_in.host() == tx.user_id
        and spilled.players == spilled_in.people
        and spilled.runs.is_empty()
        and deals.has(key)
    })

    tx.guard_rule("only the host spills the tray, and everyone is dealt in", is_hosts_spill)

    deals_are_fixed = deals.all_changes(before.deals, (key, old_deal, _) => {
      old_deal is none or not rooms.has(key.0)
    })

    tx.guard_rule("a deal never changes while its room lasts", deals_are_fixed)

    is_settled = rounds.all_changes(before.rounds, (key, old_round, new_round) => {
      was = old_round else return true
      now = new_round else return not rooms.has(key.0)
      was.is_in_play() and fair_play.keeps_the_puzzle(was, now)
    })

    tx.guard_rule("a round keeps its puzzle, and never changes once it's over", is_settled)

    is_own_move = rounds.all_changes(before.rounds, (_, old_round, new_round) => {
      (some(was), some(now)) = (old_round, new_round) else return true
      fair_play.moves_own_card(was, now, tx.user_id)
        and fair_play.acts_in_turn(was, now, tx.user_id)
        and fair_play.waits_for_the_player(was, now, tx.user_id, tx.now)
    })

    tx.guard_rule("players act only in turn, and move one card of their own", is_own_move)

    runs_are_true = rounds.all_changes(before.rounds, (key, old_round, new_round) => {
      (some(was), some(now)) = (old_round, new_round) else return true
      if now.runs == was.runs { return true }
      stored = deals.get(key) else return false
      dealt = stored.read(private_rows.read_as(key.0)) else return false
      fair_play.adds_true_run(was, now, dealt)
    })

    tx.guard_rule("a run tells the truth, and is never taken back", runs_are_true)

    is_own_line = lines.all_changes(before.lines, (_, old_line, new_line) => {
      added = new_line else return true
      old_line is none and added.author_id == tx.user_id
    })

    tx.guard_rule("nobody speaks in another's name, or rewrites a line", is_own_line)

    is_own_flag = flags.all_changes(before.flags, ((room_id, number, card), _, _) => {
      played = rounds.get((room_id, number)) else return not rooms.has(room_id)
      played.players.get(card / cards_each) == tx.user_id
    })

    tx.guard_rule("only its holder flags a card", is_own_flag)

    is_own_note = notes.all_changes(before.notes, ((room_id, _, _, writer), _, note) => {
      if note is some(written) {
        written.owner == writer and writer == tx.user_id
      } else {
        writer == tx.user_id or not rooms.has(room_id)
      }
    })

    tx.guard_rule("only its writer changes a pencil note", is_own_note)
  }
}
