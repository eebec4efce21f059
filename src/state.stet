// What the server saves, and the rules that every change has to follow.
import server/members
import server/private_rows { Private }
import server/saved_state
import server/store
import ../share/cards { Card }
import ../share/flag { Flag }
import ../share/machine { Instruction }
import ./deal { Deal }
import ./fair_play
import ./given_name { GivenNameIndexes }
import ./keys { FlagKey, NoteOrGuessKey, RoundKey, ScratchOrderKey }
import ./line { Line }
import ./room { Room, RoomIndexes }
import ./room_rules
import ./round { Round }

// A form shows the message that follows each `where`.
pub type UserName = Text
  where not it.is_blank() and it.char_count() <= 24, "Enter a name of up to 24 characters."

pub type Note = Text where it.char_count() <= 40, "Keep a note to 40 characters."

pub type State {
  // By user id. A room names people after these, and never shows an email address.
  pub names: store.Table<Text, UserName> = store.Table(),
  pub rooms: store.Table<Text, Room, store.InMemory, RoomIndexes> = store.Table(),  // by id
  pub rounds: store.Table<RoundKey, Round> = store.Table(),

  // By room and person. Each stays when its person leaves.
  pub given_names: store.Table<(Text, Text), Text, store.InMemory, GivenNameIndexes> =
    store.Table(),

  // Each is owned by its room. main.stet lists the only code that can look inside one.
  pub deals: store.Table<RoundKey, Private<Deal>> = store.Table(),
  pub lines: store.Table<(Text, Int), Line> = store.Table(),  // by room and number
  pub flags: store.Table<FlagKey, Flag> = store.Table(),

  // Each of these is owned by its writer.
  pub notes: store.Table<NoteOrGuessKey, Private<Note>> = store.Table(),
  pub guesses: store.Table<NoteOrGuessKey, Private<Instruction>> = store.Table(),
  pub scratch_orders: store.Table<ScratchOrderKey, Private<List<Card>>> = store.Table(),
}

pub State is store.Tables

pub const database = saved_state.Database<State>.new()

// Users sign in with an email address that they've shown is theirs. Their session is in a cookie.
pub const store_options: saved_state.Options = saved_state.Options {
  members: members.Options { token_transport: :cookie, names: :confirmed_emails },
}

pub State is saved_state.Stored {
  keeps_members = true
  keeps_jobs = true

  // This runs after every change, and nothing is saved if a rule is broken. Each `proved require`
  // below has `stet prove` show that no mutation breaks its rule.
  fn rules(before: State, after: State, edit tx: saved_state.Tx) {
    // A new table won't compile until it's listed here, as a reminder to give it a rule.
    State {
      names: _,
      rooms: _,
      rounds: _,
      given_names: _,
      deals: _,
      lines: _,
      flags: _,
      notes: _,
      guesses: _,
      scratch_orders: _,
    } = after

    user = copy tx.user_id
    check_writing(before, after, edit tx, user)
    check_rooms(before, after, edit tx, user)
    check_names(before, after, edit tx, user)
    check_spills(before, after, edit tx, user)
    check_play(before, after, edit tx, user)

    // This rule spans the groups. It also has to be here for theirs to be proved, since only a
    // function with a `proved require` of its own passes its helpers' on to each mutation.
    kept_strangers_out = tx.keeps_rule(
      "only the people in a room do anything in it",
      room_rules.keeps_strangers_out(before, after, user),
    )
    proved require kept_strangers_out
  }
}

// ## The log, flags, notes and worksheets

fn check_writing(before: State, after: State, edit tx: saved_state.Tx, user: Str) {
  kept_own_lines = tx.keeps_rule(
    "nobody speaks in another's name",
    room_rules.writes_own_lines(before, after, user),
  )
  proved require kept_own_lines

  kept_log = tx.keeps_rule(
    "a line is never rewritten, and only the oldest is dropped",
    room_rules.keeps_lines(before, after),
  )
  proved require kept_log

  kept_own_flags =
    tx.keeps_rule("only its holder flags a card", room_rules.flags_own_cards(before, after, user))
  proved require kept_own_flags

  kept_own_notes = tx.keeps_rule(
    "only its writer changes a pencil note",
    room_rules.changes_own_notes(before, after, user),
  )
  proved require kept_own_notes

  kept_own_worksheet = tx.keeps_rule(
    "only its owner changes a worksheet",
    room_rules.changes_own_worksheet(before, after, user),
  )
  proved require kept_own_worksheet

  kept_in_play = tx.keeps_rule(
    "flags, notes and worksheets only change during their round",
    room_rules.writes_only_in_play(before, after),
  )
  proved require kept_in_play
}

// ## Who is in a room, and who runs it

fn check_rooms(before: State, after: State, edit tx: saved_state.Tx, user: Str) {
  kept_seats = tx.keeps_rule(
    "people seat only themselves, and only the host unseats others",
    room_rules.seats_fairly(before, after, user),
  )
  proved require kept_seats

  kept_seat_order = tx.keeps_rule(
    "people stay in the order that they came",
    room_rules.keeps_seats_in_order(before, after, user),
  )
  proved require kept_seat_order

  kept_host = tx.keeps_rule(
    "only the host changes a room's name or invitation",
    room_rules.is_run_by_host(before, after, user),
  )
  proved require kept_host

  // This can't be proved, since a new code is drawn at random and could be the old one.
  tx.guard_rule(
    "showing someone out replaces the invitation",
    room_rules.replaces_invitation(before, after, user),
  )

  kept_deleting = tx.keeps_rule(
    "only the last to leave deletes a room, and all its history goes too",
    room_rules.deletes_rooms_whole(before, after, user),
  )
  proved require kept_deleting
}

// ## People's names
// The first rule is about an account's name, and the rest are about those that a room gives out.

fn check_names(before: State, after: State, edit tx: saved_state.Tx, user: Str) {
  kept_own_account_name = tx.keeps_rule(
    "nobody sets someone else's name",
    room_rules.sets_own_account_name(before, after, user),
  )
  proved require kept_own_account_name

  kept_names_unchanged = tx.keeps_rule(
    "nobody's name changes while their room lasts",
    room_rules.keeps_names_unchanged(before, after),
  )
  proved require kept_names_unchanged

  kept_newcomers_named = tx.keeps_rule(
    "a room names whoever comes in, and nobody who isn't there",
    room_rules.names_newcomers(before, after),
  )
  proved require kept_newcomers_named

  kept_names_apart = tx.keeps_rule(
    "no two people in a room go by matching names",
    room_rules.tells_names_apart(before, after),
  )
  proved require kept_names_apart
}

// ## How a round begins

fn check_spills(before: State, after: State, edit tx: saved_state.Tx, user: Str) {
  kept_spills = tx.keeps_rule(
    "only the host spills the tray, and everyone is dealt in",
    fair_play.is_spilled_by_host(before, after, user),
  )
  proved require kept_spills

  kept_fresh_start = tx.keeps_rule(
    "a round starts afresh, once the one before it is over",
    fair_play.spills_in_order(before, after, tx.now),
  )
  proved require kept_fresh_start

  // The next rule says who begins, so as to prevent this unfairness. This is stated too, so that
  // it still holds if that rule has a slip, or is changed.
  kept_new_opener =
    tx.keeps_rule("nobody begins two rounds running", fair_play.changes_opener(before, after))
  proved require kept_new_opener

  kept_first_turn = tx.keeps_rule(
    "the first turn goes round the room",
    fair_play.passes_first_turn_on(before, after),
  )
  proved require kept_first_turn

  // This is written out here, since it has to look inside a deal (see main.stet).
  can_be_won = after.rounds.all_changes(before.rounds, (key, old_round, new_round) => {
    (none, some(spilled)) = (old_round, new_round) else return true
    stored = after.deals.get(key) else return false
    dealt = stored.read(private_rows.read_as(key.0)) else return false
    fair_play.is_fair_puzzle(spilled, dealt)
  })

  kept_puzzles =
    tx.keeps_rule("every deal has an order that works, and doesn't land in one", can_be_won)
  proved require kept_puzzles
}

// ## How a round is played, and how it ends

fn check_play(before: State, after: State, edit tx: saved_state.Tx, user: Str) {
  kept_deals =
    tx.keeps_rule("a deal never changes while its room lasts", fair_play.keeps_deals(before, after))
  proved require kept_deals

  kept_rounds = tx.keeps_rule(
    "a round keeps its puzzle, and never changes once it's over",
    fair_play.keeps_rounds(before, after),
  )
  proved require kept_rounds

  kept_turns = tx.keeps_rule(
    "players act only in turn, and move one card of their own",
    fair_play.takes_fair_turns(before, after, user, tx.now),
  )
  proved require kept_turns

  kept_calling_off = tx.keeps_rule(
    "only the host, or a player who is leaving, calls a round off",
    fair_play.calls_off_fairly(before, after, user),
  )
  proved require kept_calling_off

  kept_players = tx.keeps_rule(
    "a round ends when one of its players goes",
    fair_play.ends_when_a_player_goes(before, after),
  )
  proved require kept_players

  // This has to look inside a deal too.
  runs_are_true = after.rounds.all_changes(before.rounds, (key, old_round, new_round) => {
    (some(was), some(now)) = (old_round, new_round) else return true
    if now.runs == was.runs { return true }
    stored = after.deals.get(key) else return false
    dealt = stored.read(private_rows.read_as(key.0)) else return false
    fair_play.adds_true_run(was, now, dealt)
  })

  kept_runs = tx.keeps_rule("a run tells the truth, and is never taken back", runs_are_true)
  proved require kept_runs
}
