// A round, as it looks to one person.
import calls
import server/backend { User }
import ../share/cards { Card }
import ../share/flag { Flag }
import ../share/machine { Instruction }
import ../share/round_name { Turn }
import ../share/trays { Tray }
import ./access { Member }
import ./naming
import ./round { Outcome }
import ./sight { Step }
import ./state { State }

// `face` is none for a card that the viewer can't read. `note` and `guess` are the viewer's own.
pub data ShownCard {
  key card: Card,
  holder: Text,
  is_mine: Bool,
  face: Instruction?,
  flag: Flag?,
  note: Text,
  guess: Instruction?,
}

pub data ShownRun { key number: Int, spent_by: Text, steps: List<Step>, result: Int }

pub data Board {
  turn: Turn,
  tray: Tray,
  outcome: Outcome,
  start: Int,
  answer: Int,
  players: List<Text>,  // Their names, by seat.
  my_seat: Int?,        // This is none for someone who is only watching.
  seat_to_play: Int,
  is_my_turn: Bool,
  turn_began: Moment,
  cards: List<ShownCard>,  // By their numbers.
  stack: List<Card>,
  runs: List<ShownRun>,
  original: List<Step>?,
  scratch_order: List<Card>?,  // The viewer's own, or none while it follows the stack.
}

// Gives none until the room's first spill.
export query latest(user: User, db: State, id: Text) -> Board? {
  spec newest = db.rounds.count_in(:under(id))
  claim if succeeds {
    if result is some(shown) { is_true_board(shown, db, user.id, id, newest) } else { newest == 0 }
  }

  viewer = access.member(db, user, id)
  number = access.round_count(db, viewer)
  if number == 0 { none } else { board(db, viewer, number) }
}

export query past(user: User, db: State, id: Text, number: Int) -> Board {
  claim if succeeds { is_true_board(result, db, user.id, id, number) }

  shown = board(db, access.member(db, user, id), number)
  if shown.outcome is :in_play { fail calls.not_found("That round is still being played.") }
  shown
}

fn board(db: State, viewer: Member, number: Int) -> Board {
  claim if succeeds { is_true_board(result, db, viewer.id, viewer.room_id, number) }

  played = access.numbered_round(db, viewer, number)
  seen = access.sight_of(db, viewer, number)
  players = played.players.map(player => naming.name_in(db, viewer.room_id, player))
  my_seat = played.players.find(viewer.id)

  Board {
    turn: Turn { room_id: viewer.room_id, round: number, count: played.turns_taken },
    tray: played.tray,
    outcome: played.outcome(),
    start: played.start,
    answer: played.answer,
    my_seat,
    seat_to_play: played.seat_to_play,
    is_my_turn: played.is_waiting_for(viewer.id),
    turn_began: played.turn_began,
    cards: List.filled_by(seen.faces.size, index => {
      card = Card(index)
      seat = cards.holder(card)
      ShownCard {
        card,
        holder: players[seat],
        is_mine: my_seat == seat,
        face: seen.faces[card],
        flag: access.flag_on(db, viewer, number, card),
        note: access.note_on(db, viewer, number, card),
        guess: access.guess_on(db, viewer, number, card),
      }
    }),
    stack: played.stack,
    runs: List.filled_by(played.runs.size, index => ShownRun {
      number: index + 1,
      spent_by: players[played.runs[index].seat],
      steps: seen.runs[index],
      result: played.runs[index].result,
    }),
    original: seen.original,
    scratch_order: access.scratch_order(db, viewer, number),
    players,
  }
}

// The board has the saved round's puzzle and runs, with the faces and inputs that the viewer may
// see.
spec fn is_true_board(shown: Board, db: State, viewer: Str, room_id: Str, number: Int) -> Bool {
  played = db.rounds.row((room_id, number)) else return false
  dealt = access.saved_deal(db, room_id, number) else return false
  shown.start == played.start
    and shown.answer == played.answer
    and shown.stack == played.stack
    and shown.outcome == played.outcome()
    and shown.cards.size == dealt.faces.size
    and (every card in 0..dealt.faces.size {
      shown.cards[card].card == card
        and shown.cards[card].face
          == if sight.is_hidden(played, viewer, card) { none } else { some(dealt.faces[card]) }
    })
    and shown.runs.size == played.runs.size
    and (every index in 0..played.runs.size {
      shown.runs[index].result == played.runs[index].result
        and sight.is_printout(
          shown.runs[index].steps,
          played.runs[index].stack,
          played,
          dealt,
          viewer,
        )
    })
    and if shown.original is some(steps) {
      not played.is_in_play() and sight.is_printout(steps, dealt.original, played, dealt, viewer)
    } else {
      played.is_in_play()
    }
}
