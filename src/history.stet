// A room's record of the rounds that it has played.
import fields
import server/backend { User }
import ../share/score { Score }
import ../share/trays { Tray }
import ./access
import ./round { Outcome }
import ./state { State }

pub data PastRound {
  key number: Int,
  tray: Tray,
  players: Int,
  outcome: Outcome,
  runs: Int,
  turns: Int,
  score: Score?,  // The viewer's own, or none if they have no guess in it.
}

pub PastRound is fields.Fields

// Gives the rounds that are over, oldest first.
export query rounds(user: User, db: State, id: Text) -> List<PastRound> {
  viewer = access.member(db, user, id)
  access.rounds(db, viewer)
    .filter(((_, played)) => not played.is_in_play())
    .map(((key, played)) => PastRound {
      number: key.1,
      tray: played.tray,
      players: played.players.size,
      outcome: played.outcome(),
      runs: played.runs.size,
      turns: played.turns_taken,
      score: access.score_in(db, viewer, key.1),
    })
}

// The viewer's score in the room, or none if they have no guess in any round that's over.
export query my_score(user: User, db: State, id: Text) -> Score? {
  score.total(rounds(user, db, id).map(past => past.score))
}
