// A room's record of the rounds that it has played.
import fields
import server/backend { User }
import ../share/score { Score }
import ../share/trays { Tray }
import ./access
import ./round { Outcome }
import ./state { State }

pub data PastRound {
  key number: Int,
  tray: Tray,
  players: Int,
  outcome: Outcome,
  runs: Int,
  turns: Int,
  score: Score?,  // The viewer's own, or none if they have no guess in it.
}

pub PastRound is fields.Fields

// Gives the rounds that are over, oldest first.
export query rounds(user: User, db: State, id: Text) -> List<PastRound> {
  claim if succeeds {
    every past in result {
      access.is_true_score(past.score, db, user.id, id, past.number)
    }
  }

  viewer = access.member(db, user, id)
  access.rounds(db, viewer)
    .filter(((_, played)) => not played.is_in_play())
    .map((((_, number), played)) => PastRound {
      number,
      tray: played.tray,
      players: played.players.size,
      outcome: played.outcome(),
      runs: played.runs.size,
      turns: played.turns_taken,
      score: access.score_in(db, viewer, number, played),
    })
}

// The viewer's score in the room, or none if they have no guess in any round that's over.
export query my_score(user: User, db: State, id: Text) -> Score? {
  // Past rounds adds up its rows in just this way, so the two agree.
  claim if succeeds {
    result == score.total(rounds(user, db, id).map(past => past.score))
  }

  score.total(rounds(user, db, id).map(past => past.score))
}

// The record has each of the room's rounds that's over, once, and no other. Anyone there gets it.
pub fn lists_each_round_once(user: User, db: State, id: Text, number: Int) -> ProofOnly<Bool> {
  claim succeeds == (db.rooms.row(id)?.people.has(user.id) == true)
  claim if succeeds { result }

  listed = rounds(user, db, id)

  // These steps follow the room's rows through the filter.
  spec saved = db.rounds.all().under(id).to_list()
  spec finished = saved.filter(((_, played)) => not played.is_in_play())
  prove listed.size == finished.size
  prove every i in 0..listed.size { listed[i].number == finished[i].0.1 }
  spec is_over = db.rounds.row((id, number))?.is_in_play() == false
  prove every row in finished {
    row.0.0 == id and db.rounds.row(row.0) == row.1 and not row.1.is_in_play()
  }

  prove if is_over {
    any row in saved { row.0.0 == id and row.0.1 == number }
  }

  prove if is_over {
    any row in finished { row.0.1 == number }
  }

  prove every i in 0..saved.size {
    every j in 0..i { saved[i].0.1 != saved[j].0.1 }
  }

  prove every i in 0..finished.size {
    every j in 0..i { finished[i].0.1 != finished[j].0.1 }
  }

  proof_only(
    listed.any(past => past.number == number) == is_over and every i in 0..listed.size {
      every j in 0..i { listed[i].number != listed[j].number }
    }
  )
}
