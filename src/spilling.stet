// The host begins a round by spilling the tray.
import calls
import server/backend { After, Tx, User }
import server/private_rows { Private }
import server/rate
import ../share/limits { max_players, max_spills_a_day, min_players }
import ../share/trays { Tray }
import ./access
import ./dealer { PlayerCount, Spill }
import ./keys
import ./round { Round }
import ./state { State }
import ./talk

// A room keeps every round, so a host who could spill without end could fill the server.
const spills = rate.Rate { name: "spills", n: max_spills_a_day, per: 24h }

// A transaction can't draw random numbers. So the cards are dealt first, for as many people as the
// host saw, and are only kept if that's still how many there are.
export mutation spill(user: User, id: Text, tray: Tray, people: Int) -> After<NewRound, ()> {
  player_count = PlayerCount.of(people)
    else fail calls.invalid("A round is for {min_players} to {max_players} players.")
  if not rate.spend(spills, user.id, 1) {
    fail calls.invalid(
      "You've spilled {max_spills_a_day} trays in a day, which is the most that one host can."
    )
  }

  After(NewRound { room_id: id, tray, spill: dealer.spill(tray, player_count), player_count })
}

data NewRound { room_id: Text, tray: Tray, spill: Spill, player_count: Int }

NewRound is backend.Change {
  fn save(self, user: User, edit db: State, edit tx: Tx) {
    spec count = (old db).rounds.count_in(:under(@room_id))
    claim succeeds
      == ((old db).rooms.row(@room_id) is some(spilled_in)
        and spilled_in.people[0] == user.id
        and spilled_in.people.size == @player_count
        and (old db).rounds.row((@room_id, count))?.is_in_play() != true)

    host = access.host(db, user, @room_id, "spill the tray")
    last = access.latest_round(db, host)
    if last?.is_in_play() == true { fail calls.invalid("A round is already in play.") }

    if host.room.people.size != @player_count {
      fail calls.invalid("Someone has just come or gone. Check who's here, and spill it again.")
    }

    number = access.round_count(db, host) + 1
    key = keys.for_round(host, number)
    db.deals.insert(key, Private(@room_id, @spill.deal))
    db.rounds.insert(key, Round {
      players: host.room.people,
      tray: @tray,
      start: @spill.deal.start,
      answer: @spill.deal.answer,
      stack: @spill.stack,
      seat_to_play: last?.next_opening_seat(host.room.people) else 0,
      turn_began: tx.now,
    })

    talk.record(edit db, tx, @room_id, :spilled(@tray, number))
  }
}
