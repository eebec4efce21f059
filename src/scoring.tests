// Each person's guessing score, as the server works it out.
import server/scenarios { TestClient }
import ./history
import ./main { play }
import ./scenes { Ending, dealt_in, end_round, guess_by_pattern, latecomer, play_turn, win }
import ./turns

with scenarios

// From the first round on.
fn scores_of(person: TestClient, id: Str) -> List<Text> {
  person.send(Server.history.rounds(id)).map(past => past.score?.wording() else "none")
}

test "a round is scored once it's over, however it ends, for a player and for a watcher" {
  play(() => {
    (id, players) = dealt_in(["Ann", "Bo", "Cy"])
    (ann, bo, di) = (copy players[0], copy players[1], latecomer("Di", players[0], id))
    guess_by_pattern(ann, players, id, "rw.r")
    guess_by_pattern(bo, players, id, "c")
    guess_by_pattern(di, players, id, "...w")
    expect [ann, bo, di].all(person => scores_of(person, id).is_empty())

    end_round(players, id, each(Ending.all))
    expect [ann, bo, di].flat_map(person => scores_of(person, id)) == ["2 of 4", "none", "0 of 6"]
    expect scores_of(latecomer("Ed", ann, id), id) == ["none"]
  })
}

test "only the last guess on a card counts" {
  play(() => {
    (id, players) = dealt_in(["Ann", "Bo", "Cy"])
    for pattern in ["rwrw", "wr.r", "..c"] { guess_by_pattern(players[1], players, id, pattern) }
    players[0].send(Server.turns.call_off(id, 1))
    expect scores_of(players[1], id) == ["2 of 4"]
  })
}
