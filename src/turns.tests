import tasks
import test_tabs
import server/scenarios { TestClient, becomes_true, kill, start }
import ../share/trays { Tray }
import ./account { joined }
import ./main { play }
import ./scenes { arrange, board_of, code_of, dealt_in, latecomer, play_turn, puzzle_of, win }
import ./spilling

with scenarios

test "a run shows everyone the result, and each player only their own cards' inputs" {
  play(() => {
    (id, players) = dealt_in(["Ann", "Bo", "Cy"], each(Tray.all))
    (puzzle, stack) = (puzzle_of(players, id), board_of(players[0], id).stack)
    numbers = puzzle.numbers(stack)
    play_turn(players, id, spends_run: true)

    for seat, player in players {
      run = board_of(player, id).runs[0]
      expect run.result == numbers[6] and run.spent_by == "Ann"
      for place, step in run.steps {
        expect step.card == stack[place]
        expect step.input == if step.card / 2 == seat { some(numbers[place]) } else { none }
      }
    }
  })
}

test "an order that isn't the original wins, but only once it's run" {
  play(() => {
    (id, players) = dealt_in(["Ann", "Bo"])

    // Three of the four cards add or subtract, so two of those lie together and can be swapped.
    solutions = puzzle_of(players, id).solutions()
    arrange(players, id, solutions[each(0, 1)])
    expect board_of(players[0], id).outcome is :in_play

    play_turn(players, id, spends_run: true)
    seen = board_of(players[1], id)
    expect seen.outcome is :won and seen.cards.all(shown => shown.face is not none)
    expect solutions.has((seen.original else []).map(step => step.card))
  })
}

test "the fifth miss loses, there's no sixth run, and the next round starts one seat on" {
  play(() => {
    (id, players) = dealt_in(["Ann", "Bo"])
    for _ in 0..5 { play_turn(players, id, spends_run: true) }
    expect board_of(players[0], id).outcome is :lost
    expect play_turn(players, id, spends_run: true) fails e and e.message == "That round is over."

    players[0].send(Server.spilling.spill(id, :comet, 2))
    next = board_of(players[0], id)
    expect next.turn.round == 2 and next.seat_to_play == 1 and next.runs.is_empty()
  })
}

test "the server refuses another's card, another's turn, a watcher and a stranger" {
  play(() => {
    (id, players) = dealt_in(["Ann", "Bo"])
    cy = latecomer("Cy", players[0], id)
    before = board_of(players[0], id)
    move_bos = Server.turns.finish(Seen.of(before.turn), Move { card: 2, place: 0 }, true)

    expect players[0].send(move_bos) fails e and e.message == "You can only move your own cards."
    expect players[1].send(move_bos) fails e and e.message == "It isn't your turn."
    expect cy.send(move_bos) fails e and e.message == "You're only watching this round."
    expect joined("Mal").send(move_bos) fails e and e.kind is :not_found
    expect board_of(players[0], id) == before
  })
}

test "a turn from an old screen is refused, even when it's that player's turn again" {
  play(() => {
    (id, players) = dealt_in(["Ann", "Bo"])
    old_turn = board_of(players[0], id).turn
    for _ in 0..2 { play_turn(players, id) }
    expect players[0].send(Server.turns.finish(Seen.of(old_turn), none, true)) fails e
      and e.message.contains("already ended")
  })
}

test "when everyone presses Run twice at once, one run is spent" {
  play(() => {
    (id, players) = dealt_in(["Ann", "Bo", "Cy"])
    run = Server.turns.finish(Seen.of(board_of(players[0], id).turn), none, true)
    replies = tasks.map_index(6, i => players[i % 3].post_call(run))
    expect replies.count(reply => reply.status() == 200) == 1
    expect board_of(players[0], id).runs.size == 1
  })
}

test "a run is spent once, even if the server crashes or its disk fails" {
  play(() => {
    (id, players) = dealt_in(["Ann", "Bo"])
    run = Server.turns.finish(Seen.of(board_of(players[0], id).turn), none, true)
    same_call = players[0].with_header("idempotency-key", "first-run")
    _ = simulate(() => same_call.post_call(run))
    same_call.send(run)
    expect board_of(players[0], id).runs.size == 1
  })
}

test "a round carries on after a restart and a week away" {
  play(() => {
    (id, players) = dealt_in(["Ann", "Bo"], :comet)
    play_turn(players, id, spends_run: true)
    before = board_of(players[1], id)
    kill()
    scenarios.wait(168h)
    start([])
    expect board_of(players[1], id) == before
    win(players, id)
    expect board_of(players[1], id).outcome is :won
  })
}

// ## When someone has wandered off

test "another player can skip a turn after two minutes, which changes nothing else" with test_tabs {
  play(() => {
    (id, players) = dealt_in(["Ann", "Bo"])
    cy = latecomer("Cy", players[0], id)
    (before, bo) = (board_of(players[1], id), players[1].open_tab("/rooms/{id}"))
    skipping = Server.turns.skip(Seen.of(before.turn))

    scenarios.wait(110s)
    expect not bo.is_visible("Skip Ann's turn")
    expect players[1].send(skipping) fails e and e.message.contains("Give Ann a little longer.")
    scenarios.wait(15s)
    expect cy.send(skipping) fails e and e.message == "You're only watching this round."
    bo.click("Skip Ann's turn")
    expect bo.is_visible("Your turn") and bo.is_visible("5 runs left")
    expect board_of(players[1], id).stack == before.stack

    // A second press can't skip Bo too, and he gets two minutes of his own.
    expect players[0].send(skipping) fails e and e.message.contains("already ended")
    expect players[0].send(Server.turns.skip(Seen.of(board_of(players[0], id).turn))) fails e
      and e.message.contains("Give Bo a little longer.")
  })
}

test "nobody skips their own turn" {
  play(() => {
    (id, players) = dealt_in(["Ann", "Bo"])
    before = board_of(players[0], id)
    scenarios.wait(3m)
    expect players[0].send(Server.turns.skip(Seen.of(before.turn))) fails e
      and e.message == "It's your own turn. You can pass."
    expect board_of(players[0], id) == before
  })
}

test "only the host can call a round off, and a late call doesn't end the next" with test_tabs {
  play(() => {
    (id, players) = dealt_in(["Ann", "Bo"])
    (ann, bo) = (players[0].open_tab("/rooms/{id}"), players[1].open_tab("/rooms/{id}"))
    expect not bo.is_visible("Call off the round")
    expect players[1].send(Server.turns.call_off(id, 1)) fails e
      and e.message == "Only the host can call a round off."

    ann.click("Call off the round")
    ann.click("Call it off")
    expect becomes_true(5s, () => bo.is_visible("This round was called off"))

    ann.click("Spill the tray")
    expect players[0].send(Server.turns.call_off(id, 1)) fails e
      and e.message == "That round is over."
    expect board_of(players[0], id).outcome is :in_play
  })
}
