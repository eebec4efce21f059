// The proofs in secrecy.stet call the exports. This plays the whole server, so it also covers the
// spill, the page as the server draws it, and any route that's added later.
import server/scenarios { TestClient }
import server/two_worlds
import ../share/cards { Card }
import ../share/machine { Instruction }
import ../share/round_name { CardName, RoundName }
import ./account { joined }
import ./markings
import ./reset { reset_spare_passwords }
import ./rigging { Draws, QueuedDraws, play_rigged, spill_rigged }
import ./scenes { board_of, code_of, gathered, guess, play_turn }
import ./seating
import ./turns
import ./worksheets

// The outsider holds "add 1" and "halve", here numbered 0 and 1, and the other player holds 2
// and 3. This gives those cards the numbers that they have when the outsider is in this seat.
fn seated(order: [Card], seat: Int) -> List<Card> { order.map(card => Card((card + 2 * seat) % 4)) }

fn deal_with(others: [Instruction], original: [Card], seat: Int) -> Deal {
  own: List<Instruction> = [:add(1), :halve]
  Deal {
    start: 2,
    answer: 6,
    faces: if seat == 0 { own + others } else { others + own },
    original: seated(original, seat),
  }
}

test "neither the host, a guest nor a watcher can tell what the others' cards are"
    with scenarios, Draws = QueuedDraws {} {
  set_time_limit(5m)
  (seat, is_own_turn) = each((0, false), (1, false), (0, true))
  first = deal_with([:triple, :add(5)], [2, 0, 3, 1], seat)   // 2, 6, 7, 12, 6
  second = deal_with([:add(4), :double], [2, 3, 0, 1], seat)  // 2, 6, 12, 13, 6
  stack = seated([0, 2, 3, 1], seat)                          // 2, 3, 9 or 7, 14, 7

  // These can end the round, which turns the cards over.
  var endings: List<Str> = [
    "POST /_calls/turns/call_off",
    "POST /_calls/leaving/leave",
    "POST /_calls/leaving/show_out",
  ]

  // On their own turn, the outsider may fairly spend a run. No other route may try the stack.
  if is_own_turn { endings.push("POST /_calls/turns/finish") }
  two_worlds.run(play_rigged, except: endings, worlds => {
    ((id, players), watcher) = (gathered(["Ann", "Bo"]), joined("Cy"))
    (outsider, holder) = (copy players[seat], copy players[1 - seat])
    _ = worlds.secretly_either(
      owner: holder,
      outsiders: [copy outsider, copy watcher],
      () => spill_rigged(players[0], id, first, stack),
      () => spill_rigged(players[0], id, second, stack),
    )

    _ = watcher.send(Server.seating.enter(code_of(outsider, id)))
    play_turn(players, id, spends_run: true)
    if seat == 0 { play_turn(players, id) }
    run = copy board_of(outsider, id).runs[0]
    expect run.result == 7 and run.steps.filter_map(step => step.input) == [2, 14]

    // The stack now gives the answer in one world only, and nobody has run it.
    play_turn(players, id, Move { card: stack[0], place: 1 })
    expect board_of(outsider, id).stack == first.original
    try_for_a_free_run(outsider, watcher, id, stack)

    // The outsiders go on to try every write.
    if not is_own_turn { play_turn(players, id) }

    for person in [outsider, watcher] {
      _ = person.post_call(
        Server.markings.set_note(CardName { room_id: id, round: 1, card: stack[1] }, "triples?")
      )
      _ = person.post_call(
        Server.markings.set_flag(CardName { room_id: id, round: 1, card: stack[0] }, :stay)
      )

      // The guess is right in one world only, and so is the order.
      guess(person, id, stack[1], :triple)
      person.send(
        Server.worksheets.set_scratch_order(RoundName { room_id: id, round: 1 }, first.original)
      )
      person.send(Server.worksheets.save(RoundName { room_id: id, round: 1 }, [
        :guess(stack[1], :triple),
        :scratch_order(first.original),
      ]))
    }

    reset_spare_passwords([outsider, watcher])
    worlds.also_get(["/", "/rooms/{id}", "/rooms/{id}/rounds", "/rooms/{id}/rounds/1"])
  })
}

// Asks for a run in each way that's refused. It's the other player's turn, until that's skipped.
fn try_for_a_free_run(player: TestClient, watcher: TestClient, id: Str, stack: [Card]) {
  others_turn = Seen.of(board_of(player, id).turn)
  for person in [copy player, copy watcher] {
    expect person.send(Server.turns.finish(others_turn, none, true)) fails e
      and e.kind is :forbidden
  }

  scenarios.wait(2m)
  player.send(Server.turns.skip(others_turn))
  own_turn = Seen.of(board_of(player, id).turn)
  for refused in [
    Server.turns.finish(others_turn, none, true),
    Server.turns.finish(own_turn, Move { card: stack[1], place: 0 }, true),
    Server.turns.finish(own_turn, Move { card: stack[0], place: 4 }, true),
  ] {
    expect 400 <= player.post_call(refused).status() < 500
  }
}
