// Whose turn it is, and how many runs are left.
import calls
import ../../share/limits { max_runs, patience }
import ../../src/boards { Board }
import ../../src/talk { ShownLine }
import ../../src/turns
import ./table_talk { LineText }

// `news` is the newest line of the log, which may be far down the page.
pub view StatusBar(board: Board, news: ShownLine?) {
  <section class="status-bar" class.my-turn={board.is_my_turn}>
    <div class="headline">
      <h2 role="status">
        if board.is_my_turn { "Your turn" } else { "{board.players[board.seat_to_play]}'s turn" }
      </h2>
      if news is some(shown) {
        <div class="news" class.said={shown.is_speech}><LineText shown={shown}/></div>
      }
      if board.my_seat is none {
        <p class="muted">"You're watching, and will be dealt into the next round."</p>
      }
    </div>
    if board.my_seat is not none and not board.is_my_turn {
      <SkipButton key={board.turn.count} board={board}/>
    }
    <ol class="turn-order" aria-label="Order of play">
      for seat, name in board.players key seat {
        <li class="seat-{seat}" aria-current={if seat == board.seat_to_play { "true" }}>
          {name}
        </li>
      }
    </ol>
    <RunLamps left={max_runs - board.runs.size}/>
  </section>
}

view RunLamps(left: Int) {
  <div class="lamps">
    for lamp in 0..max_runs { <i class.lit={lamp < left}></i> }
    <span>"{left.with_noun("run", "runs")} left"</span>
  </div>
}

// This appears once the turn has gone on long enough.
view SkipButton(board: Board) {
  live decision = calls.deciding_on(board.turn)
  var is_overdue = false

  task wait_for_player {
    left = board.turn_began + patience - Clock.now()
    await sleep(left.clamp(0s, patience))
    @is_overdue = true
  }

  if @is_overdue {
    <button class="small" on.click={await Server.turns.skip(@decision.seen)}>
      "Skip {board.players[board.seat_to_play]}'s turn"
    </button>
  }
}
