// A room's past rounds, as a list and one at a time.
import fields
import extra/data_table
import ../../share/score
import ../../src/boards
import ../../src/history { PastRound }
import ../../src/rooms
import ../../src/round { Outcome }
import ./ending { Ending }
import ./layout { Shell }
import ./printouts { OriginalPrintout, Printouts }
import ./stack { Stack }

view HistoryScreen(id: Text) at "/rooms/{id}/rounds" in Shell {
  live room = await Server.rooms.show(id)
  live past = await Server.history.rounds(id)

  <title>"Past rounds · {@room.name}"</title>
  <main class="flow">
    <header>
      <hgroup><h1>"Past rounds"</h1><p>{@room.name}</p></hgroup>
      <a class="button" href="/rooms/{id}">"Back to the room"</a>
    </header>
    <Tally past={@past}/>
    <RoundTable room_id={id} past={@past}/>
  </main>
}

view Tally(past: List<PastRound>) {
  live wins = past.filter(it => it.outcome is :won)

  <dl class="stats">
    <div><dt>"Won"</dt><dd>{@wins.size}</dd></div>
    <div><dt>"Lost"</dt><dd>{past.count(it => it.outcome is :lost)}</dd></div>
    <div>
      <dt>"Your guesses"</dt>
      <dd>{score.total(past.map(it => it.score))?.wording() else "None yet"}</dd>
    </div>
    <div>
      <dt>"Quickest win"</dt>
      <dd>{@wins.map(it => it.runs).min()?.with_noun("run", "runs") else "None yet"}</dd>
    </div>
  </dl>
}

// The table would put a blank last in both directions, so `rank` gives a dash a number to sort by.
data RoundRow { round: PastRound, rank: Int }

RoundRow is fields.Fields

view RoundTable(room_id: Text, past: List<PastRound>) {
  live columns = [
    data_table.column("round.number", "Round", width: 110),
    data_table.column("round.tray", "Tray"),
    data_table.column("round.outcome", "Outcome"),
    data_table.column("round.players", "Players"),
    data_table.column("round.runs", "Runs"),
    data_table.column("round.turns", "Turns"),
    data_table.column("rank", "Your guesses"),
  ]

  live rows = past.map(round => RoundRow { round, rank: round.score?.right else -1 })
  live table =
    data_table.table(@rows, it => "{it.round.number}", @columns, default_sort: "-round.number")

  <data_table.Table
    class="record"
    table={@table}
    label="Past rounds"
    empty="No round has ended yet."
  >
    view cell(row, field) {
      match field {
        "round.number" => <a class="row-link" href="/rooms/{room_id}/rounds/{row.round.number}">
          "Round {row.round.number}"
        </a>
        "round.tray" => "{row.round.tray.title}"
        "round.outcome" => <OutcomeBadge outcome={row.round.outcome}/>
        "rank" => "{row.round.score?.wording() else "—"}"
        else => "{@table.cell_text(row, field)}"
      }
    }
  </data_table.Table>
  if @table.page_count > 1 { <data_table.Footer table={@table}/> }
}

view OutcomeBadge(outcome: Outcome) {
  match outcome {
    :won => <span class="badge success">"Won"</span>
    :lost => <span class="badge warning">"Lost"</span>
    :called_off => <span class="badge">"Called off"</span>
    :in_play => <span class="badge primary">"In play"</span>
  }
}

view PastRoundScreen(id: Text, number: Int) at "/rooms/{id}/rounds/{number}" in Shell {
  live board = await Server.boards.past(id, number)

  <title>"Round {number}"</title>
  <main class="room">
    <header>
      <hgroup>
        <h1>"Round {number}"</h1><p>"{@board.tray.title} · {@board.players.join(", ")}"</p>
      </hgroup>
      <a class="button" href="/rooms/{id}/rounds">"All past rounds"</a>
    </header>
    <Ending board={@board}/>
    <div class="play-area">
      <div class="stack">
        <Stack board={@board}/>
        <OriginalPrintout board={@board}/>
      </div>
      <Printouts board={@board}/>
    </div>
  </main>
}
