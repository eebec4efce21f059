// A room's past rounds, as a list and one at a time.
import extra/data_table
import ../../src/boards
import ../../src/history { PastRound }
import ../../src/rooms
import ../../src/round { Outcome }
import ./ending { Ending }
import ./layout { Shell }
import ./printouts { OriginalPrintout, Printouts }
import ./stack { Stack }

view HistoryScreen(id: Text) at "/rooms/{id}/rounds" in Shell {
  live room = await Server.rooms.show(id)
  live past = await Server.history.rounds(id)

  <title>"Past rounds · {@room.name}"</title>
  <main class="flow">
    <header>
      <hgroup><h1>"Past rounds"</h1><p>{@room.name}</p></hgroup>
      <a class="button" href="/rooms/{id}">"Back to the room"</a>
    </header>
    <Tally past={@past}/>
    <RoundTable room_id={id} past={@past}/>
  </main>
}

view Tally(past: List<PastRound>) {
  live wins = past.filter(it => it.outcome is :won)

  <dl class="stats">
    <div><dt>"Won"</dt><dd>{@wins.size}</dd></div>
    <div><dt>"Lost"</dt><dd>{past.count(it => it.outcome is :lost)}</dd></div>
    <div>
      <dt>"Quickest win"</dt>
      <dd>{@wins.map(it => it.runs).min()?.with_noun("run", "runs") else "None yet"}</dd>
    </div>
  </dl>
}

view RoundTable(room_id: Text, past: List<PastRound>) {
  live columns = [
    data_table.column("number", "Round", width: 110),
    data_table.column("tray", "Tray"),
    data_table.column("outcome", "Outcome"),
    data_table.column("players", "Players"),
    data_table.column("runs", "Runs"),
    data_table.column("turns", "Turns"),
  ]

  live table = data_table.table(past, it => "{it.number}", @columns, default_sort: "-number")

  <data_table.Table
    class="record"
    table={@table}
    label="Past rounds"
    empty="No round has ended yet."
  >
    view cell(row, field) {
      match field {
        "number" => <a class="row-link" href="/rooms/{room_id}/rounds/{row.number}">
          "Round {row.number}"
        </a>
        "tray" => "{row.tray.title}"
        "outcome" => <OutcomeBadge outcome={row.outcome}/>
        else => "{@table.cell_text(row, field)}"
      }
    }
  </data_table.Table>
  if @table.page_count > 1 { <data_table.Footer table={@table}/> }
}

view OutcomeBadge(outcome: Outcome) {
  match outcome {
    :won => <span class="badge success">"Won"</span>
    :lost => <span class="badge warning">"Lost"</span>
    :called_off => <span class="badge">"Called off"</span>
    :in_play => <span class="badge primary">"In play"</span>
  }
}

view PastRoundScreen(id: Text, number: Int) at "/rooms/{id}/rounds/{number}" in Shell {
  live board = await Server.boards.past(id, number)

  <title>"Round {number}"</title>
  <main class="room">
    <header>
      <hgroup>
        <h1>"Round {number}"</h1><p>"{@board.tray.title} · {@board.players.join(", ")}"</p>
      </hgroup>
      <a class="button" href="/rooms/{id}/rounds">"All past rounds"</a>
    </header>
    <Ending board={@board}/>
    <div class="play-area">
      <div class="stack">
        <Stack board={@board}/>
        <OriginalPrintout board={@board}/>
      </div>
      <Printouts board={@board}/>
    </div>
  </main>
}
