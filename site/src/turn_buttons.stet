// The two ways to end a turn: with a trial run, or without.
import calls
import icons { Icon }
import widgets/dialog
import ../../share/cards { Card }
import ../../share/limits { max_runs }
import ../../share/wording
import ../../src/boards { Board }
import ../../src/round { Move }
import ../../src/turns
import ./saving

// `order` is the stack after `move`.
pub view TurnButtons(board: Board, move: Move?, order: List<Card>, on.undo) {
  live decision = calls.deciding_on(board.turn)

  fn end_turn(spends_run: Bool) {
    saving.send_now()
    await Server.turns.finish(@decision.seen, move, spends_run)
  }

  fn end_with_run() {
    warnings = run_warnings(board, order)
    if not warnings.is_empty() {
      is_sure = await dialog.confirm(
        "Spend this run?",
        detail: warnings.join(" "),
        accept: "Run it",
        decline: "Not yet",
      )
      if not is_sure { return }
    }

    await end_turn(spends_run: true)
  }

  <div class="turn-buttons">
    <div class="plan">
      if move is some(planned) {
        from = board.stack.find(planned.card) else 0
        <p>"You're moving {wording.slide(planned.card, from, planned.place)}."</p>
        <button class="link" on.click={on.undo()}>"Put it back"</button>
      } else {
        <p>"Move one of your cards, or leave the stack as it is."</p>
      }
    </div>
    <button on.click={await end_turn(spends_run: false)}>
      if move is none { "Pass" } else { "Move only" }
    </button>
    <button class="primary" on.click={await end_with_run()}>
      <Icon name={icons.play}/>
      if move is none { "Run as it is" } else { "Move and run" }
    </button>
  </div>
}

// The runs are everyone's, so it takes a second press to waste one or to risk the last.
fn run_warnings(board: Board, order: List<Card>) -> List<Text> {
  var warnings = List<Text>()
  if board.runs.first_where(run => run.steps.map(step => step.card) == order) is some(same) {
    warnings.push("Run {same.number} had this very order, and gave {same.result}.")
  }

  if board.runs.size == max_runs - 1 {
    warnings.push("It's the last one. If it misses, the round is lost.")
  }

  warnings
}
