// What the viewer takes each card to say. The whole worksheet rests on this: its repeats, its
// checks of the runs, and its forecasts.
import ../../share/machine { Instruction }
import ../../src/boards { ShownCard }

// What a card says if the viewer can read it, and otherwise their guess.
pub fn believed(shown: ShownCard) -> Instruction? {
  if shown.face is none { shown.guess } else { shown.face }
}
