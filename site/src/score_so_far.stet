// The viewer's score in the room, at the top of their worksheet.
import ../../share/score { Score }
import ../../src/history

// The score only changes when a round ends, and it takes the room's whole history to work out. So
// it's asked for once in each round, and not again at every save as a live query would be.
pub view ScoreSoFar(room_id: Text) {
  var so_far: Score? = none

  task ask_until_answered {
    loop {
      @so_far = await Server.history.my_score(room_id) catch _ {
        await sleep(5s)
        continue
      }

      return
    }
  }

  if @so_far is some(total) {
    <p class="score-so-far">"So far in this room you've guessed {total.wording()} cards right"</p>
  }
}
