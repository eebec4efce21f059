// The page. Each screen is a view with an address, in one of the files that's imported here.
import calls { CallError }
import site
import ../../src/leaving
import ../../src/markings
import ../../src/turns
import ../../src/worksheets
import ./layout { Layout }
import ./account_screen
import ./history_screens
import ./home_screen
import ./invitation_screen
import ./reset_screens
import ./room_screen
import ./rules_screen
import ./saving
import ./welcome { Welcome }

const config = site.Config {}

// These routes are only for an earlier release's page. Each saves one note, guess or scratch order,
// so calls to them would pile up on a slow line. Use `saving.save`.
claim before Server.markings.set_note(_, _) { false }
claim before Server.worksheets.set_guess(_, _) { false }
claim before Server.worksheets.set_scratch_order(_, _) { false }

// Unsent jottings go ahead of each call that ends a turn of one's own, or can end the round.
claim before Server.turns.finish(_, _, _) { saving.send_now called }
claim before Server.turns.call_off(_, _) { saving.send_now called }
claim before Server.leaving.leave(_, _) { saving.send_now called }
claim before Server.leaving.show_out(_, _, _) { saving.send_now called }

// This takes a screen's place if there's no such address, or if a query that the screen awaits is
// refused.
view ErrorPage(error: CallError) at else in Layout {
  // If a session has just ended, the layout is already offering a sign-in.
  if error.kind is :signed_out and not Server.session_ended {
    <Welcome/>
  } else {
    <main class="flow narrow">
      <h1>{error.message}</h1>
      <p><a class="button" href="/">"Go to your rooms"</a></p>
    </main>
  }
}
