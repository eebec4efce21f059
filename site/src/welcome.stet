// What someone sees until they sign in, at whichever address they came to.
import router
import ./rules_screen { Primer }
import ./sign_in { SignInForm }

pub view Welcome() {
  <main class="welcome">
    <div class="hero">
      <div>
        <p class="kicker">"A cooperative puzzle for 2 to 5 friends"</p>
        <h1>"The Dropped Card Tray"</h1>
        <p class="pitch">
          "An old calculation is all over the floor. You each hold two of its cards, and can read nobody else's. You have five runs of the machine to get its answer back."
        </p>
        if router.segments().first() == "join" {
          <p class="alert primary">
            "You've been invited to a room. Sign in or create an account, and you'll go straight there."
          </p>
        }
      </div>
      <SignInForm/>
    </div>
    <Primer/>
  </main>
}
