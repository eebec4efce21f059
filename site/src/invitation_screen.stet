// Where an invitation's link leads.
import router
import ../../src/seating
import ./layout { Shell }
import ./people { Initials }

view InvitationScreen(code: Text) at "/join/{code}" in Shell {
  live invitation = await Server.seating.invitation(code)

  <title>"Join {@invitation.room_name}"</title>
  <main class="flow narrow">
    <div class="invitation">
      <hgroup><p>"You're invited to"</p><h1>{@invitation.room_name}</h1></hgroup>
      <div class="faces">
        for i, name in @invitation.people key i { <Initials name={name}/> }
      </div>
      <p>"In the room: {@invitation.people.join(", ")}"</p>
      if @invitation.my_room_id is some(id) {
        <a class="button primary" href="/rooms/{id}">"Go back to your seat"</a>
      } else if @invitation.is_full {
        <p class="alert warning">"Every seat is taken. Try again when someone has left."</p>
      } else {
        <button
          class="primary"
          on.click={
            id = await Server.seating.enter(code)
            router.replace("/rooms/{id}")
          }
        >
          "Take a seat"
        </button>
      }
    </div>
  </main>
}
