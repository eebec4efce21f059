// Who is in a room, and how to invite more.
import avatar { Avatar }
import browser
import icons { Icon }
import widgets/toasts
import ../../share/limits { max_players }
import ../../src/rooms { Person, ShownRoom }

pub view People(room: ShownRoom) {
  <section class="card stack people">
    <h2>"In the room " <small class="muted">"{room.people.size} of {max_players}"</small></h2>
    <ul class="list">
      for person in room.people { <PersonRow person={person}/> }
    </ul>
    if room.people.size < max_players { <InvitationCode code={room.invitation}/> }
  </section>
}

view PersonRow(person: Person) {
  <li>
    <Avatar name={person.name}/>
    <div class="name">
      {person.name} if person.is_me { " (you)" }
    </div>
    if person.is_host { <span class="badge">"Host"</span> }
  </li>
}

view InvitationCode(code: Str) {
  action copy_link() {
    skip if running

    if await Clipboard.write("{window.origin}/join/{code}") {
      toasts.show("The link is copied. Send it to your friends.", kind: :success)
    } else {
      toasts.show("The link couldn't be copied. Tell your friends the code.", kind: :warning)
    }
  }

  <div class="row invite">
    <div><small class="muted">"Invitation code"</small><code>{code}</code></div>
    <button class="end" on.click={copy_link()}><Icon name={icons.link}/>"Copy link"</button>
  </div>
}
