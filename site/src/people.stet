// Who is in a room, and how to invite more.
import avatar { Avatar }
import browser
import icons { Icon }
import router
import widgets/dialog
import widgets/toasts
import ../../share/limits { max_players }
import ../../share/name_display
import ../../src/leaving
import ../../src/rooms { Person, ShownRoom }
import ../../src/seating
import ./saving

pub view People(room: ShownRoom) {
  <section class="card stack people">
    <h2>"In the room " <small class="muted">"{room.people.size} of {max_players}"</small></h2>
    <ul class="list">
      for person in room.people { <PersonRow room={room} person={person}/> }
    </ul>
    <Invitation room={room}/>
  </section>
}

pub view Initials(name: Str) { <Avatar name={name_display.for_avatar(name)}/> }

view PersonRow(room: ShownRoom, person: Person) {
  <li>
    <Initials name={person.name}/>
    <div class="name">
      {person.name} if person.is_me { " (you)" }
    </div>
    if person.is_host { <span class="badge">"Host"</span> }
    if person.is_me {
      <button
        class="ghost icon small"
        aria-label="Leave the room"
        data-tip="Leave the room"
        on.click={await leave(room, person)}
      >
        <Icon name={icons.log_out}/>
      </button>
    } else if room.is_host {
      <button
        class="ghost icon small"
        aria-label="Show {person.name} out"
        data-tip="Show them out"
        on.click={await show_out(room, person)}
      >
        <Icon name={icons.user_x}/>
      </button>
    }
  </li>
}

fn leave(room: ShownRoom, me: Person) {
  detail = match me.loss {
    :the_room => "You're the last one here, so the room and its past rounds will be deleted."
    :the_round => "You hold two of the cards, so this round will be called off."
    :their_seat => "You'll need its invitation to come back."
  }

  if await dialog.confirm(
    "Leave {room.name}?",
    detail: detail,
    accept: "Leave",
    is_destructive: true,
  ) {
    saving.send_now()
    await Server.leaving.leave(room.id, me.loss)
    router.replace("/")
  }
}

fn show_out(room: ShownRoom, person: Person) {
  ending = if person.loss is :the_round { "This round will be called off. " } else { "" }
  is_sure = await dialog.confirm(
    "Show {person.name} out?",
    detail: "{ending}The room will get a new invitation, so that they can't use the old one.",
    accept: "Show them out",
    is_destructive: true,
  )

  if is_sure {
    saving.send_now()
    await Server.leaving.show_out(room.id, person.id, person.loss)
  }
}

view Invitation(room: ShownRoom) {
  action copy_link() {
    skip if running

    if await Clipboard.write("{window.origin}/join/{room.invitation}") {
      toasts.show("The link is copied. Send it to your friends.", kind: :success)
    } else {
      toasts.show("The link couldn't be copied. Tell your friends the code.", kind: :warning)
    }
  }

  fn replace() {
    is_sure = await dialog.confirm(
      "Replace the invitation?",
      detail: "The old link and code will stop working. Everyone who is in the room stays.",
      accept: "Replace it",
      is_destructive: true,
    )

    if is_sure { await Server.seating.replace_invitation(room.id) }
  }

  <div class="row invite">
    <div><small class="muted">"Invitation code"</small><code>{room.invitation}</code></div>
    <div class="row">
      <button on.click={copy_link()}><Icon name={icons.link}/>"Copy link"</button>
      if room.is_host {
        <button on.click={await replace()}>"New invitation"</button>
      }
    </div>
  </div>
}
