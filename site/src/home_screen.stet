// The first screen lists a person's rooms, and gets them into another.
import calls
import router
import ../../share/invitation_code
import ../../src/rooms { ListedRoom }
import ../../src/seating
import ./layout { Field, Shell }
import ./people { Initials }

view HomeScreen() at "/" in Shell {
  live my_rooms = await Server.rooms.mine()

  <main class="flow">
    <h1>"Your rooms"</h1>
    if @my_rooms.is_empty() {
      <p class="empty">"You aren't in any rooms yet."</p>
    } else {
      <ul class="rooms">
        for listed in @my_rooms { <RoomTile listed={listed}/> }
      </ul>
    }
    <div class="columns">
      <NewRoomForm/>
      <CodeForm/>
    </div>
  </main>
}

view RoomTile(listed: ListedRoom) {
  <li>
    <a href="/rooms/{listed.id}">
      <h3>{listed.name}</h3>
      <div class="faces">
        for i, name in listed.people key i { <Initials name={name}/> }
      </div>
      <p class="names">{listed.people.join(", ")}</p>
      match listed.activity {
        :between_rounds => <p class="activity">"Between rounds"</p>
        :my_turn => <p class="activity my-turn">"Your turn"</p>
        :waiting_for(name) => <p class="activity">"{name}'s turn"</p>
      }
    </a>
  </li>
}

view NewRoomForm() {
  <form
    class="card"
    on.submit={
      id = await Server.seating.open(form)
      router.push("/rooms/{id}")
    }
  >
    <hgroup><h2>"Host a game"</h2><p>"You'll get a link to send to your friends."</p></hgroup>
    <Field label="Room name" name="name" placeholder="Friday night shift" required/>
    <button class="primary">"Open a room"</button>
  </form>
}

view CodeForm() {
  fn look_up(code: Text) {
    tidied = invitation_code.tidied(code)
    if tidied.is_empty() {
      fail calls.invalid("Enter the code's letters and digits.", field: "code")
    }

    router.push("/join/{tidied}")
  }

  <form class="card" on.submit={look_up(form)}>
    <hgroup><h2>"Join your friends"</h2><p>"Open their link, or type its code here."</p></hgroup>
    <Field
      label="Invitation code"
      name="code"
      placeholder="K7QM2-X9DHT"
      autocomplete="off"
      required
    />
    <button>"Find the room"</button>
  </form>
}
