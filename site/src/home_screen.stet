// The first screen lists a person's rooms, and opens a new one.
import ../../src/rooms { ListedRoom }
import ./layout { Field, Shell }

view HomeScreen() at "/" in Shell {
  live my_rooms = await Server.rooms.mine()

  <main class="flow">
    <h1>"Your rooms"</h1>
    if @my_rooms.is_empty() { <p class="empty">"You aren't in any rooms yet."</p> }
    <ul class="rooms">
      for listed in @my_rooms { <RoomTile listed={listed}/> }
    </ul>
    <NewRoomForm/>
  </main>
}

view RoomTile(listed: ListedRoom) {
  <li>
    <h3>{listed.name}</h3>
    <p>{listed.people.join(", ")}</p>
  </li>
}

view NewRoomForm() {
  <form
    class="card"
    on.submit={
      _ = await Server.rooms.open(form)
      form.reset()
    }
  >
    <Field label="Room name" name="name" placeholder="Friday night shift" required/>
    <button class="primary">"Open a room"</button>
  </form>
}
