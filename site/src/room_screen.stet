// A room, where the game is played.
import ../../src/rooms
import ./layout { Shell }
import ./people { People }

view RoomScreen(id: Text) at "/rooms/{id}" in Shell {
  live room = await Server.rooms.show(id)

  <title>{@room.name}</title>
  <main class="room">
    <h1>{@room.name}</h1>
    <People room={@room}/>
  </main>
}
