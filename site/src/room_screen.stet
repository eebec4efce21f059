// A room, where the game is played.
import tab
import widgets/dialog
import ../../src/boards { Board }
import ../../src/rooms { ShownRoom }
import ../../src/talk { ShownLine }
import ../../src/turns
import ./ending { Ending }
import ./flags { FlagPanel }
import ./guesses { Guesses }
import ./jumps { JumpToStack, JumpToTalk }
import ./layout { Shell }
import ./people { People }
import ./printouts { OriginalPrintout, Printouts }
import ./saving
import ./scratch_order { ScratchOrder }
import ./spill_form { SpillForm }
import ./stack { Stack }
import ./status_bar { StatusBar }
import ./table_talk { TableTalk }

view RoomScreen(id: Text) at "/rooms/{id}" in Shell {
  live room = await Server.rooms.show(id)
  live latest = await Server.boards.latest(id)
  live lines = await Server.talk.recent(id)

  // A hidden tab doesn't follow changes, but its title still has to say when it's needed.
  task keep_title_fresh {
    run while not tab.visible

    loop {
      await sleep(15s)
      Server.refresh()
    }
  }

  <title>
    if @latest?.is_my_turn == true { "Your turn · {@room.name}" } else { "{@room.name}" }
  </title>
  <main class="room">
    <header>
      <hgroup>
        <h1>{@room.name}</h1>
        if @latest is some(board) { <p>"Round {board.turn.round} · {board.tray.title}"</p> }
      </hgroup>
      if @latest is some(board) {
        <div class="row">
          if @room.is_host and board.outcome is :in_play {
            <CallOffButton key={board.turn.round} room_id={id} number={board.turn.round}/>
          }
          <a class="button" href="/rooms/{id}/rounds">"Past rounds"</a>
        </div>
      }
    </header>
    if @latest is some(board) {
      if board.outcome is :in_play {
        <StatusBar key={board.turn.round} board={board} news={@lines.last()}/>
      } else {
        <Ending board={board}/>
      }
    }
    <PlayArea
      room={@room}
      latest={@latest.map(board => saving.with_unsaved_jottings(board))}
      lines={@lines}
    />
  </main>
}

// What belongs to a round starts afresh with the next. The talk and the people are outside any `if`
// or `key`, so that a spill doesn't interrupt someone who is typing.
view PlayArea(room: ShownRoom, latest: Board?, lines: List<ShownLine>) {
  <div class={if latest is none { "stack" } else { "play-area" }}>
    if latest is some(board) {
      <div class="stack" key={board.turn.round}>
        <Stack board={board}><JumpToTalk/></Stack>
        <OriginalPrintout board={board}/>
      </div>
      <div class="stack panels">
        <RoundPanels key={board.turn.round} room={room} board={board}/>
      </div>
      if board.outcome is :in_play { <ScratchOrder key={board.turn.round} board={board}/> }
    } else {
      <SpillForm room={room}/>
    }
    <div class="company">
      <TableTalk room_id={room.id} lines={lines}>
        if latest is not none { <JumpToStack/> }
      </TableTalk>
      <People room={room}/>
    </div>
  </div>
}

view RoundPanels(room: ShownRoom, board: Board) {
  if board.outcome is :in_play { <Guesses board={board}/> }
  <Printouts board={board}/>
  if board.outcome is :in_play and board.my_seat is not none { <FlagPanel board={board}/> }
  if board.outcome is not :in_play { <SpillForm room={room} last_tray={board.tray}/> }
}

view CallOffButton(room_id: Text, number: Int) {
  fn call_off() {
    is_sure = await dialog.confirm(
      "Call this round off?",
      detail: "It ends for everyone, and all the cards are turned face up.",
      accept: "Call it off",
      decline: "Keep playing",
      is_destructive: true,
    )

    if not is_sure { return }
    saving.send_now()
    await Server.turns.call_off(room_id, number)
  }

  <button class="ghost" on.click={await call_off()}>"Call off the round"</button>
}
