// What the people in a room have said and done.
import icons { Icon }
import widgets/relative_time { RelativeTime }
import ../../src/talk { ShownLine }
import ./jumps

// `children` go at its head.
pub view TableTalk(room_id: Text, lines: List<ShownLine>, children: view()) {
  var sent_count = 0

  <section class="card stack jump-target" id={jumps.talk_id} tabindex="-1">
    <div class="heading">
      <hgroup>
        <h2>"Table talk"</h2>
        <p>"A good house rule: hint all you like, but don't name your cards."</p>
      </hgroup>
      children()
    </div>
    <div class="lines" role="log" aria-label="Table talk" tabindex="0" follow={@sent_count}>
      if lines.is_empty() { <p class="muted">"Nobody has said anything yet."</p> }
      for shown in lines {
        <div class="line" class.speech={shown.is_speech}>
          <LineText shown={shown}/>
          if shown.is_speech {
            <small><RelativeTime at={shown.at} is_past={true}/></small>
          }
        </div>
      }
    </div>
    <form
      class="row"
      on.submit={
        await Server.talk.say(room_id, form)
        form.reset()
        @sent_count += 1
      }
    >
      <div class="message">
        <input
          name="message"
          aria-label="Message"
          placeholder="I think C wants to be last"
          autocomplete="off"
          required
        />
      </div>
      <button aria-label="Send"><Icon name={icons.send}/></button>
    </form>
  </section>
}

pub view LineText(shown: ShownLine) {
  <p>
    <b>
      if shown.is_speech { "{shown.author}:" } else { "{shown.author}" }
    </b>
    " {shown.words}"
  </p>
}
