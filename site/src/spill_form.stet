// Between rounds, the host chooses a tray and spills it.
import ../../share/limits { min_players }
import ../../share/trays { Tray }
import ../../src/rooms { ShownRoom }
import ../../src/spilling

pub view SpillForm(room: ShownRoom, last_tray: Tray = :payroll) {
  var chosen = last_tray
  live has_company = room.people.size >= min_players

  <section class="card stack spill">
    if room.is_host {
      <h2>"Choose a tray to spill"</h2>
      <div class="trays" role="group" aria-label="Trays">
        for tray in Tray.all {
          <button
            class="plain"
            aria-label={tray.title}
            aria-pressed={tray == @chosen}
            on.click={@chosen = tray}
          >
            <span class="level">{tray.level}</span>
            <strong>{tray.title}</strong>
            <small>{tray.summary}</small>
          </button>
        }
      </div>
      <div class="row">
        <button
          class="primary"
          disabled={not @has_company}
          on.click={await Server.spilling.spill(room.id, @chosen, room.people.size)}
        >
          "Spill the tray"
        </button>
        <p class="muted">
          if @has_company {
            "{room.people.size} players will pick up two cards each."
          } else {
            "You need at least one friend. Send them the invitation."
          }
        </p>
      </div>
    } else {
      <h2>"Waiting for {room.people[0].name} to spill the tray"</h2>
      <p class="muted">"You'll pick up two cards that only you can read."</p>
    }
  </section>
}
