// Flags on a player's own cards, which everyone sees.
import icons { Icon }
import ../../share/cards { Card }
import ../../share/flag { Flag }
import ../../share/round_name { CardName }
import ../../src/boards { Board, ShownCard }
import ../../src/markings
import ./punched_card { Letter }

pub view FlagPanel(board: Board) {
  <section class="card flag-panel">
    <hgroup><h2>"Flag your cards"</h2><p>"Show everyone which way they want to go."</p></hgroup>
    for shown in board.cards if shown.is_mine {
      <FlagChoice name={board.turn.round_name().card(shown.card)} chosen={shown.flag}/>
    }
  </section>
}

view FlagChoice(name: CardName, chosen: Flag?) {
  <div class="choice">
    <Letter card={name.card}/>
    <div class="segmented">
      for flag in Flag.all {
        <button
          class="small"
          aria-label="Flag {cards.letter(name.card)} {flag.name}"
          aria-pressed={chosen == flag}
          on.click={await Server.markings.set_flag(name, if chosen == flag { none } else { flag })}
        >
          {flag.label}
        </button>
      }
    </div>
  </div>
}

pub view FlagTag(flag: Flag) {
  icon = match flag {
    :earlier => icons.chevrons_up
    :stay => icons.pin
    :later => icons.chevrons_down
  }

  <span class="flag"><Icon name={icon}/>{flag.label}</span>
}
