// Buttons that jump between the stack and the talk, which are far apart on a phone. They only
// scroll, so a move that's being tried stays as it is.
import icons { Icon }

pub const stack_id = "the-stack"
pub const talk_id = "table-talk"

pub view JumpToTalk() {
  <button class="jump floating" aria-label="Jump to the talk" on.click={jump_to(talk_id)}>
    <Icon name={icons.chevrons_down}/>"Talk"
  </button>
}

pub view JumpToStack() {
  <button class="jump" aria-label="Jump to the stack" on.click={jump_to(stack_id)}>
    <Icon name={icons.chevrons_up}/>"Stack"
  </button>
}

// The keyboard and a screen reader go there too.
fn jump_to(id: Str) {
  Window.scroll_to(id)
  Window.focus(id)
}
