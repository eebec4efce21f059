// Jumping between the stack and the talk on a phone.
import test_tabs { BrowserTab, css }
import server/scenarios { becomes_true }
import ./main { play }
import ./scenes { board_of, dealt_in, gathered, play_turn }
import ./screens { letters_of, stack_on }
import ./spilling
import ./turns

with scenarios, test_tabs

// Whether all of it is on the screen, and not under the bar at the top or the bottom.
fn is_in_view(tab: BrowserTab, target: Str) -> Bool {
  (box, nav) = (tab.bounding_box(target), tab.bounding_box(css(".shell nav")))
  header = tab.bounding_box(css(".shell > header"))
  box.y >= max(0.0, header.y + header.height) and box.y + box.height <= nav.y
}

test "one tap goes from the stack to the talk, and one comes back to the move being tried" {
  set_time_limit(2m)
  play(() => {
    (id, people) = dealt_in(["Ann", "Bo", "Cy", "Di", "Ed"], :comet)
    for turn in 0..5 { play_turn(people, id, spends_run: turn < 3) }
    ann = people[0].open_tab("/rooms/{id}")
    ann.resize(320, 640)
    ann.tap(if stack_on(ann)[0] == "A" { "Move A down" } else { "Move A up" })
    (tried, plan) = (stack_on(ann), ann.texts(css(".plan p")))
    expect plan[0].starts_with("You're moving A")

    // The jump is in reach from the foot of the stack too.
    if each(true, false) {
      ann.scroll_by(css("html"), 0.0, ann.bounding_box("Move and run").y - 500.0)
      expect is_in_view(ann, "Move and run")
    }

    expect is_in_view(ann, "Jump to the talk") and not is_in_view(ann, "Message")
    ann.tap("Jump to the talk")
    expect [css(".lines"), "Message", "Jump to the stack"].all(it => is_in_view(ann, it))
    expect ann.is_focused(css("#table-talk"))
    ann.type("Message", "Does A want to be early?")
    ann.tap("Send")

    ann.tap("Jump to the stack")
    expect is_in_view(ann, css(".pile > li:first-child")) and is_in_view(ann, "Jump to the talk")
    expect stack_on(ann) == tried and ann.texts(css(".plan p")) == plan
    ann.tap("Move only")
    expect letters_of(board_of(people[1], id).stack) == tried
  })
}

test "the floating jump never lies over the turn's buttons" {
  play(() => {
    (id, people) = dealt_in(["Ann", "Bo"])
    ann = people[0].open_tab("/rooms/{id}")
    ann.resize(320, 640)
    ann.scroll_by(css("html"), 0.0, ann.bounding_box("Run as it is").y - 70.0)
    expect not ann.bounding_box("Jump to the talk").overlaps(ann.bounding_box(css(".turn-buttons")))
  })
}

test "the jumps are only on a narrow screen that has both a stack and the talk" {
  play(() => {
    (id, people) = gathered(["Ann", "Bo"])
    ann = people[0].open_tab("/rooms/{id}")
    ann.resize(320, 640)
    expect jumps_on(ann) == 0

    people[0].send(Server.spilling.spill(id, :payroll, 2))
    people[0].send(Server.turns.call_off(id, 1))
    expect becomes_true(5s, () => ann.is_visible("This round was called off"))
      and jumps_on(ann) == 2
    ann.resize(1280, 800)
    expect jumps_on(ann) == 0

    ann.resize(320, 640)
    ann.visit("/rooms/{id}/rounds/1")
    expect jumps_on(ann) == 0
  })
}

fn jumps_on(tab: BrowserTab) -> Int {
  ["Jump to the talk", "Jump to the stack"].count(label => tab.is_visible(label))
}
