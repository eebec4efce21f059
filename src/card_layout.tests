// Whatever is on a card has to fit on it, even on the narrowest phone.
import test_tabs { BoundingBox, BrowserTab, css, open_blank_tab }
import server/scenarios { becomes_true }
import ../share/flag { Flag }
import ../share/round_name { CardName }
import ./account { sign_in_by_form }
import ./deal { Deal }
import ./markings
import ./rigging { Draws, QueuedDraws, play_rigged, spill_rigged }
import ./samples { double_and_halve, order_of }
import ./scenes { gathered, guess, play_turn }
import ./turns

with scenarios, test_tabs, Draws = QueuedDraws {}

const card_parts = ".letter, .words > *, .flag, .pencil, .arrows button, .guess-result"

fn is_inside(inner: BoundingBox, outer: BoundingBox) -> Bool {
  outer.x <= inner.x
    and inner.x + inner.width <= outer.x + outer.width
    and outer.y <= inner.y
    and inner.y + inner.height <= outer.y + outer.height
}

// Each part lies wholly inside its card, holds all of its text, and is over no other part.
fn check_cards(tab: BrowserTab) {
  for place, card in tab.bounding_boxes(css(".pile .punched-card")) {
    parts = tab.bounding_boxes(css(".pile > li:nth-child({place + 1}) :is({card_parts})"))
    for index, part in parts {
      expect is_inside(part, card)
      expect not parts[..index].any(other => other.overlaps(part))
    }
  }

  expect not tab.overflows_horizontally(css(".pile :is({card_parts})"))
  expect not tab.overflows_horizontally(css("html"))
}

test "at 320 px, a flagged card shows all of its instruction, its flag and both arrows" {
  play_rigged(() => {
    (id, people) = gathered(["Ann", "Bo"])
    expect spill_rigged(people[0], id, double_and_halve(), order_of("CADB")).status() == 200
    ann = people[0].open_tab("/rooms/{id}")
    ann.resize(320, 640)
    ann.tap("Flag A earlier")
    ann.tap("Flag B later")
    expect ann.texts(css(".pile .face-up :is(strong, .flag)"))
      == ["Double", "Earlier", "Halve, rounding down", "Later"]
    expect ann.count(css(".pile .arrows button")) == 4
    check_cards(ann)
  })
}

// Between them, these have every kind of instruction.
const comet_deals: List<Deal> = [
  Deal {
    start: 6,
    answer: 13,
    faces: [:double, :halve, :triple, :subtract(5)],
    original: [0, 1, 2, 3],
  },
  Deal {
    start: 6,
    answer: 97,
    faces: [:take_from(50), :reverse_digits, :double, :add(9)],
    original: [0, 1, 2, 3],
  },
]

// These are on both sides of each width at which the layout changes.
const widths = [320, 340, 360, 400, 401, 480, 481, 959, 960, 1280]

fn check_at_each_width(tab: BrowserTab) {
  for width in widths {
    tab.resize(width, 800)
    check_cards(tab)
  }
}

test "any instruction fits on its card at any width, with any flag, arrows or guess" {
  set_time_limit(3m)
  names: List<Str> = ["Ann", "Maximilian-Alexander-III"]
  (dealt, seat, is_touch_screen) = (each(comet_deals), each(0, 1), each(false, true))
  play_rigged(() => {
    (id, people) = gathered(names)
    expect spill_rigged(people[0], id, dealt, order_of("DCBA"), :comet).status() == 200
    if seat == 1 { play_turn(people, id) }
    tab = open_blank_tab()
    if is_touch_screen { tab.add_touch_screen() }
    tab.visit("/rooms/{id}")
    sign_in_by_form(tab, "person{seat}", "a-password")
    check_at_each_width(tab)

    for flag in Flag.all {
      for card in dealt.original {
        name = CardName { room_id: id, round: 1, card }
        people[card / 2].send(Server.markings.set_flag(name, flag))
      }

      expect becomes_true(5s, () => tab.count(css(".pile .flag", text: flag.label)) == 4)
      check_at_each_width(tab)
    }

    for card in dealt.original.filter(it => it / 2 != seat) {
      guess(people[seat], id, card, :halve)
    }

    people[0].send(Server.turns.call_off(id, 1))
    expect becomes_true(5s, () => tab.count(css(".pile .guess-result")) == 2)
    check_at_each_width(tab)
    tab.visit("/how-to-play")
    check_at_each_width(tab)
  })
}
