// Whatever is on a card has to fit on it, even on the narrowest phone.
import test_tabs { BoundingBox, BrowserTab, css }
import server/scenarios
import ./deal { Deal }
import ./rigging { Draws, QueuedDraws, order_of, play_rigged, spill_rigged }
import ./seating { gathered }

with scenarios, test_tabs, Draws = QueuedDraws {}

const card_parts = ".letter, .words > *, .flag, .pencil, .arrows button, .marked-guess"

fn is_inside(inner: BoundingBox, outer: BoundingBox) -> Bool {
  outer.x <= inner.x
    and inner.x + inner.width <= outer.x + outer.width
    and outer.y <= inner.y
    and inner.y + inner.height <= outer.y + outer.height
}

// Each part lies wholly inside its card, holds all of its text, and is over no other part.
fn check_cards(tab: BrowserTab) {
  for place, card in tab.bounding_boxes(css(".pile .punched-card")) {
    parts = tab.bounding_boxes(css(".pile > li:nth-child({place + 1}) :is({card_parts})"))
    for index, part in parts {
      expect is_inside(part, card)
      expect not parts[..index].any(other => other.overlaps(part))
    }
  }

  expect not tab.overflows_horizontally(css(".pile :is({card_parts})"))
  expect not tab.overflows_horizontally(css("html"))
}

test "at 320 px, a flagged card shows all of its instruction, its flag and both arrows" {
  play_rigged(() => {
    (id, people) = gathered(["Ann", "Bo"])
    dealt = Deal {
      start: 6,
      answer: 7,
      faces: [:double, :halve, :add(3), :subtract(2)],
      original: order_of("ABCD"),
    }

    expect spill_rigged(people[0], id, dealt, order_of("CABD")).status() == 200
    ann = people[0].open_tab("/rooms/{id}")
    ann.resize(320, 640)
    ann.tap("Flag A earlier")
    ann.tap("Flag B later")
    expect ann.texts(css(".pile .face-up :is(strong, .flag)"))
      == ["Double", "Earlier", "Halve, rounding down", "Later"]
    expect ann.count(css(".pile .arrows button")) == 4
    check_cards(ann)
  })
}
