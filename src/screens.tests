// What scenes share for reading a page and using it.
import test_tabs { BrowserTab, css }
import ../share/cards { Card }

pub fn letters_of(stack: [Card]) -> List<Text> {
  stack.map(card => Text("ABCDEFGHIJ"[card..card + 1]))
}

pub fn stack_on(tab: BrowserTab) -> List<Text> { tab.texts(css(".stack-panel .pile .letter")) }

pub fn on_printout(tab: BrowserTab, title: Str, selector: Str) -> List<Text> {
  tab.texts(css(".printout[aria-label='{title}'] {selector}"))
}

pub fn move_by_keys(tab: BrowserTab, letter: Str, arrows: [Str]) {
  tab.press_in("Move scratch card {letter}", "space")
  for arrow in arrows { tab.press(arrow) }
  tab.press("space")
}
