// Follows README.md's steps for a first round. boards.tests has its practice tray.
import test_tabs { BrowserTab, css, open_tab }
import server/scenarios { becomes_true }
import ./account { join_by_form }
import ./main { play }

const readme: [u8] = embed "../README.md"

fn press_as_told(tab: BrowserTab, label: Str) {
  expect readme.contains("\"{label}\"")
  tab.click(label)
}

test "a newcomer can play a first round by README.md" with scenarios, test_tabs {
  play(() => {
    ann = open_tab("/")
    join_by_form(ann, "Ann")
    ann.type("Room name", "Night shift")
    for label in ["Open a room", "Copy link"] { press_as_told(ann, label) }

    code = ann.copied()?.cut_last('/').1 else panic("a link was copied")
    bo = open_tab("/join/{code}", browser: "private")
    join_by_form(bo, "Bo")
    press_as_told(bo, "Take a seat")
    expect becomes_true(5s, () => ann.is_visible("2 of 5"))

    for label in ["Spill the tray", "Run as it is"] { press_as_told(ann, label) }
    expect becomes_true(5s, () => bo.is_visible("Your turn"))
    expect [ann, bo].all(tab => tab.count(css(".face-up")) == 2 and tab.is_visible("4 runs left"))
    press_as_told(bo, "Pass")
    expect bo.is_visible("Ann's turn") and bo.is_visible("4 runs left")
  })
}
