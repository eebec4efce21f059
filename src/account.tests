// Scenes get their users from `joined` and `join_by_form`.
import json
import test_tabs { BrowserTab, open_tab }
import unicode
import server/scenarios {
  Checkpoint, Reply, TestClient, anonymous, as_user, becomes_true, checkpoint, last_as_reply,
}
import ./main { play }

// `Server.FILE.NAME(…)` makes the call that the page would. A client's `send` sends it and returns
// the result, or fails as it would on the page. `post_call` returns the whole reply.
pub fn joined(name: Str) -> TestClient { joined_as(name, name) }

// Namesakes need a different `mailbox` each, which begins their email address.
pub fn joined_as(name: Str, mailbox: Str) -> TestClient {
  since = checkpoint()
  _ = post_join(name, mailbox, none)
  as_user(mailbox).with_login(post_join(name, mailbox, mailed_code(mailbox, since)))
}

fn post_join(name: Str, mailbox: Str, code: Text?) -> Reply {
  anonymous().post_call(Server.account.join(name, "{mailbox}@example.com", "a-password", code))
}

// Returns the code in the newest mail to them, which starts with that or with a link that ends in
// it.
pub fn mailed_code(name: Str, since: Checkpoint) -> Text {
  to_them: Text = "MAIL {name.lower_ascii()}@example.com"
  expect becomes_true(20s, () => not since.outgoing_calls(to_them).is_empty())
  line = copy last_as_reply(since.outgoing_calls(to_them)).body.lines()[0]
  Text(line.cut('#').1 else line)
}

pub fn join_by_form(tab: BrowserTab, name: Str) {
  tab.click("Create an account")
  tab.type("Email", "{name}@example.com")
  tab.type("Name", name)
  tab.type("Password", "a-password")
  since = checkpoint()
  tab.click("Join")
  tab.type("Code", mailed_code(name, since))
  tab.click("Join")
}

pub fn sign_in_by_form(tab: BrowserTab, name: Str, password: Str) {
  tab.type("Email", "{name}@example.com")
  tab.type("Password", password)
  tab.click("Sign in")
}

test "signing in takes the right password, which its owner can change" with scenarios, test_tabs {
  play(() => {
    (_, tab) = (joined("ann"), open_tab("/"))
    sign_in_by_form(tab, "ann", "a-wrong-one")
    expect tab.is_visible("Those details don't match an account.")
    sign_in_by_form(tab, "ann", "a-password")
    tab.visit("/account")
    tab.type("Current password", "a-password")
    tab.type("New password", "another-password")
    tab.click("Change password")
    expect tab.is_visible("Your password has been changed.")
  })
}

test "nobody joins without the code that was mailed to their address" with scenarios {
  play(() => {
    since = checkpoint()
    _ = post_join("ann", "ann", none)
    expect post_join("bo", "bo", mailed_code("ann", since)).contains("That code is wrong")
    expect anonymous().send(Server.account.sign_in("bo@example.com", "a-password")) fails _
  })
}

// ## Which names an account may have

const shows_as_nothing = "Enter a name that's more than spaces and invisible characters."

const has_a_control =
  "A name can't have a line break, or another control or text-direction character."

test "the form says why it refuses a name" with scenarios, test_tabs {
  (name, reason) = each(("\u{3164}", shows_as_nothing), ("\u{202E}nnA", has_a_control))
  play(() => {
    tab = open_tab("/")
    tab.click("Create an account")
    tab.type("Email", "ann@example.com")
    tab.type("Name", name)
    tab.type("Password", "a-password")
    tab.click("Join")
    expect tab.is_visible(reason) and not tab.is_visible("We've emailed you a code.")
  })
}

// This writes the request by hand, since the page wouldn't send every name.
fn ask_to_join_as(name: Text) -> Reply {
  fields = `"email": "ann@example.com", "password": "a-password", "code": null`
  anonymous().post("/_calls/account/join", "\{\"name\": {json.encode(name)}, {fields}}")
}

test "the server refuses a name that shows as nothing, or has a control character" with scenarios {
  play(() => {
    for (name, reason) in [
      ("\u{3164}", shows_as_nothing),
      ("A\nB", has_a_control),
      ("\u{202E}nnA", has_a_control),
    ] {
      expect ask_to_join_as(name).contains(reason)
    }
  })
}

test "the server takes a name in any script" with scenarios {
  play(() => {
    expect ask_to_join_as(each("Zoë", "李明", "Mary Ann")).status() == 200
  })
}

expect NewName.of("李".repeat(24)) is not none and NewName.of("A".repeat(25)) is none

fn chars_with(property: Str) -> Set<Int> {
  ranges = unicode.property_ranges(property) else panic("Unicode has that property")
  var codes = Set<Int>()
  for range in ranges.chunks(2) {
    for code in range[0]..=range[1] { _ = codes.add(code) }
  }

  codes
}

test "each character is taken or refused as Unicode's own lists say" {
  (controls, directions) = (chars_with("Cc"), chars_with("Bidi_Control"))
  (spaces, ignorables) = (chars_with("White_Space"), chars_with("Default_Ignorable_Code_Point"))
  for code in 0..=0x10FFFF {
    char = Char.of(code) else continue
    is_allowed = not controls.has(code) and not directions.has(code)
    shows = not spaces.has(code) and not ignorables.has(code)
    expect (NewName.of("A{char}B") is not none) == is_allowed
    expect (NewName.of("{char} {char}") is not none) == (is_allowed and shows)

    // Whatever is taken can be saved.
    expect NewName.of("{char}") is none or UserName.of("{char}") is not none
  }
}
