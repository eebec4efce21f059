import test_tabs { open_tab }
import server/scenarios { TestClient, anonymous, checkpoint }
import ./account { joined, mailed_code, sign_in_by_form }
import ./main { play }

// Has each of these people reset a spare account's password, which leaves them signed in. A
// two-worlds test can't make up that call by itself.
pub fn reset_spare_passwords(people: [TestClient]) {
  for number, person in people {
    name: Text = "spare-{number}"
    (_, since) = (joined(name), checkpoint())
    person.send(Server.reset.send_link("{name}@example.com"))
    person.send(Server.reset.set_password(mailed_code(name, since), "another-password"))
  }
}

test "a mailed link replaces a forgotten password, and works once" with scenarios, test_tabs {
  play(() => {
    (old_session, tab, since) = (joined("ann"), open_tab("/"), checkpoint())
    tab.click("Forgot your password?")
    tab.type("Email", "ann@example.com")
    tab.click("Send a link")
    code = mailed_code("ann", since)

    tab.visit("/reset#{code}")
    tab.type("Password", "another-password")
    tab.click("Set password")
    tab.click("Sign in with it")
    sign_in_by_form(tab, "ann", "another-password")
    expect tab.is_visible("Sign out")
    expect old_session.send(Server.account.my_name()) fails e and e.kind is :signed_out
    expect anonymous().send(Server.reset.set_password(code, "a-third-password")) fails _
  })
}
