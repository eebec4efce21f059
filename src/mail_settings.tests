// Where SMTP=log works, and that README.md says so.
import server/scenarios { anonymous, checkpoint }
import ./main { serve }
import ./account

with scenarios

const readme: [u8] = embed "../README.md"

test "SMTP=log is refused on a local network, as README.md warns" {
  settings: List<Text> = [
    "HOSTS=nas.lan",
    "STET_BEHIND_PROXY=none",
    "SMTP=log",
    "MAIL_FROM=app@example.com",
    "SITE_URL=http://nas.lan:8080",
  ]

  refusal = "This site can't send email yet."
  scenarios.run(serve, settings: settings, () => {
    expect anonymous()
        .send(Server.account.join("Ann", "ann@example.com", "a-password", none)) fails e
      and e.message == refusal
  })

  expect readme.contains(refusal)
}

test "with SMTP=log alone, the code is printed and the account can be created" {
  scenarios.run(serve, settings: ["SMTP=log"], () => {
    since = checkpoint()
    anonymous().send(Server.account.join("Ann", "ann@example.com", "a-password", none))
    scenarios.wait(5s)
    printed = since.log_lines()
    subject = printed.find_where(line => line.contains("Your code to join"))
      else panic("no mail was printed")
    code = Text(printed[subject + 1].cut_last(' ').1 else "")
    anonymous().send(Server.account.join("Ann", "ann@example.com", "a-password", code))
    expect anonymous().send(Server.account.sign_in("ann@example.com", "a-password")) succeeds
  })
}
