# The Dropped Card Tray

This is a cooperative puzzle that two to five friends play in the browser. The host spills the punched cards of an old calculation, such as "Add 7" and "Double", and each player picks up two that only they can read. Everyone knows the starting number and the answer. Taking turns to move their own cards, the players have five trial runs to find any order that gives that answer.

Friends meet in a private room, where they can talk and flag their cards as hints. Each has a private worksheet that does the sums for their guesses, and a score of how many were right. SPEC.md is the brief, and NOTES.md has the rules.

## Playing a first round
Start the server from this folder, and open http://127.0.0.1:8081 once it has been built.

    stet run --watch

The first page has a practice tray, which starts with 4 and should give 20. Press the up arrow twice on card C, and then twice on card D. The cards now make 4 → 1 → 3 → 10 → 20, and the page says "This order gives 20, which is exactly right."

A real round needs two people, and you can be both.
1. Press "Create an account", give any email address, a name and a password, and press "Join". No mail is sent. The server prints a code under "Your code to join", so enter that and press "Join" again.
2. Type a room name, press "Open a room", and then press "Copy link".
3. Open that link in a private window, create a second account there, and press "Take a seat".
4. In the first window, press "Spill the tray". The deal is random, and each window shows only its own two cards.
5. Move one of your cards by its arrows and press "Move and run", or press "Run as it is". Both windows show the result, and the other player then has a turn. "Move only" and "Pass" end a turn without spending a run.

You win as soon as a run gives the answer, and you lose if the fifth misses.

## What's proved
`stet prove` shows that these hold for every input. It takes Stet's store and sign-in as given, and doesn't rule out a call that panics or never answers.

**No call can save a change that breaks one of these rules** (src/state.stet). Rows that an earlier release saved aren't checked again.
- Only the host spills the tray. Every deal has an order that works, and doesn't land in one. Nobody begins two rounds running.
- The stack changes only on your turn, by one card of your own. Another player can skip your turn only after two minutes.
- Only the player whose turn it is spends a run. It records the true result, and is never taken back.
- A deal never changes until its room is deleted, and nor does a round that's over.
- Only the people in a room do anything in it. Only the host shows someone out or changes the invitation.
- Nobody speaks as you, flags your cards, or changes your notes or your worksheet, except by deleting the room as the last to leave.
- A name that a room gives out matches no other there, and never changes.

**A call that only reads gives no saved secret away,** by its reply or its refusal (src/secrecy.stet). That covers each such call that there is today, but not what its timing or a panic might show.
- During a round, it tells you nothing of the others' cards or the original order, beyond the answer, the runs' results and the numbers that entered your own cards. Ending a turn tries a stack only by spending a run.
- It tells you nothing of anyone else's notes, guesses, scratch order or score.
- Asking about a room that you aren't in, or an invitation that was replaced, gets the refusal that an empty server would give.

**The game's answers are right.**
- Every fair turn is accepted, and makes just the move and the run that were asked for. One that's sent again is refused.
- The board that the server sends has the true stack and results, and the true faces and inputs of the cards that you may read. A round is won exactly when a run gave the answer.
- Leaving, or showing someone out, ends a round or deletes the room only if the call says that its sender was warned.
- Given the cards on your screen, the worksheet works them as the machine does, and never says that right guesses don't fit a run.
- The score that the server sends counts your right guesses, out of the cards that weren't yours, in each of that room's finished rounds in which you guessed.

A few things are checked on every call instead. The dealer draws again if a deal lands solved, a new invitation has to differ from the old one, and a saved round has to have two to five players with two cards each, and at most five runs.

## What's only tested
`stet test` runs the tests, which need Node 22.15 or later, and Chromium. They cover the rest, including these:
- The page passes the right cards to the sums and the score, shows their answers, sends the warning that it showed, and keeps up on a slow line.
- No call that writes gives a secret away, as by copying it into the log, and nor does the page as the server draws it. An invitation is hard to guess, and is the only way into a room.
- Flags and notes are saved as they were given, and they and the worksheet come back on your board. Fair calls to open a room, enter it or talk are accepted.
- Each tray holds the right cards, their words say what they do, and the dealer shuffles fairly.
- The right names count as matching, and no name reorders the text beside it. Cards fit on a screen from 320 px wide.
- Accounts work, and the limits on rooms and spills hold.
- The game survives lost replies, races, crashes and restarts, and an earlier release's data still opens.

## Known limits
- A second Ann in a room goes by "Ann (2)", but a look-alike gets no number, such as an "Аnn" with a Cyrillic А. Nor does a name with a blank that Unicode counts as visible, such as U+2800, and that can even be a whole name.
- Turkish names that differ only in the case of an i, such as Işık and IŞIK, get no number either.
- The warning about leaving doesn't name its round. If it's left open until the next is spilled, Leave calls that one off.
- In an outage of over 30 seconds, unsaved notes, guesses and scratch moves are taken back, with a notice, and aren't sent later.
- A new room has no link to Past rounds until its first spill.
- Past rounds forgets its sort and page when you come back from a round. Choosing enough rows for one page hides that choice until a reload.
- The Skip button and the talk's times go by your device's clock. If that's fast, the button shows early, and the server refuses the skip.

## Finding your way
- share/ has what both sides use, such as the machine, the trays, the score and how a name is shown.
- src/ is the server. Start at round.stet and sight.stet. access.stet says who may do what, state.stet lists the store's rules, and routes.stet lists the files that have routes.
- site/src/ is the page, and room_screen.stet is where the game is played. The worksheet begins at guesses.stet, and does its arithmetic in sums.stet.

AGENTS.md says what to keep in mind when you change it.

The page uses Stet's look, sortable list, data table, dialogs, toasts, tooltips, avatars and icons. It leaves out `widgets/shortcuts`, since the sortable list already takes the keyboard and a stray key shouldn't spend a run, and `widgets/tabs`, since players compare the stack with the runs side by side. A guess is picked from the browser's own select and not from `widgets/menus`, since its options are plain words and a phone has its own picker for those. A printout is a list and not a data table, since its order is the point and can't be sorted. A pencil note isn't saved by `typing.saver`, since it's a few words with one writer, can't be saved after its round, and has to keep its place in line with the guesses and the turn.

## Putting it online
Stet's pages are experimental, and this one has only been tried in Chromium.

For a hosting service, run `stet release --verify --target x86_64-linux-gnu` and then `stet deploy docker`, which adds a Dockerfile and out/backup. Ship everything in out/, and give it these settings.
- HOST=0.0.0.0 serves other machines, and PORT is 8080 by default. HOSTS lists the names that people call it by, separated by commas, such as notes.example.com or a router's nas.lan or nas.fritz.box. The server refuses any other, apart from an address or a local name such as localhost.
- STET_BEHIND_PROXY=https says that a proxy in front of it handles TLS. With no proxy, as on a local network, set it to `none`. Passwords and cookies then travel unencrypted.
- DATA is the folder that it saves in, which has to be on a disk that lasts. After the first start, set DATA_THERE=1, so that it won't start empty if that disk is missing. Back it up with `out/backup --from FOLDER --to NEW_FOLDER`, and never with cp.
- SMTP is the mail relay's HOST:PORT, and SMTP_LOGIN is user:password@HOST if it needs a login. MAIL_FROM is the sender's address, and SITE_URL is where a mail's links lead. Without these the server starts, but nobody can create an account.

**A server that other machines can reach needs a mail relay,** even on a local network. SMTP=log prints each mail instead of sending it, but only works on a server that's just for its own machine, as when that's the only setting. With settings for other machines, such as HOST=0.0.0.0 or HOSTS=nas.lan, creating an account is refused with "This site can't send email yet."

The first start on rooms that were saved before rooms gave out names takes one write to the disk for each person in each room. Back up first, since the earlier release won't start on the data afterwards. Nor will a release from before the worksheet, once this one has started on its data.
