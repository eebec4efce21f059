# The Dropped Card Tray

A cooperative puzzle for two to five friends, in the browser. The host spills the punched cards of an old calculation, and each player picks up two that only they can read. Taking turns to move their own cards, they have five trial runs to find any order that gives the old answer.

Friends meet in a private room by a link, and see each other's moves as they happen. There are three trays of rising difficulty, table talk, flags for hinting, private pencil notes, a private worksheet that does the sums for your guesses, a private score of how many were right, and a record of past rounds. SPEC.md is the brief, and NOTES.md has the rules.

    stet run --watch    # serves it at http://127.0.0.1:8081, and prints each sign-up's mailed code
    stet test           # runs the tests, which need Node 22.15 or later, and Chromium
    stet prove          # proves the claims

A second Ann in a room goes by "Ann (2)". Names are compared apart from case, white space and invisible characters. A new account's name can't be all invisible characters or read backwards, but an older account keeps such a name.

To try it alone, create a second account in a private window.

## Known limits
- Look-alike names get no number, such as an "Аnn" with a Cyrillic А. Nor does a name with a blank that Unicode counts as visible, such as U+2800, and that can even be a whole name.
- Turkish names that differ only in the case of an i, such as Işık and IŞIK, get no number either.
- The warning about leaving doesn't name its round. If it's left open until the next is spilled, Leave calls that one off.
- In an outage of over 30 seconds, unsaved notes, guesses and scratch moves are taken back, with a notice, and aren't sent later.
- A new room has no link to Past rounds until its first spill.
- Past rounds forgets its sort and page when you come back from a round. Choosing enough rows for one page hides that choice until a reload.
- The Skip button and the talk's times go by your device's clock. If that's fast, the button shows early, and the server refuses the skip.

## What's proved
The proofs are about the server, the worksheet's sums, the adding up of a score, and which saves the page makes. They take Stet's store and sign-in as given, and don't rule out a call that panics or never answers. The rest of the page is only tested.

### What can be saved
No call to the server can save a change that breaks one of these (`State.rules` in src/state.stet), even a call that's added later. They're also checked on every change. Rows that an earlier release saved aren't checked again.
- Only the host spills the tray, once the last round is over, and everyone in the room is dealt in. The original order gives the answer, and the order that the cards land in doesn't.
- Nobody begins two rounds running. The host begins the first, and each later one is begun by the person whom NOTES.md names. Who began a round is worked out from whose turn it is and how many have been taken, and no turn changes that answer.
- The stack changes only on your turn, by one card of your own. Someone else can skip your turn only if they're playing and two minutes have gone by, and that moves and spends nothing.
- However a turn ends, it counts once, and goes to the next seat with a fresh two minutes. Nothing else changes that clock.
- A run is spent only by the player whose turn it is, and is put down to them. It records the true result for the stack as it lay, and is never taken back.
- Only the host, or a player who is leaving, calls a round off. The room's latest round ends if one of its players goes.
- A deal, its start and its answer never change until the room is deleted. Nor does a round that's over, or its flags, notes and worksheets.
- People seat only themselves, and only the host unseats someone else. They stay in the order that they came, so a guest can't make themselves the host. Only the host changes the room's name or invitation.
- Only the people in a room do anything in it. Only the last to leave deletes it, and all its history goes too.
- Whoever comes into a room is given a name there. It matches no other that the room has given out, and never changes until the room is deleted. Which names count as matching is only tested.
- Nobody writes a line as your account, flags your cards, or changes your pencil notes or your worksheet. A line is never rewritten, and is only dropped with its room, or once there's one that's 100 newer.

### What stays secret
A *query* is a call that only reads, such as asking for the board. src/secrecy.stet proves that its reply or refusal would be the same if the secret were different.
- While a round is in play, no query tells you anything of the others' cards or the original order, beyond the answer, the results of spent runs and your own cards' inputs. That goes for the host and for a watcher too, and whatever is on your worksheet. Its sums are done on your page, from your own board, and your score leaves out the round.
- Ending a turn is accepted or refused in the same words whatever the cards are. What it saves depends on them only by the result of a run that it spends.
- No query tells you anything of someone else's pencil notes, guesses or scratch order, during a round or after it. So none tells you any part of their score.
- Asking for a room that you aren't in, or for its board, record, score or talk, gets the refusal that an empty server would give. Your list of rooms has only rooms that you're in.
- A code that no room has, such as one that was replaced, is refused just as a made-up one is, both for looking at the invitation and for coming in.

Nobody gets a free run. Only ending a turn can try a stack, and it does so at most once, and saves the result as a run.

The compiler checks that only four calls can read a saved deal, note or worksheet: ending a turn, the current board, a past board and the record of past rounds (src/main.stet). The store's rules can too. No call in another file can use those four.

These proofs have three limits.
- They're about secrets that are already saved. That spilling the tray or pencilling a note doesn't also give it away, as by copying it into the log, is only tested.
- Another call in src/turns.stet, src/boards.stet or src/history.stet could misuse one of the four, as by trying a stack and not saving the run. That none does is only tested.
- They cover the queries in `secrecy.Query`, which today is all of them, but not what a panic or the time that a reply takes might give away.

### What you're shown, and what's accepted
- A board has its round's start, answer, stack and outcome. You can read your own cards on it, and every card once the round is over. Each printout lists its run's own stack and result, and each input that it shows is the number that entered that card (`boards.is_true_board`).
- The machine adds, subtracts, doubles, triples, halves and reverses as a separate description of the cards says (`machine.as_worded`). That a card's words match it is only tested.
- A round is won exactly when a run gave the answer, in whatever order, and is no longer in play after five runs (`Round.outcome`).
- Every fair turn is accepted, and makes just the move and the run that were asked for. No card is lost. A turn is refused if it's sent again, or names one that has already ended.
- A skip, calling off, a flag, a pencil note, a spill, leaving and showing someone out are each accepted exactly when the rules allow them. That a skip, calling off, a flag, a note or a spill then takes effect is only tested. For a spill and for showing out, the proof covers only the step that saves them, so it leaves out the dealing and the limit of 500 spills a day.
- Leaving or showing someone out deletes the room or calls a round off only if the call says that its sender was warned of that. The warning doesn't say which round. That the page sends the warning that it showed is only tested.
- Entering a code seats you in the room that has that invitation, and no other. Tidying what was typed is only tested.
- The name that's chosen for a newcomer has a number only if it needs one, and then the lowest that's free (`naming.free_name`). That it's made from their account's name, and that each screen shows it, is only tested.
- The host can replace the invitation at any time, and nobody else can. That changes nothing but the room's code and the log. That the log gets just its one line is only tested.

### The worksheet
- A guess is accepted exactly when you're in the room, the round is in play, the card is someone else's and the guess is on the tray's list. A scratch order is accepted exactly when you're in the room, the round is in play and it passes the same check as the real stack. So neither depends on what the cards say. What's on each tray's list, and that the check asks for each card exactly once, are only tested.
- Each is saved as it was given, and changes no other row: no stack, run, turn, clock, flag or log line. That it comes back on your board is only tested.
- The page sends notes, guesses and scratch orders in batches, by `worksheets.save`, which changes nothing but notes and worksheets. That it saves each as it would be saved alone, or else none of them, is only tested.
- The page never sends one by itself. Before it ends your turn, calls a round off, leaves or shows someone out, it always calls the code that sends those that are waiting (site/src/app.stet). That they then all arrive first, and within three replies, is only tested.
- The sums (site/src/sums.stet) work each card as the machine does, start again from each true number, and stop at an unguessed card. A run doesn't fit exactly when a fully guessed stretch ends on the wrong number, and fits exactly when none does and no guess is missing.
- Right guesses never make a run not fit, and only ever give the numbers that a real run would.
- That the page gives the sums the right cards and shows their answers is only tested, and so are the guessed numbers on a printout, the two numbers on a mark, the repeats, and the marks and the total after a round.

### The score
- Anyone in a room can get its record, which has each of that room's rounds that's over, once, and no other (`history.lists_each_round_once`).
- You have a score for a round there exactly when you have a saved guess in it. It's the cards that you guessed right, out of all that weren't yours (`access.is_true_score`). It's never more than the cards that you guessed.
- The score that's sent for your worksheet is the sum of those, and there's none exactly when no round has one (`score.total`).
- That the top of Past rounds adds up the same rows, that a round's own "You guessed…" agrees with its row, and that each screen shows, sorts and refreshes the score are only tested.

## What's checked on every call
- The dealer tries deals until it has one that doesn't land solved.
- Replacing the invitation, or showing someone out, leaves the room with a different code. This isn't proved, since the new code is random.
- Before it chooses who begins, a spill checks that the room doesn't list anyone twice.
- A saved round has two to five players, two cards for each, and at most five runs.

## What's only tested
- That the whole server keeps the cards secret, including the spill and the page as the server draws it. src/secrecy.tests plays one pair of deals through every route, apart from those that can end the round.
- That no other route gets you into a room, that a code is hard to guess, and that an invitation shows just the room's name and who is there.
- That a fair call is accepted, if it's to open or enter a room, to talk, or to see an invitation, a room, its board, its talk or the worksheet's score.
- The limits of 20 rooms each and 500 spills a day.
- That a flag or a note is saved as it was given.
- What each tray holds, that the dealer finishes and shuffles fairly, and that the original order stays between 1 and 200.
- The rest of each reply, such as the names, flags and notes on a board, the log's wording, and the other columns of past rounds.
- That the people in a room that an earlier release saved are named when the server starts, and that its round plays on with empty worksheets. That its finished rounds count toward a score.
- That a name never reorders what's beside it. The tests check that any name that could is between Unicode's isolate marks on every screen, and that Chromium draws a speaker's name at the left.
- That whatever is on a card fits on it, at ten widths from 320 px.
- Lost replies, races, crashes and restarts.
- Accounts, and everything else on the page.

## Finding your way
- share/ has what both sides use: the instructions, the stack, the trays, and how a name is shown.
- src/ is the server. Start at round.stet and sight.stet. access.stet says who may do what, fair_play.stet and room_rules.stet have the store's rules, secrecy.stet proves that secrets are kept, history.stet gives past rounds and scores, and routes.stet lists the files that the page calls.
- site/src/ is the page, and room_screen.stet is where the game is played. The worksheet is in guesses.stet, run_checks.stet, forecast.stet and scratch_order.stet, and its arithmetic in sums.stet. saving.stet sends the notes and the worksheet to the server. jumps.stet takes a phone between the stack and the talk.

A score isn't saved, but worked out from the room's saved guesses and deals. That takes about 13 ms for 3,000 rounds of five players, so the worksheet asks for it once in each round, and not at every save.

The page uses Stet's look, sortable list, data table, dialogs, toasts, tooltips, avatars and icons. It leaves out `widgets/shortcuts`, since the sortable list already takes the keyboard and a stray key shouldn't spend a run, and `widgets/tabs`, since players compare the stack with the runs side by side. A guess is picked from the browser's own select and not from `widgets/menus`, since its options are plain words and a phone has its own picker for those. A printout is a list and not a data table, since its order is the point and can't be sorted. A pencil note isn't saved by `typing.saver`, since it's a few words with one writer, can't be saved after its round, and has to keep its place in line with the guesses and the turn.

## Putting it online
Stet's pages are experimental, and `stet doc KNOWN.pages` lists their known bugs.

For a hosting service, run `stet release --verify --target x86_64-linux-gnu` and then `stet deploy docker`, which adds a Dockerfile and out/backup. Ship everything in out/, and give it these settings. `stet doc DEPLOY BACKUPS` has the rest.
- HOST=0.0.0.0 serves other machines, and PORT is 8080 by default. HOSTS lists the names that people call it by, separated by commas, such as notes.example.com or a router's nas.lan or nas.fritz.box. The server refuses any other, apart from an address or a local name such as localhost.
- STET_BEHIND_PROXY=https says that a proxy in front of it handles TLS. With no proxy, as on a local network, set it to `none`. Passwords and cookies then travel unencrypted.
- DATA is the folder that it saves in, which has to be on a disk that lasts. After the first start, set DATA_THERE=1, so that it won't start empty if that disk is missing. Back it up with `out/backup --from FOLDER --to NEW_FOLDER`, and never with cp.
- SMTP is the mail relay's HOST:PORT, and SMTP_LOGIN is user:password@HOST if it needs a login. MAIL_FROM is the sender's address, and SITE_URL is where a mail's links lead. Without these the server starts, but nobody can create an account.

**A server that other machines can reach needs a mail relay,** even on a local network. SMTP=log prints each mail instead of sending it, but only works on a server that's just for its own machine, as when that's the only setting. With settings for other machines, such as HOST=0.0.0.0 or HOSTS=nas.lan, creating an account is refused with "This site can't send email yet."

The first start on rooms that were saved before rooms gave out names takes one write to the disk for each person in each room. Back up first, since the earlier release won't start on the data afterwards. Nor will a release from before the worksheet, once this one has started on its data.
