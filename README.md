# The Dropped Card Tray

A cooperative puzzle for two to five friends, in the browser. The host spills the punched cards of an old calculation, and each player picks up two that only they can read. Taking turns to move their own cards, they have five trial runs to find any order that gives the old answer.

Friends meet in a private room by a link, and see each other's moves as they happen. There are three trays of rising difficulty, table talk, flags for hinting, private pencil notes, and a record of past rounds. SPEC.md is the brief, and NOTES.md has the rules.

    stet run --watch    # serves it at http://127.0.0.1:8081, and prints each sign-up's mailed code
    stet test           # runs the tests, which need Node 22.15 or later, and Chromium
    stet prove          # proves the claims

To try it alone, create a second account in a private window.

## What's proved
No call to the server can save a change that breaks one of these (`State.rules` in src/state.stet). They're also checked on every change.
- The stack changes only on your turn, by one card of your own, and the turn then passes on. Someone else can skip your turn only if they're playing and two minutes have gone by.
- A run is spent only by the player whose turn it is, records the machine's result for the stack as it lay, and is never taken back.
- A deal, its start and its answer never change, and nor does a round that's over, until the room is deleted.
- Only the host spills the tray, and everyone in the room is dealt in. People seat only themselves, and only the host unseats someone else.
- Nobody writes a line in your name, flags your cards or changes your pencil notes.

These are proved of single functions.
- A round is won exactly when a run gave the answer, in whatever order, and is no longer in play after five runs (`Round.outcome`).
- Any move of your own card to a place in the stack is accepted, no other is, and no card is lost (`Round.stack_after`).
- While a round is in play, `sight.of` gives someone the faces and inputs of just their own cards, and never the original order. The compiler checks that only three functions in src/access.stet, and the store's rules, can open a saved deal or note. That the queries send no more than `sight.of` gives, to the right person, is only tested.
- `access.member` admits exactly the people in a room. That every query asks it is only tested.

## What's checked on every call
The dealer tries deals until it has one that doesn't land solved, and the store refuses a round whose original order doesn't give its answer. A saved round always has two cards for each player and at most five runs.

## What's only tested
- The machine's arithmetic, which the proofs take as given, and the inputs that a run shows. Tests work both out from the cards' wording.
- That talk and pencil notes stay private, that only an invitation gets you in, and that only the host or a leaving player calls a round off.
- That each turn's two minutes start afresh.
- Stale screens, lost replies, races, crashes and restarts.
- Accounts, and everything on the page.

## Finding your way
- share/ has what both sides use: the instructions, the stack and the trays.
- src/ is the server. Start at round.stet and sight.stet. access.stet says who may do what, fair_play.stet and room_rules.stet have the store's rules, and routes.stet lists the files that the page calls.
- site/src/ is the page, and room_screen.stet is where the game is played.

The page uses Stet's look, sortable list, data table, dialogs, toasts, tooltips, avatars and icons. It leaves out `widgets/shortcuts`, since the sortable list already takes the keyboard and a stray key shouldn't spend a run, and `widgets/tabs`, since players compare the stack with the runs side by side. A printout is a list and not a data table, since its order is the point and can't be sorted.

## Putting it online
Stet's pages are experimental, and `stet doc KNOWN.pages` lists their known bugs.

For a hosting service, run `stet release --verify --target x86_64-linux-gnu` and then `stet deploy docker`, which adds a Dockerfile and out/backup. Ship everything in out/, and give it these settings. `stet doc DEPLOY BACKUPS` has the rest.
- HOST=0.0.0.0 serves other machines, and PORT is 8080 by default. HOSTS lists the names that people call it by, separated by commas, such as notes.example.com or a router's nas.lan or nas.fritz.box. The server refuses any other, apart from an address or a local name such as localhost.
- STET_BEHIND_PROXY=https says that a proxy in front of it handles TLS. With no proxy, as on a local network, set it to `none`. Passwords and cookies then travel unencrypted.
- DATA is the folder that it saves in, which has to be on a disk that lasts. After the first start, set DATA_THERE=1, so that it won't start empty if that disk is missing. Back it up with `out/backup --from FOLDER --to NEW_FOLDER`, and never with cp.
- SMTP is the mail relay's HOST:PORT, and SMTP_LOGIN is user:password@HOST if it needs a login. MAIL_FROM is the sender's address, and SITE_URL is where a mail's links lead. Without these the server starts, but nobody can create an account. SMTP=log prints each mail instead.
