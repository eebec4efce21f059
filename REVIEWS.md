# Reviews

## 2027-01-09, at d02d8f0
I found two bugs, both in how the page is drawn. I found no lost data, leaked secret, wrong score or panic.

### What I tried
- **The built server, against a separate model.** I played 150 random rounds of two to five players, with watchers, leavers, and changed and cleared guesses. Seven calls raced for each turn, and one was accepted. Every stack, result, private input and score matched, and everyone's board, record, score and talk were the same after `kill -9`.
- **Odd calls:** a stranger's, a repeat, another user's idempotency key, 1.5 MB ids and codes, extreme numbers, and odd text in names and messages. In a scene, a host who kept trying for 23 hours got just 500 spills.
- **The page, in scenes:** a question left open across turns and rounds; Back, a link and a reload after a worksheet was changed elsewhere or its round was replaced; slow, lost and offline saves; two accounts in one browser; sorting and paging 60 rounds; and random steps. I looked at Chromium's pictures from 320 to 1,280 px.

I didn't run an earlier release's data through this one, or time replies for what they might give away.

### Bugs
**1. The talk turns a hint backwards if its writer's name is in Hebrew or Arabic.**
- Input: someone named דנה says `5 → 12 on card C`, then `-3 went into C`, then `12, 15, 18 went into C`.
- Right answer: each message reads as it was typed, after her name, as it does when Ann sends it. Names in any script are accepted, and hints about numbers are how the game is played.
- What it did: from left to right, Ann's Table talk shows `12 → 5`, the name, and then `on card C`. The others begin `3-` and `18 ,15 ,12`, also ahead of the name. So the first hint says the opposite of what was meant, with no warning. The name علي does the same to the third message. The page's text is right, so it takes a picture to see this.

**2. On a 320 px phone, a flag pushes the down arrow off its card, and covers the instruction.**
- Input: Ann holds Double (A) and "Halve, rounding down" (B), and it's her turn. She taps "Flag A earlier" and "Flag B later".
- Right answer: she can see all of each instruction, its flag and both arrows, as she can at 360 px. The tickets ask for a 320 px phone, and a flag may be set at any time.
- What it did: 15 of the 35 px of "Move A down" are cut off, including part of its arrow, and so are 7 px of "Move B down". "Later" lies over the end of "rounding". Part of each button still shows.

### For the owner to decide
None of these breaks a rule as NOTES.md words it.
- **Someone can pass for another player.** Ann, "Аnn" with a Cyrillic А, and "Ann" followed by U+2800, the blank Braille pattern, all sat in one room with no number. README.md names the first gap. The second is in the definition of "invisible", which also let me create an account whose whole name is U+2800, and so shows as nothing.
- **A warning about leaving doesn't name its round.** Bo is told that "this round will be called off", and leaves the question open while round 1 ends and round 2 is spilled. Pressing Leave then calls off round 2. "Call off the round" does name its round.
- **An outage drops what's put on the worksheet.** A note and a guess made during 45 seconds offline were both taken back, with a notice, and weren't sent once the network returned.
- **A new room has no link to Past rounds until its first spill.** So the ticket's case 6, where both see "None yet" there, needs the address to be typed.
- **Past rounds forgets its sort and page** after a round is opened and Back is pressed. And with 60 rounds, choosing 100 rows a page removes that choice until a reload.

## 2027-01-09, a second review, at 1ae2894
I found three bugs, of which only the first can spoil play. I found no leaked secret, wrong sum or panic. The code is the same as in the review above, so I looked where that didn't, and didn't try its findings again.

### What I tried
All of it was on the built server, with Chromium for the page.
- **Upgrades.** One room went through builds of 2834a18, 6069646, ee6455c and today's, with a round in play and a tab open. Its names, runs, note, guess and unsent message all came through.
- **The page's sums, against a separate model.** I compared 190 random worksheets of two to five players, 56 of them with numbers below zero. Every printout, mark, verdict, scratch number and forecast matched.
- **Real input:** dragging, tapping and keys on both lists, a drag while someone else moves, double presses, Japanese input in a note, and Back from another site. I also tried slow lines, wrong clocks, a hidden tab, eight windows at once, and plain HTTP under a local name.
- **Accounts:** joining by an invitation, a taken address, a reset, a password changed during a round, and a mail relay that refuses, is down, or is down across a restart.
- **Storage and limits.** The server won't start on a data file that's cut short, damaged, missing or in use. The limits of 500 spills, 20 rooms and five seats held over many connections, and five people who left at once didn't delete their room.
- **Side channels.** Over 3,000 tries, right and wrong guesses had the same median reply times, to within 1 µs. Another player's guess or note sent nothing to my page.

I couldn't try `stet deploy docker`, `out/backup` or the verifying in `stet release --verify`, whose tools aren't installed here. The rest of that release passed. I didn't try a full disk, or any other browser.

### Bugs
**1. On a slow line, a pencil note holds up your turn, and can cost you a later guess.**
- Input: Ann's replies take 600 ms, as set by Chromium's throttling. She types the note `maybe add seven or else it is a double`, at five keys a second, and then presses Pass. In another round she types the same note and picks a guess for C, and Bo leaves five seconds later, which ends the round.
- Right answer: the turn ends in a second or two, and both the note and the guess are kept. NOTES.md says that a note is "saved as it's typed" and a worksheet "as they go", and the network never failed.
- What it did: the turn took 15 seconds to reach the server. That was 4 seconds at 300 ms, 38 at 1,200 ms, and 0.2 at 100 ms. In the other round, the note and the guess both stood on her screen for the five seconds, with no notice that they were unsaved. The note was then frozen as `maybe add seven or el`, and the guess was refused with "That round is over.", so she had no score for the round. She was told of both losses, but too late to mend them.

**2. When someone joins, the same player can go first twice running.**
- Input: Bo and Ann play three rounds, which Bo, Ann and Bo begin. A third player comes in, and Bo spills round 4.
- Right answer: Ann begins, since NOTES.md says "The first turn goes round the room from one round to the next."
- What it did: Bo began again.

**3. `SMTP=log` doesn't work where README.md offers it.**
- Input: follow "Putting it online" for a local network, with `HOSTS=nas.lan`, `STET_BEHIND_PROXY=none`, `SMTP=log`, MAIL_FROM and SITE_URL. Then create an account.
- Right answer: the code is printed, since that section says "SMTP=log prints each mail instead", with no condition.
- What it did: it refused with "This site can't send email yet.", so nobody can join. The server's log says that this setting is only for development. That refusal looks right, and README.md wrong.

### For the owner to decide
- **Turkish names that differ only in case get no number.** Işık, IŞIK, İpek and ipek all sat in one room as they are. That's Unicode's default rule, but README.md and NOTES.md say "apart from case" with no exception.
- **The Skip button goes by the device's clock.** With a clock five minutes fast, "Skip Ann's turn" shows as soon as her turn begins, and a new message says "5 minutes ago". The server does refuse the early skip.
