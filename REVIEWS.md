# Reviews

## 2027-01-09, at d02d8f0
I found two bugs, both in how the page is drawn. I found no lost data, leaked secret, wrong score or panic.

### What I tried
- **The built server, against a separate model.** I played 150 random rounds of two to five players, with watchers, leavers, and changed and cleared guesses. Seven calls raced for each turn, and one was accepted. Every stack, result, private input and score matched, and everyone's board, record, score and talk were the same after `kill -9`.
- **Odd calls:** a stranger's, a repeat, another user's idempotency key, 1.5 MB ids and codes, extreme numbers, and odd text in names and messages. In a scene, a host who kept trying for 23 hours got just 500 spills.
- **The page, in scenes:** a question left open across turns and rounds; Back, a link and a reload after a worksheet was changed elsewhere or its round was replaced; slow, lost and offline saves; two accounts in one browser; sorting and paging 60 rounds; and random steps. I looked at Chromium's pictures from 320 to 1,280 px.

I didn't run an earlier release's data through this one, or time replies for what they might give away.

### Bugs
**1. The talk turns a hint backwards if its writer's name is in Hebrew or Arabic.**
- Input: someone named דנה says `5 → 12 on card C`, then `-3 went into C`, then `12, 15, 18 went into C`.
- Right answer: each message reads as it was typed, after her name, as it does when Ann sends it. Names in any script are accepted, and hints about numbers are how the game is played.
- What it did: from left to right, Ann's Table talk shows `12 → 5`, the name, and then `on card C`. The others begin `3-` and `18 ,15 ,12`, also ahead of the name. So the first hint says the opposite of what was meant, with no warning. The name علي does the same to the third message. The page's text is right, so it takes a picture to see this.

**2. On a 320 px phone, a flag pushes the down arrow off its card, and covers the instruction.**
- Input: Ann holds Double (A) and "Halve, rounding down" (B), and it's her turn. She taps "Flag A earlier" and "Flag B later".
- Right answer: she can see all of each instruction, its flag and both arrows, as she can at 360 px. The tickets ask for a 320 px phone, and a flag may be set at any time.
- What it did: 15 of the 35 px of "Move A down" are cut off, including part of its arrow, and so are 7 px of "Move B down". "Later" lies over the end of "rounding". Part of each button still shows.

### For the owner to decide
None of these breaks a rule as NOTES.md words it.
- **Someone can pass for another player.** Ann, "Аnn" with a Cyrillic А, and "Ann" followed by U+2800, the blank Braille pattern, all sat in one room with no number. README.md names the first gap. The second is in the definition of "invisible", which also let me create an account whose whole name is U+2800, and so shows as nothing.
- **A warning about leaving doesn't name its round.** Bo is told that "this round will be called off", and leaves the question open while round 1 ends and round 2 is spilled. Pressing Leave then calls off round 2. "Call off the round" does name its round.
- **An outage drops what's put on the worksheet.** A note and a guess made during 45 seconds offline were both taken back, with a notice, and weren't sent once the network returned.
- **A new room has no link to Past rounds until its first spill.** So the ticket's case 6, where both see "None yet" there, needs the address to be typed.
- **Past rounds forgets its sort and page** after a round is opened and Back is pressed. And with 60 rounds, choosing 100 rows a page removes that choice until a reload.
