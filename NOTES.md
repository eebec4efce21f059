# Notes

## Rules that must always hold
**The cards**
1. Everyone who is dealt in holds exactly two cards, and a deal never changes.
2. Every deal has an order that works, and the tray never lands in one.
3. While a round is in play, I can read only my own cards, and see only the numbers that entered them. The host sees no more than anyone else.
4. Only I can move my cards, one card in a turn, and only on my turn. No card is ever lost or doubled.

**Runs and turns**

5. We share five runs, and nobody gets a sixth. Only the player whose turn it is can spend one, and there's no other way to try a stack.
6. A run tells the truth about the stack as it lay, and is never changed or taken back.
7. Any run that gives the exact answer wins, whether or not its order is the original. Nothing else wins.
8. A round that's over never changes, and nor do its flags, notes and worksheets.
9. A turn counts once, even if it's sent twice, and one from a screen that's out of date is refused.
10. Nobody begins two rounds running in a room, whoever comes or goes.

**The room**

11. Only the people in a room can see it or do anything in it.
12. The only way in is the room's current invitation, which shows just its name and who is there. One that was replaced shows nothing, and replacing it changes nothing else but the log.
13. Only the host can spill the tray, show someone out or change the invitation. People stay in the order that they came, so nobody can make themselves the host.
14. Leaving, or showing someone out, never ends a round or deletes the room unless I was warned that it would. It's refused instead, and can be asked for again.
15. Nobody can speak as me or flag my cards.
16. No two people in a room go by matching names. A name there never changes, even if its person leaves, and never changes how anything beside it reads.

**Notes, the worksheet and the score**

17. Nobody else can read or change my pencil notes or my worksheet, or see any part of my score. That goes for the host too, and after the round.
18. During a round, my worksheet and my score tell me nothing that I couldn't work out from my own screen. So neither is a free run.
19. Using my worksheet changes nothing in the game: no stack, run, turn, clock, flag or log line.
20. My score is the same wherever it's shown, and only that room's finished rounds count toward it.
21. A note or a guess that I finished before ending my turn is kept, even if that turn ends the round.

## Other rules
**Names**
- A new account's name has up to 24 characters. It's refused, with the reason, if it's only white space and invisible characters, or has a control or text-direction character. An older account may have such a name.
- A room calls me by my account's name, unless that matches one that it has given out. Then I get " (2)", or the lowest number that makes it match none. Names match if they're the same apart from case, white space, Unicode's control and default-ignorable characters, and how an accent was typed.
- The number doesn't count toward the 24 characters, is never cut off, and is always on the name's right. A Hebrew or Arabic name reads from right to left only within itself, so a message follows it and lists run from left to right.
- The people in a room that was saved before rooms gave out names are named as the server starts, in the order that they came. Someone who had already gone is shown by their account's name, and is named as a newcomer if they return.

**Rooms**
- Anyone can create an account and open a room, which they host. Nobody is in charge of the whole site. A person can be in up to 20 rooms.
- Everyone in a room sees its invitation. The host can replace it at any time, and is asked first. The log says so, with neither code. Showing someone out replaces it too.
- If the host leaves, whoever has been there longest takes over. When the last person leaves, the room and all its history are deleted.
- A room keeps all its past rounds, and the last 100 lines of its talk and moves. A newcomer can read both.
- Talk isn't policed. The page only suggests the house rule "don't name your cards".
- A host has 500 spills a day. One that's refused counts too, and a restart of the server clears the count.

**A round**
- No deal has two cards alike. The original order stays between 1 and 200, but other orders may go higher, or below zero. Halving rounds down, and reversing keeps a minus sign.
- The host plays too, and begins a room's first round. If whoever began the last round is in the room, the next person in the room's order begins, and after the last comes the host. Otherwise it's the first person after them, in the last round's order of play, who is in the room, or else the host. The last round counts however it ended.
- Someone who joins during a round watches it, sees no cards, and is dealt into the next.
- There's no limit on turns. I may pass and still spend a run, and a move that I'm trying is private until I end the turn. The page asks before it spends the last run, or runs an order again.
- If a turn has lasted two minutes, any other player in the round can skip it. That moves nothing and spends nothing.
- I can flag my own cards "earlier", "stay" or "later" at any time in a round, for all to see. Moving a card takes its flag off.
- The host can call a round off, and it's also called off if someone who holds cards leaves or is shown out. It's then neither won nor lost.
- Once a round is over, the whole room sees every card, every number and the original order.

**Notes and the worksheet**
- Everyone in the room, even a watcher, has pencil notes and a worksheet, which they can use on anyone's turn. Each round's start empty. They're saved as they're made, and are still there for someone who leaves and returns.
- The server has all that I've written, and whatever I do next, within three replies' time. Older text never replaces newer. What an outage or the round's end stops from being saved is taken back, with a notice that names it.
- A note has up to 40 characters, and goes on another's card. After the round it's captioned "your note", and earns nothing.
- I can keep one guess on each card that isn't mine, of any instruction that the round's tray can hold. One that's the same as a card of mine, or as another of my guesses, is shown as a repeat of those cards, and is still used.
- A stretch is an unbroken series of other people's cards in a run. My printouts work each one forward from its true number by my guesses, as far as its first unguessed card. If it's fully guessed and ends on the wrong number, both numbers are shown, and the run "doesn't fit". Otherwise a run "needs more guesses" if any card lacks one, and else it "fits", which wrong guesses can do too. That's said on the printouts, and beside the guesses.
- The stack shows what it would give by my cards and guesses, with any move that I'm trying, or else names the cards that lack a guess. Every forecast says "by your guesses".
- In my scratch order I can move anyone's card. It shows the number after each card up to the first unguessed one, and how far its result is from the answer. It has each of the round's cards exactly once, or it's refused.
- The scratch order follows the real stack, without any move that I'm trying, until I first rearrange it. It then stays as I left it until I press "Back to the stack", even if the two come to match.
- When a round ends, the forecasts, fits, repeats and scratch order go. Each guess is shown beside the true card as right or wrong, there and in past rounds.

**The score**
- A round's score is the cards that I guessed right, out of all that weren't mine. I have one if a guess of mine stood when the round ended, however it ended, and whether I played or watched. My score in a room adds those up, even from before I last left or from an earlier release.
- A finished round shows its score, and the top of my worksheet shows the room's, if I have one. Past rounds gives that as "Your guesses", or says "None yet". Its table has each round's part, or a dash, and sorts those by the number right, with a dash lower than 0. They all follow the game without a reload.

**The screen**
- A room's tab says "Your turn" in its title. In the background that can lag by 15 seconds, or more if the browser slows it.
- At 320 px and wider, a card shows the whole of its instruction, its flag and both arrows, with none over another.
- On a screen too narrow for two columns, one tap by the stack jumps to the talk, and one there jumps back. A move that I'm trying stays as it is.
