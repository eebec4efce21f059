# Notes

## Open questions
There are none.

## Rules that must always hold
**The cards**
1. Everyone who is dealt in holds exactly two cards, and a deal never changes.
2. Every deal has an order that works, and the tray never lands in one.
3. While a round is in play, I can read only my own cards, and see only the numbers that entered them. The host sees no more than anyone else.
4. Only I can move my cards, one card in a turn, and only on my turn. No card is ever lost or doubled.

**The runs**

5. We share five runs, and nobody gets a sixth. Only the player whose turn it is can spend one, and there's no other way to try a stack.
6. A run tells the truth about the stack as it lay, and is never changed or taken back.
7. Any run that gives the exact answer wins, whether or not its order is the original.
8. A round that's over never changes.
9. A turn counts once, even if it's sent twice, and one from a screen that's out of date is refused.
10. Nobody begins two rounds running in a room, whoever comes or goes.

**The room**

11. Only the people in a room can see it or do anything in it. The only way in is its invitation, which shows just the room's name and who is there.
12. Only the host can spill the tray, show someone out or change the invitation. People stay in the order that they came, so nobody can make themselves the host.
13. Nobody can speak as me, flag my cards, or read my pencil notes.
14. Leaving, or showing someone out, never ends a round or deletes the room unless I was warned that it would.
15. Once the host has replaced the invitation, the old one lets nobody in and shows nothing of the room.
16. Replacing the invitation changes nothing else, apart from its line in the log.
17. No two people in a room go by matching names, and nobody's name there ever changes.
18. A name never changes how anything beside it reads.

**The worksheet**

19. During a round, my worksheet tells me nothing that I couldn't work out from my own screen. It's never a free run.
20. Nobody else can read or change my worksheet, even the host, and even after the round.
21. Using it changes nothing in the game: no stack, run, turn, clock, flag or log line.

**The score**

22. Nobody else can see my score or any part of it, even the host.
23. My score is the same wherever it's shown, and no other room's rounds count toward it.

**A slow line**

24. A note or a guess that I finished before ending my turn is kept, even if that turn ends the round.

## Other rules
- Anyone can create an account, and open a room, of which they're the host. Nobody is in charge of the whole site.
- A new account's name has up to 24 characters. It's refused, with the reason, if it's only white space and invisible characters, or has a control or text-direction character. An account that already has such a name still works.
- Someone who first enters a room goes by their own name there, unless it matches one that the room has given out. Then they get " (2)", " (3)" or the lowest number that makes it match none. The number doesn't count toward the 24 characters, and is never cut off, even on a phone.
- Two names match if they're the same apart from case, white space, and Unicode's control and default-ignorable characters. An accented letter is the same whether it was typed as one character or two.
- A message follows its writer's name, and looks the same whoever sent it. A name in Hebrew or Arabic reads from right to left within itself, and any number is on its right. Lists of names run from left to right.
- That name is theirs until the room is deleted, even if they leave, and the room uses it wherever it names them. Their account and their other rooms are unaffected.
- In a room that was saved before rooms gave out names, the people there are named as the server starts, in the order that they came. Someone who had already gone is shown by their account's name, and is named as a newcomer if they return. Names inside its old log lines stay as they were.
- A room seats up to five, and a round needs at least two. A person can be in up to 20 rooms.
- Past rounds are kept until their room is deleted.
- A host has 500 spills a day. One that's refused counts too, and a restart of the server clears the count.
- The host plays too, and begins a room's first round.
- If whoever began the last round is in the room, the next person in the room's order begins, and after the last comes the host. Otherwise it's the first person after them, in the last round's order of play, who is in the room. If there's none, the host begins. The last round counts however it ended, and even if an earlier release saved it.
- Only a run wins, and the fifth miss loses.
- A player may pass, and still spend a run.
- Once a round is over, the whole room sees every card, every number and the original order.
- Talk isn't policed. The page suggests a house rule, "don't name your cards", and nothing enforces it.
- There's no limit on turns. A move that you're still trying is private until you end the turn.
- No deal has two cards alike. The original order stays between 1 and 200, but other orders may go higher, or below zero. Halving rounds down, and reversing keeps a minus sign.
- The page asks before it spends the last run, or runs an order again.
- A room's tab says "Your turn" in its title. In the background that can lag by 15 seconds, or more if the browser slows it.
- Someone who joins during a round watches it, sees no cards, and is dealt into the next.
- If a turn has lasted two minutes, any other player in the round can skip it. That moves nothing and spends nothing.
- The host can call a round off. It's also called off if someone who holds cards leaves or is shown out, since nobody else may move them. It then counts as neither won nor lost.
- The host can replace the invitation at any time, and is asked first. The log says so, with neither code. Showing someone out replaces it too, and leaving doesn't.
- Everyone in a room sees its current invitation, even when the room is full.
- If the room has changed so that leaving or showing someone out would end more than its warning said, it's refused, and can be asked for again.
- If the host leaves, whoever has been there longest takes over. When the last person leaves, the room and all its history are deleted.
- A player can flag their own cards "earlier", "stay" or "later" at any time in a round, for all to see. Moving a card takes its flag off.
- At 320 px and wider, a card shows the whole of its instruction, its flag and both arrows, with none over another.
- Anyone in the room can pencil a private note of up to 40 characters on another's card, during a round. It's saved as it's typed. After the round it's captioned "your note", and earns nothing.
- However long a note is, the server has all of it, and whatever I do next, within three replies' time. That goes for guesses and scratch moves too. Older text never replaces newer. What an outage or the round's end stops from being saved is taken back, with a notice that names it.
- Everyone in the room, even a watcher, has a worksheet for the round, which they can use on anyone's turn. It's saved as they go, and is still there if they leave and return. Each round's starts empty, and they all go when the room is deleted.
- I can keep one guess on each card that isn't mine, of any instruction that the round's tray can hold. One that's the same as a card of mine, or as another of my guesses, is marked as a repeat of those cards, and is still used.
- A stretch is an unbroken series of other people's cards in a run. My printouts work each one forward from its true number by my guesses, as far as its first unguessed card. One that's fully guessed and ends on the wrong number is marked, with both numbers.
- A run "doesn't fit" if it has such a stretch. Otherwise it "needs more guesses" if any card lacks one, and else it "fits", which wrong guesses can do too. The verdicts are on the printouts, and beside the guesses.
- The stack shows what it would give by my cards and guesses, with any move that I'm still trying, or else names the cards that lack a guess. Every forecast says "by your guesses", and none wins anything.
- In my scratch order I can move anyone's card. It shows the number after each card up to the first unguessed one, and how far its result is from the answer. It has each of the round's cards exactly once, or it's refused.
- The scratch order follows the real stack, without any move that I'm still trying, until I first rearrange it. It then stays as I left it until I press "Back to the stack", even if the two come to match.
- However a round ends, its worksheets are frozen. The forecasts, verdicts, repeat marks and scratch order go. Each guess is shown beside the true card as right or wrong, with a total out of all the cards that weren't mine, unless I made no guess. Past rounds show the same.
- My score in a room adds up those totals, for each round there in which I have a guess, whether I played or watched, and however it ended. A guess that I cleared is no guess. Rounds that an earlier release saved count, and the score is still there if I leave and return.
- A round counts only once it's over, since until then the score would tell me whether a guess is right (rule 19).
- The top of my worksheet gives my score, unless I have none. Past rounds gives it as "Your guesses", or says "None yet". Its table has each round's part, or a dash, and sorts those by the number right, with a dash lower than 0. All three follow the game without a reload.
- On a screen too narrow for two columns, such as a phone's, one tap by the stack jumps to the talk, and one there jumps back. A move that I'm trying stays as it is.
- A room keeps the last 100 lines of its talk and moves. A newcomer can read those, and its past rounds.
