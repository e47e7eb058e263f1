# Reviews

## 2027-01-09, at 8d1b1ca

One small bug, in which camps light up. I saw no wrong postcard, star or answer, no panic, and no move lost without a warning.

### Bug

**1. A drag with the pencil put away lights the wrong camps.** This is minor, since the preview and the refusal are both right.

- **Input:** Hill 1, afresh, with the pencil put away. Press the mouse on camp 7, and move to camp 4 without letting go.
- **Right answer:** camps 1, 2, 12 and 13 are lit, as they are for the same drag with the pencil out. README.md says that "just the camps where the line would be accepted light up, and only such a line is previewed, in a drag too". If those last words were meant only for the preview, then it's that sentence which needs mending.
- **What it did:** camps 1, 2, 3 and 4 stayed lit, in the planner's blue. Letting go on camp 4, which was lit, was refused as 3 long. Camp 12 wasn't lit, and a drag to it drew a rope.

### For the owner to decide

Each of these was seen, and looks deliberate or is already known.

1. **Alps and giants take lines that the ticket says to refuse.** README.md asks about this too. Alp 1 draws 3 to 6 and 5 to 25, and Giant 1 draws 1 to 31. So a slip to a neighboring camp can still pass without a word: on Alp 1, 22 to 18 is drawn in place of the real 22 to 17. Chains do need most of these lengths: the alps have every one from 2 to 20, and the giants every one from 2 to 29 but 28.
2. **The refusal there names a limit that the pencil doesn't keep.** On Alp 1, 5 to 26 gets "A rope or slide is 5 to 10 camps long, and that one would be 21.", and then 5 to 25 is drawn. A player who believes the message won't expect to be able to draw the guide's 4-long line from 5 to 9.
3. **A wrong line can block a real one.** On Hill 1, draw 9 to 2. The real rope from 2 to 9 is then refused as a loop, and nothing says which line to erase. The ticket asks both for that refusal and that every real link can be drawn.
4. **Refusals can cover the camps on a small phone.** At 320×568, on Hill 1, take the pencil and tap camps 7, 5 and 4. Two toasts now cover camps 0 to 3 and the pencil button, so a tap on camp 2, which is lit, draws nothing. At 844×390 they cover camps 4 and 5.
5. **With the browser's storage full, a reload frees an answer.** On Hill 1, scout with [2], fill the storage, and ask the guide. She says that camp 2 leads to 9, and the page says that the change couldn't be saved. After a reload no answer has been taken, and a scout who was sent meanwhile is back.
6. **A true map can have a line that no climber takes, and it's marked right.** On Alp 1, draw 4 to 12, 5 to 9, 14 to 5, 16 to 11 and 22 to 17. The ending calls 14 to 5 right, though the real rope goes from 5 to 14.

The five known limits in README.md are already decided, so they aren't listed again.

### What I tried

All but the first two were on the released site, in Chromium. The models were written apart from the program.

- **All 3,996 mountains,** against a plain search: none loops, and each deadline is just as long as the best route.
- **Following the guide** on all 999 alps and 999 giants. She always came to "Your map is true", within 18 scouts on an alp and 23 on a giant, and the pencil's rule allowed every line that she gave.
- **700 random questions** to her, on all grades. Each postcard, and all that she stated about a camp or the map, was true of the trail. On hills and fells each answer was the first that applies, by a list of every possible trail. The slowest took 0.7 s.
- **32 whole games,** with 1,362 random clicks, drags, keys, reloads and moves in a second tab. The map, the pencil's lights and its refusals matched a model at each step, no refusal changed what was saved, and both tabs showed the right stars.
- **Doing things twice or at once:** double clicks, asking in two tabs, keys under each dialog, going back during the last climber's question, and a guide who loads slowly or not at all.
- **Saving:** full and blocked storage, a logbook damaged twice, old saves with lines that are now refused, and a logbook of 3,995 games, where a move took 0.7 s.
- **Odd addresses,** and a finger at seven screen sizes. No real phone or other browser was tried.

## 2027-01-09, a second review, at 2b3c945

The code is the same as in the review above, so I looked where that one didn't. I found two more small bugs. Its bug is still there, and its questions aren't repeated. I saw no wrong star, no panic and no lost game.

### Bugs

**1. While a finger holds a march out of its place, the S key sends a scout with the old order.** It needs a touch screen and a keyboard, and it spends a scout on a list that isn't shown.

- **Input:** Hill 1, afresh, at 1180×820 with touch. Press the keys 2 and 3, or tap camps 2 and 5. With a finger, drag the 3 in front of the 2, so that the list shows 3, 2. Press S before lifting the finger.
- **Right answer:** nobody is sent, as when the march is held by the mouse or the keys. The button that sends a scout is disabled at that moment. Failing that, Ada takes 3, 2 and writes from camp 5, since README.md says that "a scout takes the list that's shown".
- **What it did:** Ada left with 2, 3 and wrote from camp 12, and 9 scouts were left. If the list was written with the +2 and +3 buttons, nobody is sent.

**2. When the cloud lifts on Giant 82, one of its ropes can't be seen.** The stars and the marks aren't affected.

- **Input:** Giant 82, afresh, at 1280×1000. Send the last climber with [1], and look at the mountain.
- **Right answer:** three ropes and three slides can be seen, among them the rope from 5 to 14. The ending is where a player learns what they missed, and the picture is the only place that shows the real links.
- **What it did:** it showed two ropes and three slides. The rope from 5 to 14 lies under the slides from 12 to 5 and from 14 to 9, all but a sliver and a corner of its arrowhead. Camp 5 has a rope's color, but nothing seems to leave it, so the chain 12, 5, 14, 9 looks like two separate slides.
- **Elsewhere:** Giant 282 hides its rope from 8 to 16 in the same way. Going by the curves that are drawn, 15 giants and Alp 173 have a link that's at least three quarters covered. No hill or fell has.

### For the owner to decide

1. **"Your map must be wrong" isn't said while a postcard is chosen,** and one is chosen after every scout. On Hill 1, scout with [1, 1, 1], and draw 3 to 10. That map has a way up in 2 days against a deadline of 3, but the advice is "Ada wrote from camp 10, just as your map says." The warning comes once the card is put away. The guide's ticket had a case that put the card away first, so this looks deliberate, but README.md promises the warning with no such exception.
2. **A slow device misses the guide's 3 seconds,** as README.md warns. On Giant 1, with 25 random lists of 12 marches, she took 0.8 s on one core. Sharing that core with five busy loops, she took 3.9 s. Both times she couldn't tell.
3. **Sorting the logbook by grade ignores the numbers in that column.** The hills came out as nos. 56, 33, 2 and 10, which is newest first. No column sorts by number.

### What I tried

All of it was on the released site, in Chromium. The model was written apart from the program.

- **All 3,996 mountains, as the browser deals them.** The trails, deadlines and pars read from the page give the four digests that mountain.tests pins. None took over 40 ms to open.
- **240 random games,** with true, partial and wrong maps. Each card's comparison, the ticks and "?"s, the advice, the stars and the marks matched the model. So did the days and the final camp in 720 replays.
- **144 questions to the guide** with patterned lists: all alike, each the start of another, or one march apart. The slowest took 0.6 s. She also answers on a second try, after her files have failed to load.
- **Reordering marches** by mouse, finger and keys, with shortcuts pressed partway through.
- **Presses that could land on something else:** double clicks and taps on Erase, "Another hill" and "Send the last climber", and a held Enter. None erased a second line, took an answer or sent the climber.
- **Shortcuts** after the focused button has gone, with Caps Lock, and from the number pad.
- **A page restored by Back** after play in another copy of it, and a tab left open from the version before the guide. Neither overwrote newer games.
- **The rest of the page:** sorting the logbook, dark mode, forced colors, whether the camps shift as the advice changes at twelve window sizes, and sharing and asking over plain HTTP. No real phone or other browser was tried.
