# Reviews

## 2027-01-09, at 8d1b1ca

One small bug, in which camps light up. I saw no wrong postcard, star or answer, no panic, and no move lost without a warning.

### Bug

**1. A drag with the pencil put away lights the wrong camps.** This is minor, since the preview and the refusal are both right.

- **Input:** Hill 1, afresh, with the pencil put away. Press the mouse on camp 7, and move to camp 4 without letting go.
- **Right answer:** camps 1, 2, 12 and 13 are lit, as they are for the same drag with the pencil out. README.md says that "just the camps where the line would be accepted light up, and only such a line is previewed, in a drag too". If those last words were meant only for the preview, then it's that sentence which needs mending.
- **What it did:** camps 1, 2, 3 and 4 stayed lit, in the planner's blue. Letting go on camp 4, which was lit, was refused as 3 long. Camp 12 wasn't lit, and a drag to it drew a rope.

### For the owner to decide

Each of these was seen, and looks deliberate or is already known.

1. **Alps and giants take lines that the ticket says to refuse.** README.md asks about this too. Alp 1 draws 3 to 6 and 5 to 25, and Giant 1 draws 1 to 31. So a slip to a neighboring camp can still pass without a word: on Alp 1, 22 to 18 is drawn in place of the real 22 to 17. Chains do need most of these lengths: the alps have every one from 2 to 20, and the giants every one from 2 to 29 but 28.
2. **The refusal there names a limit that the pencil doesn't keep.** On Alp 1, 5 to 26 gets "A rope or slide is 5 to 10 camps long, and that one would be 21.", and then 5 to 25 is drawn. A player who believes the message won't expect to be able to draw the guide's 4-long line from 5 to 9.
3. **A wrong line can block a real one.** On Hill 1, draw 9 to 2. The real rope from 2 to 9 is then refused as a loop, and nothing says which line to erase. The ticket asks both for that refusal and that every real link can be drawn.
4. **Refusals can cover the camps on a small phone.** At 320×568, on Hill 1, take the pencil and tap camps 7, 5 and 4. Two toasts now cover camps 0 to 3 and the pencil button, so a tap on camp 2, which is lit, draws nothing. At 844×390 they cover camps 4 and 5.
5. **With the browser's storage full, a reload frees an answer.** On Hill 1, scout with [2], fill the storage, and ask the guide. She says that camp 2 leads to 9, and the page says that the change couldn't be saved. After a reload no answer has been taken, and a scout who was sent meanwhile is back.
6. **A true map can have a line that no climber takes, and it's marked right.** On Alp 1, draw 4 to 12, 5 to 9, 14 to 5, 16 to 11 and 22 to 17. The ending calls 14 to 5 right, though the real rope goes from 5 to 14.

The five known limits in README.md are already decided, so they aren't listed again.

### What I tried

All but the first two were on the released site, in Chromium. The models were written apart from the program.

- **All 3,996 mountains,** against a plain search: none loops, and each deadline is just as long as the best route.
- **Following the guide** on all 999 alps and 999 giants. She always came to "Your map is true", within 18 scouts on an alp and 23 on a giant, and the pencil's rule allowed every line that she gave.
- **700 random questions** to her, on all grades. Each postcard, and all that she stated about a camp or the map, was true of the trail. On hills and fells each answer was the first that applies, by a list of every possible trail. The slowest took 0.7 s.
- **32 whole games,** with 1,362 random clicks, drags, keys, reloads and moves in a second tab. The map, the pencil's lights and its refusals matched a model at each step, no refusal changed what was saved, and both tabs showed the right stars.
- **Doing things twice or at once:** double clicks, asking in two tabs, keys under each dialog, going back during the last climber's question, and a guide who loads slowly or not at all.
- **Saving:** full and blocked storage, a logbook damaged twice, old saves with lines that are now refused, and a logbook of 3,995 games, where a move took 0.7 s.
- **Odd addresses,** and a finger at seven screen sizes. No real phone or other browser was tried.
