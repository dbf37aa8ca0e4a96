# Reviews

## 2027-01-07, at cbee4f7
Two bugs. Each case below was seen in the built program, on seed 7, from 06:00 on day 1.

### What I tried
- In a terminal: the ticket's case 6, the last three tanks, keys under a dialog, taking back and
  dropping a plan, a new game from the board, windows from 20 by 3 to 400 by 150, the largest seed,
  a bad seed, and no terminal.
- Taking down, replacing or moving each tank, and replacing a home, at every ten minutes of day 1.
  I compared the names with a game that had the same orders and no events, which found bug 1.
- 120,000 random keys in 200 games, a third of them on a full station. Nothing panicked, and no
  label was cut short with "…" at 80 by 24.
- The board with 155 people, twelve shut tanks and lopsided water. The slowest key took 37 ms.

### Bugs
1. **An event is blamed for a rattle that moving a tank made.**
   - Input: give no orders until 13:50, and pause. On the tank at 3, press `x` and then `t`. Play on.
   - Right answer: "The layout" until the cups are still, and `L` on the trace. NOTES.md has rule 5,
     and says that the layout "answers for the imbalance that there would be if nobody had gone
     out", with "casks carried during an event". With lunch called off, or with every event, the
     same orders give 99 mg at 14:00, 62 at 14:30 and 28 at 15:00. To see that in the game, first
     move lunch to 11:00. The figures are those, and the layout is named.
   - What it did: "Cause  Lunch at 4 o'clock" from 14:00 to 15:10, with 79, 62 and 28 mg at those
     times. So lunch only ever lessened this rattle. Everybody is home by 14:20, and each tank holds
     just what it would without lunch. At 16:00 the day's tallest peak is marked `C@4`, there's no
     `L`, and the Worst line names lunch. Seven of the eight broken cups came from this rattle.
   - Another input: at 20:10, build a tank at 2 and take down the one at 3. "Concert at 6 o'clock"
     is named from 20:30 to 21:06. At 20:30 the wobble is 43 mg, and would be 49 with no concert.
   - README.md's limits don't cover it. The rattle isn't shared, and it isn't the layout that's
     named wrongly.
2. **The headline event draws more than "up to twice its usual crowd".** This one is small.
   - Input: at 06:00, build a farm at 5 o'clock on the middle deck. Read its sign at 09:00 each day.
   - Right answer: the help and README.md both promise at most twice the usual crowd. With 16
     people, that farm's usual crowd is 6, as on day 3, so a player would plan for at most 12.
   - What it did: on day 2, as the headline, it draws all 16, and the farm at 8 stands empty. Five
     cups are broken by 09:00, against one on day 3. It may be the words that are wrong.

### For the owner to decide
README.md or NOTES.md allows each of these, but they could mislead or hurt a player.
- **In a pause, the Cause line can name an innocent event.** At 09:00, pause and press `x` on the
  tank at 3. The wobble goes from 0 to 113 mg, and it says "Harvest at 8 o'clock" until time moves.
  Then it says "The layout". ("Causes are named at each tick.")
- **Stranded water hides the advice about valves for most of a day.** Shut all four valves at 08:00.
  At 11:00, 15:00 and 18:00 the wobble is 58 mg, the cause is the morning's harvest, and the steward
  says "Rooms that face each other across the hub balance." By then 41 cups are broken. The valves
  are named after the concert.
- **The layout can be named for an event's rattle,** as README.md admits. At 13:40, build a tank at
  10 and take down the one at 12. "The layout" is named from 13:42 to 14:06, for about 30 to 40 mg,
  where there would be 3 or less with no events. That was the longest case that I found.
- **The last three tanks offer an `x` that can't work.** Take down the tank at 9. The one at 12 says
  "x Take down, 32 credits", and `x` is refused. This is NOTES.md's open question.
- **In a window that's too small, one `q` ends the game without asking.** The game isn't saved, and
  the screen's words are "Enlarge the window, or press q.", which don't say that it will be lost.
