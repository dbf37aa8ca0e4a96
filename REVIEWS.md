# Reviews

## 2027-01-07, at cbee4f7
Two bugs. Each case below was seen in the built program, on seed 7, from 06:00 on day 1.

### What I tried
- In a terminal: the ticket's case 6, the last three tanks, keys under a dialog, taking back and
  dropping a plan, a new game from the board, windows from 20 by 3 to 400 by 150, the largest seed,
  a bad seed, and no terminal.
- Taking down, replacing or moving each tank, and replacing a home, at every ten minutes of day 1.
  I compared the names with a game that had the same orders and no events, which found bug 1.
- 120,000 random keys in 200 games, a third of them on a full station. Nothing panicked, and no
  label was cut short with "…" at 80 by 24.
- The board with 155 people, twelve shut tanks and lopsided water. The slowest key took 37 ms.

### Bugs
1. **An event is blamed for a rattle that moving a tank made.**
   - Input: give no orders until 13:50, and pause. On the tank at 3, press `x` and then `t`. Play on.
   - Right answer: "The layout" until the cups are still, and `L` on the trace. NOTES.md has rule 5,
     and says that the layout "answers for the imbalance that there would be if nobody had gone
     out", with "casks carried during an event". With lunch called off, or with every event, the
     same orders give 99 mg at 14:00, 62 at 14:30 and 28 at 15:00. To see that in the game, first
     move lunch to 11:00. The figures are those, and the layout is named.
   - What it did: "Cause  Lunch at 4 o'clock" from 14:00 to 15:10, with 79, 62 and 28 mg at those
     times. So lunch only ever lessened this rattle. Everybody is home by 14:20, and each tank holds
     just what it would without lunch. At 16:00 the day's tallest peak is marked `C@4`, there's no
     `L`, and the Worst line names lunch. Seven of the eight broken cups came from this rattle.
   - Another input: at 20:10, build a tank at 2 and take down the one at 3. "Concert at 6 o'clock"
     is named from 20:30 to 21:06. At 20:30 the wobble is 43 mg, and would be 49 with no concert.
   - README.md's limits don't cover it. The rattle isn't shared, and it isn't the layout that's
     named wrongly.
2. **The headline event draws more than "up to twice its usual crowd".** This one is small.
   - Input: at 06:00, build a farm at 5 o'clock on the middle deck. Read its sign at 09:00 each day.
   - Right answer: the help and README.md both promise at most twice the usual crowd. With 16
     people, that farm's usual crowd is 6, as on day 3, so a player would plan for at most 12.
   - What it did: on day 2, as the headline, it draws all 16, and the farm at 8 stands empty. Five
     cups are broken by 09:00, against one on day 3. It may be the words that are wrong.

### For the owner to decide
README.md or NOTES.md allows each of these, but they could mislead or hurt a player.
- **In a pause, the Cause line can name an innocent event.** At 09:00, pause and press `x` on the
  tank at 3. The wobble goes from 0 to 113 mg, and it says "Harvest at 8 o'clock" until time moves.
  Then it says "The layout". ("Causes are named at each tick.")
- **Stranded water hides the advice about valves for most of a day.** Shut all four valves at 08:00.
  At 11:00, 15:00 and 18:00 the wobble is 58 mg, the cause is the morning's harvest, and the steward
  says "Rooms that face each other across the hub balance." By then 41 cups are broken. The valves
  are named after the concert.
- **The layout can be named for an event's rattle,** as README.md admits. At 13:40, build a tank at
  10 and take down the one at 12. "The layout" is named from 13:42 to 14:06, for about 30 to 40 mg,
  where there would be 3 or less with no events. That was the longest case that I found.
- **The last three tanks offer an `x` that can't work.** Take down the tank at 9. The one at 12 says
  "x Take down, 32 credits", and `x` is refused. This is NOTES.md's open question.
- **In a window that's too small, one `q` ends the game without asking.** The game isn't saved, and
  the screen's words are "Enlarge the window, or press q.", which don't say that it will be lost.

## 2027-01-07, at e888b5f
One new bug. The code hasn't changed since the review above, so its two are still open. Each case
below was seen in the built program, on seed 7, from 06:00 on day 1.

### What I tried
- Building or replacing a canteen or a farm while a crowd is on its way to another, which found the
  bug.
- 160 games of 20 days with orders only at dawn: careful, lopsided, idle, and with events moved at
  random. In 264,000 rattling ticks I compared the name with the same day without harvests, lunches,
  concerts or all three, and found no wrong one. That can't tell two rooms of one kind apart. I also
  checked each morning's advice against the seats, the larder and the pumps.
- In a terminal, a game won in 12 days with every order given on the board. The forecast's cups,
  mood and shuttle came true on all 11 nights that I compared. Also a lost game, with keys and a
  resize under its last dialog, and a new game after it.
- Held keys, pasted text, function keys, mouse reports, capitals, Ctrl-Z and `fg`, SIGTERM, SIGHUP,
  SIGINT, `NO_COLOR` and `TERM=vt100`. The clock kept its pace, none of these gave a stray order,
  and the terminal was put back.

### Bugs
1. **A room that nobody reaches is blamed for the crowd at another.**
   - Input: on the canteen at 4, press `]`, so that its lunch is at 12:30. At 12:44, pause and build
     a canteen at 9 o'clock on the middle deck. Play on. All 12 people turn round and go there.
   - Right answer: "Lunch at 9 o'clock" and `C@9`, by NOTES.md's rule 5. README.md says that an
     event's share is "what its crowd has added since setting out". To see that in the game, also
     press `]` on the new canteen as you build it. The wobble is the same, 42, 49, 38 and 26 mg at
     13:00, 13:10, 13:20 and 13:30, and lunch at 9 is named.
   - What it did: "Cause  Lunch at 4 o'clock" from 12:52 to 13:34. Nobody ever gets to that canteen,
     and its details say "0 of 20 places taken". At 13:20 the sign at 9 says `C12`, and ◆ is on that
     side of the hub. The peak is marked `C@4`, there's no `C@9`, and at 23:00 the Worst line still
     names lunch at 4.
   - Another input: move the harvest to 07:30. At 07:44, take down the farm at 8 and build one at 5
     on the middle deck. From 08:00 to 08:50, "Harvest at 8 o'clock" is named, with 73 mg at 08:10
     and 4 broken cups, though that farm is gone. With `]` on the new farm, the figures are the same
     and "Harvest at 5 o'clock" is named.
   - NOTES.md's "walk back to an event that was interrupted" doesn't cover it, since nobody had set
     out for the new room before. Unlike the first review's bug 1, no tank is touched.

### For the owner to decide
- **A new canteen can cost everybody their lunch, with no warning.** Move lunch to 14:00. At 13:40,
  build a canteen at 10 on the middle deck, facing the first, as the steward suggests. Its lunch
  ended at 13:30, but all 12 are booked there, and the 14:00 lunch has no takers. The report says
  lunch 0%, mood 57 and "nobody came", against 91%, 89 and 4 newcomers without it. The steward
  doesn't say why. ("Residents take the free place nearest home.")
- **A slip of the keyboard can drop a plan and give a real order.** On the board, plan an order,
  move to an empty plot and press Alt-f. It's read as Escape and then `f`, so the plan is gone, and
  the real game has a farm for 50 credits. An arrow key whose bytes came 150 ms apart, as they might
  on a slow link, dropped the plan too. Escape doesn't ask, and a plan can't be got back.
- **The steward's words aren't always true of today.** Build homes at 5 and 6 on the outer deck and
  a farm at 2 on the middle deck. Day 7 is Dumpling day. At 13:00 all 32 people are seated, with 8
  places to spare, and the steward says "Some find no seat at lunch." The advice is right for other
  days. The steward also says "or buy pumps" when they already lift 4, and there are none to buy.
