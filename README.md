# Keep the Ring Turning

This is a full-screen terminal game about a space settlement that spins to make its own gravity.
Your job is to grow it from 12 people to 80. Whenever they go to lunch, harvest a field or gather
for a concert, their weight pulls the ring off balance and the teacups rattle. Slow pumps move water
round the rim to make up for it. You choose the rooms, the tanks, the spin and the timetable.

A game takes about a quarter of an hour, and isn't saved. It needs a terminal of 80 by 24 or more,
with Unicode.

## A first game
Build the program, and start it on seed 7. A seed gives the same people and events each time, and
without one you get a game at random.

    stet build
    tmp/main --seed 7

1. Press Enter to close the help, and then Space straight away to stop the clock. The figures below
   hold if you stop it before 07:00, which gives you three seconds. The top line says `PAUSED`,
   `12/80 people` and `150 cr`, which is your credits. Places on the ring are named as on a clock,
   and the cursor is on the home at 12 o'clock.
2. Press `d` to open the drawing board, which shows how the day will end. It says
   `Tonight: cups 3 → 3, mood 89 → 89, shuttle +4 → +4`, so three cups will break and four people
   will arrive. The tallest peak of the trace on the right is marked `C@4`, which is the canteen at
   4 o'clock.
3. Press → six times and then `h`, to plan a home across the ring from the first two. It has beds
   for more people, so the forecast now ends with `shuttle +4 → +6`.
4. Press → four times, ↓ once and then `c`, to plan a canteen that faces the first one. The `C@4` is
   gone from the trace.
5. Press → four times and then `f`, to plan a farm that faces the first one too. The forecast says
   `cups 3 → 0, mood 89 → 96, shuttle +4 → +8`.
6. Press Enter to carry out the plan, and `3` to play at the fastest pace. Midnight comes in a
   little over ten seconds, and the line below the picture then begins `Mood 96, 8 arrived.`
7. Press `r` to stop and read the day's report, which says `Teacups  0 broken`. Then press Enter to
   play on, or `q` twice to quit.

## How to play
| Keys | What they do |
|-|-|
| ← → and ↑ ↓ | Go round the ring, and out to the rim or in toward the hub. |
| h f c m | Build a home, a farm, a canteen or a music hall. |
| t, x | Build a tank on the rim. Take down a room or a tank. |
| - + | Set the spin. |
| [ ] | Move this room's event half an hour earlier or later. |
| v, i o | Open or shut this tank's valve. Carry a cask of water in or out by hand. |
| p | Buy stronger pumps. |
| Space, 1 2 3 | Pause the game. Set the pace. |
| d | Open the drawing board. There, u takes an order back, Enter carries out the plan, and Escape drops it. |
| r, ?, q | Read yesterday's report. Open the help. Quit, or start a new game. |

**Keep people happy.** Each midnight the shuttle brings newcomers if there are beds and the mood is
good, or takes people away if it's bad. A good mood takes lunch, music, the right gravity and
unbroken cups. The steward gives you one piece of advice, below the picture. It may be to build a
room or to open the valves, or it may be that two events clashed and people missed one.

**Give each room its gravity.** Gravity grows with the spin and the distance from the hub. Homes
like it heavy, farms and canteens less so, and music halls light. A crowd that moves inward speeds
the ring up.

**Keep the ring in balance.** Yellow dots are people walking, and a room's tile counts those inside.
They drag the center of mass ◆ off the hub, and the pumps follow slowly. Rooms that face each other,
with events at the same time, cancel out.

**Read the trace.** It shows the day's wobble above the timetable. Above the dotted line, teacups
rattle and break, and the trace names the culprit. `C@4` is the canteen at 4 o'clock, `V` is shut
valves, and `L` is the layout of your rooms and tanks. The Cause line names what's rattling the cups
now, and the Worst line names what has rattled them most today. If two rooms of a kind share an
hour, those lines give the deck too.

**Set the timetable.** A new room's event starts with the latest one of its kind. If there's none,
it starts at the usual time, which is 07:00 for a harvest, 12:00 for lunch and 18:00 for a concert.
Each midnight one room, marked `*`, gets the next day's headline event. It has twice its usual
places, and people choose it ahead of a nearer one.

**Move the tanks.** Taking one down costs 1 credit for each cask in it, as its details show, and
pays nothing back. Its water goes to the emptiest of the others. The last three tanks can't be taken
down, since two wouldn't hold all of the water.

**Try it on the drawing board.** Time stands still there, and the game doesn't change until you
press Enter. The board shows the station with your plan, and how the day will end if you give no
more orders. You see the trace at midnight and any clash. You also see the broken cups, the mood and
the shuttle, each without the plan and then with it. There, `r` gives tonight's report.

## Known limits
- The trace names only one cause, and doesn't try the day without it. So moving that event may leave
  some of the rattle, or all of it if the same people would have walked that way for another event.
- When a crowd more than cancels the layout and tips the ring another way, its event is named, even
  if the wobble would be worse with nobody out.
- The layout may be named wrongly for a while after a change in the middle of an event.
- After an order in a pause, the Cause line can name an innocent event until time moves.
- When you build a room, places are given out afresh, nearest home first, whatever the time. So
  building during an event, or between two of one kind, may make people miss it.
- The steward can say "or buy pumps" when there are none to buy, and "no seat at lunch" when the
  headline canteen seats everybody.
- On the board at night, the gauges give yesterday's cups and Worst line above the coming day's
  trace.
- On the board, Alt with a key, or an arrow key that's split by a slow link, reads as Escape and
  drops the plan. The key then acts on the real game.
- In a window that's too small, `q` quits without asking.

## What's proved
`stet prove` shows that these rules always hold. They are about the game behind the screen, and the
next section says where they stop.

- **Water.** The tanks always hold 120 whole casks between them, and none overflows or goes below
  empty. Only the pumps and your orders about a tank move it.
- **The pumps.** In every tick, which is two minutes of the game, they make the available transfer
  that most reduces the imbalance. They rest only if none helps.
- **Weight.** The imbalance that the pumps answer to counts every room, all of the water, and every
  resident where that resident is standing at that moment.
- **Walking.** In a tick, nobody moves more than one step, and no order moves anybody. Each tick
  takes everybody a step nearer the latest event that they're due at, or else nearer home, until
  they're there.
- **The shuttle.** Newcomers step off at the hub, the latest to arrive are the first to leave, and
  those who stay aren't moved. A newcomer who asks for a bed is turned away only if every home is
  full.
- **Beds.** Everybody's home is standing, and no home has more people than beds. A home can be taken
  down just when the others have enough beds, and then its people all get one.
- **Places.** No room is booked for more people than it has places, and every booking is for an
  event that's on the timetable.
- **Orders.** One that's refused changes nothing in the settlement. One that's carried out costs its
  price, and the credits never go below zero. It's refused as too costly just when its price is more
  than you have. Taking a room down removes that room and no other.
- **A new room's event** starts with the latest of its kind, or at the usual time if there's none,
  and building it moves no other event.
- **Taking down a tank** is refused just when it holds more casks than you have credits, or is one
  of the last three. Otherwise it costs 1 credit a cask, takes no time, and removes that tank and no
  other, so the pumps choose among those that are left. Those keep their valves and their own water.
  Each cask goes to the emptiest, or to the first of those in the game's list of tanks.
- **The trace.** For each ten minutes, it keeps the worst wobble that was measured, with the cause
  that was named at that moment.
- **Shut valves** are blamed only at a moment when the cups rattle, and a trial run of the pumps
  with every valve open stills them. The steward asks for the valves whenever the cups rattle by
  day, and that trial stills them with every valve open, but not with the valves as they are.
- **Clashes.** From the people who were found to have missed an event by a clash, the game picks the
  event that the most missed, and counts them. It picks none if that's fewer than three. Moving an
  event or taking a room down clears that warning, and no other order does.
- **Plans.** Opening the drawing board, giving orders there, taking them back and dropping the plan
  leave the game, its luck, its pace and its pause exactly as they were. An accepted order goes at
  the end of the plan, a refused one doesn't, and taking one back removes the last. Carrying out the
  plan gives you a copy of the game that has had just its orders, one by one, with no mark of any
  that you took back.
- **The forecast** is always for the plan as it now stands, beside one for no plan. Each gives the
  report, shuttle, credits, trace and clash of a copy of the game that's played to the next
  midnight.

## What's only tested
`stet test --scripts` checks the rest. That takes in the keyboard and the whole screen, so which key
does what, and that the right names, prices and figures are shown, are only tested. So are gravity,
spin and wobble, broken cups, which cause gets the blame, the daily tally, the mood and the
steward's other advice. Colors and the stars have no test. Arithmetic that overflows is caught as
the game runs.

These things lie close to the proved rules, but they too are only tested.

| Beside the proof about | Only tests check |
|-|-|
| The pumps | which of two equally good transfers they take |
| Weight | the distances, and what a room or a cask weighs |
| Walking | that people arrive in time, and are home by midnight |
| The shuttle | how many ask to come, and how many leave |
| Beds | which home people get |
| Places | how many a room has, that free ones are given out, and who gets them |
| Orders | each order's price and what it does, unless the list above gives it |
| A new room's event | that building before any event of its kind begins keeps nobody away |
| Taking down a tank | that the list of tanks runs from the oldest to the newest |
| The trace | that the wobble is measured in every tick, and that the right cause is named |
| Shut valves | the trial itself, that they're blamed whenever they should be, and when else the steward asks |
| Clashes | finding who missed an event, which of two equally missed is picked, and when the steward speaks of it |
| Plans and the forecast | that the copy takes an order and passes a tick just as the real game does, and that the real clock stays stopped meanwhile |

The tests play the first game above. They also play whole games, to see that care wins and a
lopsided station doesn't. On random stations, the cause that's named is compared with what happens
when events are called off. Shut valves are checked against a plain trial of the pumps through days
of random orders, and clashes and flat concerts against a plain count of who was where.

Random plans on the drawing board, at any hour, are compared for two days with games that are played
without it. A script times the board's keys on a full station, and taking back the last of 20,000
orders.
