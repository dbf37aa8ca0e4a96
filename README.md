# Keep the Ring Turning

A full-screen terminal game. Grow a spinning space settlement from 12 people to 80, while its
gravity and balance shift whenever they go to lunch, harvest a field or gather for a concert.

    stet build
    tmp/main            # or tmp/main --seed 7, for the same people and events each time

It needs a terminal of 80 by 24 or more, with Unicode. A game takes about a quarter of an hour, and
isn't saved.

## Playing
| Keys | What they do |
|-|-|
| ← → and ↑ ↓ | Go round the ring, and out to the rim or in toward the hub |
| h f c m | Build a home, a farm, a canteen or a music hall |
| t, x | Build a tank on the rim. Take down a room or a tank |
| - + | Set the spin |
| [ ] | Move this room's event half an hour earlier or later |
| v, i o | Open or shut this tank's valve. Carry a cask in or out by hand |
| p | Buy stronger pumps |
| Space, 1 2 3 | Pause. Set the pace |
| d | Open the drawing board. There, u takes an order back, Enter carries out the plan, and Escape drops it |
| r, ?, q | Yesterday's report. Help. Quit, or start a new game |

- **Gravity** grows with the spin and the distance from the hub. Homes like it heavy, farms and
  canteens less so, and music halls light. A crowd that moves inward speeds the ring up.
- **Balance.** Yellow dots are people walking, and a room's tile counts those inside. They drag the
  center of mass ◆ off the hub, and the pumps follow slowly. Rooms that face each other, with events
  at the same time, cancel out.
- **A new room's event** starts at the same time as the latest-starting room of its kind that's
  standing. If there's none, it starts at the usual time: 07:00 for a harvest, 12:00 for lunch and
  18:00 for a concert. The limit is that places are then given out afresh, nearest home first,
  whatever the time. So building during an event, or between two of one kind, may still make people
  miss it.
- **Taking down a tank** with `x` is one order, which costs 1 credit for each cask in it and pays
  nothing back. Its details show the price. Each cask goes to the other tank that's then the
  emptiest, or the oldest of those, whatever the valves say. The last three tanks can't be taken
  down, since two wouldn't hold all of the water.
- **The trace** shows the day's wobble above the timetable, and names the culprit: `C@4` is the
  canteen at 4 o'clock, `V` is shut valves, and `L` is the layout. Above the dotted line, teacups
  rattle and break. If two canteens share an hour, the Cause and Worst lines give the deck too.
- **Who gets the blame.** An event's share of the wobble is what its crowd has added since setting
  out, less what the pumps have made up for. The layout's is what your same orders would leave if
  nobody had gone out. Where several share a rattle, the trace names the one that pulls hardest the
  way the ring is off, passing over crowds that cancel each other. No event is named unless the
  events together pull harder that way than the layout. The limit is that it names only one, and
  doesn't try the day without it. So moving that event may leave some of the rattle, or all of it if
  the same people would have walked that way for another event. When a crowd more than cancels the
  layout and tips the ring another way, its event is named, even if the wobble would be worse with
  nobody out.
- **Shut valves** are named in place of the layout if the pumps, with everybody held where they are,
  could still the cups with every valve open, but not with the valves as they are. The name stays,
  even once you open them, until the cups are still, an event is named, or open valves would no
  longer do. One limit remains: the layout may be named wrongly for a while after a change in
  mid-event.
- **The steward** gives one piece of advice, below the picture. That includes any event that three
  or more people missed yesterday because it clashed with another. Opening the valves comes first,
  whenever the cups rattle by day and only that would let the pumps still them, with everybody held
  where they are. That's whatever the Cause line names, and even in a pause.
- **Each midnight** the shuttle brings newcomers if there are beds and the mood is good, or takes
  people away if it's bad. Then one room, marked `*`, gets the next day's headline event. It has
  twice its usual places, and people choose it ahead of a nearer one.
- **The drawing board** lets you try orders while time stands still. It shows the station with your
  plan, and how the day will end if you give no more orders: the trace at midnight, any clash, and
  the broken cups, the mood and the shuttle, each without the plan and then with it. There, `r`
  gives tonight's report. The game doesn't change until you press Enter.

## What's proved
The proofs stop short of the keyboard and the screen. So for every rule here, which key does what,
and that the screen shows the right names, prices and figures, are only tested.

- **Water.** The tanks always hold 120 whole casks between them, and none overflows or goes below
  empty. Only the pumps and your orders about a tank move it.
- **The pumps.** In every tick, which is two minutes of the game, they make the available transfer
  that most reduces the imbalance. They rest only if none helps. Which of two equally good transfers
  they take is only tested.
- **Weight.** The imbalance that the pumps answer to counts every room, all of the water, and every
  resident where that resident is standing at that moment. The distances, and what a room or a cask
  weighs, are only tested.
- **Walking.** In a tick, nobody moves more than one step, and no order moves anybody. Each tick
  takes everybody a step nearer the latest event that they're due at, or else nearer home, until
  they're there. That they arrive in time, and are home by midnight, is only tested.
- **The shuttle.** Newcomers step off at the hub, the latest to arrive are the first to leave, and
  those who stay aren't moved. A newcomer who asks for a bed is turned away only if every home is
  full. How many ask, and how many leave, are only tested.
- **Beds.** Everybody's home is standing, and no home has more people than beds. A home can be taken
  down just when the others have enough beds, and then its people all get one. Which home they get
  is only tested.
- **Places.** No room is booked for more people than it has places, and every booking is for an
  event that's on the timetable. People who are only passing through a room don't count. How many
  places a room has, that free ones are given out, and who gets them, are only tested.
- **Orders.** One that's refused changes nothing in the settlement. One that's carried out costs its
  price, and the credits never go below zero. It's refused as too costly just when its price is more
  than you have. Taking a room down removes that room and no other. Unless this list says so, what
  an order's price is, and what the order does, are only tested.
- **A new room's event** starts with the latest of its kind, or at the usual time if there's none,
  and building it moves no other event. That building before any of them begins keeps nobody away is
  only tested.
- **Taking down a tank** is refused just when it holds more casks than you have credits, or is one
  of the last three. Otherwise it costs 1 credit a cask, takes no time, and removes that tank and no
  other, so the pumps choose among those that are left. Those keep their valves and their own water.
  Each cask goes to the emptiest, or to the oldest of those. That the game keeps track of which tank
  is older is only tested.
- **The trace.** For each ten minutes, it keeps the worst wobble that was measured, with the cause
  that was named at that moment. That the wobble is measured in every tick, and that the right cause
  is named, are only tested.
- **Shut valves** are blamed only at a moment when the cups rattle, and a trial run of the pumps
  with every valve open stills them. That trial itself, and that they're blamed whenever they should
  be, are only tested.
- **The steward asks for the valves** whenever the cups rattle by day, and that trial stills them
  with every valve open, but not with the valves as they are. When else the steward asks for them is
  only tested.
- **Clashes.** Finding who missed an event by a clash is only tested. From those people, the game
  picks the event that the most missed, and counts them. It picks none if that's fewer than three.
  Moving an event or taking a room down clears that warning, and no other order does. Which of two
  equally missed events is picked, and when the steward speaks of it, are only tested.
- **Plans.** Opening the drawing board, giving orders there, taking them back and dropping the plan
  leave the game, its luck, its pace and its pause exactly as they were. An accepted order goes at
  the end of the plan, a refused one doesn't, and taking one back removes the last. Carrying out the
  plan gives just its orders, one by one, with no mark of any that you took back.
- **The forecast** is always for the plan as it now stands, beside one for no plan. Each gives the
  report, shuttle, credits, trace and clash of a copy of the game that's played to the next
  midnight.

Plans and the forecast both work on a copy of the game. That the copy takes an order and passes a
tick just as the real game does, and that the real clock stays stopped meanwhile, are only tested.

## What's only tested
Everything else: gravity, spin and wobble, broken cups, which event gets the blame, the daily tally
and the mood, the steward's other advice, the picture, the rest of the screen and the keys. Tests
also play whole games, to see that care wins and a lopsided station doesn't. Colors and the stars
have no test. Arithmetic that overflows is caught as the game runs.

Blame is tested on random stations too: an event isn't named after its crowd has gone and the ring
has been at rest, or while its crowd is on the way and has barely added to a rattle, or for a layout
that the pumps couldn't mend before or after a change. With the valves set at dawn, the layout isn't
named for a rattle that the events made. The name is also compared with what happens when events are
called off. Shut valves are checked against a plain trial of the pumps through days of random
orders, and clashes and flat concerts against a plain count of who was where.

Tanks are taken down at random moments of an event, and no event is named for a rattle that's much
the same both with nobody out and without that event. Crowds are turned toward new rooms, and get
the same names whichever event started first.

Random plans on the drawing board, at any hour, are compared for two days with games that are played
without it. A script times the board's keys on a full station, and taking back the last of 20,000
orders.
