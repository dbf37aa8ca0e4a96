# Notes

## Rules that must always hold
1. Water moves in whole casks, and none is ever made or lost. No tank overflows or goes below empty.
2. Among the tanks that are standing, the pumps make the available transfer that most reduces the
   present imbalance, and rest if none helps. They never make the imbalance worse.
3. Every resident's weight counts where that resident actually is, even halfway to lunch.
4. Nobody jumps across the station: people walk, a step at a time, and they get there.
5. The wobble trace blames the event that is really rattling the teacups.
   - **The layout's share** is the imbalance that my same orders would leave if nobody had gone out,
     even while a crowd hides it. That takes in rooms built, casks carried and tanks taken down
     during an event. At 06:00, and whenever no event answers for any of the water, blame starts
     afresh, with the water as it stands as part of the layout.
   - **An event's share** is what its crowd has added since setting out, less what the pumps have
     made up for, and never the imbalance that was already there. If a crowd keeps the pumps from
     making up for the layout, the difference is the crowd's.
   - **The one that's named** pulls hardest the way that the ring is off. Crowds that cancel each
     other aren't blamed for a third, and no event is named unless all of the events together pull
     harder that way than the layout. So taking down a tank doesn't put the blame on an event for
     wobble that there would be with nobody out. But when a crowd more than cancels the layout and
     tips the ring another way, its event is named, even if the wobble would be worse with nobody
     out.
   - **The walk to a room** counts for that room's event, and not for one that the crowd turned
     from, whichever started first. But the walk back to an event that was interrupted counts for
     the one that interrupted it. An event is interrupted for somebody who set out for it, left it
     for a later one, and has been due there ever since.
   - **When people go from one event to another,** the imbalance that they've made so far stays with
     the first. It passes to the second when the pumps rest, if the cups are still, or if they've
     arrived and the first is over. So a rattle that the pumps can't mend goes on with the crowd.
   - **After it ends,** an event stays to blame until the water that was pumped for it is back, or
     is making up for something else. Once its crowd has all reached home or another event, and the
     pumps have then rested with the cups still, it isn't named again until somebody sets out for it
     again.
   - **Water that's stranded** behind a shut valve is its event's, until 06:00 or until a later
     crowd has hidden it and stilled the cups. Then it counts with the layout's share, and so can be
     named "Shut valves". If the crowd goes straight on to other events, the last of those can be
     named instead.
6. An order that is refused changes nothing, and I can't spend credits that I don't have.
7. Everybody has a bed, and no room gives out more beds or bookings than it has places. Somebody who
   walks through a room takes no place in it, though its sign counts them.
8. "Shut valves" is named only when the pumps could still the cups with every valve open. By day,
   when only opening the valves would let them, the steward says so, whatever the Cause line names,
   and even in a pause. Both are judged with everybody held where they are.
9. The steward never blames gravity for a concert that people only missed. "Concerts fall flat" only
   if a concert counted for somebody yesterday, and the average comfort of those for whom it counted
   was below 70.
10. The drawing board's forecast is exactly what happens if I carry out the plan and give no more
    orders.
11. Nothing that I try on the board and then drop or take back leaves any mark on the game, now or
    on a later day.
12. Taking down a tank costs just the price that its details showed at that moment. The last three
    tanks can't be taken down, since two hold only 100 of the 120 casks. Their details still give a
    price. `x` is refused with "You can't afford that yet." if that's too much, and otherwise with
    "The other tanks have no room for its water."

## Other rules that a player would notice
### Water and spin
- An available transfer goes from one tank to any other, both with their valves open. It's of one
  cask up to as many as the pumps can lift, that the first has and the second has room for. Pumps
  lift one cask of 25 kg, and can be strengthened to four.
- The imbalance is the length of the station's total moment about the hub. Of equally good
  transfers, the pumps take the one between the oldest tanks, and then the smallest.
- A new tank comes empty, and the tanks themselves weigh nothing. The first four count as built in
  the order 12, 3, 6 and 9 o'clock, and one that's put up again is new.
- A cask carried by hand comes from the fullest other tank or goes to the emptiest, whatever the
  valves say. So do the casks of a tank that's taken down, one at a time, in a single order. Of
  equally empty tanks, the oldest gets the cask.
- Wobble is the gravity at the hub, so a slower spin softens it. The motor changes the spin by 0.15
  rpm an hour.

### The Cause line and the steward
- "Shut valves" is named in place of the layout when only opening them would still the cups. The
  name stays, even once they're opened, until the cups are still, an event is named, or open valves
  would no longer do. While it's shown and one is shut, the steward goes on asking for the valves.
  That request always comes ahead of any other advice.
- Causes are named at each tick, and there's no Cause line at night. But if an order leaves more
  than open valves can mend, the line goes from "Shut valves" to "The layout" at once, even in a
  pause. So it does from an event, if a tank is taken down and the rattle is then the layout's.
- A clash makes somebody miss an event if they have a place there and it doesn't count for them, but
  would have if they'd had no other event. So it's no clash to have no place, to sit through lunch
  with no meal, or to miss an event because it was built or moved too late. Being kept from lunch is
  one, whatever is in the larder.
- The steward's clash is picked at midnight. Of equally missed events, it's the earliest, and then
  the oldest room, with any that's gone last. It comes after the seats at lunch and before the
  broken teacups. Unless an order clears it, it lasts until the next midnight. Moving an event or
  taking a room down before midnight doesn't prevent it.

### People and rooms
- Residents take the free place nearest home, longest-settled first. Those with no place stay home.
  Each is up to 14 minutes late for everything. Of events that start together, they choose a harvest
  first, and then lunch.
- A harvest counts after 90 minutes there, a lunch after 30 and a concert after 60, each once a day,
  at the room's comfort at that moment. Homes are judged at midnight.
- A hand picks up to two meals, which reach the larder at midnight. A lunch takes one, and doesn't
  count without it.
- Mood is 35% homes, 40% lunch and 25% concert, less 2 for each broken cup. The more residents there
  are, the more cups a given wobble breaks.
- Rent is from 1 to 4 credits a resident, by mood. The headline event earns 1 from everybody for
  whom it counted. Taking a room down pays back half its price.
- If everybody leaves, the game is over. After 80 residents it goes on.

### Time and keys
- The night, from midnight to 06:00, passes six times as fast. It isn't on the trace, and no cup
  breaks in it.
- Time stands still while a dialog is open, or the window is too small. A key that closes a dialog
  does nothing else.
- Once time has moved, q asks before it quits, if the window is large enough. Ctrl-C never asks. A
  new game takes the next seed, and drops any plan.
- The keys `_`, `=`, `,`, `.` and `/` do the same as `-`, `+`, `[`, `]` and `?`.
- The trace and the timetable are 36 columns wide, or 54 in a window of 120 or more.

### The drawing board
- Each order is priced, and accepted or refused, as if those before it had been carried out. Taking
  one back returns its whole price. A plan may be of any length, and on a full station each key is
  answered within a fifth of a second.
- Space, 1, 2, 3 and d do nothing on the board. When I leave it, the cursor stays where it was moved
  to.
- The forecast takes in the shuttle's call, and from 00:00 it's about the coming day. It doesn't
  give away the next headline event, and never wins or ends the game.
- The forecast's cups, worst cause and clash are the whole day's, with what has already happened.
  Its clash is the one that the steward would name at midnight, whatever other advice came first.
- The gauges on the board show this minute, as they would in a pause after the plan's orders.
- A refusal on the board hides neither the forecast nor its clash. It goes at once when an order is
  taken back, or the board is opened or left.
