# Notes

## Rules that must always hold
1. Water moves in whole casks, and none is ever made or lost. No tank overflows or goes below empty.
2. The pumps make the available transfer that most reduces the present imbalance, and rest if none
   helps. They never make the imbalance worse.
3. Every resident's weight counts where that resident actually is, even halfway to lunch.
4. Nobody jumps across the station: people walk, a step at a time, and they get there.
5. The wobble trace blames the event that is really rattling the teacups.
   - Once an event's crowd has all reached home or another event, and the pumps have then rested
     with the cups still, that event isn't named again until somebody sets out for it again.
   - An event isn't blamed for imbalance that was already there when its crowd set out. But a rattle
     that the pumps can't mend goes on with the crowd: it's the concert's until they've arrived at
     lunch and the concert is over, and then it's lunch's.
   - Taking down a tank doesn't put the blame on an event for wobble that there would be with nobody
     out. The layout is weighed against all of the events together, by how hard each side pulls the
     way that the ring is off. So when a crowd more than cancels the layout and tips the ring another
     way, its event is named, even if the wobble would be worse with nobody out.
   - When a crowd turns toward a new room, that walk isn't blamed on the event that it turned from.
6. An order that is refused changes nothing, and I can't spend credits that I don't have.
7. Everybody has a bed, and no room gives out more beds or bookings than it has places. Somebody who
   walks through a room takes no place in it, though its sign counts them.
8. "Shut valves" is named only when the pumps could still the cups with every valve open.
9. The steward never blames gravity for a concert that people only missed.
10. The drawing board's forecast is exactly what happens if I carry out the plan and give no more
    orders.
11. Nothing that I try on the board and then drop or take back leaves any mark on the game, now or
    on a later day.
12. Taking down a tank costs just the price that its details showed at that moment.
13. The pumps' next move is chosen among the tanks that are left.
14. The last three tanks can't be taken down, since two hold only 100 of the 120 casks. `x` is
    refused with "The other tanks have no room for its water.", and no cask moves and nothing is
    paid. The details still give its price, and if that's too much, the refusal is "You can't afford
    that yet."
15. By day, when only opening the valves would let the pumps still the cups, the steward says so.

## Other rules that a player would notice
- An available transfer goes from one tank to any other, both with their valves open. It's of one
  cask up to as many as the pumps can lift, that the first has and the second has room for. The
  pumps make one every two minutes.
- Setting the tanks means choosing where on the rim they stand, opening or shutting their valves,
  and having casks carried between them. A new tank comes empty.
- The imbalance is the length of the station's total moment about the hub. Of equally good transfers,
  the pumps take the one between the oldest tanks, and then the smallest.
- Pumps lift one cask of 25 kg, and can be strengthened to four. The tanks themselves weigh nothing.
- A cask carried by hand comes from the fullest other tank or goes to the emptiest, whatever the
  valves say. So do the casks of a tank that's taken down, one at a time, in a single order that
  takes no time. Of equally empty tanks, the oldest gets the cask. The first four count as built in
  the order 12, 3, 6 and 9 o'clock, and one that's put up again is new.
- Wobble is the gravity at the hub, so a slower spin softens it. The motor changes the spin by 0.15
  rpm an hour.
- An event stays to blame after it ends, until the water that was pumped for it is back, or is
  making up for something else. Crowds that cancel each other aren't blamed for a third. Blame
  starts afresh at 06:00.
- When people go from one event to another, the imbalance that they've made so far stays with the
  first. It passes to the second when the pumps rest, if the cups are still, or if they've arrived
  and the first is over.
- The walk to a room counts for that room's event, whichever started first. But the walk back to an
  event that was interrupted counts for the one that interrupted it. An event is interrupted for
  somebody who set out for it, left it for a later one, and has been due there ever since.
- The layout answers for the imbalance that my same orders would leave if nobody had gone out, even
  while a crowd hides it. That takes in rooms built, casks carried and tanks taken down during an
  event. If a crowd keeps the pumps from making up for the layout, the difference is the crowd's.
  Once no event answers for any of the water, it's part of the layout as it stands.
- Water that's stranded behind a shut valve is its event's, until 06:00 or until a later crowd has
  hidden it and stilled the cups. Then it counts with the layout's share, and so can be named "Shut
  valves". If the crowd goes straight on to other events, the last of those can be named instead.
- Causes are named at each tick. But if an order leaves more than open valves can mend, the Cause
  line goes from "Shut valves" to "The layout" at once, even in a pause. So it does from an event,
  if a tank is taken down and the rattle is then the layout's.
- The steward also asks for the valves, ahead of any other advice, while the Cause line shows "Shut
  valves" and one is shut. There's no Cause line at night.
- The night, from midnight to 06:00, passes six times as fast. It isn't on the trace, and no cup
  breaks in it. The more residents there are, the more cups a given wobble breaks.
- Residents take the free place nearest home, longest-settled first. Those with no place stay home.
  Each is up to 14 minutes late for everything, and leaves an earlier event for a later one. Of
  events that start together, they choose a harvest first, and then lunch.
- A harvest counts after 90 minutes there, a lunch after 30 and a concert after 60, each once a day,
  at the room's comfort at that moment. Homes are judged at midnight.
- A hand picks up to two meals, which reach the larder at midnight. A lunch takes one, and doesn't
  count without it.
- Mood is 35% homes, 40% lunch and 25% concert, less 2 for each broken cup. Rent is from 1 to 4
  credits a resident, by mood. The headline event earns 1 from everybody for whom it counted.
- A clash makes somebody miss an event if they have a place there and it doesn't count for them, but
  would have if they'd had no other event. So it's no clash to have no place, to sit through lunch
  with no meal, or to miss an event because it was built or moved too late. Being kept from lunch is
  one, whatever is in the larder.
- At midnight the steward names the event that clashes made most people miss, if that's three or
  more. Of several, it's the earliest, and then the oldest room, with any that's gone last. This
  comes after the seats at lunch and before the broken teacups. It lasts until the next midnight, or
  until any event is moved or any room is taken down. Doing that before midnight doesn't prevent it.
- "Concerts fall flat" only if a concert counted for somebody yesterday, and the average comfort of
  those for whom it counted was below 70.
- The latest to arrive are the first to leave. If everybody leaves, the game is over. After 80
  residents it goes on.
- Taking a room down pays back half its price. A home comes down only if the others have beds for
  its people, who walk there.
- Time stands still while a dialog or the drawing board is open, or the window is too small. Once
  time has moved, q asks before it quits, except in a window that's too small. Ctrl-C never asks.
- On the board, each order is priced, and accepted or refused, as if those before it had been
  carried out. A refused one isn't part of the plan. Taking one back returns its whole price. A plan
  may be of any length, and on a full station each key is answered within a fifth of a second.
- Space, 1, 2, 3 and d do nothing on the board, and leaving it keeps the pace and the pause. The
  cursor stays where it was moved to. A key that closes a dialog does nothing else, and a new game
  drops the plan.
- The forecast runs to the next midnight and takes in the shuttle's call, so from 00:00 it's about
  the coming day. It doesn't give away the next headline event, and never wins or ends the game.
- The forecast's cups, worst cause and clash are the whole day's, with what has already happened.
  Its clash is the one that the steward would name at midnight, whatever other advice came first.
- The gauges on the board show this minute, as they would in a pause after the plan's orders.
- A refusal on the board hides neither the forecast nor its clash. It goes at once when an order is
  taken back, or the board is opened or left.
