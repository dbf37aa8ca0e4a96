# Notes

## Open questions about the spec
- **What is an "available transfer"?** Taken as: from one tank to any other, both with their valves
  open, of one cask up to as many as the pumps can lift, that the first has and the second has room
  for. The pumps make one transfer every two minutes.
- **What does it mean to "set the tanks"?** Taken as: choose where on the rim they stand, open or
  shut each one's valve, and have casks carried between them by hand. A new tank comes empty, and
  only an empty one can be taken down, so that the total of water holds for the whole game.
- **Should a game be saved?** The spec doesn't ask for it, so the program touches no file.

## Rules that must always hold
1. Water moves in whole casks, and none is ever made or lost. No tank overflows or goes below empty.
2. The pumps make the available transfer that most reduces the present imbalance, and rest if none
   helps. They never make the imbalance worse.
3. Every resident's weight counts where that resident actually is, even halfway to lunch.
4. Nobody jumps across the station: people walk, a step at a time, and they get there.
5. The wobble trace blames the event that is really rattling the teacups.
6. An order that is refused changes nothing, and I can't spend credits that I don't have.
7. Everybody has a bed, and no room takes more people than it has places.
