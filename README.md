# Keep the Ring Turning

A full-screen terminal game. Grow a spinning space settlement from 12 people to 80, while its
gravity and balance shift whenever they go to lunch, harvest a field or gather for a concert.

    stet build
    tmp/main            # or tmp/main --seed 7, for the same people and events each time

It needs a terminal of 80 by 24 or more, with Unicode. A game takes about a quarter of an hour, and
isn't saved.

## Playing
| Keys | What they do |
|-|-|
| ← → and ↑ ↓ | Go round the ring, and out to the rim or in toward the hub |
| h f c m | Build a home, a farm, a canteen or a music hall |
| t, x | Build a tank on the rim. Take down a room or an empty tank |
| - + | Set the spin |
| [ ] | Move this room's event half an hour earlier or later |
| v, i o | Open or shut this tank's valve. Carry a cask in or out by hand |
| p | Buy stronger pumps |
| Space, 1 2 3 | Pause. Set the pace |
| r, ?, q | Yesterday's report. Help. Quit, or start a new game |

- **Gravity** grows with the spin and the distance from the hub. Homes like it heavy, farms and
  canteens less so, and music halls light. A crowd that moves inward speeds the ring up.
- **Balance.** Yellow dots are people walking, and a room's tile counts those inside. They drag the
  center of mass ◆ off the hub, and the pumps follow slowly. Rooms that face each other, with events
  at the same time, cancel out.
- **The trace** shows the day's wobble above the timetable, and names the culprit: `C@4` is the
  canteen at 4 o'clock, and `L` is the layout. Above the dotted line, teacups rattle and break.
- **Who gets the blame.** An event's share of the wobble is what its crowd has added since setting
  out, less what the pumps have made up for. Where several share a rattle, the trace names the one
  that pulls hardest the way the ring is off, passing over crowds that cancel each other. The limit
  is that it names only one, and doesn't try the day without it. So moving that event may leave some
  of the rattle, or all of it if the same people would have walked that way for another event.
- **Each midnight** the shuttle brings newcomers if there are beds and the mood is good, or takes
  people away if it's bad. Then one room, marked `*`, gets the next day's headline event, and draws
  up to twice its usual crowd.

## What's proved
- The tanks always hold 120 whole casks between them.
- In every tick, the pumps make an available transfer that reduces the imbalance, and no other would
  have reduced it more. They rest only if none helps.
- The imbalance that they answer to counts every room, all of the water, and every resident on the
  spot where that resident is standing after the tick's step. The table that turns a spot into
  centimeters is only tested, against trigonometry.
- In a tick, nobody moves more than one step. A step toward a goal always gets one step closer.
  Choosing the goal is only tested.
- An order that's refused changes nothing in the settlement. One that's carried out costs its price,
  and the credits never go below zero. What an order does, and the prices, are only tested.

## What's checked as it runs, or only tested
That a tank holds from 0 to 50 casks is checked whenever it changes. Everything else is only tested:
gravity, spin and wobble, which event gets the blame, beds and seats, the daily tally, the screen
and the keys. Tests also play whole games, to see that care wins and a lopsided station doesn't.
Blame is tested on random stations too: an event isn't named after its crowd has gone and the ring
has been at rest, or while its crowd is on the way and has barely added to a rattle. The name is
also compared with what happens when events are called off.
