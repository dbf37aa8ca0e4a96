// What the trace names over whole days, judged only by what a player could see or try.
import ./blame { Cause }
import ./clock { hour, hours_and_minutes, tick_minutes }
import ./geometry { Plot, Sector }
import ./orders { Order }
import ./settlement { Settlement }
import ./station { Station }
import ./timetable { slot_minutes }
import ./wobble { rattle_limit }

const farm = Plot { sector: 8, deck: :middle }
const canteen = Plot { sector: 4, deck: :middle }
const hall = Plot { sector: 6, deck: :inner }

// From 06:02 to 23:58.
const ticks_by_day = 18 * hour / tick_minutes - 1

fn is_rattling(station: Station) -> Bool { station.wobble() > rattle_limit }

// Moves one of the first settlers' events from its usual time.
fn move_to(plot: Plot, hours: Int, minutes: Int = 0) -> List<Order> {
  usual = Settlement.new(7).station.room_at(plot)?.start else panic("it has an event")
  slots = (hours * hour + minutes - usual) / slot_minutes
  List.filled(slots.abs(), :reschedule(plot, if slots < 0 { :earlier } else { :later }))
}

fn build_homes(sectors: [Sector]) -> List<Order> {
  sectors.map(sector => :build(Plot { sector, deck: :outer }, :home))
}

fn shut_valves() -> List<Order> {
  [0, 3, 6, 9].map(sector => :adjust_tank(Plot { sector, deck: :rim }, :turn_valve))
}

// A stretch of time through which the cups rattled and one cause was named.
type Rattle { from: Int, to: Int, cause: Cause }
type Day { rattles: List<Text>, cups: Int }

// Plays day 1 of seed 7. `orders` are given at 06:00, and `noon_orders` at 12:00.
fn first_day(orders: [Order], noon_orders: [Order] = []) -> Day {
  var game = Settlement.new(7), rattles = List<Rattle>()
  for order in orders { game.obey(order) }
  for _ in 0..ticks_by_day {
    game.tick()
    (now, cause) = (game.station.time.minute, game.trace.cause)
    if is_rattling(game.station) {
      goes_on =
        rattles.last() is some(last) and last.to == now - tick_minutes and last.cause == cause
      if not goes_on { rattles.push(Rattle { from: now, to: now, cause }) }
      rattles[rattles.size - 1].to = now
    }

    if now == 12 * hour {
      for order in noon_orders { game.obey(order) }
    }
  }

  Day { rattles: rattles.map(rattle => rattle.line()), cups: game.trace.cups_broken() }
}

fn Rattle.line(self) -> Text {
  "{hours_and_minutes(@from)}-{hours_and_minutes(@to)} {@cause.title()}"
}

test "events that are hours apart are each named in their turn" {
  day = first_day([])
  expect day.rattles == [
    "07:18-07:32 Harvest at 8 o'clock",
    "12:16-12:54 Lunch at 4 o'clock",
    "13:52-14:28 Lunch at 4 o'clock",
    "18:20-18:46 Concert at 6 o'clock",
  ]
  expect day.cups == 3
}

test "new homes are the layout's doing, and the harvest after them isn't" {
  expect first_day(build_homes([2, 3])).rattles[..2]
    == ["06:02-06:22 The layout", "07:18-07:32 Harvest at 8 o'clock"]
}

test "with the valves shut, a crowd is named for as long as it sits there" {
  day = first_day(shut_valves())
  expect day.rattles[1..] == ["12:10-14:02 Lunch at 4 o'clock", "18:12-20:40 Concert at 6 o'clock"]
  expect day.cups == 42
}

test "an event is named after its crowd is home, while its water is behind a shut valve" {
  day = first_day(move_to(canteen, 11), noon_orders: shut_valves())
  expect day.rattles[2] == "12:44-18:26 Lunch at 4 o'clock"
}

test "the walk home from lunch is lunch's doing, though the crowd came from a concert" {
  day = first_day(move_to(hall, 10))
  expect day.rattles == ["07:18-07:32 Harvest at 8 o'clock", "13:52-14:28 Lunch at 4 o'clock"]
  expect day.cups == 1
}

test "the walk home from lunch is lunch's doing, though the crowd came from the harvest" {
  day = first_day(move_to(farm, 9))
  expect day.rattles == [
    "09:18-09:32 Harvest at 8 o'clock",
    "12:18-12:32 Lunch at 4 o'clock",
    "13:52-14:28 Lunch at 4 o'clock",
    "18:20-18:46 Concert at 6 o'clock",
  ]
  expect day.cups == 2
}
