// What the trace names through fixed days. blame_random.tests draws its stations at random.
import ./cause { Cause }
import ./clock { Time, hour, hours_and_minutes, tick_minutes }
import ./first_station {
  at_tank, build_homes, canteen, farm, game_with, give, hall, move_to, turn_valves,
}
import ./orders { Order }
import ./plots { inner, middle, outer }
import ./rooms { Room }
import ./settlement { Settlement }
import ./station { Station }
import ./waiting { ticks_by_day }
import ./wobble { Trace }

// A stretch of time through which the cups rattled and one cause was named.
type Rattle { from: Int, to: Int, cause: Cause }
type Day { rattles: List<Text>, cups: Int }

// Orders that are given at a time of day.
type Later { minute: Int, orders: List<Order> }

fn at_time(hours: Int, minutes: Int, take orders: List<Order>) -> Later {
  Later { minute: hours * hour + minutes, orders }
}

// Plays day 1 of seed 7. `orders` are given at 06:00.
fn first_day(orders: [Order], later: [Later] = []) -> Day {
  var game = game_with(orders)
  watch(edit game, ticks_by_day, later)
}

fn watch(edit game: Settlement, ticks: Int, later: [Later] = []) -> Day {
  var rattles = List<Rattle>()
  for _ in 0..ticks {
    game.tick()
    (now, cause) = (game.station.time.minute, game.trace.cause)
    if game.station.is_rattling() {
      goes_on =
        rattles.last() is some(last) and last.to == now - tick_minutes and last.cause == cause
      if not goes_on { rattles.push(Rattle { from: now, to: now, cause }) }
      rattles[rattles.size - 1].to = now
    }

    for due in later.filter(due => due.minute == now) { give(edit game, due.orders) }
  }

  Day { rattles: rattles.map(rattle => rattle.line()), cups: game.trace.cups_broken() }
}

fn Rattle.line(self) -> Text {
  "{hours_and_minutes(@from)}-{hours_and_minutes(@to)} {@cause.title()}"
}

test "events that are hours apart are each named in their turn" {
  day = first_day([])
  expect day.rattles == [
    "07:18-07:32 Harvest at 8 o'clock",
    "12:16-12:54 Lunch at 4 o'clock",
    "13:52-14:28 Lunch at 4 o'clock",
    "18:20-18:46 Concert at 6 o'clock",
  ]
  expect day.cups == 3
}

test "new homes are the layout's doing, and the harvest after them isn't" {
  expect first_day(build_homes([2, 3])).rattles[..2]
    == ["06:02-06:22 The layout", "07:18-07:32 Harvest at 8 o'clock"]
}

test "with the valves shut, a crowd is named for as long as it sits there" {
  day = first_day(turn_valves())
  expect day.rattles[1..] == ["12:10-14:02 Lunch at 4 o'clock", "18:12-20:40 Concert at 6 o'clock"]
  expect day.cups == 42
}

test "an event is named after its crowd is home, while its water is behind a shut valve" {
  day = first_day(move_to(canteen, 11), [at_time(12, 0, turn_valves())])
  expect day.rattles[2] == "12:44-18:26 Lunch at 4 o'clock"
}

test "the walk home from lunch is lunch's doing, though the crowd came from a concert" {
  day = first_day(move_to(hall, 10))
  expect day.rattles == ["07:18-07:32 Harvest at 8 o'clock", "13:52-14:28 Lunch at 4 o'clock"]
  expect day.cups == 1
}

test "the walk home from lunch is lunch's doing, though the crowd came from the harvest" {
  day = first_day(move_to(farm, 9))
  expect day.rattles == [
    "09:18-09:32 Harvest at 8 o'clock",
    "12:18-12:32 Lunch at 4 o'clock",
    "13:52-14:28 Lunch at 4 o'clock",
    "18:20-18:46 Concert at 6 o'clock",
  ]
  expect day.cups == 2
}

test "a concert's rattle stays the concert's when the hands leave it for the harvest" {
  day = first_day(move_to(hall, 17, 30) + move_to(farm, 18))
  expect day.rattles[2..] == ["17:50-18:16 Concert at 6 o'clock"]
  expect day.cups == 3
}

test "with the valves shut, a concert keeps its rattle until the hands would have left it anyway" {
  day = first_day(turn_valves() + move_to(hall, 17, 30) + move_to(farm, 18))
  expect day.rattles[1..]
    == ["17:42-19:42 Concert at 6 o'clock", "19:44-21:22 Harvest at 8 o'clock"]
}

test "with the valves shut, a crowd that has come from a concert and sits at lunch is lunch's" {
  day = first_day(turn_valves() + move_to(hall, 10))
  expect day.rattles[1..] == ["10:18-12:20 Concert at 6 o'clock", "12:22-14:02 Lunch at 4 o'clock"]
}

test "the walk home from a harvest is its own, though a concert interrupted it" {
  day = first_day(move_to(canteen, 13) + move_to(farm, 14) + move_to(hall, 14, 30))
  expect day.rattles == ["13:16-13:54 Lunch at 4 o'clock", "17:28-17:34 Harvest at 8 o'clock"]
}

test "an event doesn't keep the water that has gone on with its crowd" {
  day = first_day(move_to(hall, 12, 30) + move_to(canteen, 13) + move_to(farm, 14, 30))
  expect day.rattles == ["12:50-13:26 Concert at 6 o'clock", "14:58-15:06 Harvest at 8 o'clock"]
}

test "water that has gone on with a crowd, and is then stranded, isn't the layout's" {
  orders = move_to(hall, 9) + move_to(canteen, 11, 30) + move_to(farm, 12, 30)
  expect first_day(orders, [at_time(13, 30, turn_valves())]).rattles
    == ["09:20-09:46 Concert at 6 o'clock", "15:44-23:58 Harvest at 8 o'clock"]
}

test "water that one crowd left, and that made up for the next, isn't the layout's when stranded" {
  orders = move_to(farm, 6, 30) + move_to(hall, 9, 30)
  expect first_day(orders, [at_time(13, 30, turn_valves())]).rattles
    == ["06:48-07:02 Harvest at 8 o'clock", "13:42-23:58 Lunch at 4 o'clock"]
}

test "the walk back to a harvest is the doing of the lunch that interrupted it" {
  expect first_day(move_to(farm, 11)).rattles[2] == "13:58-14:14 Lunch at 4 o'clock"
}

test "a rattle that the pumps can't mend is still the layout's after crowds have hidden it" {
  expect first_day(build_homes([1, 9, 10])).rattles == [
    "06:02-07:18 The layout",
    "07:20-07:32 Harvest at 8 o'clock",
    "10:22-12:04 The layout",
    "12:22-12:44 Lunch at 4 o'clock",
    "13:52-18:06 The layout",
    "18:24-18:42 Concert at 6 o'clock",
    "20:46-23:58 The layout",
  ]
}

test "once the player has mended a stuck layout, stranded water is an event's again" {
  homes = [1, 9, 10].map(sector => Order.take_down(outer(sector)))
  day = first_day(build_homes([1, 9, 10]), [at_time(11, 0, homes), at_time(12, 50, turn_valves())])
  expect day.rattles[2..4] == ["10:22-11:10 The layout", "12:16-18:22 Lunch at 4 o'clock"]
}

test "once opening the valves has mended a stuck layout, stranded water is an event's again" {
  turns = [at_time(10, 50, turn_valves()), at_time(12, 50, turn_valves())]
  day = first_day(turn_valves() + build_homes([1]), turns)
  expect day.rattles[2..4] == ["10:28-10:56 Shut valves", "12:18-18:22 Lunch at 4 o'clock"]
}

test "a change that doesn't mend a stuck layout doesn't hand its rattle to the crowd that hid it" {
  useless_tank = at_time(9, 30, [at_tank(10, :put_up)])
  day = first_day(build_homes([9]) + [at_tank(6, :turn_valve)], [useless_tank])
  for stretch in ["10:40-12:00", "14:18-18:00", "21:06-23:58"] {
    expect day.rattles.has("{stretch} Shut valves")
  }
}

test "homes that are built while a crowd hides them aren't its doing once it has gone" {
  day = first_day([at_tank(9, :turn_valve)], [at_time(13, 0, build_homes([9, 8]))])
  expect day.rattles[3..]
    == ["13:02-13:24 The layout", "13:50-13:54 The layout", "13:56-23:58 Shut valves"]
}

test "building a room doesn't make stranded water the layout's" {
  home: List<Order> = [:build(inner(10), :home)]
  day = first_day(move_to(canteen, 11), [at_time(12, 0, turn_valves()), at_time(15, 0, home)])
  expect day.rattles[2] == "12:44-18:22 Lunch at 4 o'clock"
}

test "once water has been carried to mend a stuck layout, the walk home from lunch is lunch's" {
  carried = at_time(13, 30, List.filled(16, at_tank(3, :carry_out)))
  day = first_day(build_homes([2]) + [at_tank(3, :turn_valve)], [carried])
  expect day.rattles[2..5] == [
    "10:34-12:12 Shut valves",
    "12:14-13:30 Lunch at 4 o'clock",
    "13:56-14:22 Lunch at 4 o'clock",
  ]
}

test "a valve that's been shut all day doesn't make a crowd's rattle the layout's" {
  day = first_day(move_to(hall, 11) + move_to(farm, 14) + [at_tank(6, :turn_valve)])
  expect day.rattles[2..]
    == ["14:22-14:32 Harvest at 8 o'clock", "17:20-17:48 Harvest at 8 o'clock"]
}

test "a harvest that keeps the pumps from making up for new homes answers for what's left" {
  // Without the harvest, the wobble is 1 mg by nine o'clock.
  day = first_day(build_homes([8, 9]) + move_to(farm, 6))
  expect day.rattles[2] == "09:04-09:14 Harvest at 8 o'clock"
}

test "water that's carried to a shut tank during lunch isn't lunch's doing" {
  // With every event called off, the same ten casks rattle the cups just as much.
  carried = at_time(13, 0, List.filled(10, at_tank(9, :carry_in)))
  expect first_day([at_tank(9, :turn_valve)], [carried]).rattles[5..7]
    == ["14:18-14:24 The layout", "14:26-18:00 Shut valves"]
}

test "a tank that's taken down during lunch leaves a rattle that isn't lunch's" {
  day = first_day([], [at_time(13, 0, [at_tank(6, :take_down)])])
  expect day.rattles[1..3] == ["12:16-12:54 Lunch at 4 o'clock", "13:02-18:30 The layout"]
}

test "stranded water is the valves' once a later crowd has hidden it and stilled the cups" {
  day = first_day([], [at_time(8, 0, turn_valves())])
  expect day.rattles[3..] == [
    "13:48-18:22 Harvest at 8 o'clock",
    "18:24-20:14 Concert at 6 o'clock",
    "20:28-23:58 Shut valves",
  ]
}

test "water that was stranded yesterday is the valves' from 06:00" {
  var game = game_with(move_to(canteen, 11))
  day = watch(edit game, ticks_by_day, [at_time(12, 0, turn_valves())])
  expect day.rattles.last() == "20:10-23:58 Lunch at 4 o'clock"
  expect watch(edit game, 7 * hour / tick_minutes).rattles
    == ["00:00-05:58 Lunch at 4 o'clock", "06:00-06:58 Shut valves"]
}

test "people who are moving house at dawn don't bring that rattle to the harvest" {
  (old_home, new_home) = (outer(0), outer(6))
  harvest = Room { plot: middle(0), kind: :farm, start: 6 * hour }
  var station = Station.new([Room(old_home, :home), harvest], Time { minute: 0 })
  var trace = Trace.new()
  for _ in 0..8 { expect station.admit(100, 0) }
  for order in turn_valves() { order.carry_out(edit station) }
  while station.time.minute < 6 * hour {
    if station.time.minute == 5 * hour + 56 {
      station.build(new_home, :home)
      station.take_down(old_home)
    }

    station.tick()
    trace.record(station)
  }

  expect station.is_rattling() and trace.cause is :shut_valves
}
