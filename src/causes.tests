// What the trace names over whole days, judged only by what a player could see or try.
import random { Rng }
import ./cause { Cause }
import ./clock { Time, hour, hours_and_minutes, tick_minutes }
import ./first_station { at_tank, build_homes, canteen, farm, give, hall, move_to, turn_valves }
import ./geometry { Deck, Plot }
import ./orders { Order }
import ./plots { inner, middle, outer, rim, shuffled_plots }
import ./rooms { Kind, Room, activity_in, venue_for }
import ./settlement { Settlement }
import ./station { Station }
import ./teacups { rattle_limit }
import ./timetable { Activity, Event, slot_minutes }
import ./wobble { Trace }

// From 06:02 to 23:58.
const ticks_by_day = 18 * hour / tick_minutes - 1

// A stretch of time through which the cups rattled and one cause was named.
type Rattle { from: Int, to: Int, cause: Cause }
type Day { rattles: List<Text>, cups: Int }

// Orders that are given at a time of day.
type Later { minute: Int, orders: List<Order> }

fn at_time(hours: Int, minutes: Int, take orders: List<Order>) -> Later {
  Later { minute: hours * hour + minutes, orders }
}

// Plays day 1 of seed 7. `orders` are given at 06:00.
fn first_day(orders: [Order], later: [Later] = []) -> Day {
  var game = Settlement.new(7)
  for order in orders { game.obey(order) }
  watch(edit game, ticks_by_day, later)
}

fn watch(edit game: Settlement, ticks: Int, later: [Later] = []) -> Day {
  var rattles = List<Rattle>()
  for _ in 0..ticks {
    game.tick()
    (now, cause) = (game.station.time.minute, game.trace.cause)
    if game.station.is_rattling() {
      goes_on =
        rattles.last() is some(last) and last.to == now - tick_minutes and last.cause == cause
      if not goes_on { rattles.push(Rattle { from: now, to: now, cause }) }
      rattles[rattles.size - 1].to = now
    }

    for due in later.filter(due => due.minute == now) {
      for order in due.orders { game.obey(order) }
    }
  }

  Day { rattles: rattles.map(rattle => rattle.line()), cups: game.trace.cups_broken() }
}

fn Rattle.line(self) -> Text {
  "{hours_and_minutes(@from)}-{hours_and_minutes(@to)} {@cause.title()}"
}

test "events that are hours apart are each named in their turn" {
  day = first_day([])
  expect day.rattles == [
    "07:18-07:32 Harvest at 8 o'clock",
    "12:16-12:54 Lunch at 4 o'clock",
    "13:52-14:28 Lunch at 4 o'clock",
    "18:20-18:46 Concert at 6 o'clock",
  ]
  expect day.cups == 3
}

test "new homes are the layout's doing, and the harvest after them isn't" {
  expect first_day(build_homes([2, 3])).rattles[..2]
    == ["06:02-06:22 The layout", "07:18-07:32 Harvest at 8 o'clock"]
}

test "with the valves shut, a crowd is named for as long as it sits there" {
  day = first_day(turn_valves())
  expect day.rattles[1..] == ["12:10-14:02 Lunch at 4 o'clock", "18:12-20:40 Concert at 6 o'clock"]
  expect day.cups == 42
}

test "an event is named after its crowd is home, while its water is behind a shut valve" {
  day = first_day(move_to(canteen, 11), [at_time(12, 0, turn_valves())])
  expect day.rattles[2] == "12:44-18:26 Lunch at 4 o'clock"
}

test "the walk home from lunch is lunch's doing, though the crowd came from a concert" {
  day = first_day(move_to(hall, 10))
  expect day.rattles == ["07:18-07:32 Harvest at 8 o'clock", "13:52-14:28 Lunch at 4 o'clock"]
  expect day.cups == 1
}

test "the walk home from lunch is lunch's doing, though the crowd came from the harvest" {
  day = first_day(move_to(farm, 9))
  expect day.rattles == [
    "09:18-09:32 Harvest at 8 o'clock",
    "12:18-12:32 Lunch at 4 o'clock",
    "13:52-14:28 Lunch at 4 o'clock",
    "18:20-18:46 Concert at 6 o'clock",
  ]
  expect day.cups == 2
}

test "a concert's rattle stays the concert's when the hands leave it for the harvest" {
  day = first_day(move_to(hall, 17, 30) + move_to(farm, 18))
  expect day.rattles[2..] == ["17:50-18:16 Concert at 6 o'clock"]
  expect day.cups == 3
}

test "with the valves shut, it stays the concert's until they'd have left the concert anyway" {
  day = first_day(turn_valves() + move_to(hall, 17, 30) + move_to(farm, 18))
  expect day.rattles[1..]
    == ["17:42-19:42 Concert at 6 o'clock", "19:44-21:22 Harvest at 8 o'clock"]
}

test "with the valves shut, a crowd that has come from a concert and sits at lunch is lunch's" {
  day = first_day(turn_valves() + move_to(hall, 10))
  expect day.rattles[1..] == ["10:18-12:20 Concert at 6 o'clock", "12:22-14:02 Lunch at 4 o'clock"]
}

test "the walk home from a harvest is its own, though a concert interrupted it" {
  day = first_day(move_to(canteen, 13) + move_to(farm, 14) + move_to(hall, 14, 30))
  expect day.rattles == ["13:16-13:54 Lunch at 4 o'clock", "17:28-17:34 Harvest at 8 o'clock"]
}

test "an event doesn't keep the water that has gone on with its crowd" {
  day = first_day(move_to(hall, 12, 30) + move_to(canteen, 13) + move_to(farm, 14, 30))
  expect day.rattles == ["12:50-13:26 Concert at 6 o'clock", "14:58-15:06 Harvest at 8 o'clock"]
}

test "water that has gone on with a crowd, and is then stranded, isn't the layout's" {
  orders = move_to(hall, 9) + move_to(canteen, 11, 30) + move_to(farm, 12, 30)
  expect first_day(orders, [at_time(13, 30, turn_valves())]).rattles
    == ["09:20-09:46 Concert at 6 o'clock", "15:44-23:58 Harvest at 8 o'clock"]
}

test "nor is water that one crowd left behind, and that made up for the next" {
  orders = move_to(farm, 6, 30) + move_to(hall, 9, 30)
  expect first_day(orders, [at_time(13, 30, turn_valves())]).rattles
    == ["06:48-07:02 Harvest at 8 o'clock", "13:42-23:58 Lunch at 4 o'clock"]
}

test "the walk back to a harvest is the doing of the lunch that interrupted it" {
  expect first_day(move_to(farm, 11)).rattles[2] == "13:58-14:14 Lunch at 4 o'clock"
}

test "a rattle that the pumps can't mend is still the layout's after crowds have hidden it" {
  expect first_day(build_homes([1, 9, 10])).rattles == [
    "06:02-07:18 The layout",
    "07:20-07:32 Harvest at 8 o'clock",
    "10:22-12:04 The layout",
    "12:22-12:44 Lunch at 4 o'clock",
    "13:52-18:06 The layout",
    "18:24-18:42 Concert at 6 o'clock",
    "20:46-23:58 The layout",
  ]
}

test "once the player has mended a stuck layout, stranded water is an event's again" {
  homes = [1, 9, 10].map(sector => Order.take_down(outer(sector)))
  day = first_day(build_homes([1, 9, 10]), [at_time(11, 0, homes), at_time(12, 50, turn_valves())])
  expect day.rattles[2..4] == ["10:22-11:10 The layout", "12:16-18:22 Lunch at 4 o'clock"]
}

test "and so it is if they mended it by opening the valves" {
  turns = [at_time(10, 50, turn_valves()), at_time(12, 50, turn_valves())]
  day = first_day(turn_valves() + build_homes([1]), turns)
  expect day.rattles[2..4] == ["10:28-10:56 Shut valves", "12:18-18:22 Lunch at 4 o'clock"]
}

test "a change that doesn't mend a stuck layout doesn't hand its rattle to the crowd that hid it" {
  useless_tank = at_time(9, 30, [at_tank(10, :put_up)])
  day = first_day(build_homes([9]) + [at_tank(6, :turn_valve)], [useless_tank])
  for stretch in ["10:40-12:00", "14:18-18:00", "21:06-23:58"] {
    expect day.rattles.has("{stretch} Shut valves")
  }
}

test "homes that are built while a crowd hides them aren't its doing once it has gone" {
  day = first_day([at_tank(9, :turn_valve)], [at_time(13, 0, build_homes([9, 8]))])
  expect day.rattles[3..]
    == ["13:02-13:24 The layout", "13:50-13:54 The layout", "13:56-23:58 Shut valves"]
}

test "building a room doesn't make stranded water the layout's" {
  home: List<Order> = [:build(inner(10), :home)]
  day = first_day(move_to(canteen, 11), [at_time(12, 0, turn_valves()), at_time(15, 0, home)])
  expect day.rattles[2] == "12:44-18:22 Lunch at 4 o'clock"
}

test "once water has been carried to mend a stuck layout, the walk home from lunch is lunch's" {
  carried = at_time(13, 30, List.filled(16, at_tank(3, :carry_out)))
  day = first_day(build_homes([2]) + [at_tank(3, :turn_valve)], [carried])
  expect day.rattles[2..5] == [
    "10:34-12:12 Shut valves",
    "12:14-13:30 Lunch at 4 o'clock",
    "13:56-14:22 Lunch at 4 o'clock",
  ]
}

test "a valve that's been shut all day doesn't make a crowd's rattle the layout's" {
  day = first_day(move_to(hall, 11) + move_to(farm, 14) + [at_tank(6, :turn_valve)])
  expect day.rattles[2..]
    == ["14:22-14:32 Harvest at 8 o'clock", "17:20-17:48 Harvest at 8 o'clock"]
}

test "a harvest that keeps the pumps from making up for new homes answers for what's left" {
  // Without the harvest, the wobble is 1 mg by nine o'clock.
  day = first_day(build_homes([8, 9]) + move_to(farm, 6))
  expect day.rattles[2] == "09:04-09:14 Harvest at 8 o'clock"
}

test "water that's carried to a shut tank during lunch isn't lunch's doing" {
  // With every event called off, the same ten casks rattle the cups just as much.
  carried = at_time(13, 0, List.filled(10, at_tank(9, :carry_in)))
  expect first_day([at_tank(9, :turn_valve)], [carried]).rattles[5..7]
    == ["14:18-14:24 The layout", "14:26-18:00 Shut valves"]
}

test "a tank that's taken down during lunch leaves a rattle that isn't lunch's" {
  day = first_day([], [at_time(13, 0, [at_tank(6, :take_down)])])
  expect day.rattles[1..3] == ["12:16-12:54 Lunch at 4 o'clock", "13:02-18:30 The layout"]
}

test "stranded water is the valves' once a later crowd has hidden it and stilled the cups" {
  day = first_day([], [at_time(8, 0, turn_valves())])
  expect day.rattles[3..] == [
    "13:48-18:22 Harvest at 8 o'clock",
    "18:24-20:14 Concert at 6 o'clock",
    "20:28-23:58 Shut valves",
  ]
}

test "water that was stranded yesterday is the valves' from 06:00" {
  var game = Settlement.new(7)
  for order in move_to(canteen, 11) { game.obey(order) }
  day = watch(edit game, ticks_by_day, [at_time(12, 0, turn_valves())])
  expect day.rattles.last() == "20:10-23:58 Lunch at 4 o'clock"
  expect watch(edit game, 7 * hour / tick_minutes).rattles
    == ["00:00-05:58 Lunch at 4 o'clock", "06:00-06:58 Shut valves"]
}

test "people who are moving house at dawn don't bring that rattle to the harvest" {
  (old_home, new_home) = (outer(0), outer(6))
  harvest = Room { plot: middle(0), kind: :farm, start: 6 * hour }
  var station = Station.new([Room(old_home, :home), harvest], Time { minute: 0 })
  var trace = Trace.new()
  for _ in 0..8 { expect station.admit(100, 0) }
  for order in turn_valves() { order.carry_out(edit station) }
  while station.time.minute < 6 * hour {
    if station.time.minute == 5 * hour + 56 {
      station.build(new_home, :home)
      station.take_down(old_home)
    }

    station.tick()
    trace.record(station)
  }

  expect station.is_rattling() and trace.cause is :shut_valves
}

// The rest draw their stations at random. The layout's share may be named as shut valves, and
// valves.tests says when.

fn cause_of(event: Event) -> Cause { :event(event.activity, event.plot) }

fn at_any_time(edit rng: Rng, plot: Plot, kind: Kind) -> Room {
  activity = activity_in(kind) else return Room(plot, kind)
  slots = (activity.latest - activity.earliest) / slot_minutes
  Room { plot, kind, start: activity.earliest + rng.below(slots + 1) * slot_minutes }
}

// Two to four homes and one to five events, anywhere and at any time.
fn any_rooms(edit rng: Rng) -> List<Room> {
  plots = shuffled_plots(edit rng)
  venues: List<Kind> = [:farm, :canteen, :hall, :farm, :canteen]
  kinds = List.filled(2 + rng.below(3), Kind.home) + venues[..1 + rng.below(5)]
  List.filled_by(kinds.size, at => at_any_time(edit rng, plots[at], kinds[at]))
}

// Two or three homes side by side, which is about where the tanks give out, and one or two events.
fn any_lopsided_rooms(edit rng: Rng) -> List<Room> {
  first = outer(rng.below(12))
  homes = List.filled_by(2 + rng.below(2), at => Room(first.turned(at), :home))
  venues =
    any_rooms(edit rng).filter(room => room.kind is not :home and room.plot.deck is not :outer)
  homes + venues.first_items(1 + rng.below(2))
}

// The first settlers' rooms, at any times that let each event end before the next begins.
fn any_timetable_in_turn(edit rng: Rng) -> List<Room> {
  first_rooms = Settlement.new(1).station.rooms
  loop {
    rooms = first_rooms.map(room => at_any_time(edit rng, room.plot, room.kind))
    events = rooms.filter_map(room => room.event())
    if events.all(event => events.count(other => other.is_on(event.start)) == 1) { return rooms }
  }
}

// Fills the homes, and runs the night before the first day. A seed always brings the same people.
fn before_dawn(rooms: [Room], seed: u64, orders: [Order] = []) -> Station {
  var station = Station.new(copy rooms, Time { minute: 0 }), rng = random.new(seed)
  for order in orders { order.carry_out(edit station) }
  while station.admit(50 + rng.below(61), rng.below(15)) {}
  while station.time.next().is_night() { station.tick() }
  station
}

// The same rooms, with the events at these plots called off.
fn without(rooms: [Room], plots: [Plot]) -> List<Room> {
  rooms.map(room => if plots.has(room.plot) { Room { ..room, start: none } } else { room })
}

fn is_much_the_same(station: Station, twin: Station) -> Bool {
  station.imbalance().minus(twin.imbalance()).length() <= station.imbalance().length() / 10
}

// Gives an order as the game does, but for free.
fn obey(order: Order, edit station: Station, edit trace: Trace) {
  tanks_before = station.tanks
  order.carry_out(edit station)
  trace.record_order(order, tanks_before, station)
}

// About nine times a day, turns a valve, moves an event, or builds or takes down a room.
fn meddle(edit station: Station, edit trace: Trace, edit rng: Rng) {
  room = station.rooms[rng.below(station.rooms.size)]
  orders: List<Order> = [
    :adjust_tank(rim(3 * rng.below(4)), :turn_valve),
    :reschedule(room.plot, :earlier),
    :reschedule(room.plot, :later),
    :build(room.plot.turned(1), room.kind),
    :take_down(room.plot),
  ]
  if orders.get(rng.below(300)) is some(order) {
    obey(order, edit station, edit trace) catch _ {}
  }
}

// About four times a day, puts up a tank or takes one down.
fn move_tanks(edit station: Station, edit trace: Trace, edit rng: Rng) {
  tank = station.tanks.all[rng.below(station.tanks.all.size)]
  orders = [at_tank(rng.below(12), :put_up), at_tank(tank.sector, :take_down)]
  if orders.get(rng.below(300)) is some(order) {
    obey(order, edit station, edit trace) catch _ {}
  }
}

test "once its crowd is elsewhere and the ring has been at rest, an event isn't named" (seed: u64) {
  moves_tanks = each(false, true)
  var rng = random.new(seed), trace = Trace.new()
  var station = before_dawn(any_rooms(edit rng), seed), suspects = Set<Cause>()

  // For each resident, the events that they've set out for since they last got anywhere.
  var errands = List.filled(station.residents.size, Set<Cause>())
  for _ in 0..ticks_by_day {
    meddle(edit station, edit trace, edit rng)
    if moves_tanks { move_tanks(edit station, edit trace, edit rng) }
    station.tick()
    trace.record(station)
    if station.transfer is none and not station.is_rattling() { suspects.clear() }
    for at, resident in station.residents {
      engagement = resident.engagement(station.time.minute)
      if resident.spot == (engagement?.plot else resident.home).spot() { errands[at].clear() }
      if engagement is some(event) { errands[at].add(cause_of(event)) }
      suspects.add_all(errands[at])
    }

    expect trace.cause is :layout | :shut_valves or suspects.has(trace.cause)
  }
}

test "of events in turn, the only one whose calling off would help is the one named" (seed: u64) {
  var rng = random.new(seed), trace = Trace.new()
  rooms = any_timetable_in_turn(edit rng)
  var station = before_dawn(rooms, seed)
  events = station.events()
  var twins = events.map(event => before_dawn(without(rooms, [event.plot]), seed))
  for _ in 0..ticks_by_day {
    station.tick()
    trace.record(station)
    for edit twin in twins { twin.tick() }
    if not station.is_rattling() { continue }
    if twins.count(twin => not is_much_the_same(station, twin)) > 1 { continue }
    if twins.find_where(twin => twin.wobble() <= station.wobble() / 2) is some(at) {
      expect trace.cause == cause_of(events[at])
    }
  }
}

test "a crowd that sets out in a rattle isn't named unless its steps could matter" (seed: u64) {
  expect_crowd_is_named_for_its_steps(seed, moves_tanks: each(false, true))
}

test "nor if its room is built while another crowd has the tanks full" {
  expect_crowd_is_named_for_its_steps(14_243, moves_tanks: false)
}

test "nor if a tank comes down with another crowd's water in it" {
  expect_crowd_is_named_for_its_steps(9550, moves_tanks: true)
}

fn expect_crowd_is_named_for_its_steps(seed: u64, moves_tanks: Bool) {
  var rng = random.new(seed), trace = Trace.new()
  var rooms = any_rooms(edit rng)
  for edit room in rooms {
    if room.start is not none { room.start = 12 * hour + rng.below(4) * slot_minutes }
  }

  var station = before_dawn(rooms, seed), begun = Set<Cause>()

  // For each crowd that's still on its way, the most that its steps could have added to the rattle.
  var moved = Map<Cause, Int>()
  for _ in 0..ticks_by_day {
    meddle(edit station, edit trace, edit rng)
    if moves_tanks { move_tanks(edit station, edit trace, edit rng) }
    spots = station.residents.map(resident => resident.spot)
    station.tick()
    trace.record(station)
    for at, resident in station.residents {
      event = resident.outing else continue
      if begun.add(cause_of(event)) { moved[cause_of(event)] = 0 }
      edit total = moved.get(cause_of(event)) else continue
      total += resident.spot.position().minus(spots[at].position()).length() * resident.kilograms
      if resident.engagement(station.time.minute) != event or resident.spot == event.plot.spot() {
        moved.swap_remove(cause_of(event))
      }
    }

    if not station.is_rattling() { moved.clear() }
    if moved.get(trace.cause) is some(total) { expect total >= station.imbalance().length() / 4 }
  }
}

test "a rattle that's mostly there with every event called off is the layout's" (seed: u64) {
  var rng = random.new(seed), trace = Trace.new()
  rooms = any_lopsided_rooms(edit rng)
  var station = before_dawn(rooms, seed)
  var twin = before_dawn(without(rooms, rooms.map(room => room.plot)), seed)
  for order in turn_valves() {
    if rng.below(3) > 0 { continue }
    order.carry_out(edit station)
    order.carry_out(edit twin)
  }

  for _ in 0..ticks_by_day {
    station.tick()
    twin.tick()
    trace.record(station)
    difference = station.imbalance().minus(twin.imbalance())
    if twin.is_rattling() and difference.length() <= twin.imbalance().length() * 3 / 4 {
      expect trace.cause is :layout | :shut_valves
    }
  }
}

test "a stuck layout keeps its rattle through a change that doesn't mend it" (seed: u64) {
  expect_layout_keeps_its_rattle(seed)
}

test "and it does if a crowd has slowed the ring just enough to still it at that moment" {
  expect_layout_keeps_its_rattle(23_675)
}

fn expect_layout_keeps_its_rattle(seed: u64) {
  var rng = random.new(seed), trace = Trace.new()
  rooms = any_lopsided_rooms(edit rng)
  shut = at_tank(3 * rng.below(4), :turn_valve)
  var station = before_dawn(rooms, seed, [shut])
  var twin = before_dawn(without(rooms, rooms.map(room => room.plot)), seed, [shut])
  sector = 3 * rng.below(4)
  changes: List<Order> = [
    at_tank(sector, :turn_valve),
    at_tank(sector, :carry_out),
    at_tank(sector + 1, :put_up),
    :build(inner(sector), :home),
  ]
  change = changes[rng.below(changes.size)]
  mid_event = station.events().first().map(event => event.start + 80)
  was_stuck = twin.transfer is none and twin.wobble() > rattle_limit + 1
  for _ in 0..ticks_by_day {
    if station.time.minute == mid_event {
      obey(change, edit station, edit trace) catch _ {}
      change.carry_out(edit twin) catch _ {}
    }

    station.tick()
    twin.tick()
    trace.record(station)
    is_all_over = station.transfer is none and station.residents.all(one => one.outing is none)
    if was_stuck and is_all_over and twin.is_rattling() and is_much_the_same(station, twin) {
      expect trace.cause is :layout | :shut_valves
    }
  }
}

// Homes in facing pairs, which the pumps can nearly always make up for, and a busy timetable.
fn any_paired_rooms(edit rng: Rng) -> List<Room> {
  first = outer(rng.below(6))
  homes = [0, 1, 6, 7].map(sectors => Room(first.turned(sectors), :home))
  homes
    + any_rooms(edit rng).filter(room => room.kind is not :home and room.plot.deck is not :outer)
}

test "the layout isn't named for a rattle that's hardly there without the events" (seed: u64) {
  var rng = random.new(seed), trace = Trace.new()
  rooms = if rng.below(2) == 0 { any_rooms(edit rng) } else { any_paired_rooms(edit rng) }
  var station = before_dawn(rooms, seed)
  var twin = before_dawn(without(rooms, rooms.map(room => room.plot)), seed)
  home = Order.build(outer(rng.below(12)), :home)
  for order in turn_valves() + [home] {
    if rng.below(4) > 0 { continue }
    order.carry_out(edit station) catch :occupied {}
    order.carry_out(edit twin) catch :occupied {}
  }

  // Even where they all share a rattle, the one that's named has at least its equal part.
  causes = max(station.events().size + 1, 4)
  for _ in 0..ticks_by_day {
    station.tick()
    twin.tick()
    trace.record(station)
    if station.is_rattling() and trace.cause is :layout | :shut_valves {
      expect twin.wobble() >= station.wobble() / causes
    }
  }
}

test "no event is left with a rattle that the player made while its crowd was out" (seed: u64) {
  var rng = random.new(seed), trace = Trace.new()
  rooms = any_timetable_in_turn(edit rng)
  sector = 3 * rng.below(4)
  var station = before_dawn(rooms, seed, [at_tank(sector, :turn_valve)])
  var twin =
    before_dawn(without(rooms, rooms.map(room => room.plot)), seed, [at_tank(sector, :turn_valve)])
  changes: List<List<Order>> = [
    List.filled(rng.below(25), at_tank(sector, :carry_in)),
    List.filled(rng.below(25), at_tank(sector, :carry_out)),
    [at_tank((sector + 3) % 12, :turn_valve)] + build_homes([(sector + 1) % 12]),
    build_homes([sector, (sector + 1) % 12]),
    [at_tank(3 * rng.below(4), :take_down)],
  ]
  change = changes[rng.below(changes.size)]
  mid_event = station.events()[rng.below(3)].start + tick_minutes * rng.below(45)
  for _ in 0..ticks_by_day {
    for order in change {
      if station.time.minute != mid_event { break }
      obey(order, edit station, edit trace) catch _ {}
      order.carry_out(edit twin) catch _ {}
    }

    station.tick()
    twin.tick()
    trace.record(station)
    is_all_over = station.transfer is none and station.residents.all(one => one.outing is none)
    if is_all_over and twin.is_rattling() and is_much_the_same(station, twin) {
      expect trace.cause is :layout | :shut_valves
    }
  }
}

// A new game's station, with the same people, and the events at these plots called off.
fn twin_without(game: Settlement, plots: [Plot]) -> Station {
  var twin = Station.new(without(game.station.rooms, plots), Time { minute: 0 })
  for resident in game.station.residents {
    expect twin.admit(resident.kilograms, resident.lateness)
  }

  while twin.time != game.station.time { twin.tick() }
  twin
}

// Takes a tank down, and perhaps replaces it, moves it, or carries some of its water first.
fn any_take_down(edit rng: Rng) -> List<Order> {
  sector = 3 * rng.below(4)
  (down, up) = (at_tank(sector, :take_down), at_tank(3 * rng.below(4) + 1 + rng.below(2), :put_up))
  choices: List<List<Order>> = [
    [down],
    [down, at_tank(sector, :put_up)],
    [down, up],
    [up, down],
    [up, down, at_tank((sector + 3 + 3 * rng.below(3)) % 12, :take_down)],
    [at_tank(3 * rng.below(4), :turn_valve), down],
    List.filled(rng.below(50), at_tank(sector, :carry_out)) + [down],
  ]
  choices[rng.below(choices.size)]
}

test "whenever a tank comes down, no event gets a rattle that it didn't make" (seed: u64) {
  expect_no_event_is_named_for_a_tank(seed)
}

test "nor does lunch, when its crowd leaves a harvest that was hiding that rattle" {
  expect_no_event_is_named_for_a_tank(2499)
}

test "nor does a concert, when water behind a shut valve was hiding it" {
  expect_no_event_is_named_for_a_tank(9140)
}

fn expect_no_event_is_named_for_a_tank(seed: u64) {
  var game = Settlement.new(seed), rng = random.new(seed)
  for room in any_timetable_in_turn(edit rng) {
    if room.start is some(start) { give(edit game, move_to(room.plot, 0, start)) }
  }

  // Nobody goes out in the first twin, and each of the others lacks one event.
  events = game.station.events()
  var twins = [twin_without(game, events.map(event => event.plot))]
    + events.map(event => twin_without(game, [event.plot]))

  // It comes down while a crowd is out, or the pumps are still bringing back its water.
  during = events[rng.below(3)]
  when = min(during.start + rng.below(during.activity.minutes + hour), 23 * hour + 56)
  while game.station.time.minute < when {
    game.tick()
    for edit twin in twins { twin.tick() }
  }

  for order in any_take_down(edit rng) {
    game.obey(order) catch _ { continue }
    for edit twin in twins {
      order.carry_out(edit twin) catch _ {}
    }
  }

  while game.station.time.day == 1 {
    named = game.trace.present_cause(game.station)
    if events.find_where(event => cause_of(event) == named) is some(at) {
      // Earlier events may have left the water where it does good, and then this one can undo that.
      expect not (is_near(game.station, twins[0]) and is_near(game.station, twins[at + 1]))
    }

    game.tick()
    for edit twin in twins { twin.tick() }
  }
}

fn is_near(station: Station, twin: Station) -> Bool {
  station.imbalance().minus(twin.imbalance()).length() <= twin.imbalance().length() / 2
}

// A crowd has been out for a while, when its room makes way for one of any kind, whose event is
// `next` and is already on.
type Turn { station: Station, trace: Trace = Trace.new(), next: Event }

fn Turn.tick(edit self) {
  @station.tick()
  @trace.record(@station)
}

fn any_turn(seed: u64, slots_earlier: Int) -> Turn {
  var rng = random.new(seed)
  homes = any_paired_rooms(edit rng).filter(room => room.kind is :home)
  plots = [Deck.middle, Deck.inner].map(deck => Plot { sector: rng.below(12), deck })
  left = Event { activity: Activity.all[rng.below(3)], plot: plots[0], start: 13 * hour }
  next = Event {
    activity: Activity.all[rng.below(3)],
    plot: plots[1],
    start: left.start - slots_earlier * slot_minutes,
  }

  venue = Room { plot: left.plot, kind: venue_for(left.activity), start: left.start }
  var turn = Turn { station: before_dawn(homes + [venue], seed), next }
  when = left.start + 14 + rng.below(20)
  while turn.station.time.minute < when { turn.tick() }
  turn.station.take_down(left.plot)
  turn.station.build(next.plot, venue_for(next.activity))
  turn.station.reschedule(next.plot, next.start - next.activity.usual)
  turn
}

test "when a crowd turns to a new room, it doesn't matter which event started first" (seed: u64) {
  var earlier = any_turn(seed, slots_earlier: 1), level = any_turn(seed, slots_earlier: 0)
  while earlier.next.is_on(earlier.station.time.next().minute) {
    earlier.tick()
    level.tick()
    expect earlier.station.imbalance() == level.station.imbalance()
    expect earlier.trace.cause == level.trace.cause
  }
}
