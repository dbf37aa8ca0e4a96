// What the trace names on random stations, judged only by what a player could see or try. The
// layout's share may be named as shut valves, and valves.tests says when.
import random { Rng }
import ./cause { Cause }
import ./clock { Time, hour, tick_minutes }
import ./first_station { at_tank, build_homes, give, move_to, turn_valves }
import ./geometry { Deck, Plot }
import ./orders { Order }
import ./plots { inner, outer, rim }
import ./random_rooms { any_lopsided_rooms, any_paired_rooms, any_rooms, any_timetable_in_turn }
import ./rooms { Room, venue_for }
import ./settlement { Settlement }
import ./station { Station }
import ./teacups { rattle_limit }
import ./timetable { Activity, Event, slot_minutes }
import ./waiting { ticks_by_day }
import ./wobble { Trace }

fn cause_of(event: Event) -> Cause { :event(event.activity, event.plot) }

// Fills the homes, and runs the night before the first day. A seed always brings the same people.
fn before_dawn(rooms: [Room], seed: u64, orders: [Order] = []) -> Station {
  var station = Station.new(copy rooms, Time { minute: 0 }), rng = random.new(seed)
  for order in orders { order.carry_out(edit station) }
  while station.admit(50 + rng.below(61), rng.below(15)) {}
  while station.time.next().is_night() { station.tick() }
  station
}

// The same rooms, with the events at these plots called off.
fn without(rooms: [Room], plots: [Plot]) -> List<Room> {
  rooms.map(room => if plots.has(room.plot) { Room { ..room, start: none } } else { room })
}

fn is_much_the_same(station: Station, twin: Station) -> Bool {
  station.imbalance().minus(twin.imbalance()).length() <= station.imbalance().length() / 10
}

// Gives an order as the game does, but for free.
fn obey(order: Order, edit station: Station, edit trace: Trace) {
  tanks_before = station.tanks
  order.carry_out(edit station)
  trace.record_order(order, tanks_before, station)
}

// About nine times a day, turns a valve, moves an event, or builds or takes down a room.
fn meddle(edit station: Station, edit trace: Trace, edit rng: Rng) {
  room = station.rooms[rng.below(station.rooms.size)]
  orders: List<Order> = [
    :adjust_tank(rim(3 * rng.below(4)), :turn_valve),
    :reschedule(room.plot, :earlier),
    :reschedule(room.plot, :later),
    :build(room.plot.turned(1), room.kind),
    :take_down(room.plot),
  ]
  if orders.get(rng.below(300)) is some(order) {
    obey(order, edit station, edit trace) catch _ {}
  }
}

// About four times a day, puts up a tank or takes one down.
fn move_tanks(edit station: Station, edit trace: Trace, edit rng: Rng) {
  tank = station.tanks.all[rng.below(station.tanks.all.size)]
  orders = [at_tank(rng.below(12), :put_up), at_tank(tank.sector, :take_down)]
  if orders.get(rng.below(300)) is some(order) {
    obey(order, edit station, edit trace) catch _ {}
  }
}

test "once its crowd is elsewhere and the ring has been at rest, an event isn't named" (seed: u64) {
  moves_tanks = each(false, true)
  var rng = random.new(seed), trace = Trace.new()
  var station = before_dawn(any_rooms(edit rng), seed), suspects = Set<Cause>()

  // For each resident, the events that they've set out for since they last got anywhere.
  var errands = List.filled(station.residents.size, Set<Cause>())
  for _ in 0..ticks_by_day {
    meddle(edit station, edit trace, edit rng)
    if moves_tanks { move_tanks(edit station, edit trace, edit rng) }
    station.tick()
    trace.record(station)
    if station.transfer is none and not station.is_rattling() { suspects.clear() }
    for at, resident in station.residents {
      engagement = resident.engagement(station.time.minute)
      if resident.spot == (engagement?.plot else resident.home).spot() { errands[at].clear() }
      if engagement is some(event) { errands[at].add(cause_of(event)) }
      suspects.add_all(errands[at])
    }

    expect trace.cause is :layout | :shut_valves or suspects.has(trace.cause)
  }
}

test "of events in turn, the only one whose calling off would help is the one named" (seed: u64) {
  var rng = random.new(seed), trace = Trace.new()
  rooms = any_timetable_in_turn(edit rng)
  var station = before_dawn(rooms, seed)
  events = station.events()
  var twins = events.map(event => before_dawn(without(rooms, [event.plot]), seed))
  for _ in 0..ticks_by_day {
    station.tick()
    trace.record(station)
    for edit twin in twins { twin.tick() }
    if not station.is_rattling() { continue }
    if twins.count(twin => not is_much_the_same(station, twin)) > 1 { continue }
    if twins.find_where(twin => twin.wobble() <= station.wobble() / 2) is some(at) {
      expect trace.cause == cause_of(events[at])
    }
  }
}

test "a crowd that sets out in a rattle isn't named unless its steps could matter" (seed: u64) {
  expect_crowd_is_named_for_its_steps(seed, moves_tanks: each(false, true))
}

test "nor if its room is built while another crowd has the tanks full" {
  expect_crowd_is_named_for_its_steps(14_243, moves_tanks: false)
}

test "nor if a tank comes down with another crowd's water in it" {
  expect_crowd_is_named_for_its_steps(9550, moves_tanks: true)
}

fn expect_crowd_is_named_for_its_steps(seed: u64, moves_tanks: Bool) {
  var rng = random.new(seed), trace = Trace.new()
  var rooms = any_rooms(edit rng)
  for edit room in rooms {
    if room.start is not none { room.start = 12 * hour + rng.below(4) * slot_minutes }
  }

  var station = before_dawn(rooms, seed), begun = Set<Cause>()

  // For each crowd that's still on its way, the most that its steps could have added to the rattle.
  var moved = Map<Cause, Int>()
  for _ in 0..ticks_by_day {
    meddle(edit station, edit trace, edit rng)
    if moves_tanks { move_tanks(edit station, edit trace, edit rng) }
    spots = station.residents.map(resident => resident.spot)
    station.tick()
    trace.record(station)
    for at, resident in station.residents {
      event = resident.outing else continue
      if begun.add(cause_of(event)) { moved[cause_of(event)] = 0 }
      edit total = moved.get(cause_of(event)) else continue
      total += resident.spot.position().minus(spots[at].position()).length() * resident.kilograms
      if resident.engagement(station.time.minute) != event or resident.spot == event.plot.spot() {
        moved.swap_remove(cause_of(event))
      }
    }

    if not station.is_rattling() { moved.clear() }
    if moved.get(trace.cause) is some(total) { expect total >= station.imbalance().length() / 4 }
  }
}

test "a rattle that's mostly there with every event called off is the layout's" (seed: u64) {
  var rng = random.new(seed), trace = Trace.new()
  rooms = any_lopsided_rooms(edit rng)
  var station = before_dawn(rooms, seed)
  var twin = before_dawn(without(rooms, rooms.map(room => room.plot)), seed)
  for order in turn_valves() {
    if rng.below(3) > 0 { continue }
    order.carry_out(edit station)
    order.carry_out(edit twin)
  }

  for _ in 0..ticks_by_day {
    station.tick()
    twin.tick()
    trace.record(station)
    difference = station.imbalance().minus(twin.imbalance())
    if twin.is_rattling() and difference.length() <= twin.imbalance().length() * 3 / 4 {
      expect trace.cause is :layout | :shut_valves
    }
  }
}

test "a stuck layout keeps its rattle through a change that doesn't mend it" (seed: u64) {
  expect_layout_keeps_its_rattle(seed)
}

test "and it does if a crowd has slowed the ring just enough to still it at that moment" {
  expect_layout_keeps_its_rattle(23_675)
}

fn expect_layout_keeps_its_rattle(seed: u64) {
  var rng = random.new(seed), trace = Trace.new()
  rooms = any_lopsided_rooms(edit rng)
  shut = at_tank(3 * rng.below(4), :turn_valve)
  var station = before_dawn(rooms, seed, [shut])
  var twin = before_dawn(without(rooms, rooms.map(room => room.plot)), seed, [shut])
  sector = 3 * rng.below(4)
  changes: List<Order> = [
    at_tank(sector, :turn_valve),
    at_tank(sector, :carry_out),
    at_tank(sector + 1, :put_up),
    :build(inner(sector), :home),
  ]
  change = changes[rng.below(changes.size)]
  mid_event = station.events().first().map(event => event.start + 80)
  was_stuck = twin.transfer is none and twin.wobble() > rattle_limit + 1
  for _ in 0..ticks_by_day {
    if station.time.minute == mid_event {
      obey(change, edit station, edit trace) catch _ {}
      change.carry_out(edit twin) catch _ {}
    }

    station.tick()
    twin.tick()
    trace.record(station)
    is_all_over = station.transfer is none and station.residents.all(one => one.outing is none)
    if was_stuck and is_all_over and twin.is_rattling() and is_much_the_same(station, twin) {
      expect trace.cause is :layout | :shut_valves
    }
  }
}

test "the layout isn't named for a rattle that's hardly there without the events" (seed: u64) {
  var rng = random.new(seed), trace = Trace.new()
  rooms = if rng.below(2) == 0 { any_rooms(edit rng) } else { any_paired_rooms(edit rng) }
  var station = before_dawn(rooms, seed)
  var twin = before_dawn(without(rooms, rooms.map(room => room.plot)), seed)
  home = Order.build(outer(rng.below(12)), :home)
  for order in turn_valves() + [home] {
    if rng.below(4) > 0 { continue }
    order.carry_out(edit station) catch :occupied {}
    order.carry_out(edit twin) catch :occupied {}
  }

  // Even where they all share a rattle, the one that's named has at least its equal part.
  causes = max(station.events().size + 1, 4)
  for _ in 0..ticks_by_day {
    station.tick()
    twin.tick()
    trace.record(station)
    if station.is_rattling() and trace.cause is :layout | :shut_valves {
      expect twin.wobble() >= station.wobble() / causes
    }
  }
}

test "no event is left with a rattle that the player made while its crowd was out" (seed: u64) {
  var rng = random.new(seed), trace = Trace.new()
  rooms = any_timetable_in_turn(edit rng)
  sector = 3 * rng.below(4)
  var station = before_dawn(rooms, seed, [at_tank(sector, :turn_valve)])
  var twin =
    before_dawn(without(rooms, rooms.map(room => room.plot)), seed, [at_tank(sector, :turn_valve)])
  changes: List<List<Order>> = [
    List.filled(rng.below(25), at_tank(sector, :carry_in)),
    List.filled(rng.below(25), at_tank(sector, :carry_out)),
    [at_tank((sector + 3) % 12, :turn_valve)] + build_homes([(sector + 1) % 12]),
    build_homes([sector, (sector + 1) % 12]),
    [at_tank(3 * rng.below(4), :take_down)],
  ]
  change = changes[rng.below(changes.size)]
  mid_event = station.events()[rng.below(3)].start + tick_minutes * rng.below(45)
  for _ in 0..ticks_by_day {
    for order in change {
      if station.time.minute != mid_event { break }
      obey(order, edit station, edit trace) catch _ {}
      order.carry_out(edit twin) catch _ {}
    }

    station.tick()
    twin.tick()
    trace.record(station)
    is_all_over = station.transfer is none and station.residents.all(one => one.outing is none)
    if is_all_over and twin.is_rattling() and is_much_the_same(station, twin) {
      expect trace.cause is :layout | :shut_valves
    }
  }
}

// A new game's station, with the same people, and the events at these plots called off.
fn twin_without(game: Settlement, plots: [Plot]) -> Station {
  var twin = Station.new(without(game.station.rooms, plots), Time { minute: 0 })
  for resident in game.station.residents {
    expect twin.admit(resident.kilograms, resident.lateness)
  }

  while twin.time != game.station.time { twin.tick() }
  twin
}

// Takes a tank down, and perhaps replaces it, moves it, or carries some of its water first.
fn any_take_down(edit rng: Rng) -> List<Order> {
  sector = 3 * rng.below(4)
  (down, up) = (at_tank(sector, :take_down), at_tank(3 * rng.below(4) + 1 + rng.below(2), :put_up))
  choices: List<List<Order>> = [
    [down],
    [down, at_tank(sector, :put_up)],
    [down, up],
    [up, down],
    [up, down, at_tank((sector + 3 + 3 * rng.below(3)) % 12, :take_down)],
    [at_tank(3 * rng.below(4), :turn_valve), down],
    List.filled(rng.below(50), at_tank(sector, :carry_out)) + [down],
  ]
  choices[rng.below(choices.size)]
}

test "whenever a tank comes down, no event gets a rattle that it didn't make" (seed: u64) {
  expect_no_event_is_named_for_a_tank(seed)
}

test "nor does lunch, when its crowd leaves a harvest that was hiding that rattle" {
  expect_no_event_is_named_for_a_tank(2499)
}

test "nor does a concert, when water behind a shut valve was hiding it" {
  expect_no_event_is_named_for_a_tank(9140)
}

fn expect_no_event_is_named_for_a_tank(seed: u64) {
  var game = Settlement.new(seed), rng = random.new(seed)
  for room in any_timetable_in_turn(edit rng) {
    if room.start is some(start) { give(edit game, move_to(room.plot, 0, start)) }
  }

  // Nobody goes out in the first twin, and each of the others lacks one event.
  events = game.station.events()
  var twins = [twin_without(game, events.map(event => event.plot))]
    + events.map(event => twin_without(game, [event.plot]))

  // It comes down while a crowd is out, or the pumps are still bringing back its water.
  during = events[rng.below(3)]
  when = min(during.start + rng.below(during.activity.minutes + hour), 23 * hour + 56)
  while game.station.time.minute < when {
    game.tick()
    for edit twin in twins { twin.tick() }
  }

  for order in any_take_down(edit rng) {
    game.obey(order) catch _ { continue }
    for edit twin in twins {
      order.carry_out(edit twin) catch _ {}
    }
  }

  while game.station.time.day == 1 {
    named = game.trace.present_cause(game.station)
    if events.find_where(event => cause_of(event) == named) is some(at) {
      // Earlier events may have left the water where it does good, and then this one can undo that.
      expect not (is_near(game.station, twins[0]) and is_near(game.station, twins[at + 1]))
    }

    game.tick()
    for edit twin in twins { twin.tick() }
  }
}

fn is_near(station: Station, twin: Station) -> Bool {
  station.imbalance().minus(twin.imbalance()).length() <= twin.imbalance().length() / 2
}

// A crowd has been out for a while, when its room makes way for one of any kind, whose event is
// `next` and is already on.
type Turn { station: Station, trace: Trace = Trace.new(), next: Event }

fn Turn.tick(edit self) {
  @station.tick()
  @trace.record(@station)
}

fn any_turn(seed: u64, slots_earlier: Int) -> Turn {
  var rng = random.new(seed)
  homes = any_paired_rooms(edit rng).filter(room => room.kind is :home)
  plots = [Deck.middle, Deck.inner].map(deck => Plot { sector: rng.below(12), deck })
  left = Event { activity: Activity.all[rng.below(3)], plot: plots[0], start: 13 * hour }
  next = Event {
    activity: Activity.all[rng.below(3)],
    plot: plots[1],
    start: left.start - slots_earlier * slot_minutes,
  }

  venue = Room { plot: left.plot, kind: venue_for(left.activity), start: left.start }
  var turn = Turn { station: before_dawn(homes + [venue], seed), next }
  when = left.start + 14 + rng.below(20)
  while turn.station.time.minute < when { turn.tick() }
  turn.station.take_down(left.plot)
  turn.station.build(next.plot, venue_for(next.activity))
  turn.station.reschedule(next.plot, next.start - next.activity.usual)
  turn
}

test "when a crowd turns to a new room, it doesn't matter which event started first" (seed: u64) {
  var earlier = any_turn(seed, slots_earlier: 1), level = any_turn(seed, slots_earlier: 0)
  while earlier.next.is_on(earlier.station.time.next().minute) {
    earlier.tick()
    level.tick()
    expect earlier.station.imbalance() == level.station.imbalance()
    expect earlier.trace.cause == level.trace.cause
  }
}
