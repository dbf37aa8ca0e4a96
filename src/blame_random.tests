// What the trace names on random stations, judged only by what a player could see or try. The
// layout's share may be named as shut valves, and valves.tests says when.
import random { Rng }
import ./cause { Cause }
import ./clock { hour, tick_minutes }
import ./experiment { Experiment, Twins }
import ./first_station { at_tank, build_homes, give, move_to, turn_valves }
import ./geometry { Deck, Plot }
import ./orders { Order }
import ./plots { inner, outer, rim }
import ./random_rooms { any_lopsided_rooms, any_paired_rooms, any_rooms, any_timetable_in_turn }
import ./rooms { Room, venue_for }
import ./settlement { Settlement }
import ./station { Station }
import ./teacups { rattle_limit }
import ./timetable { Activity, Event, slot_minutes }
import ./waiting { ticks_by_day }

fn cause_of(event: Event) -> Cause { :event(event.activity, event.plot) }

// Whether the two imbalances differ by no more than this much of the second.
fn Station.is_within(self, percent: Int, of: Station) -> Bool {
  @imbalance().minus(of.imbalance()).length() <= of.imbalance().length() * percent / 100
}

fn Experiment.names_no_event(self) -> Bool { @trace.cause is :layout | :shut_valves }

// Everybody is home and the pumps are resting, with the rattle that there would be with nobody out.
fn Experiment.is_back_to_layout(self) -> Bool {
  @station.transfer is none
    and @station.residents.all(resident => resident.outing is none)
    and @twins.nobody_out.is_rattling()
    and @twins.nobody_out.is_within(percent: 10, of: @station)
}

// About nine times a day, turns a valve, moves an event, or builds or takes down a room.
fn Experiment.meddle(edit self, edit rng: Rng) {
  room = @station.rooms[rng.below(@station.rooms.size)]
  orders: List<Order> = [
    :adjust_tank(rim(3 * rng.below(4)), :turn_valve),
    :reschedule(room.plot, :earlier),
    :reschedule(room.plot, :later),
    :build(room.plot.turned(1), room.kind),
    :take_down(room.plot),
  ]
  if orders.get(rng.below(300)) is some(order) {
    @obey(order) catch _ {}
  }
}

// About four times a day, puts up a tank or takes one down.
fn Experiment.move_tanks(edit self, edit rng: Rng) {
  tank = @station.tanks.all[rng.below(@station.tanks.all.size)]
  orders = [at_tank(rng.below(12), :put_up), at_tank(tank.sector, :take_down)]
  if orders.get(rng.below(300)) is some(order) {
    @obey(order) catch _ {}
  }
}

test "once its crowd is elsewhere and the ring has been at rest, an event isn't named" (seed: u64) {
  moves_tanks = each(false, true)
  var rng = random.new(seed)
  var day = Experiment(any_rooms(edit rng), seed), suspects = Set<Cause>()

  // For each resident, the events that they've set out for since they last got anywhere.
  var errands = List.filled(day.station.residents.size, Set<Cause>())
  for _ in 0..ticks_by_day {
    day.meddle(edit rng)
    if moves_tanks { day.move_tanks(edit rng) }
    day.tick()
    station = day.station
    if station.transfer is none and not station.is_rattling() { suspects.clear() }
    for at, resident in station.residents {
      engagement = resident.engagement(station.time.minute)
      if resident.spot == (engagement?.plot else resident.home).spot() { errands[at].clear() }
      if engagement is some(event) { errands[at].add(cause_of(event)) }
      suspects.add_all(errands[at])
    }

    expect day.names_no_event() or suspects.has(day.trace.cause)
  }
}

test "of events in turn, the only one whose calling off would help is the one named" (seed: u64) {
  var rng = random.new(seed)
  var day = Experiment(any_timetable_in_turn(edit rng), seed)
  day.twins = Twins.for_each_event(day.station)
  for _ in 0..ticks_by_day {
    day.tick()
    station = day.station
    twins = day.twins.without_event
    if not station.is_rattling() { continue }
    if twins.count(twin => not twin.is_within(percent: 10, of: station)) > 1 { continue }
    if twins.find_where(twin => twin.wobble() <= station.wobble() / 2) is some(at) {
      expect day.trace.cause == cause_of(station.events()[at])
    }
  }
}

test "a crowd that sets out in a rattle isn't named unless its steps could matter" (seed: u64) {
  expect_crowd_is_named_for_its_steps(seed, moves_tanks: each(false, true))
}

test "a crowd that sets out for a new room isn't named for tanks that another crowd has filled" {
  expect_crowd_is_named_for_its_steps(14_243, moves_tanks: false)
}

test "a crowd that sets out isn't named for a tank that comes down with another crowd's water" {
  expect_crowd_is_named_for_its_steps(9550, moves_tanks: true)
}

fn expect_crowd_is_named_for_its_steps(seed: u64, moves_tanks: Bool) {
  var rng = random.new(seed)
  var rooms = any_rooms(edit rng)
  for edit room in rooms {
    if room.start is not none { room.start = 12 * hour + rng.below(4) * slot_minutes }
  }

  var day = Experiment(rooms, seed), begun = Set<Cause>()

  // For each crowd that's still on its way, the most that its steps could have added to the rattle.
  var moved = Map<Cause, Int>()
  for _ in 0..ticks_by_day {
    day.meddle(edit rng)
    if moves_tanks { day.move_tanks(edit rng) }
    spots = day.station.residents.map(resident => resident.spot)
    day.tick()
    station = day.station
    for at, resident in station.residents {
      event = resident.outing else continue
      if begun.add(cause_of(event)) { moved[cause_of(event)] = 0 }
      edit total = moved.get(cause_of(event)) else continue
      total += resident.spot.position().minus(spots[at].position()).length() * resident.kilograms
      if resident.engagement(station.time.minute) != event or resident.spot == event.plot.spot() {
        moved.swap_remove(cause_of(event))
      }
    }

    if not station.is_rattling() { moved.clear() }
    if moved.get(day.trace.cause) is some(total) {
      expect total >= station.imbalance().length() / 4
    }
  }
}

test "a rattle that's mostly there with every event called off is the layout's" (seed: u64) {
  var rng = random.new(seed)
  var day = Experiment(any_lopsided_rooms(edit rng), seed)
  for order in turn_valves() {
    if rng.below(3) == 0 { day.obey(order) }
  }

  for _ in 0..ticks_by_day {
    day.tick()
    twin = day.twins.nobody_out
    if twin.is_rattling() and day.station.is_within(percent: 75, of: twin) {
      expect day.names_no_event()
    }
  }
}

test "a stuck layout keeps its rattle through a change that doesn't mend it" (seed: u64) {
  expect_layout_keeps_its_rattle(seed)
}

test "a stuck layout keeps its rattle, though a crowd has slowed the ring enough to still it" {
  expect_layout_keeps_its_rattle(23_675)
}

fn expect_layout_keeps_its_rattle(seed: u64) {
  var rng = random.new(seed)
  rooms = any_lopsided_rooms(edit rng)
  var day = Experiment(rooms, seed, night_orders: [at_tank(3 * rng.below(4), :turn_valve)])
  sector = 3 * rng.below(4)
  changes: List<Order> = [
    at_tank(sector, :turn_valve),
    at_tank(sector, :carry_out),
    at_tank(sector + 1, :put_up),
    :build(inner(sector), :home),
  ]
  change = changes[rng.below(changes.size)]
  mid_event = day.station.events().first().map(event => event.start + 80)
  at_dawn = day.twins.nobody_out
  was_stuck = at_dawn.transfer is none and at_dawn.wobble() > rattle_limit + 1
  for _ in 0..ticks_by_day {
    if day.station.time.minute == mid_event {
      day.obey(change) catch _ {}
    }

    day.tick()
    if was_stuck and day.is_back_to_layout() { expect day.names_no_event() }
  }
}

test "the layout isn't named for a rattle that's hardly there without the events" (seed: u64) {
  var rng = random.new(seed)
  rooms = if rng.below(2) == 0 { any_rooms(edit rng) } else { any_paired_rooms(edit rng) }
  var day = Experiment(rooms, seed)
  home = Order.build(outer(rng.below(12)), :home)
  for order in turn_valves() + [home] {
    if rng.below(4) > 0 { continue }
    day.obey(order) catch :occupied {}
  }

  // Even where they all share a rattle, the one that's named has at least its equal part.
  causes = max(day.station.events().size + 1, 4)
  for _ in 0..ticks_by_day {
    day.tick()
    if day.station.is_rattling() and day.names_no_event() {
      expect day.twins.nobody_out.wobble() >= day.station.wobble() / causes
    }
  }
}

test "no event is left with a rattle that the player made while its crowd was out" (seed: u64) {
  var rng = random.new(seed)
  rooms = any_timetable_in_turn(edit rng)
  sector = 3 * rng.below(4)
  var day = Experiment(rooms, seed, night_orders: [at_tank(sector, :turn_valve)])
  changes: List<List<Order>> = [
    List.filled(rng.below(25), at_tank(sector, :carry_in)),
    List.filled(rng.below(25), at_tank(sector, :carry_out)),
    [at_tank((sector + 3) % 12, :turn_valve)] + build_homes([(sector + 1) % 12]),
    build_homes([sector, (sector + 1) % 12]),
    [at_tank(3 * rng.below(4), :take_down)],
  ]
  change = changes[rng.below(changes.size)]
  mid_event = day.station.events()[rng.below(3)].start + tick_minutes * rng.below(45)
  for _ in 0..ticks_by_day {
    if day.station.time.minute == mid_event {
      for order in change {
        day.obey(order) catch _ {}
      }
    }

    day.tick()
    if day.is_back_to_layout() { expect day.names_no_event() }
  }
}

// Takes a tank down, and perhaps replaces it, moves it, or carries some of its water first.
fn any_take_down(edit rng: Rng) -> List<Order> {
  sector = 3 * rng.below(4)
  (down, up) = (at_tank(sector, :take_down), at_tank(3 * rng.below(4) + 1 + rng.below(2), :put_up))
  choices: List<List<Order>> = [
    [down],
    [down, at_tank(sector, :put_up)],
    [down, up],
    [up, down],
    [up, down, at_tank((sector + 3 + 3 * rng.below(3)) % 12, :take_down)],
    [at_tank(3 * rng.below(4), :turn_valve), down],
    List.filled(rng.below(50), at_tank(sector, :carry_out)) + [down],
  ]
  choices[rng.below(choices.size)]
}

test "whenever a tank comes down, no event gets a rattle that it didn't make" (seed: u64) {
  expect_no_event_is_named_for_a_tank(seed)
}

test "lunch doesn't get a tank's rattle when its crowd leaves a harvest that was hiding it" {
  expect_no_event_is_named_for_a_tank(2499)
}

test "a concert doesn't get a tank's rattle that water behind a shut valve was hiding" {
  expect_no_event_is_named_for_a_tank(9140)
}

fn expect_no_event_is_named_for_a_tank(seed: u64) {
  // This plays the real game, since it reads the Cause line in the pause after the orders too.
  var game = Settlement.new(seed), rng = random.new(seed)
  for room in any_timetable_in_turn(edit rng) {
    if room.start is some(start) { give(edit game, move_to(room.plot, 0, start)) }
  }

  events = game.station.events()
  var twins = Twins.for_each_event(game.station)

  // It comes down while a crowd is out, or the pumps are still bringing back its water.
  during = events[rng.below(3)]
  when = min(during.start + rng.below(during.activity.minutes + hour), 23 * hour + 56)
  while game.station.time.minute < when {
    game.tick()
    twins.tick()
  }

  for order in any_take_down(edit rng) {
    game.obey(order) catch _ { continue }
    twins.try_order(order)
  }

  while game.station.time.day == 1 {
    named = game.trace.present_cause(game.station)
    if events.find_where(event => cause_of(event) == named) is some(at) {
      // Earlier events may have left the water where it does good, and then this one can undo that.
      expect not game.station.is_within(percent: 50, of: twins.nobody_out)
        or not game.station.is_within(percent: 50, of: twins.without_event[at])
    }

    game.tick()
    twins.tick()
  }
}

// A crowd has been out for a while, when its room makes way for one of any kind, whose event is
// already on.
fn any_turn(seed: u64, slots_earlier: Int) -> Experiment {
  var rng = random.new(seed)
  homes = any_paired_rooms(edit rng).filter(room => room.kind is :home)
  plots = [Deck.middle, Deck.inner].map(deck => Plot { sector: rng.below(12), deck })
  left = Event { activity: Activity.all[rng.below(3)], plot: plots[0], start: 13 * hour }
  next = Event {
    activity: Activity.all[rng.below(3)],
    plot: plots[1],
    start: left.start - slots_earlier * slot_minutes,
  }

  venue = Room { plot: left.plot, kind: venue_for(left.activity), start: left.start }
  var turn = Experiment(homes + [venue], seed)
  when = left.start + 14 + rng.below(20)
  while turn.station.time.minute < when { turn.tick() }

  // The twin is left out of this, since its people would go to the new room.
  turn.station.take_down(left.plot)
  turn.station.build(next.plot, venue_for(next.activity))
  turn.station.reschedule(next.plot, next.start - next.activity.usual)
  turn
}

test "when a crowd turns to a new room, it doesn't matter which event started first" (seed: u64) {
  var earlier = any_turn(seed, slots_earlier: 1), level = any_turn(seed, slots_earlier: 0)
  next = earlier.station.events()[0]
  while next.is_on(earlier.station.time.next().minute) {
    earlier.tick()
    level.tick()
    expect earlier.station.imbalance() == level.station.imbalance()
    expect earlier.trace.cause == level.trace.cause
  }
}
