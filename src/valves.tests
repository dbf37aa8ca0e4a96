// When shut valves are named in place of the layout, and what the steward says about them.
import random { Rng }
import ./advice
import ./clock { hour }
import ./first_station {
  at_tank, build_homes, canteen, farm, game_with, give, move_to, run_to, turn_valves,
}
import ./geometry { Deck, Plot }
import ./orders { Order }
import ./settlement { Settlement }

const open_them = "The pumps can't reach the water. Open the valves."

fn is_asked_to_open(game: Settlement) -> Bool { advice.for_player(game) == open_them }

// From now up to and including this time, the cups rattle and this cause is named.
fn expect_cause_until(edit game: Settlement, hours: Int, minutes: Int, title: Str) {
  is_any_shut = game.station.tanks.all.any(tank => not tank.is_open)
  loop {
    expect game.station.wobble() > 15 and game.trace.cause.title() == title
    expect is_asked_to_open(game)
      == (is_only_cure(game.station) or (title == "Shut valves" and is_any_shut))
    if game.station.time.minute == hours * hour + minutes { return }
    game.tick()
  }
}

// The valves are shut at 08:00, on the water that was pumped for the harvest.
fn stranded_until(hours: Int, minutes: Int = 0) -> Settlement {
  var game = game_with([])
  run_to(edit game, 8)
  give(edit game, turn_valves())
  run_to(edit game, hours, minutes)
  game
}

test "stranded water is the harvest's at first, and the shut valves' once no event has it" {
  var game = stranded_until(10, 14)
  expect_cause_until(edit game, 12, 0, "Harvest at 8 o'clock")
  run_to(edit game, 20, 28)
  expect_cause_until(edit game, 23, 58, "Shut valves")
  run_to(edit game, 6)
  expect_cause_until(edit game, 7, 18, "Shut valves")
}

test "the steward doesn't ask for the valves at night, when no cause is shown" {
  game = stranded_until(each(0, 5), each(0, 58))
  expect game.station.wobble() > 15 and not is_asked_to_open(game)
}

test "opened valves are no longer asked for, but stay named until the cups are still" {
  var game = stranded_until(22)
  give(edit game, turn_valves())
  expect_cause_until(edit game, 22, 30, "Shut valves")
  game.tick()
  expect game.station.wobble() <= 15

  give(edit game, build_homes([2, 3]))
  game.tick()
  expect_cause_until(edit game, 22, 40, "The layout")
}

test "one shut valve is named if the pumps need it" {
  var game = game_with(build_homes([2, 3]) + [at_tank(3, :turn_valve)])
  game.tick()
  expect_cause_until(edit game, 7, 12, "Shut valves")
}

test "a shut valve isn't named if the pumps can do without it" {
  var game = game_with(build_homes([2, 3]) + [at_tank(0, :turn_valve)])
  game.tick()
  expect_cause_until(edit game, 6, 22, "The layout")
}

test "a layout that would rattle with the valves open is still the layout's" {
  homes = [11, 0].map(sector => Order.build(Plot { sector, deck: :middle }, :home))
  var game = game_with(turn_valves() + build_homes([1]) + homes)
  game.tick()
  expect_cause_until(edit game, 7, 12, "The layout")
}

test "an order that leaves more than open valves can mend takes their name away at once" {
  var game = game_with(turn_valves() + build_homes([1]))
  game.tick()
  expect game.trace.present_cause(game.station) is some(:shut_valves)
  give(edit game, build_homes([9, 10]))
  expect game.trace.present_cause(game.station) is some(:layout) and not is_asked_to_open(game)
}

test "the valves get their name back if the order that took it away is undone in the same pause" {
  var game = game_with(turn_valves() + build_homes([1]))
  game.tick()
  give(edit game, build_homes([9, 10]))
  give(edit game, [9, 10].map(sector => Order.take_down(Plot { sector, deck: :outer })))
  expect game.trace.present_cause(game.station) is some(:shut_valves) and is_asked_to_open(game)
}

test "the valves come ahead of the food" {
  var game = game_with([:take_down(farm)])
  run_to(edit game, 16)
  expect advice.for_player(game).starts_with("Food is running out")
  give(edit game, turn_valves() + build_homes([6]))
  game.tick()
  expect is_asked_to_open(game)
}

test "shut valves and the layout count separately for the worst of the day" {
  var game = game_with(build_homes([2, 3]))
  run_to(edit game, 6, 10)
  give(edit game, turn_valves())
  game.tick()
  expect game.trace.cause.title() == "Shut valves"
  expect game.trace.worst_cause()?.title() == "The layout"
  run_to(edit game, 7)
  expect game.trace.worst_cause()?.title() == "Shut valves"
}

// The wobble that's left when the pumps rest, if nobody moves.
fn wobble_at_rest(station: Station, opens_valves: Bool) -> Int {
  var tanks = copy station.tanks
  for tank in station.tanks.all {
    if opens_valves and not tank.is_open { tanks.adjust(tank.sector, :turn_valve) }
  }

  load = station.imbalance().minus(tanks.moment())
  while tanks.pump(load) is not none {}
  hull_and_water = 15_000
  kilograms = hull_and_water
    + station.rooms.sum(room => room.kind.kilograms)
    + station.residents.sum(resident => resident.kilograms)
  station.spin.gravity_at(load.plus(tanks.moment()).divided_by(kilograms).length())
}

// By day, the cups rattle, and the pumps could still them only if the valves were opened.
fn is_only_cure(station: Station) -> Bool {
  not station.time.is_night()
    and station.wobble() > 15
    and wobble_at_rest(station, opens_valves: false) > 15
    and wobble_at_rest(station, opens_valves: true) <= 15
}

test "open valves are the cure if they'd leave 15 mg, and not if they'd leave 16" {
  homes = [11, 0].map(sector => Order.build(Plot { sector, deck: :middle }, :home))
  var game = game_with(turn_valves() + build_homes([1]) + homes), seen = Set<Int>()

  // Everybody stays home while the ring slows.
  give(edit game, move_to(farm, 15) + move_to(canteen, 15) + List.filled(26, Order.spin_slower))
  while game.station.time.minute < 14 * hour {
    game.tick()
    left = wobble_at_rest(game.station, opens_valves: true)
    expect (game.trace.cause is :shut_valves) == (left <= 15)
    seen.add(left)
  }

  expect seen.has(15) and seen.has(16)
}

// About once an hour, gives an order that changes what the pumps can do, or have to.
fn meddle(edit game: Settlement, edit rng: Rng) {
  if rng.below(30) > 0 { return }
  plot = Plot { sector: rng.below(12), deck: Deck.all[rng.below(3)] }
  sector = game.station.tanks.all[rng.below(game.station.tanks.all.size)].sector
  choices: List<List<Order>> = [
    [at_tank(sector, :turn_valve)],
    turn_valves(),
    List.filled(5, at_tank(sector, :carry_in)),
    [at_tank(plot.sector, :put_up)],
    [:build(plot, :home)],
    build_homes([1, 10]),
    [:take_down(game.station.rooms[rng.below(game.station.rooms.size)].plot)],
    [:spin_faster],
    [:strengthen_pumps],
  ]
  give(edit game, choices[rng.below(choices.size)]) catch _ {}
}

test "whatever the player does, the valves are named just when they're the cure" (seed: u64) {
  expect_valves_are_named_as_cure(seed)
}

test "the valves are named just when they're the cure, through a night when people leave" {
  expect_valves_are_named_as_cure(4)
}

fn expect_valves_are_named_as_cure(seed: u64) {
  var game = Settlement.new(seed), rng = random.new(seed), is_named = false
  while game.station.time.day <= 2 {
    meddle(edit game, edit rng)

    // The trace reads the station before the midnight shuttle changes it.
    var station = copy game.station
    station.tick()
    game.tick()
    is_named = station.wobble() > 15
      and game.trace.cause is not :event(_, _)
      and wobble_at_rest(station, opens_valves: true) <= 15
      and (is_named or wobble_at_rest(station, opens_valves: false) > 15)
    expect (game.trace.cause.title() == "Shut valves") == is_named

    is_any_shut = station.tanks.all.any(tank => not tank.is_open)
    expect is_asked_to_open(game)
      == (is_only_cure(station) or (is_named and is_any_shut and not station.time.is_night()))
  }
}

test "the steward asks for valves if they're needed, and not in vain, even in a pause" (seed: u64) {
  var game = Settlement.new(seed), rng = random.new(seed)
  give(edit game, turn_valves() + build_homes([1]))
  while game.station.time.day == 1 {
    game.tick()
    meddle(edit game, edit rng)
    if is_asked_to_open(game) {
      expect wobble_at_rest(game.station, opens_valves: true) <= 15 < game.station.wobble()
    } else {
      expect not is_only_cure(game.station)
    }
  }
}
