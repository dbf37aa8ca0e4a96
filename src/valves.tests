// When shut valves are named in place of the layout, and what the steward says about them.
import ./advice
import ./clock { hour }
import ./first_station { at_tank, build_homes, game_with, give, run_to, shut_valves }
import ./geometry { Plot }
import ./orders { Order }
import ./settlement { Settlement }

const open_them = "The pumps can't reach the water. Open the valves."

fn is_asked_to_open(game: Settlement) -> Bool { advice.for_player(game) == open_them }

// From now up to and including this time, the cups rattle and this cause is named.
fn expect_cause_until(edit game: Settlement, hours: Int, minutes: Int, title: Str) {
  is_any_shut = game.station.tanks.all.any(tank => not tank.is_open)
  loop {
    expect game.station.wobble() > 15 and game.trace.cause.title() == title
    expect is_asked_to_open(game) == (title == "Shut valves" and is_any_shut)
    if game.station.time.minute == hours * hour + minutes { return }
    game.tick()
  }
}

// The valves are shut at 08:00, on the water that was pumped for the harvest.
fn stranded_until(hours: Int, minutes: Int = 0) -> Settlement {
  var game = game_with([])
  run_to(edit game, 8)
  give(edit game, shut_valves())
  run_to(edit game, hours, minutes)
  game
}

test "stranded water is the harvest's at first, and the shut valves' once no event has it" {
  var game = stranded_until(10, 14)
  expect_cause_until(edit game, 12, 0, "Harvest at 8 o'clock")
  run_to(edit game, 20, 28)
  expect_cause_until(edit game, 23, 58, "Shut valves")
  run_to(edit game, 6)
  expect_cause_until(edit game, 7, 18, "Shut valves")
}

test "the steward doesn't ask at night, when no cause is shown" {
  game = stranded_until(each(0, 5), each(0, 58))
  expect game.station.wobble() > 15 and not is_asked_to_open(game)
}

test "once they're opened the steward stops asking, but the name stays until the cups are still" {
  var game = stranded_until(22)
  give(edit game, shut_valves())
  expect_cause_until(edit game, 22, 30, "Shut valves")
  game.tick()
  expect game.station.wobble() <= 15

  give(edit game, build_homes([2, 3]))
  game.tick()
  expect_cause_until(edit game, 22, 40, "The layout")
}

test "one shut valve is named if the pumps need it" {
  var game = game_with(build_homes([2, 3]) + [at_tank(3, :turn_valve)])
  game.tick()
  expect_cause_until(edit game, 7, 12, "Shut valves")
}

test "but not if they can do without it" {
  var game = game_with(build_homes([2, 3]) + [at_tank(0, :turn_valve)])
  game.tick()
  expect_cause_until(edit game, 6, 22, "The layout")
}

test "a layout that would rattle with the valves open is still the layout's" {
  homes = [11, 0].map(sector => Order.build(Plot { sector, deck: :middle }, :home))
  var game = game_with(shut_valves() + build_homes([1]) + homes)
  game.tick()
  expect_cause_until(edit game, 7, 12, "The layout")
}

test "shut valves and the layout count separately for the worst of the day" {
  var game = game_with(build_homes([2, 3]))
  run_to(edit game, 6, 10)
  give(edit game, shut_valves())
  game.tick()
  expect game.trace.cause.title() == "Shut valves"
  expect game.trace.worst_cause()?.title() == "The layout"
  run_to(edit game, 7)
  expect game.trace.worst_cause()?.title() == "Shut valves"
}
