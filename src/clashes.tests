import ./advice
import ./first_station {
  at_tank, build_homes, canteen, farm, game_with, give, hall, move_to, run_to, shut_valves,
}
import ./geometry { Plot }
import ./orders { Order }
import ./settlement { Settlement }

const concert_clash = "Concert at 6 o'clock: a clash made 12 miss it."
const no_beds = "Every bed is taken. Build a home."

fn at_midnight(edit game: Settlement) -> Text {
  game.tick()
  run_to(edit game, 0)
  advice.for_player(game)
}

fn after_day(orders: [Order]) -> Text {
  var game = game_with(orders)
  at_midnight(edit game)
}

test "a concert at lunchtime is a clash, until it's moved back" {
  var game = game_with(move_to(hall, 12))
  expect at_midnight(edit game) == concert_clash
  run_to(edit game, 1)
  give(edit game, List.filled(12, Order.reschedule(hall, :later)))
  expect advice.for_player(game) == "Rooms that face each other across the hub balance."
}

test "a harvest clashes with lunch, unless there's time for both to count" {
  expect after_day(move_to(farm, 12)) == "Lunch at 4 o'clock: a clash made 10 miss it."
  expect after_day(move_to(farm, 13)) == "Lunch at 4 o'clock: a clash made 5 miss it."
  expect after_day(move_to(farm, 11)) == "Harvest at 8 o'clock: a clash made 10 miss it."
  expect after_day(move_to(farm, 10)) == no_beds
}

test "taking any room down ends the advice" {
  var game = game_with(move_to(hall, 12) + build_homes([6]))
  expect at_midnight(edit game) == concert_clash
  game.obey(:take_down(Plot { sector: 6, deck: :outer }))
  expect advice.for_player(game).starts_with("Rooms that face")
}

test "other orders don't, and nor do refused ones" {
  var game = game_with(move_to(hall, 12))
  _ = at_midnight(edit game)
  give(edit game, build_homes([6]) + [at_tank(1, :put_up), at_tank(1, :take_down), :spin_faster])
  expect game.obey(:take_down(hall.turned(1))) fails :nothing_here
  expect game.obey(:reschedule(hall.turned(1), :later)) fails :no_event
  run_to(edit game, 23, 58)
  expect advice.for_player(game) == concert_clash
}

test "the next midnight ends it, if that day had no clash" {
  var game = game_with(move_to(farm, 12))
  expect at_midnight(edit game).starts_with("Lunch at 4 o'clock: a clash")

  // The hands prefer two nearer farms, whose harvests are at the usual time.
  give(edit game, [2, 5].map(sectors => Order.build(farm.turned(sectors), :farm)))
  expect not at_midnight(edit game).contains("clash")
}

test "the deck is named too, if there's another such room at that hour" {
  outer = Plot { ..canteen, deck: :outer }
  expect after_day(move_to(farm, 12) + [:build(outer, :canteen)])
    == "Lunch at 4 o'clock, outer: a clash made 10 miss it."
}

test "a clash comes after the seats at lunch, and before the broken teacups" {
  orders = move_to(farm, 18)
  expect after_day(orders + [:take_down(canteen)]).starts_with("Some find no seat")

  var game = game_with(orders + shut_valves())
  expect at_midnight(edit game) == "Concert at 6 o'clock: a clash made 10 miss it."
  expect game.yesterday?.report.cups is some(cups) and cups >= 5
}

test "a lunch with no meal isn't a clash, though a harvest overlaps it" {
  var game = game_with([:take_down(farm)])
  for _ in 0..2 { _ = at_midnight(edit game) }
  give(edit game, [Order.build(farm, :farm)] + move_to(farm, 10))
  expect game.meals == 0 and not at_midnight(edit game).contains("clash")
  expect game.yesterday?.report.lunch == 0
}

test "a concert that's moved out of a clash in time for it to count isn't missed" {
  var game = game_with(move_to(hall, 12))
  run_to(edit game, 15)
  give(edit game, List.filled(12, Order.reschedule(hall, :later)))
  expect at_midnight(edit game) == no_beds
}

test "a concert that's moved into the past isn't a clash, though it crossed lunch on the way" {
  var game = game_with([])
  run_to(edit game, 12, 30)
  for order in move_to(hall, 9) {
    game.obey(order)
    game.tick()
  }

  expect not at_midnight(edit game).contains("clash") and game.yesterday?.report.concert == 0
}
