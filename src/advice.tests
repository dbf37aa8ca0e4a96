import random
import ./first_station { build_homes, canteen, farm, game_with, give, hall, move_to, run_to }
import ./geometry { Deck, Plot }
import ./orders { Order }
import ./waiting { run_for }

fn after_hours(take settlement: Settlement, hours: Int) -> Text {
  run_for(edit settlement, hours * 60)
  for_player(settlement)
}

test "the first thing that runs out is beds" {
  expect after_hours(Settlement.new(1), 0).starts_with("Rooms that face")
  expect after_hours(Settlement.new(1), 20) == "Every bed is taken. Build a home."
}

test "a missing room is asked for" {
  (sector, deck, wanted) =
    each((8, Deck.middle, "farm"), (4, Deck.middle, "canteen"), (6, Deck.inner, "music hall"))
  var settlement = Settlement.new(1)
  settlement.obey(:take_down(Plot { sector, deck }))
  expect after_hours(settlement, 8).ends_with("Build a {wanted}.")
}

const no_food = "Food is running out. Build a farm."

test "with no farm, 12 people have food enough at 24 meals, and not at 22" {
  var game = game_with([:take_down(farm)])
  run_to(edit game, 12, 54)
  expect game.meals == 24 and for_player(game).starts_with("Rooms that face")
  game.tick()
  expect game.meals == 22 and for_player(game) == no_food
}

test "food is running out just when there are too few farms, and under two meals a head" {
  var seen = Set<Int>()
  has_farm = each(true, false)
  for seed in 0..5 {
    var game = Settlement.new(u64(seed))
    if not has_farm { game.obey(:take_down(farm)) }
    while game.station.time.day == 1 {
      expect (for_player(game) == no_food) == (not has_farm and game.meals < 24)
      seen.add(game.meals)
      game.tick()
    }
  }

  expect seen.has(23) and seen.has(24)
}

test "a room on the wrong deck is pointed out" {
  var settlement = Settlement.new(1)
  settlement.obey(:build(Plot { sector: 2, deck: :inner }, :home))
  expect after_hours(settlement, 0) == "Home at 2 o'clock feels too light."
}

test "the steward gives an uncomfortable room's deck, if there's another like it at that hour" {
  var settlement = Settlement.new(1)
  settlement.obey(:build(Plot { sector: 0, deck: :inner }, :home))
  expect after_hours(settlement, 0) == "Home at 12 o'clock, inner deck, feels too light."
}

test "a room is pointed out just while its comfort is below 70" {
  var seen = Set<Int>()
  for (order, feeling) in [(Order.spin_slower, "light."), (Order.spin_faster, "heavy.")] {
    var settlement = Settlement.new(1)
    for _ in 0..10 { settlement.obey(order) }
    for _ in 0..150 {
      settlement.tick()
      station = settlement.station
      least = station.rooms.map(room => station.comfort_in(room)).min() else panic("it has rooms")
      expect for_player(settlement).ends_with(feeling) == (least < 70)
      seen.add(least)
    }
  }

  expect seen.has(69) and seen.has(70)
}

test "broken teacups are brought up from five a day" {
  var seen = Set<Int>()
  for clicks in 0..6 {
    var settlement = Settlement.new(1)
    for _ in 0..clicks { settlement.obey(:spin_faster) }
    run_for(edit settlement, 20 * 60)
    cups = settlement.yesterday?.report.cups else panic("a day has gone by")
    expect for_player(settlement).starts_with("Teacups broke") == (cups >= 5)
    seen.add(cups)
  }

  expect seen.has(4) and seen.has(5)
}

const falls_flat = "Concerts fall flat. Watch the hall's gravity."

test "gravity isn't blamed for a concert that everybody missed for lunch" {
  var game = game_with(move_to(hall, 12))
  run_to(edit game, 0)
  expect game.yesterday?.report.concert == 0 and for_player(game) != falls_flat
}

test "gravity isn't blamed for a concert in a hall that was built after it was over" {
  var game = game_with([:take_down(hall)])
  run_to(edit game, 21)
  game.obey(:build(hall, :hall))
  run_to(edit game, 0)
  expect for_player(game).starts_with("Rooms that face")
}

// Plays on to midnight, with a faster spin from 14:00 to 20:00, and then a home for spare beds.
fn spin_up_for_concert(edit game: Settlement, clicks: Size) {
  run_to(edit game, 14)
  give(edit game, List.filled(clicks, Order.spin_faster))
  run_to(edit game, 20)
  give(edit game, List.filled(clicks, Order.spin_slower) + build_homes([6]))
  run_to(edit game, 0)
}

test "a concert falls flat at 3.60 rpm, and not at 3.55" {
  (clicks, percent, is_flat) = each((6, 66, true), (5, 72, false))
  var game = game_with([])
  spin_up_for_concert(edit game, clicks)
  expect game.yesterday?.report.concert == percent
  expect (for_player(game) == falls_flat) == is_flat
}

// Plays on to midnight. Returns the hall's comfort as each listener reached an hour there.
fn watch_concert(edit game: Settlement) -> List<Int> {
  var ticks_there = List.filled(game.station.residents.size, 0), comforts = List<Int>()
  while game.station.time.day == 1 {
    station = game.station
    room = station.room_at(hall) else panic("the hall is standing")
    for at, resident in station.residents {
      if resident.engagement(station.time.minute)?.plot != hall { continue }
      if resident.spot != hall.spot() { continue }
      ticks_there[at] += 1
      if ticks_there[at] == 30 { comforts.push(station.comfort_in(room)) }
    }

    // So that no room feels too heavy by midnight.
    while game.station.time.minute == 21 * 60 and game.station.spin.setting > 3300 {
      game.obey(:spin_slower)
    }

    game.tick()
  }

  comforts
}

test "on any timetable, concerts fall flat just when the listeners' comfort averaged below 70" {
  var seen = Set<Int?>()
  for seed in 0..400 {
    var game = Settlement.new(u64(seed)), rng = random.new(u64(seed))
    give(edit game, build_homes([6]) + [:strengthen_pumps])
    give(edit game, List.filled(4 + rng.below(3), Order.spin_faster))
    give(edit game, move_to(hall, 9 + rng.below(13)) + move_to(farm, 6 + rng.below(13)))
    comforts = watch_concert(edit game)
    average: Int? = if comforts.is_empty() { none } else { comforts.sum() / comforts.size }

    // Moving an event ends any advice about the timetable. Broken teacups may still come first.
    game.obey(:reschedule(canteen, :later))
    if for_player(game).starts_with("Teacups broke") { continue }
    expect (for_player(game) == falls_flat) == (average is some(comfort) and comfort < 70)
    seen.add(average)
  }

  expect seen.has(none) and seen.has(69) and seen.has(70)
}
