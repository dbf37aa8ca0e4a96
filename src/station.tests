import random
import ./plots { inner, outer, shuffled_plots }
import ./timetable { Activity, slot_minutes }
import ./waiting { run_for }

test "a lone room pulls the center of mass toward it, until the pumps make up for it" {
  var station = Station.new([Room(outer(3), :home)])
  expect station.center_of_mass() == Vector { x: 500 * 8000 / 15_500 }

  run_for(edit station, 14)
  expect station.center_of_mass().x > 0
  run_for(edit station, 2)
  expect station.center_of_mass() == Vector {} and station.transfer is not none
  station.tick()
  expect station.transfer is none
}

test "rooms that face each other need no water" {
  var station = Station.new([Room(outer(1), :farm), Room(outer(7), :farm)])
  station.tick()
  expect station.imbalance() == Vector {} and station.tanks == Tanks.new()
}

test "a resident's weight counts at home, halfway to lunch, and at the table" {
  var station = Station.new([Room(outer(0), :home), Room(outer(6), :canteen)])
  expect station.admit(100, 0) and station.load() == Vector {}

  run_for(edit station, 6 * 60 - 2)
  expect station.load() == Vector { y: 100 * 8000 }
  run_for(edit station, 18)
  expect station.load() == Vector { x: 100 * 8000 }
  run_for(edit station, 18)
  expect station.load() == Vector { y: -100 * 8000 } and station.headcount(outer(6)) == 1
}

test "all day, the center of mass and the spin answer to where each resident is standing" {
  hall = Room(inner(4), :hall)
  var station = Station.new([Room(outer(1), :home), Room(outer(9), :canteen), hall])
  for at in 0..8 { expect station.admit(50 + 8 * at, 2 * at) }
  while station.time.day == 1 {
    station.tick()
    var (mass, x, y, inertia) = (12_000.0, 0.0, 0.0, 12_000.0 * 70.0 * 70.0)
    for (kilograms, spot) in weights_on(station) {
      (meters, angle) = (F64(spot.level * 10), F64(spot.bearing * 10).to_radians())
      mass += F64(kilograms)
      x += F64(kilograms) * meters * angle.sin()
      y += F64(kilograms) * meters * angle.cos()
      inertia += F64(kilograms) * meters * meters
    }

    // The game drops fractions of a centimeter, and its sines have three digits.
    center = station.center_of_mass()
    expect (F64(center.x) - 100.0 * x / mass).abs() < 1.5
    expect (F64(center.y) - 100.0 * y / mass).abs() < 1.5
    expect F64(station.kilograms()) == mass and F64(station.inertia()) == inertia
  }
}

// Everything but the hull.
fn weights_on(station: Station) -> List<(Int, Spot)> {
  station.rooms.map(room => (room.kind.kilograms, room.plot.spot()))
    + station.residents.map(resident => (Int(resident.kilograms), resident.spot))
    + station.tanks.all.map(tank => (25 * tank.casks, Spot { bearing: 3 * tank.sector, level: 10 }))
}

test "newcomers spread over the homes, until every bed is taken" {
  var station = Station.new([Room(outer(0), :home), Room(outer(6), :home)])
  expect station.admit(70, 0) and station.admit(70, 0)
  expect station.places_taken(outer(0)) == 1
  for _ in 0..14 { expect station.admit(70, 0) }
  expect not station.admit(70, 0) and station.residents.size == 16
}

test "the heavy side is nearer the center of mass, so it has less gravity" {
  station = Station.new([Room(outer(3), :farm)])
  expect station.gravity_at(outer(3)) < station.gravity_at(outer(0)) < station.gravity_at(outer(9))
  expect station.wobble() == 43  // 3.56 m off center, at 3.3 rpm
}

test "a concert near the hub speeds the ring up, and going home slows it down" {
  hall = Room(inner(0), :hall)
  var station = Station.new([Room(outer(0), :home), hall])
  for _ in 0..8 { expect station.admit(100, 0) }
  run_for(edit station, 12 * 60 - 2)
  expect station.spin.rate == 3300
  run_for(edit station, 8)
  expect station.spin.rate > 3400
  run_for(edit station, 112)
  expect station.spin.rate == 3300
  run_for(edit station, 8)
  expect station.spin.rate < 3200
}

test "a room that's built before its kind's events begin keeps nobody away from them" (seed: u64) {
  var rng = random.new(seed)
  activity = Activity.all[rng.below(3)]
  kind = rooms.venue_for(activity)
  plots = shuffled_plots(edit rng)
  slots = (activity.latest - activity.earliest) / slot_minutes
  venues = plots[4..5 + rng.below(3)].map(plot => Room {
    plot,
    kind,
    start: activity.latest - rng.below(slots) * slot_minutes,
  })

  var station = Station.new(plots[..3].map(plot => Room(plot, :home)) + venues)
  while station.admit(70, rng.below(15)) {}

  first = station.events().map(event => event.start).min() else panic("there's a venue")
  run_for(edit station, rng.below(first - station.time.minute))
  station.build(plots[3], kind)

  var arrived = Set<Int>()
  while station.time.day == 1 {
    station.tick()
    for at, resident in station.residents {
      if resident.engagement(station.time.minute)?.plot.spot() == resident.spot { arrived.add(at) }
    }
  }

  expect arrived.size == min(station.residents.size, station.places_in(kind))
}
