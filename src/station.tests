fn outer(sector: geometry.Sector) -> Plot { Plot { sector, deck: :outer } }

fn Station.run_for(edit self, minutes: Int) {
  for _ in 0..minutes / clock.tick_minutes { @tick() }
}

test "a lone room pulls the center of mass toward it, until the pumps make up for it" {
  var station = Station.new([Room(outer(3), :home)])
  expect station.center_of_mass() == Vector { x: 500 * 8000 / 15_500 }

  station.run_for(14)
  expect station.center_of_mass().x > 0
  station.run_for(2)
  expect station.center_of_mass() == Vector {} and station.transfer is not none
  station.tick()
  expect station.transfer is none
}

test "rooms that face each other need no water" {
  var station = Station.new([Room(outer(1), :farm), Room(outer(7), :farm)])
  station.tick()
  expect station.imbalance() == Vector {} and station.tanks == Tanks.new()
}
