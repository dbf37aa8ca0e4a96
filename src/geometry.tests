test "a position is where trigonometry puts it, to within 5 cm" {
  spot = Spot { bearing: each(0..bearing_count), level: each(0..=10) }
  angle = F64(spot.bearing * 10).to_radians()
  centimeters = F64(spot.meters_from_hub() * 100)
  expect (F64(spot.position().x) - centimeters * angle.sin()).abs() <= 5.0
  expect (F64(spot.position().y) - centimeters * angle.cos()).abs() <= 5.0
}

test "opposite plots cancel exactly" {
  plot = Plot { sector: each(0..sector_count), deck: each(Deck.all) }
  expect plot.turned(6).spot().position() == plot.spot().position().times(-1)
}

expect Plot { sector: 3, deck: :outer }.spot().position() == Vector { x: 8000 }
expect Plot { sector: 1, deck: :rim }.turned(-1).title() == "12 o'clock, rim"

test "a walk takes the short way past twelve o'clock, and then the lift" {
  goal = Spot { bearing: 35, level: 6 }
  var spot = Spot { bearing: 1, level: 8 }
  for (bearing, level) in [(0, 8), (35, 8), (35, 7), (35, 6), (35, 6)] {
    spot = spot.step_toward(goal)
    expect spot == Spot { bearing, level }
  }
}
