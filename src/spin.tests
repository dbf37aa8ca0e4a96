import math { tau }

test "gravity is the radius times the square of the angular speed" (rate: Setting) {
  radians_per_second = F64(rate) / 1000.0 * tau / 60.0
  expected = radians_per_second * radians_per_second * 80.0 / 9.80665 * 1000.0
  expect (F64(Spin { rate }.gravity_at(8000)) - expected).abs() < 1.01
}

test "the motor takes its time, and stops at the setting" {
  var spin = Spin.new()
  expect spin.turn_dial(-1)
  spin.tick(100, 100)
  expect spin.rate == 3295
  for _ in 0..20 { spin.tick(100, 100) }
  expect spin.rate == 3250
}

test "the dial has two ends" {
  var spin = Spin.new()
  expect spin.turn_dial(24) and not spin.turn_dial(1) and spin.setting == 4500
  expect spin.turn_dial(-50) and not spin.turn_dial(-1) and spin.setting == 2000
}
