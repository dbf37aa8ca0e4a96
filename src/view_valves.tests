// Shut valves, as the picture, the gauges and the steward show them.
import ./plots { rim }
import ./view_driver { game_at, paused_at }

const open_the_valves = "The pumps can't reach the water. Open the valves."

test "the pumps leave a shut tank alone, but water can be carried to it" {
  var game = game_at(6, seed: 1)
  expect game.screen().contains("▁03")
  expect game.press_at(rim(0), "viiio").contains("146 cr")
  screen = game.wait(50)
  expect screen.contains("×05") and screen.contains("valve shut") and screen.contains("v Open it")
}

test "Cause, the tags and the steward all point at shut valves" {
  var game = game_at(8)
  _ = game.turn_valves()
  screen = game.play_to(22)
  expect screen.contains("Cause  Shut valves") and screen.contains(" V\n")
  expect screen.contains(open_the_valves)
}

test "the steward asks for the valves while the harvest is named, until they're opened" {
  var game = paused_at(8)
  _ = game.turn_valves()
  screen = game.play_to(9)
  expect not screen.contains("Cause  ") and not screen.contains(open_the_valves)
  for hours in [11, 15, 18] {
    game.expect_rattle(hours, 0, 58, "Harvest at 8 o'clock")
    expect game.screen().contains(open_the_valves)
  }

  expect not game.turn_valves().contains(open_the_valves)
  expect game.turn_valves().contains(open_the_valves)
}

test "the steward doesn't ask for a valve that the pumps can do without" {
  var game = paused_at(8)
  _ = game.press_at(rim(9), "v")
  for minutes in 8 * 60..24 * 60 by 2 {
    screen = game.play_to(0, minutes)
    expect not screen.contains(open_the_valves)
    if minutes == 12 * 60 + 30 { expect screen.contains("Wobble  48 mg") }
  }
}
