// Building tanks and taking them down: the details, the price, the water and the refusals.
import ./first_station { look_alike }
import ./plots { rim }
import ./view_driver { game_at, paused_at, right, screen_after, up }
import ./waiting { play_to_midnight }

test "a tank is built and taken down on the rim only" {
  expect screen_after("t").contains("Tanks are on the rim")
  expect screen_after(up + right + "t").contains("Tank: 0 of 50 casks")
  expect screen_after(up + right + "tx").contains("t Empty tank")
  expect screen_after(up + "p").contains("p Pumps that lift 3, 200 credits")
}

test "a tank's details are all there at 80 by 24, on the board and off it" {
  var game = paused_at(6)
  (keys, valve, turn) = each(("", "open", "Shut"), ("v", "shut", "Open"))
  screen = game.press_at(rim(3), each("", "d") + keys + each("", "t"))
  for line in [
    "Tank: 50 of 50 casks, valve {valve}",
    "v {turn} it  x Take down, 50 credits",
    "i o Carry a cask in or out, 1 credit",
    "p Pumps that lift 2, 100 credits",
  ] {
    expect screen.contains("{line}\n")
  }

  expect screen.contains("3 o'clock, rim, 1.22 g\n") and not screen.contains("…")
}

test "x takes down a tank at once, for the price in its details, whatever the valves say" {
  var game = paused_at(6)
  valve_key = each("", "v")
  expect game.tanks() == [(12, 3), (3, 50), (6, 38), (9, 29)]
  _ = game.press_at(rim(0), valve_key)
  expect game.press_at(rim(9), valve_key).contains("x Take down, 29 credits")
  screen = game.press("x")
  expect game.tanks() == [(12, 32), (3, 50), (6, 38)]
  expect screen.contains(" 121 cr\n") and screen.contains("06:00  PAUSED")
  expect screen.contains("×32") == (valve_key == "v")
}

test "a tank's price follows the water that the pumps have moved" {
  var game = paused_at(12, 20)
  expect game.tanks() == [(12, 4), (3, 40), (6, 38), (9, 38)]
  expect game.press_at(rim(9)).contains("x Take down, 38 credits")
  expect game.press_at(rim(6), "x").contains(" 112 cr\n")
  expect game.tanks() == [(12, 40), (3, 40), (9, 40)]
}

test "while the pumps run, or after other orders, x costs what was on the screen" {
  var game = game_at(12, 10)
  _ = game.press_at(rim(each(3, 9)))
  _ = game.wait(each(0, 1, 7))
  shown = game.press(each("", "ooo", "dooo"))
  before = copy game.state.shown()
  _ = game.press("x")
  expect shown.contains("x Take down, {before.credits - game.state.shown().credits} credits")
  expect game.tanks().size == 3 and game.state.shown().station.time == before.station.time
}

test "an empty tank comes down for nothing, and only once" {
  var game = paused_at(6)
  expect game.press_at(rim(1), "t").contains("x Take down, 0 credits")
  expect game.press("x").contains(" 130 cr\n") and game.tanks().size == 4
  expect game.press("x").contains("There's no tank here.")
}

test "a tank can be taken down with the last credit" {
  var game = paused_at(6)
  expect game.press_at(rim(3), "px").contains(" 0 cr\n")
  expect game.tanks() == [(12, 40), (6, 40), (9, 40)]
}

test "on the board, taking down a tank is one order, and one u takes it back" {
  var game = paused_at(6)
  _ = game.press_at(rim(4), "dt")
  before = game.press_at(rim(3))
  screen = game.press("x")
  expect screen.contains("PLAN: 2 orders") and screen.contains(" 80 cr\n")
  expect screen.contains("cups 3 → 3, mood 89 → 90, shuttle +4 → +4")
  expect game.tanks() == [(12, 27), (6, 38), (9, 29), (4, 26)]

  expect game.press("u") == before
  expect before.contains(" 130 cr\n") and before.contains("mood 89 → 89")
  expect game.tanks() == [(12, 3), (3, 50), (6, 38), (9, 29), (4, 0)]
}

test "each cask of a tank that's taken down goes to the one that's then the emptiest" {
  var game = paused_at(6)
  expect game.press_at(rim(6), "x").contains(" 112 cr\n")
  expect game.tanks() == [(12, 35), (3, 50), (9, 35)]
}

test "of equally empty tanks, the oldest gets the cask" {
  var game = paused_at(6)
  for hour in [11, 1] { _ = game.press_at(rim(hour), "t") }
  expect game.press_at(rim(0), "x ").contains(" 107 cr\n")
  expect game.tanks() == [(3, 50), (6, 38), (9, 29), (11, 2), (1, 1)]
  play_to_midnight(edit game.state)
  screen = game.screen()
  expect screen.contains(" 2 broken") and screen.contains("Mood 92") and screen.contains(" 152 cr")
}

test "a tank can be taken down just after the pumps have emptied it" {
  var game = game_at(6, seed: 1)
  _ = game.press_at(rim(1), "ti")
  expect game.wait(1).contains("Pumps  1 cask, 1 → ")
  screen = game.press("x")
  expect screen.contains("t Empty tank") and screen.contains("Pumps  resting")
}

test "the pumps go on among the tanks that are left, though they were filling the one that's gone" {
  var game = game_at(12, 20)
  expect game.press_at(rim(0)).contains("Pumps  1 cask, 3 → 12 o'clock")
  expect game.press("x").contains("Pumps  resting")

  // The ring is now heaviest toward six o'clock, and has no tank across from that.
  expect game.wait(1).contains("Pumps  1 cask, 6 → 9 o'clock")
}

test "with one credit too few to take a tank down, none of its casks is carried" {
  var game = paused_at(6)
  _ = game.press_at(rim(6), "po")
  screen = game.press_at(rim(3), "x")
  expect screen.contains("You can't afford that yet.") and screen.contains(" 49 cr\n")
  expect game.tanks() == [(12, 4), (3, 50), (6, 37), (9, 29)]
}

test "x on one of the last three tanks is refused, and changes nothing" {
  var game = paused_at(6)
  _ = game.press_at(rim(9), each("x", "dx"))
  before = copy game.state.shown()
  expect game.press_at(rim(each(0, 3, 6)), "x")
    .contains("The other tanks have no room for its water.")
  expect look_alike(game.state.shown(), before)
}

test "one of the last three tanks still shows its price, and is refused first for that" {
  var game = paused_at(6)
  expect game.press_at(rim(9), "px").contains(" 21 cr\n")
  expect game.press_at(rim(0)).contains("x Take down, 32 credits")
  screen = game.press("x")
  expect screen.contains("You can't afford that yet.")
  expect screen.contains("Tank: 32 of 50 casks") and screen.contains(" 21 cr\n")
}
