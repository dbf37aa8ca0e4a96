// The window, the cursor, the clock and the picture. Each view_*.tests file has another part of the
// screen, and view_driver.tests has the helpers that they share.
import ./first_station { canteen, farm, hall, look_alike }
import ./plots { middle, rim }
import ./view_driver { down, enter, game_at, left, paused_at, right, screen_after, up }
import ./waiting { play_to_midnight }

test "the cursor goes round the ring, and stops at the rim and the inner deck" {
  expect screen_after("").contains("12 o'clock, outer deck")
  expect screen_after(left + down).contains("11 o'clock, middle deck")
  expect screen_after(right + up + up).contains("1 o'clock, rim")
  expect screen_after(down.repeat(5)).contains("12 o'clock, inner deck")
}

test "a small window says what it needs, and q still quits" {
  var game = game_at(6, seed: 1)
  game.session.resize((79, 24))
  expect game.press("q").contains("needs 80 columns and 24 rows") and game.session.has_quit()
}

test "the clock runs, and the pumps with it" {
  var game = game_at(6, seed: 1)
  expect game.screen().contains("Day 1 06:00")
  expect game.wait(1).contains("Day 1 06:02") and game.screen().contains("Pumps  resting")

  // The hands leave twelve o'clock for the farm at eight.
  expect game.wait(39).contains("1 cask, 6 → 12 o'clock")
}

test "Space pauses, and choosing a pace carries on" {
  var game = game_at(6, seed: 1)
  _ = game.press(" ")
  expect game.wait(5).contains("06:00  PAUSED")
  _ = game.press("3")
  expect game.wait(5).contains("06:10  ▸▸▸")
}

test "time stands still while the window is too small" {
  var game = game_at(6, seed: 1)
  game.session.resize((80, 23))
  _ = game.wait(5)
  expect game.state.settlement.station.time.minute == 6 * 60
}

test "the signs count people as they go from home to lunch" {
  var game = game_at(6, seed: 1)
  expect game.wait(15).count("H6") == 2
  screen = game.wait(195)
  expect screen.contains("13:00") and screen.contains("C12") and not screen.contains("H6")
}

test "a slower spin leaves the homes too light" {
  var game = game_at(6, seed: 1)
  expect game.wait(25).contains("Wants 0.90-1.10 g: comfort 100%")
  expect game.press("+-------").contains("set to 3.00")
  screen = game.wait(120)
  expect screen.contains("3.00 rpm") and screen.contains("outer deck, 0.80 g")
  expect not screen.contains("comfort 100%")
}

test "an empty plot offers each room, and its letter builds it" {
  expect screen_after(right).contains("h Home       40 credits comfort 100%")
  screen = screen_after(right + "h")
  expect screen.contains("Home: 0 of 8 places") and screen.contains("110 cr")
}

test "brackets move an event by half an hour" {
  var game = game_at(6, seed: 1)
  expect game.press_at(canteen, "]][").contains("Lunch 12:30-14:00")
}

test "the keys for the spin, the timetable and the help each have a second key" {
  var game = paused_at(6)
  expect game.press("==_").contains("set to 3.35")
  expect game.press_at(canteen, "..,").contains("Lunch 12:30-14:00")
  expect game.press("/").contains("Grow the settlement")
}

test "a harvest and a concert stop at their earliest and latest times, and say why" {
  (room, presses, earliest, latest) = each(
    (farm, 2, "Harvest 06:00-09:00", "Harvest 18:00-21:00"),
    (hall, 18, "Concert 09:00-11:00", "Concert 21:00-23:00"),
  )
  var game = paused_at(6)
  first = game.press_at(room, "[".repeat(presses))
  expect first.contains(earliest) and not first.contains("Nobody would come")
  too_early = game.press("[")
  expect too_early.contains(earliest) and too_early.contains("Nobody would come any earlier.")

  last = game.press("]".repeat(24))
  expect last.contains(latest) and not last.contains("Nobody would come")
  too_late = game.press("]")
  expect too_late.contains(latest) and too_late.contains("Nobody would come any later.")
}

test "a refusal is shown for a while" {
  var game = game_at(6, seed: 1)
  expect game.press("x").contains("nowhere to sleep")
  expect not game.wait(41).contains("nowhere to sleep")
}

test "an order that's refused again says why again" {
  var game = game_at(6, seed: 1)
  _ = game.press("x")
  _ = game.wait(39)
  _ = game.press("x")
  expect game.wait(10).contains("nowhere to sleep")
}

// Each step is one of three orders that a home refuses, and then up to five seconds of waiting.
test "any refusal is on the screen for four seconds, whatever came before" (steps: [(u8, u8); 4]) {
  var game = game_at(6, seed: 1)
  _ = game.press(" ")
  for (choice, beats) in steps {
    (key, reason) =
      [("x", "nowhere to sleep"), ("h", "already built"), ("t", "on the rim")][choice % 3]
    _ = game.press(key)
    expect game.wait(beats % 50).contains(reason) == (beats % 50 < 40)
  }
}

test "a refusal goes at once when the next order is carried out" {
  expect not screen_after("x+").contains("nowhere to sleep")
}

test "a tank is built and taken down on the rim only" {
  expect screen_after("t").contains("Tanks are on the rim")
  expect screen_after(up + right + "t").contains("Tank: 0 of 50 casks")
  expect screen_after(up + right + "tx").contains("t Empty tank")
  expect screen_after(up + "p").contains("p Pumps that lift 3, 200 credits")
}

test "a tank can be taken down just after the pumps have emptied it" {
  var game = game_at(6, seed: 1)
  _ = game.press_at(rim(1), "ti")
  expect game.wait(1).contains("Pumps  1 cask, 1 → ")
  screen = game.press("x")
  expect screen.contains("t Empty tank") and screen.contains("Pumps  resting")
}

test "news of a clash fits beside the mood" {
  var game = game_at(6)
  _ = game.press_at(hall, "[".repeat(12))
  expect game.play_to(0).contains("2 arrived. Concert at 6 o'clock: a clash made 12 miss it.\n")
}

test "the screen can be drawn at any size" {
  var game = game_at(6, seed: 1)
  (columns, rows) = (each(0, 1, 80, 81, 120, 400), each(0, 1, 24, 25, 150))
  game.session.resize((columns, rows))
  expect game.wait(2).contains("Wobble") == (columns >= 80 and rows >= 24)
}

test "the trace and the timetable widen from 36 columns to 54 in a window of 120" {
  (columns, width, harvest) = each((119, 36, "··F━━━━━"), (120, 54, "···F━━━━━━━━"))
  var game = paused_at(6)
  game.session.resize((columns, 24))
  lines = game.screen().lines()
  harvest_row = harvest + "·".repeat(width - harvest.char_count())
  expect lines.any(line => line.ends_with(" {harvest_row}"))

  // The mark for 06:00 is in the trace's first column.
  expect lines[5].char_list().find('▾') == columns - width
}

test "the second morning brings news of the shuttle, a headline event and advice" {
  var game = game_at(6, seed: 1)
  screen = game.wait(570)
  expect screen.contains("Day 2 06:00") and screen.contains("16/80 people")
  expect screen.contains(", 4 arrived. Every bed is taken.")
  expect screen.contains("* Dumpling day, C@4 12:00") and screen.contains("*C*")
}

test "the mark for the center of mass leaves the hub when a crowd moves" {
  var game = game_at(6, seed: 1)
  expect not game.screen().lines()[11].contains("+")
  screen = game.wait(194)
  expect screen.lines()[11].contains("+") and screen.lines()[12..15].any(line => line.contains("◆"))
}

test "no run of keys breaks the game or loses water" (choices: List<u8>) {
  var game = game_at(6, seed: 1)
  _ = game.screen()
  for choice in choices.first_items(40) {
    events = game.session.active_events()
    game.session.send_event(events[choice % events.size])
    _ = game.screen()
    if game.state.is_running() {
      for _ in 0..choice { game.state.beat() }
    }

    expect game.state.settlement.station.tanks.all.sum(tank => tank.casks) == 120
  }
}

test "a tank's details are all there at 80 by 24, on the board and off it" {
  var game = paused_at(6)
  (keys, valve, turn) = each(("", "open", "Shut"), ("v", "shut", "Open"))
  screen = game.press_at(rim(3), each("", "d") + keys + each("", "t"))
  for line in [
    "Tank: 50 of 50 casks, valve {valve}",
    "v {turn} it  x Take down, 50 credits",
    "i o Carry a cask in or out, 1 credit",
    "p Pumps that lift 2, 100 credits",
  ] {
    expect screen.contains("{line}\n")
  }

  expect screen.contains("3 o'clock, rim, 1.22 g\n") and not screen.contains("…")
}

test "x takes down a tank at once, for the price in its details, whatever the valves say" {
  var game = paused_at(6)
  valve_key = each("", "v")
  expect game.tanks() == [(12, 3), (3, 50), (6, 38), (9, 29)]
  _ = game.press_at(rim(0), valve_key)
  expect game.press_at(rim(9), valve_key).contains("x Take down, 29 credits")
  screen = game.press("x")
  expect game.tanks() == [(12, 32), (3, 50), (6, 38)]
  expect screen.contains(" 121 cr\n") and screen.contains("06:00  PAUSED")
  expect screen.contains("×32") == (valve_key == "v")
}

test "each of its casks goes to the tank that's then the emptiest" {
  var game = paused_at(6)
  expect game.press_at(rim(6), "x").contains(" 112 cr\n")
  expect game.tanks() == [(12, 35), (3, 50), (9, 35)]
}

test "of equally empty tanks, the oldest gets the cask" {
  var game = paused_at(6)
  for hour in [11, 1] { _ = game.press_at(rim(hour), "t") }
  expect game.press_at(rim(0), "x ").contains(" 107 cr\n")
  expect game.tanks() == [(3, 50), (6, 38), (9, 29), (11, 2), (1, 1)]
  play_to_midnight(edit game.state)
  screen = game.screen()
  expect screen.contains(" 2 broken") and screen.contains("Mood 92") and screen.contains(" 152 cr")
}

test "a tank can be taken down with the last credit" {
  var game = paused_at(6)
  expect game.press_at(rim(3), "px").contains(" 0 cr\n")
  expect game.tanks() == [(12, 40), (6, 40), (9, 40)]
}

test "with one credit too few, none of its casks is carried" {
  var game = paused_at(6)
  _ = game.press_at(rim(6), "po")
  screen = game.press_at(rim(3), "x")
  expect screen.contains("You can't afford that yet.") and screen.contains(" 49 cr\n")
  expect game.tanks() == [(12, 4), (3, 50), (6, 37), (9, 29)]
}

test "on the board, taking down a tank is one order, and one u takes it back" {
  var game = paused_at(6)
  _ = game.press_at(rim(4), "dt")
  before = game.press_at(rim(3))
  screen = game.press("x")
  expect screen.contains("PLAN: 2 orders") and screen.contains(" 80 cr\n")
  expect screen.contains("cups 3 → 3, mood 89 → 90, shuttle +4 → +4")
  expect game.tanks() == [(12, 27), (6, 38), (9, 29), (4, 26)]

  expect game.press("u") == before
  expect before.contains(" 130 cr\n") and before.contains("mood 89 → 89")
  expect game.tanks() == [(12, 3), (3, 50), (6, 38), (9, 29), (4, 0)]
}

test "a tank's price follows the water that the pumps have moved" {
  var game = paused_at(12, 20)
  expect game.tanks() == [(12, 4), (3, 40), (6, 38), (9, 38)]
  expect game.press_at(rim(9)).contains("x Take down, 38 credits")
  expect game.press_at(rim(6), "x").contains(" 112 cr\n")
  expect game.tanks() == [(12, 40), (3, 40), (9, 40)]
}

test "an empty tank comes down for nothing, and only once" {
  var game = paused_at(6)
  expect game.press_at(rim(1), "t").contains("x Take down, 0 credits")
  expect game.press("x").contains(" 130 cr\n") and game.tanks().size == 4
  expect game.press("x").contains("There's no tank here.")
}

test "x on one of the last three tanks is refused, and changes nothing" {
  var game = paused_at(6)
  _ = game.press_at(rim(9), each("x", "dx"))
  before = copy game.state.shown()
  expect game.press_at(rim(each(0, 3, 6)), "x")
    .contains("The other tanks have no room for its water.")
  expect look_alike(game.state.shown(), before)
}

test "one of the last three tanks still shows its price, and is refused first for that" {
  var game = paused_at(6)
  expect game.press_at(rim(9), "px").contains(" 21 cr\n")
  expect game.press_at(rim(0)).contains("x Take down, 32 credits")
  screen = game.press("x")
  expect screen.contains("You can't afford that yet.")
  expect screen.contains("Tank: 32 of 50 casks") and screen.contains(" 21 cr\n")
}

test "while the pumps run, or after other orders, x costs what was on the screen" {
  var game = game_at(12, 10)
  _ = game.press_at(rim(each(3, 9)))
  _ = game.wait(each(0, 1, 7))
  shown = game.press(each("", "ooo", "dooo"))
  before = copy game.state.shown()
  _ = game.press("x")
  expect shown.contains("x Take down, {before.credits - game.state.shown().credits} credits")
  expect game.tanks().size == 3 and game.state.shown().station.time == before.station.time
}

test "the pumps go on among the tanks that are left, though they were filling the one that's gone" {
  var game = game_at(12, 20)
  expect game.press_at(rim(0)).contains("Pumps  1 cask, 3 → 12 o'clock")
  expect game.press("x").contains("Pumps  resting")

  // The ring is now heaviest toward six o'clock, and has no tank across from that.
  expect game.wait(1).contains("Pumps  1 cask, 6 → 9 o'clock")
}

test "a canteen that's built just before a late lunch serves it" {
  var game = paused_at(6)
  _ = game.press_at(canteen, "]]]]")
  _ = game.play_to(13, 40)
  expect game.press_at(middle(10), "c").contains("Lunch 14:00-15:30")
  _ = game.play_to(0)
  report = game.press("r")
  for figure in ["Lunch    93%", "Teacups  1 broken", "Mood     94", "Shuttle  4 arrived"] {
    expect report.contains(figure)
  }
}

test "a farm that's built just before a late harvest is picked" {
  var game = paused_at(6)
  _ = game.press_at(farm, "]".repeat(16))
  _ = game.play_to(14, 40)
  expect game.press_at(middle(2), "f").contains("Harvest 15:00-18:00")
  _ = game.play_to(0)
  expect game.press("r").contains("Harvest  24 meals")
}

test "a new canteen takes the latest lunch's time and moves no other, on the board and off it" {
  var game = paused_at(6)
  _ = game.press_at(canteen, each("", "d") + "[[")
  expect game.press_at(middle(10), "c").contains("Lunch 11:00")
  _ = game.press_at(canteen, "]]]]")
  expect game.press_at(middle(1), "c").contains("Lunch 13:00")
  _ = game.press(each("", enter))
  for (hour, lunch) in [(4, "Lunch 13:00"), (10, "Lunch 11:00"), (1, "Lunch 13:00")] {
    expect game.press_at(middle(hour)).contains(lunch)
  }
}

test "a canteen that replaces the only one has lunch at the usual time" {
  var game = paused_at(6)
  expect game.press_at(canteen, "]]]]").contains("Lunch 14:00-15:30")
  screen = game.press("xc")
  expect screen.contains("Lunch 12:00-13:30") and screen.contains(" 125 cr\n")
}
