// The window, the cursor, the clock and the picture. Each view_*.tests file has another part of the
// screen, and view_driver.tests has the helpers that they share.
import ./first_station { canteen, farm, hall }
import ./plots { middle }
import ./view_driver { down, enter, game_at, left, paused_at, right, screen_after, up }

test "the cursor goes round the ring, and stops at the rim and the inner deck" {
  expect screen_after("").contains("12 o'clock, outer deck")
  expect screen_after(left + down).contains("11 o'clock, middle deck")
  expect screen_after(right + up + up).contains("1 o'clock, rim")
  expect screen_after(down.repeat(5)).contains("12 o'clock, inner deck")
}

test "a small window says what it needs, and q still quits" {
  var game = game_at(6, seed: 1)
  game.session.resize((79, 24))
  expect game.press("q").contains("needs 80 columns and 24 rows") and game.session.has_quit()
}

test "the clock runs, and the pumps with it" {
  var game = game_at(6, seed: 1)
  expect game.screen().contains("Day 1 06:00")
  expect game.wait(1).contains("Day 1 06:02") and game.screen().contains("Pumps  resting")

  // The hands leave twelve o'clock for the farm at eight.
  expect game.wait(39).contains("1 cask, 6 → 12 o'clock")
}

test "Space pauses, and choosing a pace carries on" {
  var game = game_at(6, seed: 1)
  _ = game.press(" ")
  expect game.wait(5).contains("06:00  PAUSED")
  _ = game.press("3")
  expect game.wait(5).contains("06:10  ▸▸▸")
}

test "time stands still while the window is too small" {
  var game = game_at(6, seed: 1)
  game.session.resize((80, 23))
  _ = game.wait(5)
  expect game.state.settlement.station.time.minute == 6 * 60
}

test "the signs count people as they go from home to lunch" {
  var game = game_at(6, seed: 1)
  expect game.wait(15).count("H6") == 2
  screen = game.wait(195)
  expect screen.contains("13:00") and screen.contains("C12") and not screen.contains("H6")
}

test "a slower spin leaves the homes too light" {
  var game = game_at(6, seed: 1)
  expect game.wait(25).contains("Wants 0.90-1.10 g: comfort 100%")
  expect game.press("+-------").contains("set to 3.00")
  screen = game.wait(120)
  expect screen.contains("3.00 rpm") and screen.contains("outer deck, 0.80 g")
  expect not screen.contains("comfort 100%")
}

test "an empty plot offers each room, and its letter builds it" {
  expect screen_after(right).contains("h Home       40 credits comfort 100%")
  screen = screen_after(right + "h")
  expect screen.contains("Home: 0 of 8 places") and screen.contains("110 cr")
}

test "brackets move an event by half an hour" {
  var game = game_at(6, seed: 1)
  expect game.press_at(canteen, "]][").contains("Lunch 12:30-14:00")
}

test "the keys for the spin, the timetable and the help each have a second key" {
  var game = paused_at(6)
  expect game.press("==_").contains("set to 3.35")
  expect game.press_at(canteen, "..,").contains("Lunch 12:30-14:00")
  expect game.press("/").contains("Grow the settlement")
}

test "a harvest and a concert stop at their earliest and latest times, and say why" {
  (room, presses, earliest, latest) = each(
    (farm, 2, "Harvest 06:00-09:00", "Harvest 18:00-21:00"),
    (hall, 18, "Concert 09:00-11:00", "Concert 21:00-23:00"),
  )
  var game = paused_at(6)
  first = game.press_at(room, "[".repeat(presses))
  expect first.contains(earliest) and not first.contains("Nobody would come")
  too_early = game.press("[")
  expect too_early.contains(earliest) and too_early.contains("Nobody would come any earlier.")

  last = game.press("]".repeat(24))
  expect last.contains(latest) and not last.contains("Nobody would come")
  too_late = game.press("]")
  expect too_late.contains(latest) and too_late.contains("Nobody would come any later.")
}

test "a refusal is shown for a while" {
  var game = game_at(6, seed: 1)
  expect game.press("x").contains("nowhere to sleep")
  expect not game.wait(41).contains("nowhere to sleep")
}

test "an order that's refused again says why again" {
  var game = game_at(6, seed: 1)
  _ = game.press("x")
  _ = game.wait(39)
  _ = game.press("x")
  expect game.wait(10).contains("nowhere to sleep")
}

// Each step is one of three orders that a home refuses, and then up to five seconds of waiting.
test "any refusal is on the screen for four seconds, whatever came before" (steps: [(u8, u8); 4]) {
  var game = game_at(6, seed: 1)
  _ = game.press(" ")
  for (choice, beats) in steps {
    (key, reason) =
      [("x", "nowhere to sleep"), ("h", "already built"), ("t", "on the rim")][choice % 3]
    _ = game.press(key)
    expect game.wait(beats % 50).contains(reason) == (beats % 50 < 40)
  }
}

test "a refusal goes at once when the next order is carried out" {
  expect not screen_after("x+").contains("nowhere to sleep")
}

test "news of a clash fits beside the mood" {
  var game = game_at(6)
  _ = game.press_at(hall, "[".repeat(12))
  expect game.play_to(0).contains("2 arrived. Concert at 6 o'clock: a clash made 12 miss it.\n")
}

test "the screen can be drawn at any size" {
  var game = game_at(6, seed: 1)
  (columns, rows) = (each(0, 1, 80, 81, 120, 400), each(0, 1, 24, 25, 150))
  game.session.resize((columns, rows))
  expect game.wait(2).contains("Wobble") == (columns >= 80 and rows >= 24)
}

test "the trace and the timetable widen from 36 columns to 54 in a window of 120" {
  (columns, width, harvest) = each((119, 36, "··F━━━━━"), (120, 54, "···F━━━━━━━━"))
  var game = paused_at(6)
  game.session.resize((columns, 24))
  lines = game.screen().lines()
  harvest_row = harvest + "·".repeat(width - harvest.char_count())
  expect lines.any(line => line.ends_with(" {harvest_row}"))

  // The mark for 06:00 is in the trace's first column.
  expect lines[5].char_list().find('▾') == columns - width
}

test "the second morning brings news of the shuttle, a headline event and advice" {
  var game = game_at(6, seed: 1)
  screen = game.wait(570)
  expect screen.contains("Day 2 06:00") and screen.contains("16/80 people")
  expect screen.contains(", 4 arrived. Every bed is taken.")
  expect screen.contains("* Dumpling day, C@4 12:00") and screen.contains("*C*")
}

test "the mark for the center of mass leaves the hub when a crowd moves" {
  var game = game_at(6, seed: 1)
  expect not game.screen().lines()[11].contains("+")
  screen = game.wait(194)
  expect screen.lines()[11].contains("+") and screen.lines()[12..15].any(line => line.contains("◆"))
}

test "no run of keys breaks the game or loses water" (choices: List<u8>) {
  var game = game_at(6, seed: 1)
  _ = game.screen()
  for choice in choices.first_items(40) {
    events = game.session.active_events()
    game.session.send_event(events[choice % events.size])
    _ = game.screen()
    if game.state.is_running() {
      for _ in 0..choice { game.state.beat() }
    }

    expect game.state.settlement.station.tanks.all.sum(tank => tank.casks) == 120
  }
}

test "a canteen that's built just before a late lunch serves it" {
  var game = paused_at(6)
  _ = game.press_at(canteen, "]]]]")
  _ = game.play_to(13, 40)
  expect game.press_at(middle(10), "c").contains("Lunch 14:00-15:30")
  _ = game.play_to(0)
  report = game.press("r")
  for figure in ["Lunch    93%", "Teacups  1 broken", "Mood     94", "Shuttle  4 arrived"] {
    expect report.contains(figure)
  }
}

test "a farm that's built just before a late harvest is picked" {
  var game = paused_at(6)
  _ = game.press_at(farm, "]".repeat(16))
  _ = game.play_to(14, 40)
  expect game.press_at(middle(2), "f").contains("Harvest 15:00-18:00")
  _ = game.play_to(0)
  expect game.press("r").contains("Harvest  24 meals")
}

test "a new canteen takes the latest lunch's time and moves no other, on the board and off it" {
  var game = paused_at(6)
  _ = game.press_at(canteen, each("", "d") + "[[")
  expect game.press_at(middle(10), "c").contains("Lunch 11:00")
  _ = game.press_at(canteen, "]]]]")
  expect game.press_at(middle(1), "c").contains("Lunch 13:00")
  _ = game.press(each("", enter))
  for (hour, lunch) in [(4, "Lunch 13:00"), (10, "Lunch 11:00"), (1, "Lunch 13:00")] {
    expect game.press_at(middle(hour)).contains(lunch)
  }
}

test "a canteen that replaces the only one has lunch at the usual time" {
  var game = paused_at(6)
  expect game.press_at(canteen, "]]]]").contains("Lunch 14:00-15:30")
  screen = game.press("xc")
  expect screen.contains("Lunch 12:00-13:30") and screen.contains(" 125 cr\n")
}
