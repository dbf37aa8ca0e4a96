// Orders about the spin, the rooms and the timetable, and how a refusal is shown.
import ./first_station { canteen, farm, hall }
import ./plots { middle }
import ./view_driver { enter, game_at, paused_at, right, screen_after }

test "a slower spin leaves the homes too light" {
  var game = game_at(6, seed: 1)
  expect game.wait(25).contains("Wants 0.90-1.10 g: comfort 100%")
  expect game.press("+-------").contains("set to 3.00")
  screen = game.wait(120)
  expect screen.contains("3.00 rpm") and screen.contains("outer deck, 0.80 g")
  expect not screen.contains("comfort 100%")
}

test "the keys for the spin, the timetable and the help each have a second key" {
  var game = paused_at(6)
  expect game.press("==_").contains("set to 3.35")
  expect game.press_at(canteen, "..,").contains("Lunch 12:30-14:00")
  expect game.press("/").contains("Grow the settlement")
}

test "an empty plot offers each room, and its letter builds it" {
  expect screen_after(right).contains("h Home       40 credits comfort 100%")
  screen = screen_after(right + "h")
  expect screen.contains("Home: 0 of 8 places") and screen.contains("110 cr")
}

test "brackets move an event by half an hour" {
  var game = game_at(6, seed: 1)
  expect game.press_at(canteen, "]][").contains("Lunch 12:30-14:00")
}

test "a harvest and a concert stop at their earliest and latest times, and say why" {
  (room, presses, earliest, latest) = each(
    (farm, 2, "Harvest 06:00-09:00", "Harvest 18:00-21:00"),
    (hall, 18, "Concert 09:00-11:00", "Concert 21:00-23:00"),
  )
  var game = paused_at(6)
  first = game.press_at(room, "[".repeat(presses))
  expect first.contains(earliest) and not first.contains("Nobody would come")
  too_early = game.press("[")
  expect too_early.contains(earliest) and too_early.contains("Nobody would come any earlier.")

  last = game.press("]".repeat(24))
  expect last.contains(latest) and not last.contains("Nobody would come")
  too_late = game.press("]")
  expect too_late.contains(latest) and too_late.contains("Nobody would come any later.")
}

test "a new canteen takes the latest lunch's time and moves no other, on the board and off it" {
  var game = paused_at(6)
  _ = game.press_at(canteen, each("", "d") + "[[")
  expect game.press_at(middle(10), "c").contains("Lunch 11:00")
  _ = game.press_at(canteen, "]]]]")
  expect game.press_at(middle(1), "c").contains("Lunch 13:00")
  _ = game.press(each("", enter))
  for (hour, lunch) in [(4, "Lunch 13:00"), (10, "Lunch 11:00"), (1, "Lunch 13:00")] {
    expect game.press_at(middle(hour)).contains(lunch)
  }
}

test "a canteen that replaces the only one has lunch at the usual time" {
  var game = paused_at(6)
  expect game.press_at(canteen, "]]]]").contains("Lunch 14:00-15:30")
  screen = game.press("xc")
  expect screen.contains("Lunch 12:00-13:30") and screen.contains(" 125 cr\n")
}

test "a canteen that's built just before a late lunch serves it" {
  var game = paused_at(6)
  _ = game.press_at(canteen, "]]]]")
  _ = game.play_to(13, 40)
  expect game.press_at(middle(10), "c").contains("Lunch 14:00-15:30")
  _ = game.play_to(0)
  report = game.press("r")
  for figure in ["Lunch    93%", "Teacups  1 broken", "Mood     94", "Shuttle  4 arrived"] {
    expect report.contains(figure)
  }
}

test "a farm that's built just before a late harvest is picked" {
  var game = paused_at(6)
  _ = game.press_at(farm, "]".repeat(16))
  _ = game.play_to(14, 40)
  expect game.press_at(middle(2), "f").contains("Harvest 15:00-18:00")
  _ = game.play_to(0)
  expect game.press("r").contains("Harvest  24 meals")
}

test "a refusal is shown for a while" {
  var game = game_at(6, seed: 1)
  expect game.press("x").contains("nowhere to sleep")
  expect not game.wait(41).contains("nowhere to sleep")
}

test "an order that's refused again says why again" {
  var game = game_at(6, seed: 1)
  _ = game.press("x")
  _ = game.wait(39)
  _ = game.press("x")
  expect game.wait(10).contains("nowhere to sleep")
}

// Each step is one of three orders that a home refuses, and then up to five seconds of waiting.
test "any refusal is on the screen for four seconds, whatever came before" (steps: [(u8, u8); 4]) {
  var game = game_at(6, seed: 1)
  _ = game.press(" ")
  for (choice, beats) in steps {
    (key, reason) =
      [("x", "nowhere to sleep"), ("h", "already built"), ("t", "on the rim")][choice % 3]
    _ = game.press(key)
    expect game.wait(beats % 50).contains(reason) == (beats % 50 < 40)
  }
}

test "a refusal goes at once when the next order is carried out" {
  expect not screen_after("x+").contains("nowhere to sleep")
}
