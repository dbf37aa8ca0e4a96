// The drawing board: opening and leaving it, and then what it forecasts.
import ./first_station { canteen, farm, game_with, hall, look_alike }
import ./plots { inner, middle, outer }
import ./view_driver {
  Game, down, enter, escape, game_at, left, paused_at, right, screen_after, up,
}
import ./waiting { play_to_midnight }

// With no orders, the first day of seed 7 ends like this.
fn Game.expect_usual_first_day(edit self) {
  play_to_midnight(edit @state)
  screen = @screen()
  expect screen.contains("Mood 89, 4 arrived.") and screen.contains("194 cr")
  expect screen.contains(" 3 broken") and screen.contains("* The Coriolis Quartet, M@6")
  expect look_alike(@state.settlement, game_at(0).state.settlement)
}

test "the board opens with an empty plan, by day or night, and time stands still there" {
  hours = each(6, 13, 1)
  var game = game_at(hours)
  expect game.screen().contains("d plan  r report  ? help  q quit")
  opened = game.press("d")
  expect opened.contains("PLAN: 0 orders") and opened.contains("{hours.zero_pad(2)}:00")
  expect opened.contains("u take back  enter carry out  esc drop")
  expect game.press(" 123du") == opened and game.wait(20) == opened
}

test "the board doesn't open through a dialog" {
  expect not screen_after("rd" + enter).contains("PLAN")
}

test "the picture, the timetable, the credits and the details show the plan" {
  var game = game_at(6)
  screen = game.press_at(middle(2), "df]]+")
  expect screen.contains("PLAN: 4 orders") and screen.contains("100 cr")
  expect screen.count(" F ") == 2 and screen.contains("··F━F█████··")
  expect screen.contains("Harvest 08:00-11:00") and screen.contains("set to 3.35")
  expect game.press("d") == screen and look_alike(game.state.settlement, game_with([]))
}

test "u brings back a home with its people, and then the whole price of another" {
  var game = game_at(6)
  _ = game.press_at(outer(6), "dh")
  moved = game.press_at(outer(0), "x")
  expect moved.contains("130 cr") and moved.contains("cups 3 → 2, mood 89 → 92, shuttle +4 → +4")
  back = game.press("u")
  expect back.contains("Home: 6 of 8 places") and back.contains("110 cr")
  expect back.contains("cups 3 → 3, mood 89 → 89, shuttle +4 → +6")
  expect back.contains("PLAN: 1 order ") and game.press("u").contains("150 cr")
}

test "Enter is the same as giving the orders in a pause, and Escape as giving none" {
  var planner = game_at(12, 30), player = game_at(12, 30)
  keys = "x" + right + "hh" + left + "x-" + up + "vi" + right.repeat(4) + down + down + "]px"
  _ = planner.press(" d" + keys)
  _ = player.press(" ")
  if each(true, false) {
    expect planner.press(enter) == player.press(keys)
  } else {
    expect planner.press(escape) == player.press(right.repeat(4) + down)
  }

  expect look_alike(planner.state.settlement, player.state.settlement)
}

test "leaving the board keeps the pause" {
  var game = game_at(6)
  _ = game.press(" d3+" + each(enter, escape))
  expect game.wait(5).contains("06:00  PAUSED")
}

test "leaving the board keeps the pace, and the game runs on from the same minute" {
  var game = game_at(6)
  _ = game.press("3")
  _ = game.wait(5)
  _ = game.press("d1 ")
  _ = game.wait(50)
  expect game.press(each(enter, escape)).contains("06:10  ▸▸▸")
  expect game.wait(5).contains("06:20  ▸▸▸")
}

test "a refusal goes when an order is taken back, or the board is opened or left" {
  expect screen_after("d+x").contains("nowhere to sleep")
  expect not screen_after(each("xd", "d+xu", "dx" + enter, "dx" + escape)).contains("nowhere")
}

test "a key that closes a dialog on the board does nothing else" {
  var game = game_at(6)
  planned = game.press("d+")
  expect game.press(each("?", "r", "q")).contains("enter back to the plan")
  expect game.press("u+" + each(enter, escape, " ")) == planned and not game.state.is_paused
}

test "from the board, q quits, and a new game drops the plan" {
  var game = game_at(8)
  screen = game.press_at(outer(1), "dhqn")
  expect screen.contains("Day 1 06:00  ▸") and screen.contains("150 cr")
  expect game.press("d").contains("PLAN: 0 orders")
  _ = game.press("qq")
  expect game.session.has_quit()
}

test "an empty plan has the same forecast on both sides, and no news of the next headline" {
  (hours, minutes) = each((6, 0), (23, 58))
  var game = game_at(hours, minutes)
  screen = game.press("d")
  expect screen.contains("\nTonight: cups 3 → 3, mood 89 → 89, shuttle +4 → +4\n")
  expect screen.contains("F@8") and screen.contains("C@4") and screen.contains("M@6")
  expect screen.contains("▾")
    and not screen.contains("*")
    and not screen.contains("Rooms that face")
}

test "a plan can't spend more than there is, and comes out as it was forecast" {
  var game = game_at(6)
  expect game.plan_facing_rooms().contains(" 10 cr")
  refused = game.press_at(inner(0), "m")
  expect refused.contains("You can't afford that yet.") and refused.contains("PLAN: 3 orders")
  expect refused.contains("cups 3 → 0, mood 89 → 96, shuttle +4 → +8")

  _ = game.press(enter)
  play_to_midnight(edit game.state)
  report = game.press("r")
  expect ["Homes    100%", "Lunch    93%", "Concert  97%", "8 arrived", " 56 cr"].all(
    figure => report.contains(figure)
  )
}

test "the board shows what shutting every valve would do, and Escape leaves them open" {
  var game = game_at(8)
  _ = game.press("d")
  screen = game.turn_valves()
  expect screen.contains("cups 3 → 63, mood 89 → 0, shuttle +4 → -5") and screen.contains(" V\n")
  expect game.press("r" + enter).contains("PLAN: 4 orders")
  expect not game.press(escape).contains("×")
  game.expect_usual_first_day()
}

test "the board warns of a clash, which goes when the harvest is moved back" {
  var game = game_at(6)
  clashing = game.press_at(farm, "d" + "]".repeat(10))
  expect clashing.contains("PLAN: 10 orders")
  expect clashing.contains("cups 3 → 1, mood 89 → 63, shuttle +4 → +1")
  expect clashing.contains("Lunch at 4 o'clock: a clash will make 10 miss it.")

  mended = game.press("uuuu")
  expect mended.contains("Harvest 10:00") and not mended.contains("clash")
  expect mended.contains("cups 3 → 2, mood 89 → 92, shuttle +4 → +4")
  expect game.press(escape).contains("Harvest 07:00")
  game.expect_usual_first_day()
}

test "the figures, a clash and a refusal are seen together" {
  var game = game_at(6)
  _ = game.press_at(farm, "d")
  screen = game.press("]".repeat(10) + "h")
  expect screen.lines()[20..23] == [
    "Tonight: cups 3 → 1, mood 89 → 63, shuttle +4 → +1",
    "Lunch at 4 o'clock: a clash will make 10 miss it.",
    "Something is already built here.",
  ]
  expect screen.contains("F@8") and screen.contains("Harvest 12:00") and not screen.contains("…")
}

test "at night the board foresees the coming day's clash, and leaves yesterday's to the steward" {
  var game = game_at(6)
  _ = game.press_at(hall, "[".repeat(12))
  _ = game.play_to(1)
  opened = game.press("d")
  expect opened.contains("cups 5 → 5, mood 59 → 59, shuttle 0 → 0") and not opened.contains("▾")
  expect opened.contains("Concert at 6 o'clock: a clash will make 14 miss it.")

  mended = game.press("]".repeat(12))
  expect mended.contains("cups 5 → 9, mood 59 → 76, shuttle 0 → +2")
    and not mended.contains("clash")
  expect game.press(escape).contains("Concert at 6 o'clock: a clash made 12 miss it.")
}

test "at night the board's gauges are yesterday's, and its forecast is the coming day's" {
  var game = paused_at(1)
  screen = game.press("d")
  expect screen.contains("Day 2 01:00") and screen.contains(" 3 broken")
  expect screen.contains("Worst  Lunch at 4 o'clock")
  expect screen.contains("cups 11 → 11, mood 71 → 71, shuttle 0 → 0")
}

test "a forecast in which everybody leaves doesn't end the game" {
  var game = game_at(6)
  _ = game.press_at(canteen, "-".repeat(26) + "x")
  while game.state.settlement.station.residents.size > 4 { play_to_midnight(edit game.state) }
  people = game.state.settlement.station.residents.size
  screen = game.press("d")
  expect screen.contains("shuttle -{people} → -{people}") and screen.contains(" {people}/80 people")
  expect game.state.dialog is none
  _ = game.press(each(enter, escape))
  play_to_midnight(edit game.state)
  expect game.screen().contains("Everybody has left")
}
