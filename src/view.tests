// The window, the cursor, the clock, the picture and the morning's news. Each view_*.tests file has
// another part of the screen, and view_driver.tests has the helpers that they share.
import ./first_station { hall }
import ./view_driver { down, game_at, left, paused_at, right, screen_after, up }

test "the screen can be drawn at any size" {
  var game = game_at(6, seed: 1)
  (columns, rows) = (each(0, 1, 80, 81, 120, 400), each(0, 1, 24, 25, 150))
  game.session.resize((columns, rows))
  expect game.wait(2).contains("Wobble") == (columns >= 80 and rows >= 24)
}

test "the trace and the timetable widen from 36 columns to 54 in a window of 120" {
  (columns, width, harvest) = each((119, 36, "··F━━━━━"), (120, 54, "···F━━━━━━━━"))
  var game = paused_at(6)
  game.session.resize((columns, 24))
  lines = game.screen().lines()
  harvest_row = harvest + "·".repeat(width - harvest.char_count())
  expect lines.any(line => line.ends_with(" {harvest_row}"))

  // The mark for 06:00 is in the trace's first column.
  expect lines[5].char_list().find('▾') == columns - width
}

test "a small window says what it needs, and q still quits" {
  var game = game_at(6, seed: 1)
  game.session.resize((79, 24))
  expect game.press("q").contains("needs 80 columns and 24 rows") and game.session.has_quit()
}

test "time stands still while the window is too small" {
  var game = game_at(6, seed: 1)
  game.session.resize((80, 23))
  _ = game.wait(5)
  expect game.state.settlement.station.time.minute == 6 * 60
}

test "the cursor goes round the ring, and stops at the rim and the inner deck" {
  expect screen_after("").contains("12 o'clock, outer deck")
  expect screen_after(left + down).contains("11 o'clock, middle deck")
  expect screen_after(right + up + up).contains("1 o'clock, rim")
  expect screen_after(down.repeat(5)).contains("12 o'clock, inner deck")
}

test "the clock runs, and the pumps with it" {
  var game = game_at(6, seed: 1)
  expect game.screen().contains("Day 1 06:00")
  expect game.wait(1).contains("Day 1 06:02") and game.screen().contains("Pumps  resting")

  // The hands leave twelve o'clock for the farm at eight.
  expect game.wait(39).contains("1 cask, 6 → 12 o'clock")
}

test "Space pauses, and choosing a pace carries on" {
  var game = game_at(6, seed: 1)
  _ = game.press(" ")
  expect game.wait(5).contains("06:00  PAUSED")
  _ = game.press("3")
  expect game.wait(5).contains("06:10  ▸▸▸")
}

test "the signs count people as they go from home to lunch" {
  var game = game_at(6, seed: 1)
  expect game.wait(15).count("H6") == 2
  screen = game.wait(195)
  expect screen.contains("13:00") and screen.contains("C12") and not screen.contains("H6")
}

test "the mark for the center of mass leaves the hub when a crowd moves" {
  var game = game_at(6, seed: 1)
  expect not game.screen().lines()[11].contains("+")
  screen = game.wait(194)
  expect screen.lines()[11].contains("+") and screen.lines()[12..15].any(line => line.contains("◆"))
}

test "the second morning brings news of the shuttle, a headline event and advice" {
  var game = game_at(6, seed: 1)
  screen = game.wait(570)
  expect screen.contains("Day 2 06:00") and screen.contains("16/80 people")
  expect screen.contains(", 4 arrived. Every bed is taken.")
  expect screen.contains("* Dumpling day, C@4 12:00") and screen.contains("*C*")
}

test "news of a clash fits beside the mood" {
  var game = game_at(6)
  _ = game.press_at(hall, "[".repeat(12))
  expect game.play_to(0).contains("2 arrived. Concert at 6 o'clock: a clash made 12 miss it.\n")
}

test "no run of keys breaks the game or loses water" (choices: List<u8>) {
  var game = game_at(6, seed: 1)
  _ = game.screen()
  for choice in choices.first_items(40) {
    events = game.session.active_events()
    game.session.send_event(events[choice % events.size])
    _ = game.screen()
    if game.state.is_running() {
      for _ in 0..choice { game.state.beat() }
    }

    expect game.state.settlement.station.tanks.all.sum(tank => tank.casks) == 120
  }
}
