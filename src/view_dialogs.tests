// The dialogs other than the help: the two reports, quitting, and starting again.
import ./first_station { canteen }
import ./plots { outer }
import ./view_driver { enter, escape, game_at, paused_at, right, screen_after, sides_of }

test "no order gets through a dialog" {
  expect screen_after(right + "rh" + enter).contains("150 cr")
}

test "the report explains yesterday's mood" {
  var game = game_at(6, seed: 1)
  expect game.press("r").contains("The first report comes at midnight.")
  _ = game.press(enter)
  _ = game.wait(540)
  screen = game.press("r")
  expect screen.contains("Homes    100%") and screen.contains("Shuttle  4 arrived")
}

test "on the board, r gives tonight's report, without and with the plan" {
  var game = game_at(6)
  _ = game.plan_facing_rooms()
  screen = game.press("r")
  expect screen.contains("╭ Tonight ") and not screen.contains("Yesterday")
  expect sides_of(screen, "") == ["Without the plan", "With the plan"]
  expect sides_of(screen, "Homes") == ["100%", "100%"]
  expect sides_of(screen, "Lunch") == ["91%", "93%"]
  expect sides_of(screen, "Concert") == ["97%", "97%"]
  expect sides_of(screen, "Teacups") == ["3 broken,", "0 broken,"]
  expect screen.contains("which cost 6 in mood") and screen.contains("which cost 0 in mood")
  expect sides_of(screen, "Mood") == ["89", "96"]
  expect sides_of(screen, "Shuttle") == ["+4", "+8"]
  expect sides_of(screen, "Income") == ["44 in rent, 0 in tickets", "46 in rent, 0 in tickets"]
  expect sides_of(screen, "Harvest") == ["20 meals, for 12 people", "24 meals, for 12 people"]
  expect sides_of(screen, "Worst") == ["Lunch at 4 o'clock", "Concert at 6 o'clock"]
  expect sides_of(screen, "Credits") == ["194 after midnight", "56 after midnight"]
  expect game.press(escape + escape + "r").contains("The first report comes at midnight.")
}

test "an empty plan's report is the same on both sides" {
  (hours, minutes) = each((6, 0), (23, 58))
  var game = game_at(hours, minutes)
  screen = game.press("dr")
  for (title, figure) in [
    ("Homes", "100%"),
    ("Lunch", "91%"),
    ("Concert", "97%"),
    ("Worst", "Lunch at 4 o'clock"),
    ("Credits", "194 after midnight"),
  ] {
    expect sides_of(screen, title) == [figure, figure]
  }
}

test "each side of tonight's report names its worst cause as its own station would" {
  var game = game_at(6)
  screen = game.press_at(outer(4), "dcr")
  expect sides_of(screen, "Worst") == ["Lunch at 4 o'clock", "Lunch at 4 o'clock, outer"]
}

test "a day with no rattle has no worst cause, whatever yesterday had" {
  var game = game_at(0)
  screen = game.press("dp" + "-".repeat(26) + "r")
  expect sides_of(screen, "Worst") == ["Lunch at 4 o'clock", "None"]
}

test "it takes a second q to give up a game" {
  var game = game_at(6, seed: 1)
  _ = game.wait(1)
  expect game.press("q").contains("Leave the station?") and not game.session.has_quit()
  expect game.press(enter + "q").contains("Leave the station?") and not game.session.has_quit()
  _ = game.press("q")
  expect game.session.has_quit()
}

test "q in the help quits at once before time has moved, and asks first afterward" {
  var game = game_at(6, seed: 1)
  beats = each(0, 1)
  _ = game.wait(beats)
  _ = game.press("?")
  _ = game.press("q")
  expect game.session.has_quit() == (beats == 0)
}

test "a new game takes the next seed" {
  var game = paused_at(6)
  _ = game.press("qn")
  expect game.state.seed == 8 and game.tanks() == [(12, 3), (3, 49), (6, 39), (9, 29)]
  expect game.press("d").contains("cups 5 → 5, mood 85 → 85, shuttle +4 → +4")
}

test "an abandoned station offers a new game" {
  var game = game_at(6, seed: 1)
  _ = game.press_at(canteen, "-".repeat(26) + "x")
  for _ in 0..10_000 { game.state.beat() }
  expect game.press(enter).contains("Everybody has left")
  screen = game.press("n")
  expect screen.contains("Day 1 06:00") and screen.contains("12/80 people")
}
