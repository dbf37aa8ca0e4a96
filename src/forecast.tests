import ./first_station { farm, game_with, give, hall, move_to, run_to, turn_valves }

fn figures(game: Settlement) -> (Int, Int, Int) {
  tonight = Forecast(game)
  (tonight.report.cups, tonight.report.mood(), tonight.growth)
}

test "the first day's forecast is the same from dawn to its last tick" {
  var game = game_with([])
  (hours, minutes) = each((6, 0), (12, 30), (23, 58))
  run_to(edit game, hours, minutes)
  tonight = Forecast(game)
  expect figures(game) == (3, 89, 4) and tonight.credits == 194 and tonight.clash is none
  expect (tonight.report.homes, tonight.report.lunch, tonight.report.concert) == (100, 91, 97)
  expect tonight.trace.worst_cause()?.title() == "Lunch at 4 o'clock"
}

test "from 00:00 on, the forecast is about the coming day" {
  var game = game_with(move_to(hall, 12))
  run_to(edit game, 0)
  run_to(edit game, each(0, 1, 6))
  expect Forecast(game).report.day == 2 and figures(game) == (5, 59, 0)
  expect game.clash?.missed_by == 12 and Forecast(game).clash?.missed_by == 14
}

test "the forecast foresees a clash, and people leaving" {
  expect Forecast(game_with(move_to(farm, 12))).clash?.missed_by == 10

  var game = game_with([])
  run_to(edit game, 8)
  give(edit game, turn_valves())
  expect figures(game) == (63, 0, -5)
}
