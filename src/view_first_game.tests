// README.md's first game. If what it shows has to change here, change it there too.
import ./app { App }
import ./view_driver { Game, down, enter, right }
import ./waiting { play_to_midnight }

test "the README's first game runs as shown, if the clock is stopped before 07:00" {
  var game = Game { state: App.new(7) }
  _ = game.press(enter)
  _ = game.wait(each(0..30))
  paused = game.press(" ")
  for text in ["PAUSED", "12/80 people", "150 cr", "12 o'clock, outer deck"] {
    expect paused.contains(text)
  }

  board = game.press("d")
  expect board.contains("Tonight: cups 3 → 3, mood 89 → 89, shuttle +4 → +4")
  expect board.contains("C@4")
  expect game.press(right.repeat(6) + "h").contains("shuttle +4 → +6\n")
  expect not game.press(right.repeat(4) + down + "c").contains("C@4")
  planned = game.press(right.repeat(4) + "f")
  expect planned.contains("cups 3 → 0, mood 89 → 96, shuttle +4 → +8")

  _ = game.press(enter + "3")
  play_to_midnight(edit game.state)
  expect game.screen().contains("\nMood 96, 8 arrived.")
  expect game.press("r").contains("Teacups  0 broken")
  _ = game.press("qq")
  expect game.session.has_quit()
}
