// Plays the game by its keys and reads its screen, for view.tests and the view_*.tests files.
import extra/term_ui as ui
import ./app { App }
import ./first_station { run_to }
import ./geometry { Deck, Plot, hour_of }
import ./plots { middle, outer, rim }
import ./view

pub const up = "\x1b[A"
pub const down = "\x1b[B"
pub const right = "\x1b[C"
pub const left = "\x1b[D"
pub const enter = "\r"
pub const escape = "\x1b"

// A Session runs the view with no terminal.
pub data Game { state: App, session: ui.Session = ui.Session.new((80, 24)) }

// A game with its help closed, played from 06:00 on day 1 until the clock shows this time.
pub fn game_at(hours: Int, minutes: Int = 0, seed: u64 = 7) -> Game {
  var game = Game { state: App { ..App.new(seed), dialog: none } }
  run_to(edit game.state.settlement, hours, minutes)
  game
}

pub fn paused_at(hours: Int, minutes: Int = 0) -> Game {
  var game = game_at(hours, minutes)
  _ = game.press(" ")
  game
}

pub fn Game.screen(edit self) -> Text {
  @session.render((edit provider) => with ui.View = edit provider { view.show(edit @state) }).text()
}

// Returns the text on the screen after these keys are typed.
pub fn Game.press(edit self, keys: Str) -> Text {
  _ = @screen()
  @session.send_keys(keys, uses_alt: false)
  @screen()
}

// Goes to this plot by the arrow keys, and then types the keys.
pub fn Game.press_at(edit self, plot: Plot, keys: Str = "") -> Text {
  around = right.repeat((plot.sector - @state.cursor.sector).floor_mod(12))
  in_from_rim = down.repeat(Int(Deck.rim) - Int(plot.deck))
  @press(up.repeat(3) + around + in_from_rim + keys)
}

// Presses v on each of the first four tanks.
pub fn Game.turn_valves(edit self) -> Text {
  for sector in [0, 3, 6, 9] { _ = @press_at(rim(sector), "v") }
  @screen()
}

// Plans a home, a canteen and a farm that face the first settlers'.
pub fn Game.plan_facing_rooms(edit self) -> Text {
  _ = @press("d")
  _ = @press_at(outer(6), "h")
  _ = @press_at(middle(10), "c")
  @press_at(middle(2), "f")
}

// Types these keys at the start of a game on seed 1.
pub fn screen_after(keys: Str) -> Text {
  var game = game_at(6, seed: 1)
  game.press(keys)
}

// Lets this many beats of real time go by.
pub fn Game.wait(edit self, beats: Int) -> Text {
  for _ in 0..beats {
    _ = @screen()
    @session.advance(@state.pace.beat)
  }

  @screen()
}

// Skips ahead, even in a pause, and returns the screen when the clock next shows this time.
pub fn Game.play_to(edit self, hours: Int, minutes: Int = 0) -> Text {
  run_to(edit @state.settlement, hours, minutes)
  @screen()
}

pub fn Game.expect_rattle(edit self, hours: Int, minutes: Int, wobble: Int, cause: Str) {
  screen = @play_to(hours, minutes)
  expect screen.contains("Wobble  {wobble} mg") and screen.contains("Cause  {cause}\n")
}

// Each tank's hour and casks, from the oldest to the newest.
pub fn Game.tanks(self) -> List<(Int, Int)> {
  @state.shown().station.tanks.all.map(tank => (hour_of(tank.sector), Int(tank.casks)))
}

// The two sides of a line in tonight's report.
pub fn sides_of(screen: Str, title: Str) -> List<Text> {
  (_, some(rest)) = screen.cut_text("│ {title.pad_end(9)}") else panic("{title} is in the report")
  rest.cut_text("│").0.split_text("  ").filter(side => not side.is_blank()).map(side => side.trim())
}
