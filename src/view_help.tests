// The help: that it all fits, and that what it says is true.
import random
import ./app { App }
import ./plots { middle, shuffled_plots }
import ./rooms { Kind, Room }
import ./station { Station }
import ./view_driver { Game, enter, paused_at, screen_after }

// Returns what the help says about the headline event, which is the last of its sentences.
fn headline_help(screen: Str) -> Text {
  text = screen.lines().filter_map(line => line.split_text("│").get(1)?.trim()).join(" ")
  (_, some(rest)) = text.cut_text("The room marked * ") else panic("the help tells of it")
  rest.cut_text("  ").0
}

test "the game opens with all of its help, and waits" {
  var game = Game { state: App.new(1) }
  screen = game.wait(5)
  expect screen.contains("Grow the settlement") and screen.contains("report, this help, quit")
  expect screen.contains("06:00") and not screen.contains("…")
  expect not game.press(enter).contains("Grow the settlement")
  expect game.press("?").contains("Grow the settlement")
}

test "the help explains the tag V" { expect screen_after("?").contains("V is shut valves") }

test "the help tells of the drawing board" {
  screen = screen_after(each("?", "d?"))
  expect screen.contains("d      the drawing board") and screen.contains("how the day would end.")
  expect screen.contains("╰──") and not screen.contains("…")
}

test "the help doesn't promise twice the crowd, since a farm with 6 hands may draw all 16" {
  var game = paused_at(6)
  _ = game.press_at(middle(5), "f")
  _ = game.play_to(0)
  screen = game.play_to(9)
  expect screen.contains("* Strawberry picking, F@5") and screen.contains("16 of 20 places taken")

  help = game.press("?")
  expect not headline_help(help).contains("crowd") and not help.contains("…")
  for part in ["╭ Keep the Ring Turning", "Grow the settlement", "the drawing board", "╰──"] {
    expect help.contains(part)
  }

  expect help.contains("take back an order on the board") and help.contains("enter play")
}

test "all that the help says of the headline event is true on any station" (seed: u64) {
  expect headline_help(screen_after("?"))
    == "has twice its usual places today, and people choose it ahead of a nearer one."

  var rng = random.new(seed)
  plots = shuffled_plots(edit rng)
  kind = [Kind.farm, :canteen, :hall][rng.below(3)]
  homes = plots[3..4 + rng.below(12)].map(plot => Room(plot, :home))
  var station = Station.new(plots[..3].map(plot => Room(plot, kind)) + homes)
  while station.admit(70, 0) {}

  // Nobody goes to another room until all of those places are taken.
  station.announce(station.events().first())
  expect station.places_taken(plots[0]) == min(station.residents.size, 2 * kind.places)
}
