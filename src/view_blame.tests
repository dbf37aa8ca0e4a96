// What the Cause and Worst lines and the trace's tags name.
import ./first_station { canteen, farm, hall }
import ./geometry { Deck, Plot, hour_of }
import ./plots { middle, outer, rim }
import ./rooms { Kind }
import ./view_driver { Game, game_at, paused_at, sides_of }

// Returns the tag below the trace's tallest bar, which is the one that fills its top row.
fn peak_tag(screen: Str) -> Text {
  lines = screen.lines()
  column = lines[5].char_list().find('█') else panic("the trace has a peak")
  hours_row = lines.find_where(line => line.contains("06    09")) else panic("it has hours")
  var tag = ""
  for letter in lines[hours_row - 1].char_list()[column..] {
    if letter == ' ' { break }
    tag.push_char(letter)
  }

  tag
}

// Returns the screen just after the hands' farm is moved, while they're on their way to it.
fn Game.move_farm(edit self, first_keys: Str) -> Text {
  _ = @press_at(farm, "]")
  _ = @play_to(7, 44)
  _ = @press(first_keys + "x")
  @press_at(middle(5), "f")
}

test "the trace names the lunch that rattles the teacups, and keeps its mark" {
  var game = game_at(6, seed: 1)
  expect game.wait(194).contains("Cause  Lunch at 4 o'clock")
  screen = game.wait(100)
  expect screen.contains("Worst  Lunch at 4 o'clock") and screen.contains(" C@4\n")
}

test "the gauge names a cause just when the wobble is over 15 mg" {
  var game = game_at(6, seed: 1), seen = Set<Int>()
  for _ in 0..260 {
    screen = game.wait(1)
    wobble = game.state.settlement.station.wobble()
    expect screen.contains("Cause  ") == (wobble > 15)
    seen.add(wobble)
  }

  expect seen.has(15) and seen.has(16)
}

test "Cause, the tags and Worst all name lunch, and not the concert that led into it" {
  var game = game_at(6)
  expect game.press_at(hall, "[".repeat(16)).contains("Concert 10:00")
  expect game.wait(240).contains("Cause  Lunch at 4 o'clock")
  screen = game.wait(30)
  expect screen.contains("15:00") and screen.contains("Worst  Lunch at 4 o'clock")
  expect screen.contains("F@8") and screen.contains("C@4") and not screen.contains("M@6")
}

test "a concert that tips the ring another way is named, though it has lessened the wobble" {
  var game = paused_at(6)
  _ = game.press_at(rim(9), "x")
  game.expect_rattle(17, 0, 39, "The layout")
  game.expect_rattle(18, 24, 27, "Concert at 6 o'clock")
}

test "of two canteens at the same hour, Cause and Worst say which one it is" {
  // The new one is nearer the homes, so everybody has lunch there.
  var game = game_at(6, seed: 1)
  _ = game.press_at(outer(4), "c")
  expect game.wait(194).contains("Cause  Lunch at 4 o'clock, outer")
  expect game.wait(100).contains("Worst  Lunch at 4 o'clock, outer")
}

test "whatever is built beside it, the Cause line fits just one room, and isn't cut short" {
  var game = game_at(6, seed: 1), rattles = 0
  (kind, sector) = (each(Kind.farm, Kind.canteen, Kind.hall), each(4, 8, 10))

  // Selling the first hall leaves enough for two new ones.
  game.state.give(:take_down(hall))
  for deck in [Deck.middle, Deck.outer] { game.state.give(:build(Plot { sector, deck }, kind)) }

  for _ in 0..530 {
    game.state.beat()
    if game.state.settlement.station.wobble() <= 15 { continue }
    screen = game.screen()
    (_, some(rest)) = screen.cut_text("Cause  ") else continue
    line = rest.lines()[0]
    :event(_, plot) = game.state.settlement.trace.cause else continue
    fitting = game.state.settlement.station.events().filter(event => {
      title = "{event.activity.title} at {hour_of(event.plot.sector)} o'clock"
      line == title or line == "{title}, {event.plot.deck.name}"
    })

    expect fitting.map(event => event.plot) == [plot]
    rattles += 1
  }

  expect rattles > 0
}

test "a tank that's replaced as lunch ends is the layout's doing" {
  var game = paused_at(13, 50)
  _ = game.press_at(rim(3), "xt")
  game.expect_rattle(14, 0, 79, "The layout")
  game.expect_rattle(14, 30, 62, "The layout")
  game.expect_rattle(15, 0, 28, "The layout")
  screen = game.play_to(16)
  expect screen.contains("Worst  The layout") and peak_tag(screen) == "L"
  expect game.play_to(18, 30).contains("Cause  Concert at 6 o'clock")
}

test "the board foresees that a tank replaced as lunch ends will be the layout's doing" {
  var game = paused_at(13, 50)
  expect peak_tag(game.press_at(rim(3), "dxt")) == "L"
  expect sides_of(game.press("r"), "Worst") == ["Lunch at 4 o'clock", "The layout"]
}

test "a tank that's moved as the concert ends is the layout's doing" {
  var game = paused_at(20, 10)
  _ = game.press_at(rim(2), "t")
  _ = game.press_at(rim(3), "x")
  game.expect_rattle(20, 30, 43, "The layout")
  game.expect_rattle(21, 0, 29, "The layout")
}

test "the harvest isn't blamed for a tank that's taken down, even before time moves" {
  var game = paused_at(9)
  screen = game.press_at(rim(3), each("x", "dx"))
  expect screen.contains("Wobble 113 mg") and screen.contains("Cause  The layout")
}

test "the walk to a new farm is its own harvest's, though that started first" {
  var game = paused_at(6)
  expect game.move_farm("").contains("Harvest 07:00")
  for minutes in 0..=50 by 2 {
    expect game.play_to(8, minutes).contains("Cause  Harvest at 5 o'clock")
    if minutes == 10 { expect game.screen().contains("Wobble  73 mg") }
  }

  expect peak_tag(game.screen()) == "F@5" and not game.play_to(23, 58).contains("F@8")
}

test "the board foresees that a new farm will be named, and not the one that's gone" {
  var game = paused_at(6)
  screen = game.move_farm("d")
  expect peak_tag(screen) == "F@5" and not screen.contains("F@8")
  expect sides_of(game.press("r"), "Worst") == ["Lunch at 4 o'clock", "Harvest at 5 o'clock"]
}

test "a canteen that nobody reaches isn't blamed for the crowd at a new one" {
  var game = paused_at(6)
  _ = game.press_at(canteen, "]")
  _ = game.play_to(12, 44)
  expect game.press_at(middle(9), "c[").contains("Lunch 12:00")
  game.expect_rattle(13, 0, 42, "Lunch at 9 o'clock")
  game.expect_rattle(13, 10, 49, "Lunch at 9 o'clock")
  game.expect_rattle(13, 20, 38, "Lunch at 9 o'clock")
  expect game.play_to(23).contains("Worst  Lunch at 9 o'clock")
}
