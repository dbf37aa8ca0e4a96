// The picture of the station, seen along its axis by a camera that turns with it.
import math { tau }
import extra/tui { Frame, Style }
import ./app { App }
import ./dots { Dots, dots_across, dots_down }
import ./geometry { Deck, Plot, Vector, sector_count }
import ./palette
import ./station { Station }
import ./tanks { Tank, tank_casks }

const rim_centimeters = 10_000

// The center of mass is seldom more than a cell from the hub, so its mark is drawn this many times
// as far out, though never on the decks.
const mark_magnification = 6
const mark_max_centimeters = 2800

const star_count = 90

// Maps the station onto a frame. The hub is in the cell at `column` and `row`.
type Camera { column: Int, row: Int, rim_rows: Int }

fn Camera.new(frame: Frame) -> Camera {
  rim_rows = min((frame.rows - 1) / 2, (frame.columns - 3) / 4)
  Camera { column: frame.columns / 2, row: (frame.rows - 1) / 2, rim_rows }
}

// Divides, and rounds so that opposite places are drawn the same distance from the hub.
fn scaled(centimeters: Int, rim_size: Int) -> Int {
  centimeters.sign() * ((centimeters.abs() * rim_size + rim_centimeters / 2) / rim_centimeters)
}

fn Camera.cell(self, position: Vector) -> (Int, Int) {
  (@column + scaled(position.x, 2 * @rim_rows), @row - scaled(position.y, @rim_rows))
}

fn Camera.dot(self, position: Vector) -> (Int, Int) {
  rim_dots = @rim_rows * dots_down
  x = @column * dots_across + 1 + scaled(position.x, rim_dots)
  y = @row * dots_down + 2 - scaled(position.y, rim_dots)
  (x, y)
}

// Writes text that's centered on a position.
fn Camera.label(self, edit frame: Frame, position: Vector, text: Str, style: Style) {
  (column, row) = @cell(position)
  frame.put(column - text.char_count() / 2, row, text, style)
}

fn polar(centimeters: Int, turns: F64) -> Vector {
  (radius, angle) = (F64(centimeters), turns * tau)
  Vector {
    x: (radius * angle.sin()).round().to_int() else panic("a sine is finite"),
    y: (radius * angle.cos()).round().to_int() else panic("a cosine is finite"),
  }
}

pub fn draw(edit frame: Frame, state: App) {
  camera = Camera.new(frame)
  draw_stars(edit frame, camera, state.sky_turns)
  draw_hull(edit frame, camera)
  camera.label(edit frame, Vector {}, "+", palette.muted)
  draw_people(edit frame, camera, state.shown().station)
  for deck in Deck.all {
    for sector in 0..sector_count { draw_plot(edit frame, camera, state, Plot { sector, deck }) }
  }

  draw_center_of_mass(edit frame, camera, state.shown().station)
}

fn draw_center_of_mass(edit frame: Frame, camera: Camera, station: Station) {
  magnified = station.center_of_mass().times(mark_magnification)
  length = max(magnified.length(), mark_max_centimeters)
  style = if station.is_rattling() { palette.danger } else { palette.good }
  camera.label(edit frame, magnified.times(mark_max_centimeters).divided_by(length), "◆", style)
}

// The camera turns clockwise, so the stars go the other way. Steps of the golden ratio scatter
// them.
fn draw_stars(edit frame: Frame, camera: Camera, sky_turns: F64) {
  var stars = Dots.new()
  for star in 0..star_count {
    distance = rim_centimeters + 1200 + star * 150
    stars.set(camera.dot(polar(distance, F64(star) * 0.618034 - sky_turns)))
  }

  stars.draw(edit frame, palette.stars)
}

// The rim is a solid line, and the decks are dotted.
fn draw_hull(edit frame: Frame, camera: Camera) {
  var hull = Dots.new()
  for deck in Deck.all {
    count = camera.rim_rows * deck.level * (if deck is :rim { 4 } else { 1 })
    for at in 0..count {
      hull.set(camera.dot(polar(deck.level * 1000, F64(at) / F64(count))))
    }
  }

  hull.draw(edit frame, palette.hull)
}

// Everybody is a dot. A room's sign covers those who are inside it, and counts them.
fn draw_people(edit frame: Frame, camera: Camera, station: Station) {
  var people = Dots.new()
  for at, resident in station.residents {
    // People who share a spot stand side by side.
    (x, y) = camera.dot(resident.spot.position())
    people.set((x + at % 3 - 1, y + at / 3 % 3 - 1))
  }

  people.draw(edit frame, palette.people)
}

fn draw_plot(edit frame: Frame, camera: Camera, state: App, plot: Plot) {
  position = plot.spot().position()
  is_selected = plot == state.cursor
  if sign_on(state.shown().station, plot) is some((text, style)) {
    camera.label(edit frame, position, text, if is_selected { palette.cursor } else { style })
  } else if is_selected {
    camera.label(edit frame, position, "[ ]", palette.cursor)
  } else if state.shown().station.headcount(plot) == 0 {
    camera.label(edit frame, position, "○", palette.muted)
  }
}

// Returns the three characters that stand for what's built on a plot.
fn sign_on(station: Station, plot: Plot) -> (Text, Style)? {
  if plot.deck is :rim {
    return tank_sign(station.tanks.all[try station.tanks.find(plot.sector)])
  }

  room = try station.room_at(plot)
  inside = station.headcount(plot)
  sign = if inside == 0 {
    if plot == station.headline { "*{room.kind.letter}*" } else { " {room.kind.letter} " }
  } else {
    "{room.kind.letter}{inside}".pad_start(3)
  }

  (sign, Style { ..palette.of_sign(room.kind), bold: inside > 0 })
}

fn tank_sign(tank: Tank) -> (Text, Style) {
  if not tank.is_open { return ("×{tank.casks.zero_pad(2)}", palette.muted) }
  level = palette.bars[(tank.casks * 8).ceil_div(tank_casks)]
  ("{level}{tank.casks.zero_pad(2)}", palette.tank)
}
