// Places on the station. They turn with it, and are named as on a clock face. Positions are whole
// centimeters, so that weights on opposite sides cancel exactly.

pub const sector_count = 12
pub const bearing_count = 36
const bearings_per_sector = 3
const meters_per_level = 10

// 0 is twelve o'clock, and they run clockwise.
pub type Sector = Int where 0 <= it < sector_count

// A direction from the hub, in steps of ten degrees.
pub type Bearing = Int where 0 <= it < bearing_count

// A distance from the hub, in steps of ten meters.
pub type Level = Int where 0 <= it <= 10

// Rooms stand on the first three, and tanks on the rim.
pub table Deck | level: Level | title: Str {
  inner        | 4            | "inner deck"
  middle       | 6            | "middle deck"
  outer        | 8            | "outer deck"
  rim          | 10           | "rim"
}

// x points to three o'clock, and y to twelve.
pub data Vector { x: Int = 0, y: Int = 0 }

// Somewhere that a person can stand.
pub data Spot { bearing: Bearing, level: Level }

// Somewhere that a room or a tank can be built.
pub data Plot { sector: Sector, deck: Deck }

type Thousandths = Int where -1000 <= it <= 1000

const sines: [Thousandths; 36] = [
  0, 174, 342, 500, 643, 766, 866, 940, 985,
  1000, 985, 940, 866, 766, 643, 500, 342, 174,
  0, -174, -342, -500, -643, -766, -866, -940, -985,
  -1000, -985, -940, -866, -766, -643, -500, -342, -174,
]

// Returns a vector of length 1,000.
pub fn direction(bearing: Bearing) -> Vector {
  Vector { x: sines[bearing], y: sines[(bearing + bearing_count / 4) % bearing_count] }
}

pub fn Vector.plus(self, other: Vector) -> Vector { Vector { x: @x + other.x, y: @y + other.y } }

pub fn Vector.minus(self, other: Vector) -> Vector { Vector { x: @x - other.x, y: @y - other.y } }

pub fn Vector.dot(self, other: Vector) -> Int { @x * other.x + @y * other.y }

pub fn Vector.squared_length(self) -> Int { @x * @x + @y * @y }

pub fn Vector.length(self) -> Int { @squared_length().isqrt() }

pub fn Vector.divided_by(self, divisor: Int) -> Vector {
  Vector { x: @x / divisor, y: @y / divisor }
}

pub fn Vector.times(self, factor: Int) -> Vector { Vector { x: @x * factor, y: @y * factor } }

// In centimeters from the hub. A level is 1,000 of them.
pub fn Spot.position(self) -> Vector { direction(@bearing).times(@level) }

pub fn Spot.meters_from_hub(self) -> Int { @level * meters_per_level }

// People walk round their deck by the shorter way, and then take a lift.
pub fn Spot.step_toward(self, goal: Spot) -> Spot {
  // It's one step, and it's a step closer, so they always arrive.
  claim result.steps_to(self) <= 1
  claim result.steps_to(goal) == max(@steps_to(goal) - 1, 0)

  clockwise = (goal.bearing - @bearing).floor_mod(bearing_count)
  if clockwise == 0 {
    return Spot { ..self, level: @level + (goal.level - @level).sign() }
  }

  turn = if clockwise <= bearing_count / 2 { 1 } else { -1 }
  Spot { ..self, bearing: (@bearing + turn).floor_mod(bearing_count) }
}

pub fn Spot.steps_to(self, other: Spot) -> Int {
  claim (result == 0) == (self == other)

  apart = (other.bearing - @bearing).abs()
  min(apart, bearing_count - apart) + (other.level - @level).abs()
}

pub fn Plot.spot(self) -> Spot {
  Spot { bearing: @sector * bearings_per_sector, level: @deck.level }
}

pub fn Plot.turned(self, sectors: Int) -> Plot {
  Plot { ..self, sector: (@sector + sectors).floor_mod(sector_count) }
}

pub table next_outward(deck: Deck) -> Deck {
  :inner         => :middle
  :middle        => :outer
  :outer or :rim => :rim
}

pub table next_inward(deck: Deck) -> Deck {
  :inner or :middle => :inner
  :outer            => :middle
  :rim              => :outer
}

pub fn hour_of(sector: Sector) -> Int {
  if sector == 0 { 12 } else { sector }
}

pub fn Plot.title(self) -> Text { "{hour_of(@sector)} o'clock, {@deck.title}" }
