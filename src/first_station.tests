// The first settlers' rooms and tanks, and the orders that tests give about them.
import ./clock { hour }
import ./geometry { Plot, Sector }
import ./orders { Order }
import ./plots { inner, middle, outer, rim }
import ./settlement { Settlement }
import ./tanks { Adjustment }
import ./timetable { slot_minutes }

pub const farm = middle(8)
pub const canteen = middle(4)
pub const hall = inner(6)

// Moves one of the first settlers' events from its usual time.
pub fn move_to(plot: Plot, hours: Int, minutes: Int = 0) -> List<Order> {
  usual = Settlement.new(7).station.room_at(plot)?.start else panic("it has an event")
  slots = (hours * hour + minutes - usual) / slot_minutes
  List.filled(slots.abs(), :reschedule(plot, if slots < 0 { :earlier } else { :later }))
}

pub fn build_homes(sectors: [Sector]) -> List<Order> {
  sectors.map(sector => :build(outer(sector), :home))
}

pub fn at_tank(sector: Sector, adjustment: Adjustment) -> Order {
  :adjust_tank(rim(sector), adjustment)
}

// Shuts each of the first four tanks that's open, and opens each that's shut.
pub fn turn_valves() -> List<Order> { [0, 3, 6, 9].map(sector => at_tank(sector, :turn_valve)) }

// Seed 7 at 06:00 on day 1, with these orders given.
pub fn game_with(orders: [Order]) -> Settlement {
  var game = Settlement.new(7)
  give(edit game, orders)
  game
}

pub fn give(edit game: Settlement, orders: [Order]) {
  for order in orders { game.obey(order) }
}

// Plays on until the clock shows this time.
pub fn run_to(edit game: Settlement, hours: Int, minutes: Int = 0) {
  while game.station.time.minute != hours * hour + minutes { game.tick() }
}

// Compares all that a game shows. Its tally and its luck only come to light as it's played on.
pub fn look_alike(one: Settlement, other: Settlement) -> Bool {
  (one.station, one.credits, one.meals, one.trace, one.yesterday, one.clash, one.won_on)
    == (
      other.station,
      other.credits,
      other.meals,
      other.trace,
      other.yesterday,
      other.clash,
      other.won_on,
    )
}
