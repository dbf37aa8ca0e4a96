// The game that's played on the station.
import random
import ./geometry { Plot }
import ./rooms { Room }
import ./station { Station }

const first_settlers = 12

pub type Settlement { pub readonly station: Station, rng: random.Rng }

// The first settlers built where they docked, with no thought for balance.
pub fn Settlement.new(seed: u64) -> Settlement {
  first_rooms: List<Room> = [
    Room(Plot { sector: 11, deck: :outer }, :home),
    Room(Plot { sector: 0, deck: :outer }, :home),
    Room(Plot { sector: 8, deck: :middle }, :farm),
    Room(Plot { sector: 4, deck: :middle }, :canteen),
    Room(Plot { sector: 6, deck: :inner }, :hall),
  ]
  var settlement = Settlement { station: Station.new(first_rooms), rng: random.new(seed) }
  _ = settlement.welcome(first_settlers)
  settlement
}

// Returns how many of them found a bed.
fn Settlement.welcome(edit self, newcomers: Int) -> Int {
  for count in 0..newcomers {
    if not @station.admit(kilograms: 50 + @rng.below(61), lateness: @rng.below(15)) { return count }
  }

  newcomers
}

pub fn Settlement.tick(edit self) { @station.tick() }

pub fn Settlement.turn_dial(edit self, clicks: Int) { _ = @station.turn_dial(clicks) }
