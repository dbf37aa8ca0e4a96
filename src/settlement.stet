// The game that's played on the station.
import ./geometry { Plot }
import ./rooms { Room }
import ./station { Station }

pub type Settlement { pub readonly station: Station }

// The first settlers built where they docked, with no thought for balance.
pub fn Settlement.new() -> Settlement {
  first_rooms: List<Room> = [
    Room(Plot { sector: 11, deck: :outer }, :home),
    Room(Plot { sector: 0, deck: :outer }, :home),
    Room(Plot { sector: 8, deck: :middle }, :farm),
    Room(Plot { sector: 4, deck: :middle }, :canteen),
    Room(Plot { sector: 6, deck: :inner }, :hall),
  ]
  Settlement { station: Station.new(first_rooms) }
}

pub fn Settlement.tick(edit self) { @station.tick() }
