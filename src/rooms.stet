// What can be built on the decks.
import ./geometry { Plot }

// `places` are beds in a home, and seats or jobs anywhere else.
pub table Kind | title: Str   | letter: Char | kilograms: Int | places: Int {
  home         | "Home"       | 'H'          | 500            | 8
  farm         | "Farm"       | 'F'          | 700            | 10
  canteen      | "Canteen"    | 'C'          | 500            | 20
  hall         | "Music hall" | 'M'          | 600            | 40
}

pub data Room { plot: Plot, kind: Kind }

pub fn Room.new(plot: Plot, kind: Kind) -> Room { Room { plot, kind } }
