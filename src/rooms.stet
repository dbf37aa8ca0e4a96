// What can be built on the decks.
import ./clock { Minute }
import ./geometry { Plot }
import ./timetable { Activity, Event }

// `places` are beds in a home, and seats or jobs anywhere else.
pub table Kind | title: Str   | letter: Char | kilograms: Int | places: Int {
  home         | "Home"       | 'H'          | 500            | 8
  farm         | "Farm"       | 'F'          | 700            | 10
  canteen      | "Canteen"    | 'C'          | 500            | 20
  hall         | "Music hall" | 'M'          | 600            | 40
}

pub table activity_in(kind: Kind) -> Activity? {
  :home    => none
  :farm    => :harvest
  :canteen => :lunch
  :hall    => :concert
}

// `start` is the time of the room's daily event. A home has none.
pub data Room { plot: Plot, kind: Kind, start: Minute? }

pub fn Room.new(plot: Plot, kind: Kind) -> Room {
  Room { plot, kind, start: activity_in(kind)?.usual }
}

pub fn Room.event(self) -> Event? {
  Event { activity: try activity_in(@kind), plot: @plot, start: try @start }
}
