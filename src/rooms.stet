// What can be built on the decks.
import ./clock { Minute }
import ./geometry { Plot }
import ./timetable { Activity, Event }

// `places` are beds in a home, and seats or jobs anywhere else.
pub table Kind | title: Str   | letter: Char | kilograms: Int | places: Int {
  home         | "Home"       | 'H'          | 500            | 8
  farm         | "Farm"       | 'F'          | 700            | 10
  canteen      | "Canteen"    | 'C'          | 500            | 20
  hall         | "Music hall" | 'M'          | 600            | 40
}

// The least and the most gravity that a room is happy with.
pub table wanted_gravity(kind: Kind) -> (Int, Int) {
  :home    => (900, 1100)
  :farm    => (600, 780)
  :canteen => (750, 950)
  :hall    => (300, 480)
}

pub type Percent = Int where 0 <= it <= 100

// A room loses a point of comfort for each 0.003 g that it's too light or too heavy.
pub fn comfort(kind: Kind, gravity: Int) -> Percent {
  (least, most) = wanted_gravity(kind)
  miss = max(max(least - gravity, gravity - most), 0)
  max(100 - miss.ceil_div(3), 0)
}

expect comfort(:home, each(900, 1100)) == 100
expect comfort(:home, each(870, 1130)) == 90
expect comfort(:hall, 1000) == 0

pub table activity_in(kind: Kind) -> Activity? {
  :home    => none
  :farm    => :harvest
  :canteen => :lunch
  :hall    => :concert
}

pub table venue_for(activity: Activity) -> Kind {
  :harvest => :farm
  :lunch   => :canteen
  :concert => :hall
}

// `start` is the time of the room's daily event. A home has none.
pub data Room { plot: Plot, kind: Kind, start: Minute? }

pub fn Room.new(plot: Plot, kind: Kind) -> Room {
  Room { plot, kind, start: activity_in(kind)?.usual }
}

// The day's headline event is standing room only, which doubles its places.
pub fn Room.places(self, headline: Plot?) -> Int {
  if @plot == headline { 2 * @kind.places } else { @kind.places }
}

pub fn Room.event(self) -> Event? {
  Event { activity: try activity_in(@kind), plot: @plot, start: try @start }
}
