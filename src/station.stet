// The station as a physical thing: what's on it, where its weight is, and how that changes from
// one tick to the next.
import ./clock { Time }
import ./geometry { Plot, Vector }
import ./rooms { Room }
import ./tanks { Tanks, Transfer, cask_kilograms, total_casks }

// The bare hull is in perfect balance.
const hull_kilograms = 12_000

pub type Station {
  pub readonly time: Time = Time {},
  pub readonly rooms: List<Room>,
  pub readonly tanks: Tanks = Tanks.new(),
  // What the pumps did in the last tick.
  pub readonly transfer: Transfer? = none,
}

pub fn Station.new(take rooms: List<Room>) -> Station { Station { rooms } }

pub fn Station.room_at(self, plot: Plot) -> Room? { @rooms.first_where(room => room.plot == plot) }

fn Station.kilograms(self) -> Int {
  hull_kilograms + total_casks * cask_kilograms + @rooms.sum(room => room.kind.kilograms)
}

// The moment of everything but the water.
fn Station.load(self) -> Vector {
  Vector {
    x: @rooms.sum(room => room.kind.kilograms * room.plot.spot().position().x),
    y: @rooms.sum(room => room.kind.kilograms * room.plot.spot().position().y),
  }
}

// The moment of the whole station about its hub. It's zero in perfect balance.
pub fn Station.imbalance(self) -> Vector { @load().plus(@tanks.moment()) }

pub fn Station.center_of_mass(self) -> Vector {
  (moment, kilograms) = (@imbalance(), @kilograms())
  Vector { x: moment.x / kilograms, y: moment.y / kilograms }
}

pub fn Station.tick(edit self) {
  @time = @time.next()
  @transfer = @tanks.pump(@load())
}
