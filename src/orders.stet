// What the player can order, and what it costs.
import ./geometry { Plot }
import ./rooms { Kind }
import ./station { Station }
import ./timetable { slot_minutes }

pub type Shift = earlier | later

pub type Order =
  | build(Plot, Kind)
  | take_down(Plot)
  | reschedule(Plot, Shift)
  | spin_faster
  | spin_slower

pub table room_price(kind: Kind) -> Size {
  :home    => 40
  :farm    => 50
  :canteen => 50
  :hall    => 80
}

// In credits. Taking a room down pays back half of its price.
pub fn Order.price(self, station: Station) -> Int {
  match self {
    :build(_, kind) => room_price(kind)
    :take_down(plot) => if station.room_at(plot) is some(room) {
      -room_price(room.kind) / 2
    } else {
      0
    }
    :reschedule(_, _) | :spin_faster | :spin_slower => 0
  }
}

pub fn Order.carry_out(self, edit station: Station) {
  claim if fails { identical(station, old station) }

  match self {
    :build(plot, kind) => station.build(plot, kind)
    :take_down(plot) => station.take_down(plot)
    :reschedule(plot, :earlier) => station.reschedule(plot, -slot_minutes)
    :reschedule(plot, :later) => station.reschedule(plot, slot_minutes)
    :spin_faster => station.turn_dial(1)
    :spin_slower => station.turn_dial(-1)
  }
}
