// What the player can order, and what it costs.
import ./geometry { Plot, Sector }
import ./rooms { Kind }
import ./station { Station }
import ./tanks { Adjustment, Tanks, max_lift }
import ./timetable { slot_minutes }

pub type Shift = earlier | later

pub type Order =
  | build(Plot, Kind)
  | take_down(Plot)
  | reschedule(Plot, Shift)
  | adjust_tank(Plot, Adjustment)
  | strengthen_pumps
  | spin_faster
  | spin_slower

pub table room_price(kind: Kind) -> Size {
  :home    => 40
  :farm    => 50
  :canteen => 50
  :hall    => 80
}

const cask_price = 1

// Taking a tank down costs as much as carrying its casks out, and pays nothing back.
pub fn adjustment_price(tanks: Tanks, sector: Sector, adjustment: Adjustment) -> Size {
  match adjustment {
    :put_up => 20
    :carry_in | :carry_out => cask_price
    :take_down => if tanks.find(sector) is some(at) { tanks.all[at].casks * cask_price } else { 0 }
    :turn_valve => 0
  }
}

// Each cask of lift costs more than the one before. At the top, there's nothing left to buy.
pub fn pump_price(station: Station) -> Size {
  if station.tanks.lift < max_lift { 100 * station.tanks.lift } else { 0 }
}

// In credits. Taking a room down pays back half of its price.
pub fn Order.price(self, station: Station) -> Int {
  match self {
    :build(_, kind) => room_price(kind)
    :take_down(plot) => if station.room_at(plot) is some(room) {
      -room_price(room.kind) / 2
    } else {
      0
    }
    :adjust_tank(plot, adjustment) => adjustment_price(station.tanks, plot.sector, adjustment)
    :strengthen_pumps => pump_price(station)
    :reschedule(_, _) | :spin_faster | :spin_slower => 0
  }
}

pub fn Order.carry_out(self, edit station: Station) {
  claim if fails { identical(station, old station) }
  claim never (fails :too_costly)

  match self {
    :build(plot, kind) => station.build(plot, kind)
    :take_down(plot) => station.take_down(plot)
    :reschedule(plot, :earlier) => station.reschedule(plot, -slot_minutes)
    :reschedule(plot, :later) => station.reschedule(plot, slot_minutes)
    :adjust_tank(plot, adjustment) => station.adjust_tank(plot, adjustment)
    :strengthen_pumps => station.strengthen_pumps()
    :spin_faster => station.turn_dial(1)
    :spin_slower => station.turn_dial(-1)
  }
}
