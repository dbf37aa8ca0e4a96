// What a player might do on the drawing board, for tests to generate.
import ./first_station { at_tank, canteen, farm, hall }
import ./orders { Order }
import ./station { Station }

// `sell`, `delay` and `scrap_tank` pick what's there, which a generated order would seldom hit.
pub type Step = order(Order) | sell(u8) | delay(u8) | scrap_tank(u8) | take_back

// It's none for taking an order back.
pub fn Step.order_on(self, station: Station) -> Order? {
  match self {
    :order(order) => order
    :sell(at) => :take_down(station.rooms[at % station.rooms.size].plot)
    :delay(at) => :reschedule([farm, canteen, hall][at % 3], :later)
    :scrap_tank(at) => at_tank(station.tanks.all[at % station.tanks.all.size].sector, :take_down)
    :take_back => none
  }
}
