// The game that's played on the station.
import random
import ./geometry { Plot }
import ./orders { Order }
import ./refusal { Refusal }
import ./rooms { Room }
import ./station { Station }
import ./wobble { Trace }

const first_settlers = 12
const first_credits = 150

pub type Settlement {
  pub readonly station: Station,
  pub readonly credits: Int = first_credits,
  pub readonly trace: Trace = Trace.new(),
  rng: random.Rng,
}
  // The player is never in debt.
  claim @credits >= 0

// The first settlers built where they docked, with no thought for balance.
pub fn Settlement.new(seed: u64) -> Settlement {
  first_rooms: List<Room> = [
    Room(Plot { sector: 11, deck: :outer }, :home),
    Room(Plot { sector: 0, deck: :outer }, :home),
    Room(Plot { sector: 8, deck: :middle }, :farm),
    Room(Plot { sector: 4, deck: :middle }, :canteen),
    Room(Plot { sector: 6, deck: :inner }, :hall),
  ]
  var settlement = Settlement { station: Station.new(first_rooms), rng: random.new(seed) }
  _ = settlement.welcome(first_settlers)
  settlement
}

// Returns how many of them found a bed.
fn Settlement.welcome(edit self, newcomers: Int) -> Int {
  for count in 0..newcomers {
    if not @station.admit(kilograms: 50 + @rng.below(61), lateness: @rng.below(15)) { return count }
  }

  newcomers
}

pub fn Settlement.tick(edit self) {
  @station.tick()
  @trace.record(@station)
}

pub fn Settlement.obey(edit self, order: Order) {
  claim if fails { identical(self, old self) }
  claim if succeeds { @credits == old @credits - order.price(old @station) }

  price = order.price(@station)
  if price > @credits { fail Refusal.too_costly }
  order.carry_out(edit @station)
  @credits -= price
}
