// The game that's played on the station.
import random
import ./clashes { Clash }
import ./clock { Time }
import ./geometry { Plot }
import ./orders { Order }
import ./refusal { Refusal }
import ./rooms { Room }
import ./station { Station, have_moved_at_most, stand_still }
import ./tally { Report, Tally }
import ./tanks { is_taken_down }
import ./wobble { Trace }

const first_settlers = 12
const first_credits = 150
const first_meals = 24
pub const goal_residents = 80

// `growth` is how many arrived on the midnight shuttle, or minus how many left on it.
pub data Yesterday { report: Report, growth: Int }

pub type Settlement {
  pub readonly station: Station,
  pub readonly credits: Int = first_credits,
  pub readonly trace: Trace = Trace.new(),
  pub readonly meals: Size = first_meals,
  pub readonly yesterday: Yesterday? = none,
  // Yesterday's worst, until the player moves an event or takes a room down.
  pub readonly clash: Clash? = none,
  // The day on which there were first `goal_residents`. The game goes on after that.
  pub readonly won_on: Int? = none,
  tally: Tally = Tally.new(),
  rng: random.Rng,
}
  // The player is never in debt.
  claim @credits >= 0
  // Nobody jumps. People move only in a tick, and the shuttle leaves those who stay where they are.
  claim every method except [tick] {
    have_moved_at_most(0, old @station.residents, @station.residents)
  }
  // The shuttle moves no water.
  claim every method except [tick, obey] { @station.tanks.all == old @station.tanks.all }

// The first settlers built where they docked, with no thought for balance.
pub fn Settlement.new(seed: u64) -> Settlement {
  first_rooms: List<Room> = [
    Room(Plot { sector: 11, deck: :outer }, :home),
    Room(Plot { sector: 0, deck: :outer }, :home),
    Room(Plot { sector: 8, deck: :middle }, :farm),
    Room(Plot { sector: 4, deck: :middle }, :canteen),
    Room(Plot { sector: 6, deck: :inner }, :hall),
  ]
  station = Station.new(first_rooms, Time { minute: 0 })
  var settlement = Settlement { station, rng: random.new(seed) }
  _ = settlement.welcome(first_settlers)
  while settlement.station.time.is_night() { settlement.tick() }
  settlement
}

// Returns how many of them found a bed.
fn Settlement.welcome(edit self, newcomers: Int) -> Int {
  claim @station.residents.size >= (old @station.residents).size

  for count in 0..newcomers {
    if not @station.admit(kilograms: 50 + @rng.below(61), lateness: @rng.below(15)) { return count }
  }

  newcomers
}

pub fn Settlement.tick(edit self) {
  claim have_moved_at_most(1, old @station.residents, @station.residents)

  // Unless everybody has left, the game's tick is one of the station's. The shuttle comes after it.
  claim if not (old self).is_abandoned() {
    ticked = after_tick(old @station)
    @station.time == ticked.time
      and @station.tanks.all == ticked.tanks.all
      and @station.transfer == ticked.transfer
      and have_moved_at_most(0, ticked.residents, @station.residents)
  }

  // Until midnight, the clock goes on by two minutes and nobody comes or goes.
  claim if not (old self).is_abandoned() {
    (before, now) = (old @station.time, @station.time)
    if before.minute + 2 < 24 * 60 {
      now.day == before.day
        and now.minute == before.minute + 2
        and @station.residents.size == (old @station.residents).size
    } else {
      now.day == before.day + 1
    }
  }

  if @is_abandoned() { return }

  today = @station.time.day
  @station.tick()
  @trace.record(@station)
  @tally.record(@station, edit @meals)
  if @station.time.day != today { @close_day(today) }
}

spec fn after_tick(station: Station) -> Station {
  var ticked = copy station
  ticked.tick()
  ticked
}

pub fn Settlement.is_abandoned(self) -> Bool { @station.residents.is_empty() }

// The rent and the crop come in, the shuttle calls, and the next day's headline event is drawn.
fn Settlement.close_day(edit self, day: Int) {
  report = @tally.report(@station, day, @trace.cups_broken())
  @clash = @tally.worst_clash(@station)
  @tally = Tally.new()
  @credits += report.rent() + report.tickets
  @meals += report.crop

  @station.see_off(report.leavers())
  growth = @welcome(report.applicants()) - report.leavers()
  @station.announce(@rng.choice(@station.events()))
  @yesterday = Yesterday { report, growth }
  if @won_on is none and @station.residents.size >= goal_residents { @won_on = day }
}

pub fn Settlement.obey(edit self, order: Order) {
  claim if fails { identical(self, old self) }
  claim stand_still(old @station.residents, @station.residents)
  claim if order is not :adjust_tank(_, _) { @station.tanks.all == old @station.tanks.all }
  claim if succeeds { @credits == old @credits - order.price(old @station) }
  claim (fails :too_costly) == (order.price(old @station) > old @credits)
  claim if succeeds {
    @clash == if order is :reschedule(_, _) | :take_down(_) { none } else { old @clash }
  }

  // A tank comes down for a credit a cask, unless that's too much or it's one of the last three.
  claim every at, tank in old @station.tanks.all {
    if order == :adjust_tank(Plot { sector: tank.sector, deck: :rim }, :take_down) {
      fails == (tank.casks > old @credits or (old @station.tanks.all).size <= 3)
        and if succeeds {
          @credits == old @credits - tank.casks
            and is_taken_down(old @station.tanks.all, @station.tanks.all, at)
            and @station.time == old @station.time
        }
    }
  }

  price = order.price(@station)
  if price > @credits { fail Refusal.too_costly }
  tanks_before = @station.tanks
  order.carry_out(edit @station)
  @trace.record_order(order, tanks_before, @station)
  @credits -= price
  if order is :reschedule(_, _) | :take_down(_) { @clash = none }
}
