// A station whose wobble is traced, beside twins that show how it would be with events called off.
import random
import ./clock { Time }
import ./geometry { Plot }
import ./orders { Order }
import ./rooms { Room }
import ./station { Station }
import ./wobble { Trace }

// They have the station's rooms and people, and get its orders.
pub data Twins {
  nobody_out: Station,
  // By position in the station's events, with just that one called off.
  without_event: List<Station> = [],
}

// `station` is on its first day, and has had no orders but about its timetable.
pub fn Twins.for_each_event(station: Station) -> Twins {
  venues = station.events().map(event => event.plot)
  Twins {
    nobody_out: twin_of(station, called_off: venues),
    without_event: venues.map(venue => twin_of(station, called_off: [venue])),
  }
}

fn twin_of(station: Station, called_off: [Plot], night_orders: [Order] = []) -> Station {
  built = station.rooms.map(room => if called_off.has(room.plot) {
    Room { ..room, start: none }
  } else {
    room
  })

  var twin = at_midnight(built, night_orders)
  for resident in station.residents { expect twin.admit(resident.kilograms, resident.lateness) }
  while twin.time != station.time { twin.tick() }
  twin
}

fn at_midnight(built: [Room], orders: [Order]) -> Station {
  var station = Station.new(copy built, Time { minute: 0 })
  for order in orders { order.carry_out(edit station) }
  station
}

pub fn Twins.tick(edit self) {
  @nobody_out.tick()
  for edit twin in @without_event { twin.tick() }
}

// A twin's water is elsewhere, so it may refuse an order that the station took.
pub fn Twins.try_order(edit self, order: Order) {
  order.carry_out(edit @nobody_out) catch _ {}
  for edit twin in @without_event {
    order.carry_out(edit twin) catch _ {}
  }
}

pub data Experiment { station: Station, trace: Trace = Trace.new(), twins: Twins }

// Fills the homes, and runs the night before the first day. A seed always brings the same people.
// The only twin is the one with nobody out.
pub fn Experiment.new(built: [Room], seed: u64, night_orders: [Order] = []) -> Experiment {
  var station = at_midnight(built, night_orders), rng = random.new(seed)
  while station.admit(50 + rng.below(61), rng.below(15)) {}
  while station.time.next().is_night() { station.tick() }

  nobody_out = twin_of(station, built.map(room => room.plot), night_orders)
  Experiment { station, twins: Twins { nobody_out } }
}

pub fn Experiment.tick(edit self) {
  @station.tick()
  @trace.record(@station)
  @twins.tick()
}

// Gives an order as the game does, but for free. The twins get it even if the station refuses it.
pub fn Experiment.obey(edit self, order: Order) {
  @twins.try_order(order)
  tanks_before = @station.tanks
  order.carry_out(edit @station)
  @trace.record_order(order, tanks_before, @station)
}
