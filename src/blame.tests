import random
import ./cause { cause_of }
import ./clock { Minute, hour }
import ./geometry { Sector }
import ./orders { Order }
import ./plots { inner, middle, outer, rim }
import ./rooms { Room, venue_for }
import ./shares { Share }
import ./timetable { Activity }

fn venue(sector: Sector, kind: rooms.Kind, start: Minute) -> Room {
  Room { plot: middle(sector), kind, start }
}

// Fills two homes that face each other, so that the station is in balance at night.
fn settled(venues: [Room]) -> Station {
  var station = Station.new([Room(outer(0), :home), Room(outer(6), :home)] + venues)
  for _ in 0..16 { expect station.admit(100, 0) }
  station
}

// Returns what's blamed while the ring wobbles, between two times of the first day.
fn blamed(take station: Station, from: Minute, until: Minute) -> List<Text> {
  var blame = Blame.new(), titles = List<Text>()
  while station.time.minute < until {
    station.tick()
    cause = blame.follow(station)
    if station.time.minute >= from and station.wobble() >= 10 { titles.push_unique(cause.title()) }
  }

  titles
}

test "a lopsided station with no events has only its layout to blame" {
  station = Station.new([Room(outer(2), :home), Room(outer(3), :home)])
  expect blamed(station, 6 * hour, 12 * hour) == ["The layout"]
}

test "an event is blamed as its crowd arrives, and for the water that's left when they've gone" {
  station = settled([venue(3, :canteen, 12 * hour), venue(9, :hall, 18 * hour)])
  expect blamed(station, 7 * hour, 12 * hour - 2).is_empty()
  expect blamed(station, 12 * hour, 13 * hour) == ["Lunch at 3 o'clock"]
  expect blamed(station, 13 * hour + 52, 17 * hour) == ["Lunch at 3 o'clock"]
  expect blamed(station, 18 * hour, 23 * hour) == ["Concert at 9 o'clock"]
}

test "two lunches that face each other at the same time rattle nothing" {
  station = settled([venue(1, :canteen, 12 * hour), venue(7, :canteen, 12 * hour)])
  expect blamed(station, 7 * hour, 23 * hour).is_empty()
}

test "two lunches that face each other are each blamed in turn if they're hours apart" {
  station = settled([venue(2, :canteen, 11 * hour), venue(8, :canteen, 15 * hour)])
  expect blamed(station, 7 * hour, 14 * hour) == ["Lunch at 2 o'clock"]
  expect blamed(station, 15 * hour, 23 * hour) == ["Lunch at 8 o'clock"]
}

test "the few who go on to another event don't take the whole crowd's water with them" {
  homes = [0, 6].map(sector => Room(middle(sector), :home))
  var station = settled(homes + [venue(3, :hall, 9 * hour), venue(9, :farm, 11 * hour)])
  while station.admit(100, 0) {}

  var blame = Blame.new(), cause = Cause.layout
  while station.time.minute < 16 * hour {
    if station.time.minute == 10 * hour + 50 {
      for sector in [3, 9] { station.adjust_tank(rim(sector), :turn_valve) }
    }

    station.tick()
    cause = blame.follow(station)
  }

  expect station.is_rattling() and cause.title() == "Concert at 3 o'clock"
}

fn obey(order: Order, edit station: Station, edit blame: Blame) {
  tanks_before = station.tanks
  order.carry_out(edit station)
  if order is :adjust_tank(plot, adjustment) {
    _ = blame.follow_adjustment(plot.sector, adjustment, tanks_before, station)
  }
}

// It's all on one side, and with the valves shut the pumps can do nothing about that.
fn stuck_station(lunch: Minute?) -> Station {
  canteen = Room { plot: inner(0), kind: :canteen, start: lunch }
  var station =
    Station.new([Room(outer(9), :home), Room { ..Room(outer(6), :farm), start: none }, canteen])
  for sector in [0, 3, 6, 9] { station.adjust_tank(rim(sector), :turn_valve) }
  for _ in 0..8 { expect station.admit(100, 0) }
  station
}

test "the layout's share is the imbalance with nobody out, whatever is changed during lunch" {
  changes: List<List<Order>> = [
    [],
    [:adjust_tank(rim(3), :turn_valve)],
    [:adjust_tank(rim(3), :turn_valve), :adjust_tank(rim(9), :turn_valve)],
    [:adjust_tank(rim(9), :turn_valve), :adjust_tank(rim(2), :put_up), :strengthen_pumps],
    [:build(outer(3), :home)],
    [:take_down(outer(6)), :build(outer(6), :home)],
    List.filled(5, Order.adjust_tank(rim(3), :carry_in)),
  ]
  change = each(changes)
  var station = stuck_station(12 * hour), twin = stuck_station(none), blame = Blame.new()
  while station.time.minute < 14 * hour {
    for order in change {
      if station.time.minute != 12 * hour + 10 { break }
      obey(order, edit station, edit blame)
      order.carry_out(edit twin)
    }

    station.tick()
    twin.tick()
    _ = blame.follow(station)
    expect blame.breakdown(station).shares()[0]
      == Share { cause: :layout, moment: twin.imbalance() }
  }
}

test "the layout's share is the imbalance with nobody out, even if an order moves lunch's water" {
  sector = each(0, 3, 6, 9)
  changes: List<List<Order>> = [
    [:adjust_tank(rim(sector), :take_down)],
    [:adjust_tank(rim(sector), :take_down), :adjust_tank(rim(sector), :put_up)],
    [:adjust_tank(rim(2), :put_up), :adjust_tank(rim(sector), :take_down)],
    List.filled(35, Order.adjust_tank(rim(sector), :carry_in)),
    List.filled(35, Order.adjust_tank(rim(sector), :carry_out)),
  ]
  change = each(changes)
  canteen = venue(3, :canteen, 12 * hour)
  var station = settled([canteen]), twin = settled([Room { ..canteen, start: none }])
  var blame = Blame.new()
  while station.time.minute < 13 * hour + 30 {
    for order in change {
      if station.time.minute != 12 * hour + 16 { break }
      obey(order, edit station, edit blame) catch _ { continue }
      order.carry_out(edit twin) catch _ {}
    }

    station.tick()
    twin.tick()
    _ = blame.follow(station)
    expect blame.breakdown(station).shares()[0]
      == Share { cause: :layout, moment: twin.imbalance() }
  }
}

test "a fresh start forgets what the crowds have displaced" {
  var station = settled([venue(3, :canteen, 12 * hour)]), blame = Blame.new()
  while station.time.minute < 13 * hour {
    station.tick()
    _ = blame.follow(station)
  }

  expect blame.water.displaced.casks.any(casks => casks != 0)
  expect not blame.water.shares.by_cause.is_empty()
  blame.start_afresh()
  expect blame.water.displaced.casks.all(casks => casks == 0)
  expect blame.water.shares.plus(blame.trips.steps()).by_cause.is_empty()
}

test "an event is never blamed before it has begun" (events: [(Sector, u8); 3]) {
  var station = settled([]), blame = Blame.new()
  for at, (sector, delay) in events {
    plot = middle(sector)
    station.build(plot, rooms.venue_for(Activity.all[at])) catch :occupied { continue }
    for _ in 0..delay % 6 { station.reschedule(plot, 30) }
  }

  for _ in 0..18 * hour / 2 - 1 {
    station.tick()
    if blame.follow(station) is :event(_, plot) {
      expect station.room_at(plot)?.start is some(start) and start <= station.time.minute
    }
  }
}

// From noon on, about three times an hour, builds a room, takes one down or moves its event.
fn rearrange(edit station: Station, edit rng: random.Rng) {
  if station.time.minute < 12 * hour or rng.below(10) > 0 { return }
  plot = middle(2 * rng.below(6))
  if station.room_at(plot) is none {
    station.build(plot, venue_for(Activity.all[rng.below(3)]))
  } else if rng.below(2) == 0 {
    return station.take_down(plot)
  }

  start = station.room_at(plot)?.start else panic("it has an event")
  station.reschedule(plot, 11 * hour + 30 * rng.below(9) - start)
}

test "a step toward a room counts for its event, unless it's the way back there" (seed: u64) {
  var station = settled([venue(2, :farm, 11 * hour), venue(8, :canteen, 12 * hour)])
  var rng = random.new(seed), blame = Blame.new()

  // For each resident, the events that they've left for another while they were still due there.
  var interrupted = List.filled(station.residents.size, Set<Cause>())
  while station.time.minute < 18 * hour {
    rearrange(edit station, edit rng)
    outings = station.residents.map(resident => resident.outing.map(event => cause_of(event)))
    station.tick()
    _ = blame.follow(station)
    for at, resident in station.residents {
      goal = cause_of(resident.engagement(station.time.minute) else continue)
      for due in resident.engagements(station.time.minute).map(event => cause_of(event)) {
        if due == outings[at] and due != goal { interrupted[at].add(due) }
      }

      if interrupted[at].has(goal) { continue }
      expect blame.trips.all[at].event.map(event => cause_of(event)) == goal
    }
  }
}
