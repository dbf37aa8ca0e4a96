import ./clock { Minute, hour }
import ./geometry { Sector }
import ./orders { Order }
import ./rooms { Room }

fn outer(sector: Sector) -> Plot { Plot { sector, deck: :outer } }

fn venue(sector: Sector, kind: rooms.Kind, start: Minute) -> Room {
  Room { plot: Plot { sector, deck: :middle }, kind, start }
}

// Fills two homes that face each other, so that the station is in balance at night.
fn settled(venues: [Room]) -> Station {
  var station = Station.new([Room(outer(0), :home), Room(outer(6), :home)] + venues)
  for _ in 0..16 { expect station.admit(100, 0) }
  station
}

// Returns what's blamed while the ring wobbles, between two times of the first day.
fn blamed(take station: Station, from: Minute, until: Minute) -> List<Text> {
  var blame = Blame.new(), titles = List<Text>()
  while station.time.minute < until {
    station.tick()
    cause = blame.follow(station)
    if station.time.minute >= from and station.wobble() >= 10 { titles.push_unique(cause.title()) }
  }

  titles
}

test "a lopsided station with no events has only its layout to blame" {
  station = Station.new([Room(outer(2), :home), Room(outer(3), :home)])
  expect blamed(station, 6 * hour, 12 * hour) == ["The layout"]
}

test "an event is blamed as its crowd arrives, and for the water that's left when they've gone" {
  station = settled([venue(3, :canteen, 12 * hour), venue(9, :hall, 18 * hour)])
  expect blamed(station, 7 * hour, 12 * hour - 2).is_empty()
  expect blamed(station, 12 * hour, 13 * hour) == ["Lunch at 3 o'clock"]
  expect blamed(station, 13 * hour + 52, 17 * hour) == ["Lunch at 3 o'clock"]
  expect blamed(station, 18 * hour, 23 * hour) == ["Concert at 9 o'clock"]
}

test "two lunches that face each other at the same time rattle nothing" {
  station = settled([venue(1, :canteen, 12 * hour), venue(7, :canteen, 12 * hour)])
  expect blamed(station, 7 * hour, 23 * hour).is_empty()
}

test "but each is blamed in its turn if they're hours apart" {
  station = settled([venue(2, :canteen, 11 * hour), venue(8, :canteen, 15 * hour)])
  expect blamed(station, 7 * hour, 14 * hour) == ["Lunch at 2 o'clock"]
  expect blamed(station, 15 * hour, 23 * hour) == ["Lunch at 8 o'clock"]
}

test "the few who go on to another event don't take the whole crowd's water with them" {
  homes = [0, 6].map(sector => Room(Plot { sector, deck: :middle }, :home))
  var station = settled(homes + [venue(3, :hall, 9 * hour), venue(9, :farm, 11 * hour)])
  while station.admit(100, 0) {}

  var blame = Blame.new(), cause = Cause.layout
  while station.time.minute < 16 * hour {
    if station.time.minute == 10 * hour + 50 {
      for sector in [3, 9] {
        station.adjust_tank(Plot { sector, deck: :rim }, :turn_valve)
      }
    }

    station.tick()
    cause = blame.follow(station)
  }

  expect station.wobble() > rattle_limit and cause.title() == "Concert at 3 o'clock"
}

fn rim(sector: Sector) -> Plot { Plot { sector, deck: :rim } }

// Returns whether the layout is taken as stuck after these orders and an hour's pumping.
fn is_stuck_after(edit blame: Blame, edit station: Station, orders: [Order]) -> Bool {
  for order in orders { order.carry_out(edit station) }
  for _ in 0..30 {
    station.tick()
    _ = blame.follow(station)
  }

  blame.outlook is :stuck
}

test "a layout is taken as stuck until a change to the rooms or the tanks mends it" {
  // The farm outweighs the home that faces it, by enough to rattle the cups at a fast spin.
  var station = Station.new([Room(outer(9), :home), Room(outer(3), :farm)]), blame = Blame.new()
  for sector in [0, 3, 6, 9] { station.adjust_tank(rim(sector), :turn_valve) }
  station.turn_dial(20)
  for _ in 0..200 { station.tick() }
  expect is_stuck_after(edit blame, edit station, [])
  expect is_stuck_after(edit blame, edit station, [:adjust_tank(rim(3), :turn_valve)])

  mends: List<List<Order>> = [
    [:build(Plot { sector: 9, deck: :inner }, :home)],
    [:take_down(outer(3)), :build(outer(3), :canteen)],
    [:adjust_tank(rim(9), :turn_valve)],
    [:adjust_tank(rim(8), :put_up)],
    List.filled(5, Order.adjust_tank(rim(9), :carry_in)),
  ]
  expect not is_stuck_after(edit blame, edit station, each(mends))
}

test "a fresh start forgets that the layout was stuck" {
  var station = Station.new([Room(outer(3), :home)]), blame = Blame.new()
  shut = [0, 3, 6, 9].map(sector => Order.adjust_tank(rim(sector), :turn_valve))
  expect is_stuck_after(edit blame, edit station, shut)
  blame.start_afresh()
  expect blame.outlook is :mendable
}

fn share(sector: Sector, x: Int) -> Share {
  Share { cause: :event(:lunch, outer(sector)), moment: Vector { x } }
}

test "big crowds that cancel aren't blamed for a small one" {
  expect culprit([share(1, 900), share(2, -900), share(3, 100)], Vector { x: 100 })
    is :event(_, Plot { sector: 3, .. })
}

test "of big crowds that nearly cancel, the bigger is blamed" {
  expect culprit([share(1, 900), share(2, -700), share(3, 10)], Vector { x: 210 })
    is :event(_, Plot { sector: 1, .. })
}

test "an event is never blamed before it has begun" (events: [(Sector, u8); 3]) {
  var station = settled([]), blame = Blame.new()
  for at, (sector, delay) in events {
    plot = Plot { sector, deck: :middle }
    station.build(plot, rooms.venue_for(Activity.all[at])) catch :occupied { continue }
    for _ in 0..delay % 6 { station.reschedule(plot, 30) }
  }

  for _ in 0..18 * hour / 2 - 1 {
    station.tick()
    if blame.follow(station) is :event(_, plot) {
      expect station.room_at(plot)?.start is some(start) and start <= station.time.minute
    }
  }
}
