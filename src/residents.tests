import random
import ./clock { hour }
import ./plots { inner, middle, outer, shuffled_plots }
import ./rooms { Kind }

const home = outer(0)

fn at_home() -> Resident {
  Resident { kilograms: 70, lateness: 0, home, spot: home.spot() }
}

test "somebody who's late arrives late and leaves late" {
  lunch = Event { activity: :lunch, plot: middle(1), start: 12 * hour }
  resident = Resident { ..at_home(), lateness: 10, bookings: [lunch] }
  expect resident.engagement(each(12 * hour + 8, 13 * hour + 40)) is none
  expect resident.engagement(each(12 * hour + 10, 13 * hour + 38)) == lunch
}

test "a hand leaves the harvest for lunch, and goes back afterward" {
  harvest = Event { activity: :harvest, plot: middle(1), start: 11 * hour }
  lunch = Event { activity: :lunch, plot: middle(2), start: 12 * hour }
  resident = Resident { ..at_home(), bookings: [harvest, lunch] }
  expect resident.engagement(12 * hour) == lunch
  expect resident.engagement(13 * hour + 30) == harvest
}

test "of events that start together, a harvest comes before lunch, and lunch before a concert" {
  (first, second) =
    each((Kind.farm, Kind.canteen), (Kind.canteen, Kind.hall), (Kind.farm, Kind.hall))
  venues = [Room(middle(1), second), Room(middle(5), first)]
  var residents = [at_home()]
  book_places(edit residents, venues.map(room => Room { ..room, start: 12 * hour }))
  expect residents[0].engagement(12 * hour)?.plot == middle(5)
}

test "everybody is home by midnight, however late and far the event" {
  activity = each(Activity.all)
  event = Event { activity, plot: inner(6), start: activity.latest }
  var resident = Resident { ..at_home(), lateness: 14, bookings: [event] }, has_been = false
  for minute in 0..clock.day_minutes by clock.tick_minutes {
    resident.walk(minute)
    if resident.spot == event.plot.spot() { has_been = true }
  }

  expect has_been and resident.spot == home.spot()
}

test "the nearest canteen fills first, and those who find no seat stay home" {
  var residents = List.filled(45, at_home())
  book_places(edit residents, [Room(middle(5), :canteen), Room(middle(11), :canteen)])
  sectors = residents.map(resident => resident.bookings.map(event => Int(event.plot.sector)))
  expect sectors[..20].all(booked => booked == [11])
  expect sectors[20..40].all(booked => booked == [5])
  expect sectors[40..].all(booked => booked.is_empty())
}

test "people pass a nearer canteen for the headline one, which takes twice as many" {
  var residents = List.filled(45, at_home())
  book_places(edit residents, [Room(middle(5), :canteen), Room(middle(11), :canteen)], middle(5))
  expect residents.count(resident => resident.bookings[0].plot == middle(5)) == 40
}

// Finds one resident's place by counting the seats that those before them have taken.
fn plain_place(resident: Resident, before: [Resident], venues: [Room], headline: Plot?) -> Event? {
  var best: Room? = none
  for room in venues {
    taken = before.count(other => other.bookings.any(event => event.plot == room.plot))
    if taken >= room.kind.places * if room.plot == headline { 2 } else { 1 } { continue }
    if room.plot == headline { return room.event() }

    steps = resident.home.spot().steps_to(room.plot.spot())
    if best is some(near) and resident.home.spot().steps_to(near.plot.spot()) <= steps { continue }
    best = room
  }

  best?.event()
}

test "everybody gets the nearest place that was free at their turn, of each kind" (seed: u64) {
  var rng = random.new(seed)
  plots = shuffled_plots(edit rng)
  built = plots[..rng.below(9)].map(plot => Room(plot, Kind.all[rng.below(4)]))
  headline = plots.get(rng.below(12))
  var residents =
    List.filled_by(rng.below(100), _ => Resident { ..at_home(), home: plots[rng.below(36)] })

  book_places(edit residents, built, headline)
  for at, resident in residents {
    expect resident.bookings == [Kind.farm, :canteen, :hall].filter_map(
      kind => plain_place(
        resident,
        residents[..at],
        built.filter(room => room.kind == kind),
        headline,
      )
    )
  }
}

test "a farm has 10 places, a canteen 20 and a music hall 40" {
  (kind, places) = each((Kind.farm, 10), (Kind.canteen, 20), (Kind.hall, 40))
  var residents = List.filled(45, at_home())
  book_places(edit residents, [Room(middle(5), kind)])
  expect residents.count(resident => not resident.bookings.is_empty()) == places
}
