// The steward's advice: the one thing that the settlement needs most.
import ./geometry { hour_of }
import ./rooms { wanted_gravity }
import ./settlement { Settlement }
import ./station { Station }
import ./tally { meals_per_hand }
import ./valves

const poor_comfort = 70
const too_many_cups = 5
const open_the_valves = "The pumps can't reach the water. Open the valves."

pub fn for_player(settlement: Settlement) -> Text {
  // By day, when only opening the valves would let the pumps still the cups, the steward says so.
  claim if are_valves_only_cure(settlement.station) { result == open_the_valves }

  station = settlement.station
  people = station.residents.size
  report = settlement.yesterday?.report

  if valves.should_be_opened(station, settlement.trace.cause) { return open_the_valves }
  if station.places_in(:farm) * meals_per_hand < people and settlement.meals < 2 * people {
    return "Food is running out. Build a farm."
  }

  if station.places_in(:canteen) < people { return "Some find no seat at lunch. Build a canteen." }
  if settlement.clash is some(clash) { return clash.sentence(station, "made") }
  if (report?.cups else 0) >= too_many_cups {
    return "Teacups broke. Balance that crowd, or buy pumps."
  }

  if station.rooms.first_where(room => station.comfort_in(room) < poor_comfort) is some(room) {
    feeling = if station.gravity_at(room.plot) < wanted_gravity(room.kind).0 {
      "light"
    } else {
      "heavy"
    }

    deck = if station.has_namesake(room.plot, room.kind) { ", {room.plot.deck.title}," } else { "" }
    return "{room.kind.title} at {hour_of(room.plot.sector)} o'clock{deck} feels too {feeling}."
  }

  if station.places_in(:home) <= people { return "Every bed is taken. Build a home." }
  if station.places_in(:hall) < people { return "Some miss the concert. Build a music hall." }
  if report?.concert_comfort is some(comfort) and comfort < poor_comfort {
    return "Concerts fall flat. Watch the hall's gravity."
  }

  "Rooms that face each other across the hub balance."
}

spec fn are_valves_only_cure(station: Station) -> Bool {
  station.time.minute >= 6 * 60
    and station.wobble() > 15
    and station.wobble_at_rest(station.tanks) > 15
    and station.wobble_at_rest(station.tanks.with_valves_open()) <= 15
}
