// The terms that the claims about bookings use. None of this runs.
part of residents

pub spec fn differ_only_in_bookings(before: [Resident], now: [Resident]) -> Bool {
  now.size == before.size and every at in 0..now.size {
    now[at] == Resident { ..before[at], bookings: now[at].bookings }
  }
}

pub spec fn is_held(rooms: [Room], event: Event) -> Bool {
  any room in rooms { room.event() == event }
}

pub spec fn booked_at(residents: [Resident], plot: Plot) -> Int {
  residents.count(resident => resident.bookings.any(event => event.plot == plot))
}

spec fn free_at(vacancies: [Vacancy], plot: Plot) -> Int {
  vacancies.sum(vacancy => if vacancy.event.plot == plot { vacancy.places } else { 0 })
}

spec fn offered_by(room: Room, activity: Activity, headline: Plot?) -> Int {
  if room.event()?.activity == activity { room.places(headline) } else { 0 }
}
