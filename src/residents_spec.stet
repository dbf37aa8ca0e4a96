// The terms that the claims about residents use. None of this runs.
part of residents

pub spec fn differ_only_in_bookings(before: [Resident], now: [Resident]) -> Bool {
  now.size == before.size and every at in 0..now.size {
    now[at] == Resident { ..before[at], bookings: now[at].bookings }
  }
}

pub spec fn is_held(rooms: [Room], event: Event) -> Bool {
  any room in rooms { room.event() == event }
}

pub spec fn booked_at(residents: [Resident], plot: Plot) -> Int {
  residents.count(resident => resident.bookings.any(event => event.plot == plot))
}

spec fn free_at(vacancies: [Vacancy], plot: Plot) -> Int {
  vacancies.sum(vacancy => if vacancy.event.plot == plot { vacancy.places } else { 0 })
}

spec fn offered_by(room: Room, activity: Activity, headline: Plot?) -> Int {
  if room.event()?.activity == activity { room.places(headline) } else { 0 }
}

// `now` is a step nearer the latest event that they're due at, or nearer home if there's none.
pub spec fn has_made_headway(resident: Resident, now: Spot, minute: Int) -> Bool {
  if every event in resident.bookings { not is_due(resident, event, minute) } {
    return is_nearer(resident.spot, now, resident.home)
  }

  any event in resident.bookings {
    is_due(resident, event, minute)
      and is_nearer(resident.spot, now, event.plot)
      and every other in resident.bookings {
        if is_due(resident, other, minute) { other.start <= event.start }
      }
  }
}

spec fn is_due(resident: Resident, event: Event, minute: Int) -> Bool {
  0 <= minute - (event.start + resident.lateness) < event.activity.minutes
}

// Somebody who is there already stays there.
spec fn is_nearer(before: Spot, now: Spot, goal: Plot) -> Bool {
  now.steps_to(goal.spot()) == max(before.steps_to(goal.spot()) - 1, 0)
}
