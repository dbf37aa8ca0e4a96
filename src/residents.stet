// The people, and their daily routines.
import ./clock { Minute }
import ./geometry { Plot, Spot }
import ./rooms { Room }
import ./timetable { Activity, Event }

pub type Kilograms = Int where 50 <= it <= 110

// How many minutes late somebody is for everything. It spreads a crowd out along the way.
pub type Lateness = Int where 0 <= it <= 14

pub data Resident {
  kilograms: Kilograms,
  lateness: Lateness,
  home: Plot,
  spot: Spot,
  // The events where they have a place, with at most one of each activity.
  bookings: List<Event> = [],
  // The event that they're going to, are at, or are on their way home from.
  outing: Event? = none,
}

// Returns the events where they have a place, and that are on by their own late clock.
pub fn Resident.engagements(self, minute: Minute) -> List<Event> {
  @bookings.filter(event => event.is_on(minute - @lateness))
}

// Returns the event that they want to be at. If two clash, they leave the earlier for the later.
pub fn Resident.engagement(self, minute: Minute) -> Event? {
  @engagements(minute).max_by(event => event.start)
}

// Takes one step toward their engagement, or else toward home.
pub fn Resident.walk(edit self, minute: Minute) {
  claim @kilograms == old @kilograms and @spot.steps_to(old @spot) <= 1
  claim @home == old @home and @bookings == old @bookings

  engagement = @engagement(minute)
  goal = engagement?.plot else @home
  @spot = @spot.step_toward(goal.spot())
  if engagement is not none or @spot == @home.spot() { @outing = engagement }
}

// Gives each resident in turn the free place that's nearest home, for each activity that has one.
// The `headline` room comes before a nearer one, and squeezes in more people than usual.
pub fn book_places(edit residents: [Resident], rooms: [Room], headline: Plot? = none) {
  claim differ_only_in_bookings(old residents, residents)

  for edit resident in residents { resident.bookings.clear() }
  for activity in Activity.all {
    var vacancies = rooms.filter_map(room => vacancy_in(room, activity, headline))
    for edit resident in residents {
      home = resident.home.spot()
      nearest = vacancies.find_min_by(
        vacancy => (vacancy.event.plot != headline, home.steps_to(vacancy.event.plot.spot()))
      ) else break
      resident.bookings.push(vacancies[nearest].event)
      vacancies[nearest].places -= 1
      if vacancies[nearest].places == 0 { _ = vacancies.remove(nearest) }
    }
  }
}

type Vacancy { event: Event, places: Int }

fn vacancy_in(room: Room, activity: Activity, headline: Plot?) -> Vacancy? {
  event = try room.event()
  if event.activity == activity { Vacancy { event, places: room.places(headline) } } else { none }
}

pub spec fn differ_only_in_bookings(before: [Resident], now: [Resident]) -> Bool {
  now.size == before.size and every at in 0..now.size {
    now[at] == Resident { ..before[at], bookings: now[at].bookings }
  }
}
