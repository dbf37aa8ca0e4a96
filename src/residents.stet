// The people, and their daily routines.
part residents_spec

import ./clock { Minute }
import ./geometry { Plot, Spot }
import ./rooms { Room }
import ./timetable { Activity, Event }

pub type Kilograms = Int where 50 <= it <= 110

// How many minutes late somebody is for everything. It spreads a crowd out along the way.
pub type Lateness = Int where 0 <= it <= 14

pub data Resident {
  kilograms: Kilograms,
  lateness: Lateness,
  home: Plot,
  spot: Spot,
  // The events where they have a place, with at most one of each activity.
  bookings: List<Event> = [],
  // The event that they're going to, are at, or are on their way home from.
  outing: Event? = none,
}

// Returns the events where they have a place, and that are on by their own late clock.
pub fn Resident.engagements(self, minute: Minute) -> List<Event> {
  @bookings.filter(event => event.is_on(minute - @lateness))
}

// Returns the event that they want to be at. If two clash, they leave the earlier for the later.
pub fn Resident.engagement(self, minute: Minute) -> Event? {
  @engagements(minute).max_by(event => event.start)
}

// Takes one step toward their engagement, or else toward home.
pub fn Resident.walk(edit self, minute: Minute) {
  claim @kilograms == old @kilograms and @spot.steps_to(old @spot) <= 1
  claim @home == old @home and @bookings == old @bookings
  claim has_made_headway(old self, @spot, minute)

  engagement = @engagement(minute)
  goal = engagement?.plot else @home
  @spot = @spot.step_toward(goal.spot())
  if engagement is not none or @spot == @home.spot() { @outing = engagement }
}

// Gives each resident in turn the free place that's nearest home, for each activity that has one.
// The `headline` room comes before a nearer one, and squeezes in more people than usual.
pub fn book_places(edit residents: [Resident], rooms: [Room], headline: Plot? = none) {
  proved require rooms.all_distinct(room => room.plot)
  claim differ_only_in_bookings(old residents, residents)
  claim every resident in residents {
    every event in resident.bookings { is_held(rooms, event) }
  }

  claim every room in rooms { booked_at(residents, room.plot) <= room.places(headline) }

  for edit resident in residents { resident.bookings.clear() }
  for at, activity in Activity.all {
    invariant every room in rooms {
      is_done = room.event() is some(event) and Int(event.activity) < at
      booked_at(residents, room.plot) <= if is_done { room.places(headline) } else { 0 }
    }

    fill(edit residents, vacancies_in(rooms, activity, headline), headline)
  }
}

// Books each resident in turn into one of these, until they run out.
fn fill(edit residents: [Resident], take vacancies: List<Vacancy>, headline: Plot?) {
  proved require every vacancy in vacancies { vacancy.places > 0 }
  claim differ_only_in_bookings(old residents, residents)
  claim every at, resident in residents {
    every event in resident.bookings {
      (old residents)[at].bookings.has(event)
        or any vacancy in old vacancies { vacancy.event == event }
    }
  }

  claim every plot: Plot {
    booked_at(residents, plot) <= booked_at(old residents, plot) + free_at(old vacancies, plot)
  }

  for edit resident in residents {
    invariant every vacancy in vacancies {
      vacancy.places > 0 and any first in old vacancies { first.event == vacancy.event }
    }

    invariant every plot: Plot {
      booked_at(residents, plot) + free_at(vacancies, plot)
        <= booked_at(old residents, plot) + free_at(old vacancies, plot)
    }

    home = resident.home.spot()
    nearest = vacancies.find_min_by(
      vacancy => (vacancy.event.plot != headline, home.steps_to(vacancy.event.plot.spot()))
    ) else break
    resident.bookings.push(vacancies[nearest].event)
    vacancies[nearest].places -= 1
    if vacancies[nearest].places == 0 { _ = vacancies.remove(nearest) }
  }
}

type Vacancy { event: Event, places: Int }

fn vacancies_in(rooms: [Room], activity: Activity, headline: Plot?) -> List<Vacancy> {
  proved require rooms.all_distinct(room => room.plot)
  claim every vacancy in result { vacancy.places > 0 and is_held(rooms, vacancy.event) }
  claim every room in rooms {
    free_at(result, room.plot) == offered_by(room, activity, headline)
  }

  var vacancies = List<Vacancy>()
  for done, room in rooms {
    invariant every at, one in rooms {
      free_at(vacancies, one.plot)
        == if at < done { offered_by(one, activity, headline) } else { 0 }
    }

    if room.event() is some(event) and event.activity == activity {
      vacancies.push(Vacancy { event, places: room.places(headline) })
    }
  }

  vacancies
}
