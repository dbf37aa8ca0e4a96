// Follows each resident from home and back again, to say which event each step counts for.
import ./cause { Cause, cause_of }
import ./clock { Minute }
import ./geometry { Spot, Vector }
import ./residents { Resident }
import ./shares { Shares }
import ./station { Station }
import ./timetable { Event }

// One resident's round trip from home, which may take in several events.
pub type Trip {
  spot: Spot,
  // The event whose share their steps go to.
  pub readonly event: Event? = none,
  // The event that they last set out for, and any earlier one at which they're still due.
  unfinished: List<Cause> = [],
  // The moment that their steps have added to each event's share.
  walked: Shares = Shares {},
}

// By position in the list of residents.
pub type Trips { pub readonly all: List<Trip> = [] }

// One resident's `steps` have passed from an earlier event to their latest. `crowd` is all of the
// steps that the earlier event had until then.
pub data Handover { from: Cause, to: Cause, steps: Vector, crowd: Vector }

pub fn Trips.new() -> Trips { Trips {} }

// Forgets all but where everybody is, since somebody who is moving house doesn't set out from home.
pub fn Trips.start_afresh(edit self) {
  for edit trip in @all { trip = Trip { spot: trip.spot } }
}

// What each event's crowd has added to the imbalance by walking.
pub fn Trips.steps(self) -> Shares {
  var steps = Shares {}
  for trip in @all { steps.add_all(trip.walked) }
  steps
}

// Counts everybody's step in this tick.
pub fn Trips.follow(edit self, station: Station) -> List<Handover> {
  var handovers = List<Handover>()
  @all.truncate(station.residents.size)
  for at, resident in station.residents {
    if at == @all.size { @all.push(Trip { spot: resident.home.spot() }) }
    @all[at].follow(resident, station.time.minute)

    // Steps that have led back home add up to nothing, which leaves only the water.
    if resident.outing is none {
      @hand_over(at, edit handovers)
      @all[at] = Trip { spot: resident.spot }
    }
  }

  handovers
}

fn Trip.follow(edit self, resident: Resident, minute: Minute) {
  if resident.outing is some(next) {
    if not @is_going_back(resident, next) { @event = next }

    due = resident.engagements(minute)
    @unfinished.retain(cause => due.any(event => cause_of(event) == cause))
    @unfinished.push_unique(cause_of(next))
  }

  if @event is some(event) {
    step = resident.spot.position().minus(@spot.position())
    @walked.add(cause_of(event), step.times(resident.kilograms))
  }

  @spot = resident.spot
}

// The way back to an event that was interrupted is the doing of the one that interrupted it.
fn Trip.is_going_back(self, resident: Resident, next: Event) -> Bool {
  @unfinished.has(cause_of(next))
    and @event is some(last)
    and next.start < last.start
    and resident.spot != next.plot.spot()
}

// People who have gone from one event to another take their steps with them. That waits for the
// pumps to rest, so that no event takes on a rattle that they're still working off.
pub fn Trips.move_on(edit self, station: Station) -> List<Handover> {
  if station.transfer is not none { return [] }

  var handovers = List<Handover>()
  is_still = not station.is_rattling()
  for at, resident in station.residents {
    if is_still or has_moved_on(resident, station.time.minute) { @hand_over(at, edit handovers) }
  }

  handovers
}

// Whether they've arrived at an event, and have no other that they'd be at without it.
fn has_moved_on(resident: Resident, minute: Minute) -> Bool {
  engagements = resident.engagements(minute)
  engagements is [only] and resident.spot == only.plot.spot()
}

// Moves one resident's steps for earlier events to the share of their latest.
fn Trips.hand_over(edit self, at: Size, edit handovers: List<Handover>) {
  latest = cause_of(@all[at].event else return)
  for earlier, steps in copy @all[at].walked.by_cause {
    if earlier == latest { continue }
    handovers.push(Handover { from: earlier, to: latest, steps, crowd: @steps_for(earlier) })
    @all[at].walked.pass_on(earlier, latest)
  }
}

fn Trips.steps_for(self, cause: Cause) -> Vector {
  var steps = Vector {}
  for trip in @all { steps = steps.plus(trip.walked.of(cause)) }
  steps
}
