// Works out what's behind the wobble, by dividing the imbalance into a share for each cause.
//
// An event's share is what its crowd has added by walking there and home again, plus the water that
// the pumps have moved to make up for it. So an event that has ended is still to blame until that
// water is back.
import ./clock { Minute }
import ./geometry { Plot, Sector, Spot, Vector, hour_of }
import ./residents { Resident }
import ./rooms { Kind }
import ./station { Station }
import ./tanks { Tank }
import ./timetable { Activity, Event }
import ./wobble { rattle_limit }

// `layout` is the rooms, the people at home, and water that no event accounts for.
pub type Cause = event(Activity, Plot) | layout

pub fn Cause.title(self) -> Text {
  match self {
    :event(activity, plot) => "{activity.title} at {hour_of(plot.sector)} o'clock"
    :layout => "The layout"
  }
}

fn cause_of(event: Event) -> Cause { :event(event.activity, event.plot) }

type Share { cause: Cause, moment: Vector }

// One resident's round trip from home, which may take in several events.
type Trip {
  spot: Spot,
  // The event whose share their steps go to.
  event: Event? = none,
  // The moment that their steps have added to each event's share.
  walked: Map<Cause, Vector> = Map(),
}

// What decides how near the pumps can get to balancing the station.
type Layout { rooms: List<(Plot, Kind)>, open_tanks: List<Sector>, shut_tanks: List<Tank> }

fn layout_of(station: Station) -> Layout {
  Layout {
    rooms: station.rooms.map(room => (room.plot, room.kind)),
    open_tanks: station.tanks.all.filter(tank => tank.is_open).map(tank => tank.sector),
    shut_tanks: station.tanks.all.filter(tank => not tank.is_open),
  }
}

// Whether the pumps could still the cups with everybody at home, and if not, why.
type Outlook =
  | mendable
  | stranded  // A change to the tanks has cut off water, which may be an event's.
  | stuck     // The layout itself is too much for them.

pub type Blame {
  // The moment of the water that has been pumped on each event's account.
  pumped: Map<Cause, Vector> = Map(),
  // By position in the list of residents.
  trips: List<Trip> = [],
  // As it was in the last tick.
  layout: Layout? = none,
  outlook: Outlook = :mendable,
}

pub fn Blame.new() -> Blame { Blame {} }

// Forgets all but where everybody is, since somebody who is moving house doesn't set out from home.
pub fn Blame.start_afresh(edit self) {
  self = Blame { trips: @trips.map(trip => Trip { spot: trip.spot }) }
}

// Call this after each tick. It returns the cause of the imbalance.
pub fn Blame.follow(edit self, station: Station) -> Cause {
  @trips.truncate(station.residents.size)
  for at, resident in station.residents {
    if at == @trips.size { @trips.push(Trip { spot: resident.home.spot() }) }
    @trips[at].follow(resident)
    if resident.outing is none { @end_trip(at) }
  }

  @notice_changes(station)

  imbalance = station.imbalance()
  is_still = station.wobble() <= rattle_limit
  if station.transfer is some(made) {
    @share_out(station.tanks.shift_of(made), imbalance)
  } else {
    // Only at a rest, so that no event takes on a rattle that the pumps are still working off.
    for at, resident in station.residents {
      if is_still or has_moved_on(resident, station.time.minute) { @hand_over(at) }
    }
  }

  @clear_finished(station, imbalance, is_still)
  cause = culprit(@shares(imbalance), imbalance)
  if cause is :layout and station.transfer is none and not is_still { @outlook = :stuck }
  cause
}

// A crowd may be hiding the layout's rattle, so the wobble doesn't show what a change has done.
fn Blame.notice_changes(edit self, station: Station) {
  now = layout_of(station)
  if @layout is some(before) and before != now {
    if station.wobble_at_rest() <= rattle_limit {
      @outlook = :mendable
    } else if @outlook is :mendable {
      @outlook = if before.rooms == now.rooms { :stranded } else { :stuck }
    }
  }

  @layout = now
}

fn Trip.follow(edit self, resident: Resident) {
  if resident.outing is some(next) {
    // The way back to an event that was interrupted is the doing of the one that interrupted it.
    is_going_back =
      @event is some(last) and next.start < last.start and resident.spot != next.plot.spot()
    if not is_going_back { @event = next }
  }

  if @event is some(event) {
    step = resident.spot.position().minus(@spot.position())
    add_to(edit @walked, cause_of(event), step.times(resident.kilograms))
  }

  @spot = resident.spot
}

// Their steps have led back home and so add up to nothing, which leaves only the water.
fn Blame.end_trip(edit self, at: Size) {
  @hand_over(at)
  @trips[at] = Trip { spot: @trips[at].spot }
}

// Moves one resident's steps for earlier events, and their part of the water that was pumped for
// those, to the share of their latest event.
fn Blame.hand_over(edit self, at: Size) {
  latest = cause_of(@trips[at].event else return)
  for earlier, steps in copy @trips[at].walked {
    if earlier == latest { continue }
    water = @water_for(earlier, steps)
    add_to(edit @pumped, earlier, water.times(-1))
    add_to(edit @pumped, latest, water)
    @trips[at].walked.swap_remove(earlier)
    add_to(edit @trips[at].walked, latest, steps)
  }
}

// Returns the water that makes up for one resident's steps, as far as the pumps have made up for
// the whole crowd's. Any more than that was pumped for people who have gone home.
fn Blame.water_for(self, cause: Cause, steps: Vector) -> Vector {
  water = @pumped.get(cause) else return Vector {}
  var crowd = Vector {}
  for trip in @trips {
    if trip.walked.get(cause) is some(walked) { crowd = crowd.plus(walked) }
  }

  needed = crowd.length()
  if needed == 0 { return Vector {} }
  made_up = (-water.dot(crowd) / needed).clamp(0, needed)
  steps.times(-made_up).divided_by(needed)
}

// An event that its crowd has left answers only for its water, and only until the pumps have had
// their chance to bring that back.
fn Blame.clear_finished(edit self, station: Station, imbalance: Vector, is_still: Bool) {
  is_resting = station.transfer is none
  are_valves_open = station.tanks.all.all(tank => tank.is_open)
  is_stuck = @outlook is :stuck
  var spare = Vector {}
  for cause, water in copy @pumped {
    if @trips.any(trip => trip.walked.has(cause)) { continue }

    // Water that's free to come back, but does good where it is, now makes up for somebody else.
    does_good = (is_resting and is_still) or water.dot(imbalance) < 0
    if does_good and are_valves_open and not is_stuck {
      spare = spare.plus(water)
      @pumped.swap_remove(cause)
    } else if is_resting and (is_still or are_valves_open or is_stuck) {
      @pumped.swap_remove(cause)
    }
  }

  if spare != Vector {} { @share_out(spare, imbalance) }
}

// Whether they've arrived at an event, and have no other that they'd be at without it.
fn has_moved_on(resident: Resident, minute: Minute) -> Bool {
  engagements = resident.engagements(minute)
  engagements is [only] and resident.spot == only.plot.spot()
}

// Divides a shift of water, which has left `imbalance`, among the shares that pulled against it.
fn Blame.share_out(edit self, shift: Vector, imbalance: Vector) {
  var shares = @shares(imbalance.minus(shift))

  // The pumps can't mend a stuck layout. If its share wore down, an event would be left holding it.
  if @outlook is :stuck { shares.retain(share => share.cause is not :layout) }

  // If none of them pulled against it, they get equal parts.
  length = shift.length()
  weights = shares.map(share => max(-share.moment.dot(shift) / length, 1))
  total = weights.sum()
  for at, share in shares {
    if share.cause is :layout { continue }
    add_to(edit @pumped, share.cause, shift.times(weights[at]).divided_by(total))
  }
}

fn add_to(edit moments: Map<Cause, Vector>, cause: Cause, moment: Vector) {
  edit total = moments.get_or_insert(cause, Vector {})
  total = total.plus(moment)
}

fn Blame.shares(self, imbalance: Vector) -> List<Share> {
  var moments = copy @pumped
  for trip in @trips {
    for cause, steps in trip.walked { add_to(edit moments, cause, steps) }
  }

  var rest = imbalance
  for _, moment in moments { rest = rest.minus(moment) }
  [Share { cause: :layout, moment: rest }] + moments.map((cause, moment) => Share { cause, moment })
}

// Two big crowds that cancel each other aren't to blame for a third. So this looks first for a
// share without which the imbalance would be much less, and only then for the hardest pull.
fn culprit(shares: [Share], imbalance: Vector) -> Cause {
  decisive = shares.min_by(share => imbalance.minus(share.moment).squared_length())
  if decisive is some(share)
      and 2 * imbalance.minus(share.moment).squared_length() <= imbalance.squared_length() {
    return share.cause
  }

  hardest = shares.max_by(share => share.moment.dot(imbalance)) else panic("the layout has a share")
  hardest.cause
}
