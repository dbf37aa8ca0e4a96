// Works out what's behind the wobble, by dividing the imbalance into a share for each cause.
//
// The layout's share is the imbalance that the player's orders would leave if nobody had gone out.
// An event's share is what its crowd has added by walking there and home again, plus the water that
// the pumps have moved to make up for it. So an event that has ended is still to blame until that
// water is back.
import ./cause { Cause, cause_of }
import ./clock { Minute }
import ./culprit { Breakdown }
import ./geometry { Sector, Spot, Vector, sector_count }
import ./residents { Resident }
import ./shares { Share, Shares }
import ./station { Station }
import ./tanks { Adjustment, Tanks }
import ./timetable { Event }

// One resident's round trip from home, which may take in several events.
type Trip {
  spot: Spot,
  // The event whose share their steps go to.
  event: Event? = none,
  // The event that they last set out for, and any earlier one at which they're still due.
  unfinished: List<Cause> = [],
  // The moment that their steps have added to each event's share.
  walked: Shares = Shares {},
}

pub type Blame {
  // By sector, how many more casks a tank holds than it would if nobody had gone out.
  displaced: [Int; sector_count] = [0; sector_count],
  // The moment of those casks, divided among the causes that answer for them.
  pumped: Shares = Shares {},
  // By position in the list of residents.
  trips: List<Trip> = [],
}

pub fn Blame.new() -> Blame { Blame {} }

// Forgets all but where everybody is, since somebody who is moving house doesn't set out from home.
pub fn Blame.start_afresh(edit self) {
  self = Blame { trips: @trips.map(trip => Trip { spot: trip.spot }) }
}

// Call this after each tick. It returns the cause of the imbalance.
pub fn Blame.follow(edit self, station: Station) -> Cause {
  @trips.truncate(station.residents.size)
  for at, resident in station.residents {
    if at == @trips.size { @trips.push(Trip { spot: resident.home.spot() }) }
    @trips[at].follow(resident, station.time.minute)
    if resident.outing is none { @end_trip(at) }
  }

  water = @follow_water(station)
  @share_out(water, station)

  is_still = not station.is_rattling()
  if station.transfer is none {
    // Only at a rest, so that no event takes on a rattle that the pumps are still working off.
    for at, resident in station.residents {
      if is_still or has_moved_on(resident, station.time.minute) { @hand_over(at) }
    }
  }

  imbalance = station.imbalance()
  @clear_finished(station, imbalance, is_still)
  @share_out(water, station)  // This passes on what the finished events have let go of.

  // Once no event answers for any of it, the water as it stands is part of the layout.
  if @added().by_cause.all((cause, _) => cause is :layout) { @start_afresh() }
  @breakdown(station).culprit()
}

// Call this after an order about a tank, with the tanks as they were before it. It returns the
// cause of the imbalance.
pub fn Blame.follow_adjustment(
  edit self,
  sector: Sector,
  adjustment: Adjustment,
  before: Tanks,
  station: Station,
) -> Cause {
  // With nobody out, the order might move other casks, or find no cask to carry or no room for it.
  var quiet_tanks = before.without(@displaced)
  quiet_tanks.adjust(sector, adjustment) catch _ {}

  // Any difference that this makes comes of the water that was already displaced.
  water = @compare_water(station.tanks, quiet_tanks)
  owners = @pumped.list()
  @divide(water.minus(@pumped.total()), owners, sizes_of(owners))
  @breakdown(station).culprit()
}

// Runs the pumps for a tick as if nobody had gone out, to see which casks the crowds have
// displaced. Returns the moment of those.
fn Blame.follow_water(edit self, station: Station) -> Vector {
  tanks = station.tanks
  if station.transfer is some(made) {
    @displaced[tanks.all[made.from].sector] -= made.casks
    @displaced[tanks.all[made.to].sector] += made.casks
  }

  var load_at_home = station.imbalance().minus(tanks.moment())
  for trip in @trips { load_at_home = load_at_home.minus(trip.walked.total()) }

  var quiet_tanks = tanks.without(@displaced)
  _ = quiet_tanks.pump(load_at_home)
  @compare_water(tanks, quiet_tanks)
}

// Notes which casks are displaced, and returns the moment of those.
fn Blame.compare_water(edit self, tanks: Tanks, quiet_tanks: Tanks) -> Vector {
  @displaced = [0; sector_count]
  for at, tank in tanks.all {
    @displaced[tank.sector] = tank.casks - quiet_tanks.all[at].casks
  }

  tanks.moment().minus(quiet_tanks.moment())
}

// Whether a shut valve keeps any of the displaced water from going back.
fn Blame.is_water_stranded(self, station: Station) -> Bool {
  station.tanks.all.any(tank => not tank.is_open and @displaced[tank.sector] != 0)
}

fn Trip.follow(edit self, resident: Resident, minute: Minute) {
  if resident.outing is some(next) {
    // The way back to an event that was interrupted is the doing of the one that interrupted it.
    is_going_back = @unfinished.has(cause_of(next))
      and @event is some(last)
      and next.start < last.start
      and resident.spot != next.plot.spot()
    if not is_going_back { @event = next }

    due = resident.engagements(minute)
    @unfinished.retain(cause => due.any(event => cause_of(event) == cause))
    @unfinished.push_unique(cause_of(next))
  }

  if @event is some(event) {
    step = resident.spot.position().minus(@spot.position())
    @walked.add(cause_of(event), step.times(resident.kilograms))
  }

  @spot = resident.spot
}

// Their steps have led back home and so add up to nothing, which leaves only the water.
fn Blame.end_trip(edit self, at: Size) {
  @hand_over(at)
  @trips[at] = Trip { spot: @trips[at].spot }
}

// Moves one resident's steps for earlier events, and their part of the water that was pumped for
// those, to the share of their latest event.
fn Blame.hand_over(edit self, at: Size) {
  latest = cause_of(@trips[at].event else return)
  for earlier, steps in copy @trips[at].walked.by_cause {
    if earlier == latest { continue }
    water = @water_for(earlier, steps)
    @pumped.add(earlier, water.times(-1))
    @pumped.add(latest, water)
    @trips[at].walked.pass_on(earlier, latest)
  }
}

// Returns the water that makes up for one resident's steps, as far as the pumps have made up for
// the whole crowd's. Any more than that was pumped for people who have gone home.
fn Blame.water_for(self, cause: Cause, steps: Vector) -> Vector {
  water = @pumped.by_cause.get(cause) else return Vector {}
  var crowd = Vector {}
  for trip in @trips { crowd = crowd.plus(trip.walked.of(cause)) }

  needed = crowd.length()
  if needed == 0 { return Vector {} }
  made_up = (-water.dot(crowd) / needed).clamp(0, needed)
  steps.times(-made_up).divided_by(needed)
}

// An event that its crowd has left answers only for its water, and only until the pumps have had
// their chance to bring that back.
fn Blame.clear_finished(edit self, station: Station, imbalance: Vector, is_still: Bool) {
  is_resting = station.transfer is none
  is_stranded = @is_water_stranded(station)
  for cause, water in copy @pumped.by_cause {
    if @trips.any(trip => trip.walked.by_cause.has(cause)) { continue }

    if not is_stranded and (is_resting or water.dot(imbalance) < 0) {
      // Water that's free to come back, but does good where it is, now makes up for somebody else.
      @pumped.by_cause.swap_remove(cause)
    } else if is_resting and is_still and cause is not :layout {
      // The event can't be named again, and a crowd that's hiding its water didn't strand it.
      @pumped.pass_on(cause, :layout)
    }
  }
}

// Whether they've arrived at an event, and have no other that they'd be at without it.
fn has_moved_on(resident: Resident, minute: Minute) -> Bool {
  engagements = resident.engagements(minute)
  engagements is [only] and resident.spot == only.plot.spot()
}

// Of the displaced `water`, divides what nobody answers for among the shares that pull against it.
fn Blame.share_out(edit self, water: Vector, station: Station) {
  shift = water.minus(@pumped.total())
  if shift == Vector {} { return }

  // The layout's stranded water can't come back. If its share wore down, an event would inherit it.
  var shares = @added().list()
  if @is_water_stranded(station) { shares.retain(share => share.cause is not :layout) }

  // If none of them pulls against it, it goes by size, which spares a crowd that has just set out.
  length = shift.length()
  pulls = shares.map(share => max(-share.moment.dot(shift) / length, 0))
  @divide(shift, shares, if pulls.sum() > 0 { pulls } else { sizes_of(shares) })
}

// None is zero, so they can always be used as weights.
fn sizes_of(shares: [Share]) -> List<Int> { shares.map(share => share.moment.length() + 1) }

fn Blame.divide(edit self, shift: Vector, shares: [Share], weights: [Int]) {
  total = weights.sum()
  for at, share in shares {
    @pumped.add(share.cause, shift.times(weights[at]).divided_by(total))
  }
}

// The steps and the water that each cause answers for.
fn Blame.added(self) -> Shares {
  var added = copy @pumped
  for trip in @trips {
    for cause, steps in trip.walked.by_cause { added.add(cause, steps) }
  }

  added
}

fn Blame.breakdown(self, station: Station) -> Breakdown { Breakdown(station.imbalance(), @added()) }
