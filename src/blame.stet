// Works out what's behind the wobble, by dividing the imbalance into a share for each cause.
//
// The layout's share is the imbalance that the player's orders would leave if nobody had gone out.
// An event's share is what its crowd has added by walking there and home again, plus the water that
// the pumps have moved to make up for it. So an event that has ended is still to blame until that
// water is back.
import ./cause { Cause }
import ./culprit { Breakdown }
import ./geometry { Sector, Vector, sector_count }
import ./shares { Share, Shares }
import ./station { Station }
import ./tanks { Adjustment, Tanks }
import ./trips { Handover, Trips }

pub type Blame {
  // By sector, how many more casks a tank holds than it would if nobody had gone out.
  displaced: [Int; sector_count] = [0; sector_count],
  // The moment of those casks, divided among the causes that answer for them.
  pumped: Shares = Shares {},
  trips: Trips = Trips.new(),
}

pub fn Blame.new() -> Blame { Blame {} }

pub fn Blame.start_afresh(edit self) {
  @trips.start_afresh()
  (@displaced, @pumped) = ([0; sector_count], Shares {})
}

// Call this after each tick. It returns the cause of the imbalance.
pub fn Blame.follow(edit self, station: Station) -> Cause {
  @hand_over(@trips.follow(station))
  water = @follow_water(station)
  @share_out(water, station)

  @hand_over(@trips.move_on(station))
  @clear_finished(station, station.imbalance(), not station.is_rattling())
  @share_out(water, station)  // This passes on what the finished events have let go of.

  // Once no event answers for any of it, the water as it stands is part of the layout.
  if @added().by_cause.all((cause, _) => cause is :layout) { @start_afresh() }
  @breakdown(station).culprit()
}

// Call this after an order about a tank, with the tanks as they were before it. It returns the
// cause of the imbalance.
pub fn Blame.follow_adjustment(
  edit self,
  sector: Sector,
  adjustment: Adjustment,
  before: Tanks,
  station: Station,
) -> Cause {
  // With nobody out, the order might move other casks, or find no cask to carry or no room for it.
  var quiet_tanks = before.without(@displaced)
  quiet_tanks.adjust(sector, adjustment) catch _ {}

  // Any difference that this makes comes of the water that was already displaced.
  water = @compare_water(station.tanks, quiet_tanks)
  owners = @pumped.list()
  @divide(water.minus(@pumped.total()), owners, sizes_of(owners))
  @breakdown(station).culprit()
}

// Runs the pumps for a tick as if nobody had gone out, to see which casks the crowds have
// displaced. Returns the moment of those.
fn Blame.follow_water(edit self, station: Station) -> Vector {
  tanks = station.tanks
  if station.transfer is some(made) {
    @displaced[tanks.all[made.from].sector] -= made.casks
    @displaced[tanks.all[made.to].sector] += made.casks
  }

  load_at_home = station.imbalance().minus(tanks.moment()).minus(@trips.steps().total())
  var quiet_tanks = tanks.without(@displaced)
  _ = quiet_tanks.pump(load_at_home)
  @compare_water(tanks, quiet_tanks)
}

// Notes which casks are displaced, and returns the moment of those.
fn Blame.compare_water(edit self, tanks: Tanks, quiet_tanks: Tanks) -> Vector {
  @displaced = [0; sector_count]
  for at, tank in tanks.all {
    @displaced[tank.sector] = tank.casks - quiet_tanks.all[at].casks
  }

  tanks.moment().minus(quiet_tanks.moment())
}

// Whether a shut valve keeps any of the displaced water from going back.
fn Blame.is_water_stranded(self, station: Station) -> Bool {
  station.tanks.all.any(tank => not tank.is_open and @displaced[tank.sector] != 0)
}

// When steps pass to another event, so does the water that was pumped for them.
fn Blame.hand_over(edit self, handovers: [Handover]) {
  for handover in handovers {
    water = @water_for(handover)
    @pumped.add(handover.from, water.times(-1))
    @pumped.add(handover.to, water)
  }
}

// Returns the water that makes up for one resident's steps, as far as the pumps have made up for
// the whole crowd's. Any more than that was pumped for people who have gone home.
fn Blame.water_for(self, handover: Handover) -> Vector {
  needed = handover.crowd.length()
  if needed == 0 { return Vector {} }
  made_up = (-@pumped.of(handover.from).dot(handover.crowd) / needed).clamp(0, needed)
  handover.steps.times(-made_up).divided_by(needed)
}

// An event that its crowd has left answers only for its water, and only until the pumps have had
// their chance to bring that back.
fn Blame.clear_finished(edit self, station: Station, imbalance: Vector, is_still: Bool) {
  is_resting = station.transfer is none
  is_stranded = @is_water_stranded(station)
  steps = @trips.steps()
  for cause, water in copy @pumped.by_cause {
    if steps.by_cause.has(cause) { continue }

    if not is_stranded and (is_resting or water.dot(imbalance) < 0) {
      // Water that's free to come back, but does good where it is, now makes up for somebody else.
      @pumped.by_cause.swap_remove(cause)
    } else if is_resting and is_still and cause is not :layout {
      // The event can't be named again, and a crowd that's hiding its water didn't strand it.
      @pumped.pass_on(cause, :layout)
    }
  }
}

// Of the displaced `water`, divides what nobody answers for among the shares that pull against it.
fn Blame.share_out(edit self, water: Vector, station: Station) {
  shift = water.minus(@pumped.total())
  if shift == Vector {} { return }

  // The layout's stranded water can't come back. If its share wore down, an event would inherit it.
  var shares = @added().list()
  if @is_water_stranded(station) { shares.retain(share => share.cause is not :layout) }

  // If none of them pulls against it, it goes by size, which spares a crowd that has just set out.
  length = shift.length()
  pulls = shares.map(share => max(-share.moment.dot(shift) / length, 0))
  @divide(shift, shares, if pulls.sum() > 0 { pulls } else { sizes_of(shares) })
}

// None is zero, so they can always be used as weights.
fn sizes_of(shares: [Share]) -> List<Int> { shares.map(share => share.moment.length() + 1) }

fn Blame.divide(edit self, shift: Vector, shares: [Share], weights: [Int]) {
  total = weights.sum()
  for at, share in shares {
    @pumped.add(share.cause, shift.times(weights[at]).divided_by(total))
  }
}

// The steps and the water that each cause answers for.
fn Blame.added(self) -> Shares { @pumped.plus(@trips.steps()) }

fn Blame.breakdown(self, station: Station) -> Breakdown { Breakdown(station.imbalance(), @added()) }
