// Works out what's behind the wobble, by dividing the imbalance into a share for each cause.
//
// An event's share is what its crowd has added by walking there and home again, plus the water that
// the pumps have moved to make up for it. So an event that has ended is still to blame until that
// water is back. The rest is the layout's. Each rule is kept in one of these modules:
// - trips: which event a step counts for, and when it passes to the next.
// - displacement: which casks would be elsewhere if nobody had gone out.
// - water_account: who answers for those casks.
// - stranding: for how long they do, which depends on whether the water can go back.
// - culprit: which of the shares is named.
// - valves: when the trace names shut valves in place of the layout.
import ./cause { Cause }
import ./culprit { Breakdown }
import ./geometry { Sector }
import ./station { Station }
import ./tanks { Adjustment, Tanks }
import ./trips { Trips }
import ./water_account { WaterAccount }

pub type Blame { trips: Trips = Trips.new(), water: WaterAccount = WaterAccount.new() }

pub fn Blame.new() -> Blame { Blame {} }

// All of the imbalance, with the water as it stands, becomes the layout's.
pub fn Blame.start_afresh(edit self) {
  @trips.start_afresh()
  @water = WaterAccount.new()
}

// Call this after each tick. It returns the cause of the imbalance. As in the tick itself, the
// people come first, since the pumps answer to their steps.
pub fn Blame.follow(edit self, station: Station) -> Cause {
  @water.hand_over(@trips.follow(station))
  @water.follow_pumps(station, @trips.steps())
  @release_past_events(station)
  @breakdown(station).culprit()
}

// Call this after an order about a tank, with the tanks as they were before it. It returns the
// cause of the imbalance.
pub fn Blame.follow_adjustment(
  edit self,
  sector: Sector,
  adjustment: Adjustment,
  before: Tanks,
  station: Station,
) -> Cause {
  @water.follow_adjustment(sector, adjustment, before, station.tanks)
  @breakdown(station).culprit()
}

// An event first loses the people who have gone on to another. Once it has none, it can be rid of
// its water too.
fn Blame.release_past_events(edit self, station: Station) {
  @water.hand_over(@trips.move_on(station))
  steps = @trips.steps()
  @water.close_finished(station, steps)
  if not steps.has_event() and not @water.shares.has_event() { @start_afresh() }
}

fn Blame.breakdown(self, station: Station) -> Breakdown {
  Breakdown(station.imbalance(), @water.shares.plus(@trips.steps()))
}
