// Divides the displaced water among the causes that answer for it. Each pub method leaves all of it
// with some cause, but for rounding.
import ./displacement { Displacement }
import ./geometry { Sector, Vector }
import ./shares { Share, Shares }
import ./station { Station }
import ./stranding { flow_of }
import ./tanks { Adjustment, Tanks }
import ./trips { Handover }

pub type WaterAccount {
  pub readonly displaced: Displacement = Displacement {},
  pub readonly shares: Shares = Shares {},
}

pub fn WaterAccount.new() -> WaterAccount { WaterAccount {} }

// What the pumps moved in this tick goes to those that it makes up for.
pub fn WaterAccount.follow_pumps(edit self, station: Station, steps: Shares) {
  @displaced = @displaced.after_tick(station, steps.total())
  @share_out(station.tanks, steps)
}

// Any difference that the order makes comes of the water that was already displaced, so it stays
// with those who answer for that.
pub fn WaterAccount.follow_adjustment(
  edit self,
  sector: Sector,
  adjustment: Adjustment,
  before: Tanks,
  now: Tanks,
) {
  @displaced = @displaced.after_adjustment(sector, adjustment, before, now)
  owners = @shares.list()
  @divide(@unclaimed(), owners, sizes_of(owners))
}

// When steps pass to another event, so does the water that was pumped for them.
pub fn WaterAccount.hand_over(edit self, handovers: [Handover]) {
  for handover in handovers {
    water = @water_for(handover)
    @shares.add(handover.from, water.times(-1))
    @shares.add(handover.to, water)
  }
}

// Returns the water that makes up for one resident's steps, as far as the pumps have made up for
// the whole crowd's. Any more than that was pumped for people who have gone home.
fn WaterAccount.water_for(self, handover: Handover) -> Vector {
  needed = handover.crowd.length()
  if needed == 0 { return Vector {} }
  made_up = (-@shares.of(handover.from).dot(handover.crowd) / needed).clamp(0, needed)
  handover.steps.times(-made_up).divided_by(needed)
}

// Closes what shares it can of the causes that have no steps left.
pub fn WaterAccount.close_finished(edit self, station: Station, steps: Shares) {
  flow = flow_of(@displaced, station.tanks)
  for cause, water in copy @shares.by_cause {
    if steps.by_cause.has(cause) { continue }
    match flow.fate_of(water, station) {
      :kept => {}
      :shared_out => _ = @shares.by_cause.swap_remove(cause)
      :left_to_layout => @shares.pass_on(cause, :layout)
    }
  }

  @share_out(station.tanks, steps)
}

// Divides the water that nobody answers for among the causes whose steps and water pull against it.
fn WaterAccount.share_out(edit self, tanks: Tanks, steps: Shares) {
  shift = @unclaimed()
  if shift == Vector {} { return }

  flow = flow_of(@displaced, tanks)
  var takers = @shares.plus(steps).list()
  takers.retain(share => flow.can_share_out_to(share.cause))

  // If none of them pulls against it, it goes by size, which spares a crowd that has just set out.
  length = shift.length()
  pulls = takers.map(share => max(-share.moment.dot(shift) / length, 0))
  @divide(shift, takers, if pulls.sum() > 0 { pulls } else { sizes_of(takers) })
}

fn WaterAccount.unclaimed(self) -> Vector { @displaced.moment.minus(@shares.total()) }

fn WaterAccount.divide(edit self, shift: Vector, takers: [Share], weights: [Int]) {
  total = weights.sum()
  for at, share in takers {
    @shares.add(share.cause, shift.times(weights[at]).divided_by(total))
  }
}

// None is zero, so they can always be used as weights.
fn sizes_of(takers: [Share]) -> List<Int> { takers.map(share => share.moment.length() + 1) }
