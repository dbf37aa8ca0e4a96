// Picks the one cause to name for an imbalance that several may share.
import ./cause { Cause }
import ./geometry { Vector }
import ./shares { Share, Shares }

// The imbalance, and the three parts that add up to it.
pub data Breakdown {
  imbalance: Vector,
  // What the player's orders would leave if nobody had gone out.
  with_nobody_out: Vector,
  // Water that's stranded behind a shut valve, and that no event answers for any more.
  left_behind: Vector,
  events: List<Share>,
}

// `added` is all that going out has added to the imbalance. Any of it that's the layout's is water
// that an event left behind.
pub fn Breakdown.new(imbalance: Vector, added: Shares) -> Breakdown {
  Breakdown {
    imbalance,
    with_nobody_out: imbalance.minus(added.total()),
    left_behind: added.of(:layout),
    events: added.list().filter(share => share.cause is not :layout),
  }
}

// This asks two questions, and water that was left behind is on a different side in each. The first
// is whether going out made the rattle at all, and that water did move because a crowd went out.
// The second is who answers for the rattle now, and for that water it's the layout.
pub fn Breakdown.culprit(self) -> Cause {
  if @is_mostly_from_going_out() { most_to_blame(@shares(), @imbalance) } else { :layout }
}

// The events are weighed all together, since a crowd that uncovers a rattle that another was hiding
// didn't make it.
fn Breakdown.is_mostly_from_going_out(self) -> Bool {
  @imbalance.minus(@with_nobody_out).dot(@imbalance) > @with_nobody_out.dot(@imbalance)
}

// The layout's share is first, so it's named in a tie.
pub fn Breakdown.shares(self) -> List<Share> {
  [Share { cause: :layout, moment: @with_nobody_out.plus(@left_behind) }] + @events
}

// Two big crowds that cancel each other aren't to blame for a third. So this looks first for a
// share without which the imbalance would be much less, and only then for the hardest pull.
fn most_to_blame(shares: [Share], imbalance: Vector) -> Cause {
  decisive = shares.min_by(share => imbalance.minus(share.moment).squared_length())
  if decisive is some(share)
      and 2 * imbalance.minus(share.moment).squared_length() <= imbalance.squared_length() {
    return share.cause
  }

  hardest = shares.max_by(share => share.moment.dot(imbalance)) else panic("the layout has a share")
  hardest.cause
}
