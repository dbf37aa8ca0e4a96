// Works out what's behind the wobble, by dividing the imbalance into a share for each cause.
//
// An event's share is how far its crowd has moved from home, plus the water that the pumps have
// moved to make up for it. So an event that has ended is still to blame until that water is back.
import ./geometry { Plot, Vector, hour_of }
import ./station { Station }
import ./timetable { Activity }

// `layout` is the rooms, the people at home, and water that no event accounts for.
pub type Cause = event(Activity, Plot) | layout

pub fn Cause.title(self) -> Text {
  match self {
    :event(activity, plot) => "{activity.title} at {hour_of(plot.sector)} o'clock"
    :layout => "The layout"
  }
}

type Share { cause: Cause, moment: Vector }

// The moment of the water that has been pumped on each event's account.
pub type Blame { pumped: Map<Cause, Vector> = Map() }

pub fn Blame.new() -> Blame { Blame {} }

// Call this after each tick. It returns the cause of the imbalance that the pumps were facing.
pub fn Blame.follow(edit self, station: Station) -> Cause {
  shift = if station.transfer is some(made) { station.tanks.shift_of(made) } else { Vector {} }
  imbalance = station.imbalance().minus(shift)
  cause = culprit(@shares(station, imbalance), imbalance)
  if cause is not :layout { add_to(edit @pumped, cause, shift) }
  cause
}

fn add_to(edit moments: Map<Cause, Vector>, cause: Cause, moment: Vector) {
  edit total = moments.get_or_insert(cause, Vector {})
  total = total.plus(moment)
}

fn Blame.shares(self, station: Station, imbalance: Vector) -> List<Share> {
  var moments = copy @pumped
  for resident in station.residents {
    event = resident.outing else continue
    moved = resident.spot.position().minus(resident.home.spot().position())
    add_to(edit moments, :event(event.activity, event.plot), moved.times(resident.kilograms))
  }

  var rest = imbalance
  for _, moment in moments { rest = rest.minus(moment) }
  [Share { cause: :layout, moment: rest }] + moments.map((cause, moment) => Share { cause, moment })
}

// Two big crowds that cancel each other aren't to blame for a third. So this looks first for a
// share without which the imbalance would be much less, and only then for the hardest pull.
fn culprit(shares: [Share], imbalance: Vector) -> Cause {
  decisive = shares.min_by(share => imbalance.minus(share.moment).squared_length())
  if decisive is some(share)
      and 2 * imbalance.minus(share.moment).squared_length() <= imbalance.squared_length() {
    return share.cause
  }

  hardest = shares.max_by(share => share.moment.dot(imbalance)) else panic("the layout has a share")
  hardest.cause
}
