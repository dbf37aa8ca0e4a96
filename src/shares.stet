// A moment that's divided among the causes that answer for it.
import ./cause { Cause }
import ./geometry { Vector }

pub data Share { cause: Cause, moment: Vector }

pub data Shares { by_cause: Map<Cause, Vector> = Map() }

// It's zero for a cause that has no share.
pub fn Shares.of(self, cause: Cause) -> Vector { @by_cause.get(cause) else Vector {} }

pub fn Shares.has_event(self) -> Bool { @by_cause.any((cause, _) => cause is :event(_, _)) }

pub fn Shares.list(self) -> List<Share> {
  @by_cause.map((cause, moment) => Share { cause, moment })
}

pub fn Shares.total(self) -> Vector {
  var total = Vector {}
  for _, moment in @by_cause { total = total.plus(moment) }
  total
}

pub fn Shares.add(edit self, cause: Cause, moment: Vector) {
  edit share = @by_cause.get_or_insert(cause, Vector {})
  share = share.plus(moment)
}

pub fn Shares.add_all(edit self, other: Shares) {
  for cause, moment in other.by_cause { @add(cause, moment) }
}

pub fn Shares.plus(take self, other: Shares) -> Shares {
  @add_all(other)
  self
}

// Gives all of one cause's share to another.
pub fn Shares.pass_on(edit self, from: Cause, to: Cause) {
  if from == to { return }
  if @by_cause.swap_remove(from) is some(moment) { @add(to, moment) }
}
