import ./geometry { Plot, Sector }
import ./plots { outer }

fn share(sector: Sector, x: Int) -> Share {
  Share { cause: :event(:lunch, outer(sector)), moment: Vector { x } }
}

test "big crowds that cancel aren't blamed for a small one" {
  expect most_to_blame([share(1, 900), share(2, -900), share(3, 100)], Vector { x: 100 })
    is :event(_, Plot { sector: 3, .. })
}

test "of big crowds that nearly cancel, the bigger is blamed" {
  expect most_to_blame([share(1, 900), share(2, -700), share(3, 10)], Vector { x: 210 })
    is :event(_, Plot { sector: 1, .. })
}

// Lunch has added this much, and an earlier event has left this much water behind.
fn culprit_of(with_nobody_out: Int, left_behind: Int, lunch: Int) -> Cause {
  var added = Shares {}
  added.add(:layout, Vector { x: left_behind })
  added.add(share(1, lunch).cause, Vector { x: lunch })
  Breakdown(Vector { x: with_nobody_out + left_behind + lunch }, added).culprit()
}

test "a crowd isn't blamed for uncovering a rattle that stranded water was hiding" {
  expect culprit_of(with_nobody_out: 900, left_behind: -800, lunch: 700) is :layout
}

test "the layout answers for water that was left behind, though it moved for a crowd" {
  expect culprit_of(with_nobody_out: 0, left_behind: 800, lunch: 100) is :layout
  expect culprit_of(with_nobody_out: 0, left_behind: 100, lunch: 800) is :event(:lunch, _)
}
