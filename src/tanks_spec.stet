// The terms that the claims about water use. None of this runs.
part of tanks

pub spec fn water_x(all: [Tank]) -> Int { all.sum(tank => tank.casks * cask_moment(tank.sector).x) }

pub spec fn water_y(all: [Tank]) -> Int { all.sum(tank => tank.casks * cask_moment(tank.sector).y) }

spec fn squared(x: Int, y: Int) -> Int { x * x + y * y }

spec fn imbalance_with(all: [Tank], load_x: Int, load_y: Int) -> Int {
  squared(load_x + water_x(all), load_y + water_y(all))
}

spec fn can_make(tanks: Tanks, transfer: Transfer) -> Bool {
  fits(tanks.all, transfer)
    and tanks.all[transfer.from].is_open
    and tanks.all[transfer.to].is_open
    and transfer.casks <= tanks.lift
}

spec fn fits(all: [Tank], transfer: Transfer) -> Bool {
  Transfer { from, to, casks } = transfer
  from < all.size
    and to < all.size
    and from != to
    and all[from].casks - casks >= 0
    and all[to].casks + casks <= tank_casks
}

spec fn is_moved(before: [Tank], now: [Tank], transfer: Transfer) -> Bool {
  now.size == before.size and every at in 0..before.size {
    gain = if at == transfer.to {
      transfer.casks
    } else if at == transfer.from {
      -transfer.casks
    } else {
      0
    }

    now[at].casks == before[at].casks + gain
      and now[at].sector == before[at].sector
      and now[at].is_open == before[at].is_open
  }
}

// The tank at `gone` is no more, and the others have its water.
pub spec fn is_taken_down(before: [Tank], now: [Tank], gone: Int) -> Bool {
  0 <= gone < before.size and is_topped_up(before[..gone] + before[gone + 1..], now, none)
}

// The tanks keep their order, places and valves. Leaving out any `source`, none has lost water, and
// no tank got a cask while another was emptier, or as empty and older.
spec fn is_topped_up(before: [Tank], now: [Tank], source: Size?) -> Bool {
  now.size == before.size and every at, tank in now {
    tank.sector == before[at].sector
      and tank.is_open == before[at].is_open
      and (at == source or tank.casks >= before[at].casks)
      and every other in 0..now.size {
        if tank.casks > before[at].casks and other != source {
          tank.casks <= now[other].casks + Int(at < other)
        }
      }
  }
}

spec fn shift_x(all: [Tank], transfer: Transfer) -> Int {
  if transfer.from >= all.size or transfer.to >= all.size { return 0 }
  (cask_moment(all[transfer.to].sector).x - cask_moment(all[transfer.from].sector).x)
    * transfer.casks
}

spec fn shift_y(all: [Tank], transfer: Transfer) -> Int {
  if transfer.from >= all.size or transfer.to >= all.size { return 0 }
  (cask_moment(all[transfer.to].sector).y - cask_moment(all[transfer.from].sector).y)
    * transfer.casks
}

// The square of the imbalance (x, y) after a transfer.
spec fn after(all: [Tank], transfer: Transfer, x: Int, y: Int) -> Int {
  squared(x + shift_x(all, transfer), y + shift_y(all, transfer))
}

spec fn outcome(all: [Tank], choice: Transfer?, imbalance: Vector) -> Int {
  if choice is some(transfer) {
    after(all, transfer, imbalance.x, imbalance.y)
  } else {
    squared(imbalance.x, imbalance.y)
  }
}

// The pumps made an available transfer that helped, and changed nothing else, or they rested.
// Either way, they couldn't have done better.
pub spec fn is_pump_rule_kept(
  before: Tanks,
  now: Tanks,
  choice: Transfer?,
  load_x: Int,
  load_y: Int,
) -> Bool {
  is_unbeaten(before, now, load_x, load_y) and match choice {
    none => now == before
    some(made) => can_make(before, made)
      and is_moved(before.all, now.all, made)
      and now.lift == before.lift
      and imbalance_with(now.all, load_x, load_y) < imbalance_with(before.all, load_x, load_y)
  }
}

// Neither resting nor any transfer that was available would have left less imbalance than `now`
// has.
spec fn is_unbeaten(before: Tanks, now: Tanks, load_x: Int, load_y: Int) -> Bool {
  left = imbalance_with(now.all, load_x, load_y)
  left <= imbalance_with(before.all, load_x, load_y) and every other: Transfer {
    if can_make(before, other) {
      left <= after(before.all, other, load_x + water_x(before.all), load_y + water_y(before.all))
    }
  }
}

// `best` is the best of resting and the transfers that are tried before (from, to, casks).
spec fn is_best_so_far(
  tanks: Tanks,
  imbalance: Vector,
  best: Transfer?,
  least: Int,
  from: Int,
  to: Int,
  casks: Int,
) -> Bool {
  least == outcome(tanks.all, best, imbalance)
    and (if best is some(chosen) {
      can_make(tanks, chosen) and least < squared(imbalance.x, imbalance.y)
    })
    and every other: Transfer {
      is_tried = other.from < from
        or (other.from == from and (other.to < to or (other.to == to and other.casks < casks)))
      if is_tried and can_make(tanks, other) {
        least <= after(tanks.all, other, imbalance.x, imbalance.y)
      }
    }
}

// So of four or more tanks, some other than `source` always has room for a cask.
proof fn full_tanks_hold_their_casks(all: [Tank], source: Size) {
  claim if every at, tank in all { at == source or tank.casks == tank_casks } {
    all.sum(tank => tank.casks) >= (all.size - Int(source < all.size)) * tank_casks
  }

  if all.size > 0 { full_tanks_hold_their_casks(all[..all.size - 1], source) }
}
