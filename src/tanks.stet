// The water tanks on the rim, and the pumps that move water between them. Water is counted in
// casks. A moment is a weight times its position, in kilogram-centimeters.
import ./geometry { Plot, Sector, Vector }
import ./refusal { Refusal }

pub const total_casks = 120
pub const tank_casks = 50
pub const cask_kilograms = 25
pub const max_lift = 4

pub type Casks = Int where 0 <= it <= tank_casks

// The most casks that the pumps can move in one transfer.
pub type Lift = Int where 1 <= it <= max_lift

pub data Tank { sector: Sector, casks: Casks, is_open: Bool = true }

// `from` and `to` are positions in the list of tanks.
pub data Transfer { from: Size, to: Size, casks: Lift }

// What the player can do at a place on the rim.
pub type Adjustment = put_up | take_down | turn_valve | carry_in | carry_out

pub type Tanks { pub readonly all: List<Tank>, pub readonly lift: Lift = 1 }
  // No water is ever made or lost.
  claim @all.sum(tank => tank.casks) == total_casks

pub fn Tanks.new() -> Tanks {
  casks = total_casks / 4
  Tanks {
    all: [
      Tank { sector: 0, casks },
      Tank { sector: 3, casks },
      Tank { sector: 6, casks },
      Tank { sector: 9, casks },
    ],
  }
}

pub fn Tanks.find(self, sector: Sector) -> Size? { @all.find_where(tank => tank.sector == sector) }

fn cask_moment(sector: Sector) -> Vector {
  Plot { sector, deck: :rim }.spot().position().times(cask_kilograms)
}

pub fn Tanks.moment(self) -> Vector {
  claim result.x == water_x(@all) and result.y == water_y(@all)

  Vector {
    x: @all.sum(tank => tank.casks * cask_moment(tank.sector).x),
    y: @all.sum(tank => tank.casks * cask_moment(tank.sector).y),
  }
}

fn Tanks.is_available(self, transfer: Transfer) -> Bool {
  (source, target) = (@all[transfer.from], @all[transfer.to])
  transfer.from != transfer.to
    and source.is_open
    and target.is_open
    and transfer.casks <= min(source.casks, tank_casks - target.casks)
}

// Returns what a transfer adds to the water's moment.
pub fn Tanks.shift_of(self, transfer: Transfer) -> Vector {
  (from, to) = (@all[transfer.from].sector, @all[transfer.to].sector)
  cask_moment(to).minus(cask_moment(from)).times(transfer.casks)
}

// Returns the square of the imbalance that a transfer would leave.
fn Tanks.left_by(self, transfer: Transfer, imbalance: Vector) -> Int {
  imbalance.plus(@shift_of(transfer)).squared_length()
}

// Of equally good transfers, this returns the first.
fn Tanks.best_transfer(self, imbalance: Vector) -> Transfer? {
  claim if result is some(chosen) {
    can_make(self, chosen)
      and after(@all, chosen, imbalance.x, imbalance.y) < squared(imbalance.x, imbalance.y)
  }

  claim every other: Transfer {
    if can_make(self, other) {
      outcome(@all, result, imbalance) <= after(@all, other, imbalance.x, imbalance.y)
    }
  }

  var best: Transfer? = none, least = imbalance.squared_length()
  for from in 0..@all.size {
    invariant is_best_so_far(self, imbalance, best, least, from, 0, 1)

    for to in 0..@all.size {
      invariant is_best_so_far(self, imbalance, best, least, from, to, 1)

      for casks in 1..@lift + 1 {
        invariant is_best_so_far(self, imbalance, best, least, from, to, casks)

        transfer = Transfer { from, to, casks }
        if not @is_available(transfer) { continue }
        left = @left_by(transfer, imbalance)
        if left < least { (best, least) = (transfer, left) }
      }
    }
  }

  best
}

// Makes the transfer that most reduces the imbalance, and returns it, or rests if none helps.
// `load` is the moment of everything but the water.
pub fn Tanks.pump(edit self, load: Vector) -> Transfer? {
  // The transfer was available, and it's all that changed.
  claim if result is some(made) { can_make(old self, made) and is_moved(old @all, @all, made) }
  claim is_unbeaten(old self, self, load.x, load.y)

  // The pumps never make things worse, and never move water for nothing.
  claim if result is none {
    self == old self
  } else {
    imbalance_with(@all, load.x, load.y) < imbalance_with(old @all, load.x, load.y)
  }

  transfer = try @best_transfer(load.plus(@moment()))
  @move(transfer)
  transfer
}

fn Tanks.move(edit self, transfer: Transfer) {
  require transfer.from != transfer.to
  claim water_x(@all) == water_x(old @all) + shift_x(old @all, transfer)
  claim water_y(@all) == water_y(old @all) + shift_y(old @all, transfer)

  @all[transfer.from].casks -= transfer.casks
  @all[transfer.to].casks += transfer.casks
}

// A cask that's carried by hand comes from the fullest other tank, or goes to the emptiest,
// whatever the valves say.
pub fn Tanks.adjust(edit self, sector: Sector, adjustment: Adjustment) {
  claim if fails { identical(self, old self) }

  found = @find(sector)
  match (adjustment, found) {
    (:put_up, none) => @all.push(Tank { sector, casks: 0 })
    (:put_up, some(_)) => fail Refusal.occupied
    (_, none) => fail Refusal.no_tank
    (:take_down, some(at)) => {
      if @all[at].casks > 0 { fail Refusal.tank_in_use }
      _ = @all.remove(at)
    }
    (:turn_valve, some(at)) => @all[at].is_open = not @all[at].is_open
    (:carry_in, some(to)) => @carry(@other_than(to, tank => -tank.casks), to)
    (:carry_out, some(from)) => @carry(from, @other_than(from, tank => tank.casks))
  }
}

// Returns the tank with the lowest rank, leaving one out.
fn Tanks.other_than(self, one: Size, rank: fn(Tank) -> Int) -> Size {
  sector = @all[one].sector
  @all.find_min_by(tank => (tank.sector == sector, rank(tank))) else panic("there are tanks")
}

fn Tanks.carry(edit self, from: Size, to: Size) {
  if @all[from].casks == 0 { fail Refusal.no_water }
  if @all[to].casks == tank_casks { fail Refusal.no_room_for_water }
  @move(Transfer { from, to, casks: 1 })
}

pub fn Tanks.strengthen_pumps(edit self) {
  @lift = Lift.of(@lift + 1) else fail Refusal.strongest_pumps
}

// The terms that the claims use.

pub spec fn water_x(all: [Tank]) -> Int { all.sum(tank => tank.casks * cask_moment(tank.sector).x) }

pub spec fn water_y(all: [Tank]) -> Int { all.sum(tank => tank.casks * cask_moment(tank.sector).y) }

spec fn squared(x: Int, y: Int) -> Int { x * x + y * y }

spec fn imbalance_with(all: [Tank], load_x: Int, load_y: Int) -> Int {
  squared(load_x + water_x(all), load_y + water_y(all))
}

spec fn can_make(tanks: Tanks, transfer: Transfer) -> Bool {
  Transfer { from, to, casks } = transfer
  from < tanks.all.size
    and to < tanks.all.size
    and from != to
    and tanks.all[from].is_open
    and tanks.all[to].is_open
    and casks <= tanks.lift
    and tanks.all[from].casks - casks >= 0
    and tanks.all[to].casks + casks <= tank_casks
}

spec fn is_moved(before: [Tank], now: [Tank], transfer: Transfer) -> Bool {
  now.size == before.size and every at in 0..before.size {
    gain = if at == transfer.to {
      transfer.casks
    } else if at == transfer.from {
      -transfer.casks
    } else {
      0
    }

    now[at].casks == before[at].casks + gain
      and now[at].sector == before[at].sector
      and now[at].is_open == before[at].is_open
  }
}

spec fn shift_x(all: [Tank], transfer: Transfer) -> Int {
  if transfer.from >= all.size or transfer.to >= all.size { return 0 }
  (cask_moment(all[transfer.to].sector).x - cask_moment(all[transfer.from].sector).x)
    * transfer.casks
}

spec fn shift_y(all: [Tank], transfer: Transfer) -> Int {
  if transfer.from >= all.size or transfer.to >= all.size { return 0 }
  (cask_moment(all[transfer.to].sector).y - cask_moment(all[transfer.from].sector).y)
    * transfer.casks
}

// The square of the imbalance (x, y) after a transfer.
spec fn after(all: [Tank], transfer: Transfer, x: Int, y: Int) -> Int {
  squared(x + shift_x(all, transfer), y + shift_y(all, transfer))
}

spec fn outcome(all: [Tank], choice: Transfer?, imbalance: Vector) -> Int {
  if choice is some(transfer) {
    after(all, transfer, imbalance.x, imbalance.y)
  } else {
    squared(imbalance.x, imbalance.y)
  }
}

// Neither resting nor any transfer that was available would have left less imbalance than `now`
// has.
pub spec fn is_unbeaten(before: Tanks, now: Tanks, load_x: Int, load_y: Int) -> Bool {
  left = imbalance_with(now.all, load_x, load_y)
  left <= imbalance_with(before.all, load_x, load_y) and every other: Transfer {
    if can_make(before, other) {
      left <= after(before.all, other, load_x + water_x(before.all), load_y + water_y(before.all))
    }
  }
}

// `best` is the best of resting and the transfers that are tried before (from, to, casks).
spec fn is_best_so_far(
  tanks: Tanks,
  imbalance: Vector,
  best: Transfer?,
  least: Int,
  from: Int,
  to: Int,
  casks: Int,
) -> Bool {
  least == outcome(tanks.all, best, imbalance)
    and (if best is some(chosen) {
      can_make(tanks, chosen) and least < squared(imbalance.x, imbalance.y)
    })
    and every other: Transfer {
      is_tried = other.from < from
        or (other.from == from and (other.to < to or (other.to == to and other.casks < casks)))
      if is_tried and can_make(tanks, other) {
        least <= after(tanks.all, other, imbalance.x, imbalance.y)
      }
    }
}
