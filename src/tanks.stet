// The water tanks on the rim, and the pumps that move water between them. Water is counted in
// casks. A moment is a weight times its position, in kilogram-centimeters.
part tanks_spec

import ./geometry { Plot, Sector, Vector, sector_count }
import ./refusal { Refusal }

pub const total_casks = 120
pub const tank_casks = 50
pub const cask_kilograms = 25
pub const max_lift = 4

pub type Casks = Int where 0 <= it <= tank_casks

// The most casks that the pumps can move in one transfer.
pub type Lift = Int where 1 <= it <= max_lift

pub data Tank { sector: Sector, casks: Casks, is_open: Bool = true }

// `from` and `to` are positions in the list of tanks.
pub data Transfer { from: Size, to: Size, casks: Lift }

// What the player can do at a place on the rim.
pub type Adjustment = put_up | take_down | turn_valve | carry_in | carry_out

// The tanks are listed from the oldest to the newest.
pub type Tanks { pub readonly all: List<Tank>, pub readonly lift: Lift = 1 }
  // No water is ever made or lost.
  claim @all.sum(tank => tank.casks) == total_casks
  // No two tanks share a place on the rim.
  claim @all.all_distinct(tank => tank.sector)

pub fn Tanks.new() -> Tanks {
  casks = total_casks / 4
  Tanks {
    all: [
      Tank { sector: 0, casks },
      Tank { sector: 3, casks },
      Tank { sector: 6, casks },
      Tank { sector: 9, casks },
    ],
  }
}

pub fn Tanks.find(self, sector: Sector) -> Size? { @all.find_where(tank => tank.sector == sector) }

pub fn Tanks.is_any_shut(self) -> Bool { @all.any(tank => not tank.is_open) }

pub fn Tanks.with_valves_open(self) -> Tanks {
  claim result.lift == @lift and result.all.size == @all.size
  claim every at, tank in @all { result.all[at] == Tank { ..tank, is_open: true } }

  var tanks = copy self
  for edit tank in tanks.all { tank.is_open = true }
  tanks
}

fn cask_moment(sector: Sector) -> Vector {
  Plot { sector, deck: :rim }.spot().position().times(cask_kilograms)
}

pub fn Tanks.moment(self) -> Vector {
  claim result.x == water_x(@all) and result.y == water_y(@all)

  Vector {
    x: @all.sum(tank => tank.casks * cask_moment(tank.sector).x),
    y: @all.sum(tank => tank.casks * cask_moment(tank.sector).y),
  }
}

fn Tanks.is_available(self, transfer: Transfer) -> Bool {
  (source, target) = (@all[transfer.from], @all[transfer.to])
  transfer.from != transfer.to
    and source.is_open
    and target.is_open
    and transfer.casks <= min(source.casks, tank_casks - target.casks)
}

// Returns what a transfer adds to the water's moment.
pub fn Tanks.shift_of(self, transfer: Transfer) -> Vector {
  (from, to) = (@all[transfer.from].sector, @all[transfer.to].sector)
  cask_moment(to).minus(cask_moment(from)).times(transfer.casks)
}

// Returns the square of the imbalance that a transfer would leave.
fn Tanks.left_by(self, transfer: Transfer, imbalance: Vector) -> Int {
  imbalance.plus(@shift_of(transfer)).squared_length()
}

// Of equally good transfers, this returns the first.
fn Tanks.best_transfer(self, imbalance: Vector) -> Transfer? {
  claim if result is some(chosen) {
    can_make(self, chosen)
      and after(@all, chosen, imbalance.x, imbalance.y) < squared(imbalance.x, imbalance.y)
  }

  claim every other: Transfer {
    if can_make(self, other) {
      outcome(@all, result, imbalance) <= after(@all, other, imbalance.x, imbalance.y)
    }
  }

  var best: Transfer? = none, least = imbalance.squared_length()
  for from in 0..@all.size {
    invariant is_best_so_far(self, imbalance, best, least, from, 0, 1)

    for to in 0..@all.size {
      invariant is_best_so_far(self, imbalance, best, least, from, to, 1)

      for casks in 1..@lift + 1 {
        invariant is_best_so_far(self, imbalance, best, least, from, to, casks)

        transfer = Transfer { from, to, casks }
        if not @is_available(transfer) { continue }
        left = @left_by(transfer, imbalance)
        if left < least { (best, least) = (transfer, left) }
      }
    }
  }

  best
}

// Makes the transfer that most reduces the imbalance, and returns it, or rests if none helps.
// `load` is the moment of everything but the water.
pub fn Tanks.pump(edit self, load: Vector) -> Transfer? {
  claim is_pump_rule_kept(old self, self, result, load.x, load.y)

  // The pumps never make things worse.
  claim imbalance_with(@all, load.x, load.y) <= imbalance_with(old @all, load.x, load.y)

  transfer = try @best_transfer(load.plus(@moment()))
  @move(transfer)
  transfer
}

fn Tanks.move(edit self, transfer: Transfer) {
  // No tank overflows or goes below empty.
  proved require fits(@all, transfer)
  claim never panics
  claim is_moved(old @all, @all, transfer)
  claim water_x(@all) == water_x(old @all) + shift_x(old @all, transfer)
  claim water_y(@all) == water_y(old @all) + shift_y(old @all, transfer)

  @all[transfer.from].casks -= transfer.casks
  @all[transfer.to].casks += transfer.casks
}

// Returns the tanks as they would be without these extra casks, which are listed by sector. They go
// to the tanks whose number is negative, as far as there's water to give and room to take it.
pub fn Tanks.without(self, extra: [Int; sector_count]) -> Tanks {
  var tanks = copy self, left = extra
  loop {
    from = tanks.all.find_where(tank => left[tank.sector] > 0 and tank.casks > 0) else return tanks
    to = tanks.all.find_where(tank => left[tank.sector] < 0 and tank.casks < tank_casks)
      else return tanks
    tanks.move(Transfer { from, to, casks: 1 })
    left[tanks.all[from].sector] -= 1
    left[tanks.all[to].sector] += 1
  }
}

// A cask that's carried by hand comes from the fullest other tank, or goes to the emptiest,
// whatever the valves say.
pub fn Tanks.adjust(edit self, sector: Sector, adjustment: Adjustment) {
  claim never panics
  claim if fails { identical(self, old self) }

  found = @find(sector)
  match (adjustment, found) {
    (:put_up, none) => @all.push(Tank { sector, casks: 0 })
    (:put_up, some(_)) => fail Refusal.occupied
    (_, none) => fail Refusal.no_tank
    (:take_down, some(at)) => @take_down(at)
    (:turn_valve, some(at)) => @all[at].is_open = not @all[at].is_open
    (:carry_in, some(to)) => @carry(@other_than(to, tank => -tank.casks), to)
    (:carry_out, some(from)) => @carry(from, @other_than(from, tank => tank.casks))
  }
}

// Its casks are carried out first, one at a time.
fn Tanks.take_down(edit self, from: Size) {
  proved require from < @all.size
  claim never panics
  claim terminates
  claim fails == ((old @all).size <= 3)
  claim if fails { identical(self, old self) } else { is_taken_down(old @all, @all, from) }

  if (@all.size - 1) * tank_casks < total_casks { fail Refusal.too_few_tanks }

  while @all[from].casks > 0 {
    decreases @all[from].casks
    invariant is_topped_up(old @all, @all, from)

    proof full_tanks_hold_their_casks(@all, from)
    @move(Transfer { from, to: @other_than(from, tank => tank.casks), casks: 1 })
  }

  _ = @all.remove(from)
}

// Returns the oldest tank with the lowest rank, leaving one out.
fn Tanks.other_than(self, one: Size, rank: fn(Tank) -> Int) -> Size {
  sector = @all[one].sector
  @all.find_min_by(tank => (tank.sector == sector, rank(tank))) else panic("there are tanks")
}

fn Tanks.carry(edit self, from: Size, to: Size) {
  proved require from != to and from < @all.size and to < @all.size

  if @all[from].casks == 0 { fail Refusal.no_water }
  if @all[to].casks == tank_casks { fail Refusal.no_room_for_water }
  @move(Transfer { from, to, casks: 1 })
}

pub fn Tanks.strengthen_pumps(edit self) {
  @lift = Lift.of(@lift + 1) else fail Refusal.strongest_pumps
}
