fn levels(tanks: Tanks) -> List<Int> { tanks.all.map(tank => Int(tank.casks)) }

// One cask from three o'clock to nine shifts the moment by this much.
const across = 2 * 25 * 10_000

test "the pumps move water away from the heavy side" {
  var tanks = Tanks.new()
  expect tanks.pump(Vector { x: 10 * across }) == Transfer { from: 1, to: 3, casks: 1 }
  expect levels(tanks) == [30, 29, 30, 31] and tanks.moment() == Vector { x: -across }
}

test "the pumps rest in balance, and when a cask would only swap the heavy side" {
  var tanks = Tanks.new()
  expect tanks.pump(Vector { x: each(0, 1, across / 2) }) is none
  expect tanks == Tanks.new()
}

test "strong pumps lift less than they could if that's better" {
  var tanks = Tanks { ..Tanks.new(), lift: 4 }
  expect tanks.pump(Vector { y: 2 * across }) == Transfer { from: 0, to: 2, casks: 2 }
}

test "of equally good transfers, the pumps choose by the oldest tanks, and then the smallest" {
  var tanks = Tanks.new()
  expect tanks.pump(Vector { x: across / 2, y: across / 2 })
    == Transfer { from: 0, to: 3, casks: 1 }

  tanks = Tanks { ..Tanks.new(), lift: 4 }
  expect tanks.pump(Vector { y: 5 * across / 2 }) == Transfer { from: 0, to: 2, casks: 2 }
}

test "the pumps go round a shut valve" {
  var tanks = Tanks.new()
  tanks.all[3].is_open = false
  expect tanks.pump(Vector { x: 10 * across }) == Transfer { from: 1, to: 0, casks: 1 }
}

test "the pumps come to rest when the tanks can do no more" {
  var tanks = Tanks.new()
  for _ in 0..100 { _ = tanks.pump(Vector { x: 1000 * across }) }
  expect levels(tanks) == [35, 0, 35, 50] and tanks.pump(Vector { x: 1000 * across }) is none
}

test "a cask is carried from the fullest other tank, or to the emptiest" {
  var tanks = Tanks.new()
  tanks.adjust(0, :carry_in)
  tanks.adjust(0, :carry_in)
  expect levels(tanks) == [32, 29, 29, 30]
  tanks.adjust(3, :carry_out)
  expect levels(tanks) == [32, 28, 30, 30]
}

test "a tank comes empty, and comes down with or without water in it" {
  var tanks = Tanks.new()
  expect tanks.adjust(0, :put_up) fails :occupied
  expect tanks.adjust(1, :turn_valve) fails :no_tank
  tanks.adjust(1, :put_up)
  expect tanks.adjust(1, :carry_out) fails :no_water
  tanks.adjust(1, :carry_in)
  if each(true, false) { tanks.adjust(1, :carry_out) }
  tanks.adjust(1, :take_down)
  expect tanks == Tanks.new()
}

test "three tanks are the fewest that hold all of the water" {
  var tanks = Tanks.new()
  for _ in 0..30 { tanks.adjust(0, :carry_out) }
  tanks.adjust(0, :take_down)
  for _ in 0..20 { tanks.adjust(3, :carry_out) }
  expect tanks.adjust(3, :carry_out) fails :no_room_for_water
  expect tanks.adjust(6, :carry_in) fails :no_room_for_water
  expect levels(tanks) == [20, 50, 50]
}

test "none of the last three tanks comes down, and none of its water moves" {
  var tanks = Tanks.new()
  tanks.adjust(0, :take_down)
  expect tanks.adjust(each(3, 6, 9), :take_down) fails :too_few_tanks
  expect levels(tanks) == [40, 40, 40]
}

test "a tank that's put up again is the newest, and so the last to get a cask" {
  var tanks = Tanks.new()
  tanks.adjust(0, :take_down)
  for sector in [5, 0] { tanks.adjust(sector, :put_up) }
  tanks.adjust(3, :carry_in)
  tanks.adjust(3, :take_down)
  expect tanks.all.map(tank => (tank.sector, tank.casks)) == [(6, 39), (9, 40), (5, 21), (0, 20)]
}

// The tanks that would be left, or none if one of them would overflow.
fn plain_take_down(all: [Tank], gone: Tank) -> List<Tank>? {
  var left = all.filter(tank => tank != gone)
  for _ in 0..gone.casks {
    var emptiest = 0
    for at, tank in left {
      if tank.casks < left[emptiest].casks { emptiest = at }
    }

    if left[emptiest].casks == 50 { return none }
    left[emptiest].casks += 1
  }

  left
}

test "after any work on the tanks, each comes down as a plain count of its casks says" (
  steps: [(Sector, Adjustment, Casks); 20],
) {
  var tanks = Tanks.new()
  for (sector, adjustment, times) in steps {
    for _ in 0..times {
      tanks.adjust(sector, adjustment) catch _ {}
    }

    for tank in tanks.all {
      var tried = copy tanks
      if plain_take_down(tanks.all, tank) is some(left) {
        tried.adjust(tank.sector, :take_down)
        expect tried.all == left
      } else {
        expect tried.adjust(tank.sector, :take_down) fails :too_few_tanks
        expect tried == tanks
      }
    }
  }
}

test "extra casks go back where they're missing, as far as there's water and room" {
  var tanks = Tanks.new(), extra = [0; sector_count]
  tanks.all[0].is_open = false
  (extra[0], extra[3], extra[6]) = (7, -5, -2)
  expect levels(tanks.without(extra)) == [23, 35, 32, 30]
  (extra[0], extra[3], extra[6]) = (40, -15, -25)
  expect levels(tanks.without(extra)) == [0, 45, 45, 30]
  (extra[0], extra[3], extra[6]) = (25, -25, 0)
  expect levels(tanks.without(extra)) == [10, 50, 30, 30]
}

// Weighs the water from scratch, with a table of its own.
fn plain_imbalance(sectors: [Int], casks: [Int], load: Vector) -> Int {
  clock = [0, 500, 866, 1000, 866, 500, 0, -500, -866, -1000, -866, -500]
  var x = load.x, y = load.y
  for at, sector in sectors {
    x += casks[at] * 25 * 10 * clock[sector]
    y += casks[at] * 25 * 10 * clock[(sector + 3) % 12]
  }

  x * x + y * y
}

test "each transfer is as good as the best that trial and error finds" (
  extra: [(Sector, Bool); 3],
  lift: Lift,
  loads: [(i16, i16); 3],
) {
  empty = extra.map(((sector, is_open)) => Tank { sector, casks: 0, is_open })
  var tanks = Tanks { all: Tanks.new().all + empty, lift }
  sectors = tanks.all.map(tank => Int(tank.sector))
  for (x, y) in loads {
    load = Vector { x: Int(x) * 20_000, y: Int(y) * 20_000 }
    for _ in 0..20 {
      var least = plain_imbalance(sectors, levels(tanks), load), best = levels(tanks)
      for from, source in tanks.all {
        for to, target in tanks.all {
          for casks in 1..=lift {
            var tried = levels(tanks)
            tried[from] -= casks
            tried[to] += casks
            if source.is_open and target.is_open and tried.all(level => 0 <= level <= 50) {
              left = plain_imbalance(sectors, tried, load)
              if left < least { (least, best) = (left, tried) }
            }
          }
        }
      }

      _ = tanks.pump(load)
      expect plain_imbalance(sectors, levels(tanks), load) == least
      expect levels(tanks) == best and levels(tanks).sum() == 120
    }
  }
}
