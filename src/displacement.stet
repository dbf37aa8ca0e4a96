// The water that the crowds have displaced. It's found by giving each tick and each order to the
// "quiet" tanks too, which are the tanks as they would be if nobody had gone out.
import ./geometry { Sector, Vector, sector_count }
import ./station { Station }
import ./tanks { Adjustment, Tanks }

pub data Displacement {
  // By sector, how many more casks a tank holds than it would if nobody had gone out.
  casks: [Int; sector_count] = [0; sector_count],
  moment: Vector = Vector {},
}

fn between(tanks: Tanks, quiet_tanks: Tanks) -> Displacement {
  var casks = [0; sector_count]
  for at, tank in tanks.all { casks[tank.sector] = tank.casks - quiet_tanks.all[at].casks }
  Displacement { casks, moment: tanks.moment().minus(quiet_tanks.moment()) }
}

// `walked` is what everybody's steps have added to the imbalance since they set out.
pub fn Displacement.after_tick(self, station: Station, walked: Vector) -> Displacement {
  tanks = station.tanks
  var extra = @casks
  if station.transfer is some(made) {
    extra[tanks.all[made.from].sector] -= made.casks
    extra[tanks.all[made.to].sector] += made.casks
  }

  load_at_home = station.imbalance().minus(tanks.moment()).minus(walked)
  var quiet_tanks = tanks.without(extra)
  _ = quiet_tanks.pump(load_at_home)
  between(tanks, quiet_tanks)
}

pub fn Displacement.after_adjustment(
  self,
  sector: Sector,
  adjustment: Adjustment,
  before: Tanks,
  now: Tanks,
) -> Displacement {
  // With nobody out, the order might move other casks, or find no cask to carry or no room for it.
  var quiet_tanks = before.without(@casks)
  quiet_tanks.adjust(sector, adjustment) catch _ {}
  between(now, quiet_tanks)
}
