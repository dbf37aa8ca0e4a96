// How the day will end if no more orders are given.
import ./clashes { Clash }
import ./settlement { Settlement }
import ./tally { Report }
import ./wobble { Trace }

// These are as they will stand just after the shuttle's call. The station is left out, since by
// then it has the next day's headline event.
pub data Forecast { report: Report, growth: Int, credits: Int, trace: Trace, clash: Clash? }

// Plays a copy of the game to the next midnight.
pub fn Forecast.new(take game: Settlement) -> Forecast {
  require not game.is_abandoned()

  // It's what the game itself comes to, after as many ticks as the day has left.
  claim is_outcome(
    result,
    after_ticks(old game, (24 * 60 - (old game).station.time.minute + 1) / 2),
  )

  today = game.station.time.day
  spec start = game
  spec var ticks = 0
  while game.station.time.day == today {
    invariant ticks >= 0 and identical(game, after_ticks(start, ticks))
    invariant if game.station.time.day == today {
      game.station.time.minute == start.station.time.minute + 2 * ticks and not game.is_abandoned()
    } else {
      ticks == (24 * 60 - start.station.time.minute + 1) / 2
    }

    game = ticked(game)
    spec ticks += 1
  }

  ended = game.yesterday else panic("midnight brings a report")
  Forecast {
    report: ended.report,
    growth: ended.growth,
    credits: game.credits,
    trace: game.trace,
    clash: game.clash,
  }
}

spec fn after_ticks(game: Settlement, ticks: Int) -> Settlement {
  if ticks <= 0 { game } else { ticked(after_ticks(game, ticks - 1)) }
}

// Claims can't call `tick` themselves, since it edits the game.
fn ticked(take game: Settlement) -> Settlement {
  game.tick()
  game
}

spec fn is_outcome(forecast: Forecast, game: Settlement) -> Bool {
  game.yesterday is some(ended)
    and forecast.report == ended.report
    and forecast.growth == ended.growth
    and forecast.credits == game.credits
    and identical(forecast.trace, game.trace)
    and forecast.clash == game.clash
}
