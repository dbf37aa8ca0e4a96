// How the day will end if no more orders are given.
import ./clashes { Clash }
import ./settlement { Settlement }
import ./tally { Report }
import ./wobble { Trace }

// These are as they will stand just after the shuttle's call. The station is left out, since by
// then it has the next day's headline event.
pub data Forecast { report: Report, growth: Int, credits: Int, trace: Trace, clash: Clash? }

// Plays a copy of the game to the next midnight.
pub fn Forecast.new(take game: Settlement) -> Forecast {
  require not game.is_abandoned()

  today = game.station.time.day
  while game.station.time.day == today { game.tick() }
  ended = game.yesterday else panic("midnight brings a report")
  Forecast {
    report: ended.report,
    growth: ended.growth,
    credits: game.credits,
    trace: game.trace,
    clash: game.clash,
  }
}
