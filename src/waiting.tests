// Ways for tests to let time go by.
import ./app { App }
import ./clock { hour, tick_minutes }
import ./settlement { Settlement }
import ./station { Station }

// From 06:02 to 23:58.
pub const ticks_by_day = 18 * hour / tick_minutes - 1

pub trait Ticking { pass_tick(edit self) }

pub Station is Ticking {
  fn pass_tick(edit self) { @tick() }
}

pub Settlement is Ticking {
  fn pass_tick(edit self) { @tick() }
}

pub fn run_for<T: Ticking>(edit world: T, minutes: Int) {
  for _ in 0..minutes / tick_minutes { world.pass_tick() }
}

// A new game whose help was closed this many beats ago.
pub fn after_beats(seed: u64, beats: Int) -> App {
  var state = App { ..App.new(seed), dialog: none }
  for _ in 0..beats { state.beat() }
  state
}

// Once everybody has left, no midnight comes.
pub fn play_to_midnight(edit state: App) {
  today = state.settlement.station.time.day
  while state.settlement.station.time.day == today and not state.settlement.is_abandoned() {
    expect state.is_running()
    state.beat()
  }
}
