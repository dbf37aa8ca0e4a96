// The record of the wobble, and what it does to the teacups. They're put away at night, so only the
// waking hours count.
import ./blame { Blame }
import ./cause { Cause }
import ./clock { dawn, day_minutes }
import ./orders { Order }
import ./station { Station }
import ./tanks { Tanks }
import ./teacups { rattle_limit }
import ./valves

// Each tick, the wobble above that limit strains every resident's cup. This much in all breaks one.
const strain_per_cup = 3000

const reading_minutes = 10
pub const reading_count = (day_minutes - dawn) / reading_minutes

// The worst moment in ten minutes.
pub data Reading { day: Int, wobble: Int, cause: Cause }

pub type Trace {
  // From dawn to midnight. Today's replace yesterday's as the day goes on.
  pub readonly readings: List<Reading?> = List.filled(reading_count, none),
  // What was behind the wobble in the last tick. `present_cause` allows for the orders since.
  pub readonly cause: Cause = :layout,
  // Whether a tank has come down since the last tick, and left the wobble to the layout.
  has_tank_upset_layout: Bool = false,
  // Today's strain on the teacups.
  strain: Map<Cause, Int> = Map(),
  blame: Blame = Blame.new(),
}

pub fn Trace.new() -> Trace { Trace {} }

// Call this after each tick.
pub fn Trace.record(edit self, station: Station) {
  // A reading keeps the worst of its ten minutes, and what was to blame at that moment.
  claim every at, earlier in old @readings {
    if 6 * 60 + 10 * at <= station.time.minute < 6 * 60 + 10 * (at + 1) {
      is_worst_of(@readings[at], earlier, station.time.day, station.wobble(), @cause)
    } else {
      @readings[at] == earlier
    }
  }

  // Shut valves are named only for a rattle that the pumps could still with every valve open.
  claim if @cause is :shut_valves {
    station.wobble_at_rest(station.tanks.with_valves_open()) <= 15 < station.wobble()
  }

  // Everybody has been home for hours, so whatever is left isn't an event's doing.
  if station.time.minute == dawn {
    @blame.start_afresh()
    @strain = Map()
  }

  @has_tank_upset_layout = false
  @cause = match @blame.follow(station) {
    :event(activity, plot) => :event(activity, plot)
    else => if valves.are_to_blame(station, @cause) { :shut_valves } else { :layout }
  }

  if station.time.is_night() { return }

  reading = Reading { day: station.time.day, wobble: station.wobble(), cause: @cause }
  edit kept = @readings[(station.time.minute - dawn) / reading_minutes]
  is_outdone =
    kept is some(earlier) and earlier.day == reading.day and earlier.wobble >= reading.wobble
  if not is_outdone { kept = reading }
  if teacups.rattle_at(reading.wobble) {
    @strain.get_or_insert(@cause, 0) += (reading.wobble - rattle_limit) * station.residents.size
  }
}

// Call this after each order that's carried out, with the tanks as they were before it.
pub fn Trace.record_order(edit self, order: Order, before: Tanks, station: Station) {
  :adjust_tank(plot, adjustment) = order else return
  cause = @blame.follow_adjustment(plot.sector, adjustment, before, station)
  if adjustment is :take_down and cause is :layout { @has_tank_upset_layout = true }
}

// Returns what's rattling the teacups now, if anything is.
pub fn Trace.present_cause(self, station: Station) -> Cause? {
  claim if result is some(:shut_valves) {
    station.wobble_at_rest(station.tanks.with_valves_open()) <= 15 < station.wobble()
  }

  if not station.is_rattling() or station.time.is_night() { return none }
  if @is_cause_stale(station) { :layout } else { @cause }
}

// Whether orders since the last tick have taken the rattle from its cause. They don't change
// `cause` itself, since the next tick needs to know whether the valves were named.
fn Trace.is_cause_stale(self, station: Station) -> Bool {
  match @cause {
    // A whole tank's water moves at once, and an event mustn't be shown for that.
    :event(_, _) => @has_tank_upset_layout
    // There may now be more than open valves can mend.
    :shut_valves => not valves.are_to_blame(station, @cause)
    :layout => false
  }
}

pub fn Trace.cups_broken(self) -> Int { @strain.values().sum() / strain_per_cup }

// Returns what has rattled the teacups most since dawn, if anything has.
pub fn Trace.worst_cause(self) -> Cause? { @strain.entry_list().max_by(entry => entry.value)?.key }

// `kept` is the worse of this moment and the earlier reading, if that's from the same day.
spec fn is_worst_of(
  kept: Reading?,
  earlier: Reading?,
  day: Int,
  wobble: Int,
  cause: Cause,
) -> Bool {
  now = kept else return false
  worst_before = if earlier is some(reading) and reading.day == day {
    reading.wobble
  } else {
    wobble
  }

  now.day == day
    and now.wobble == max(wobble, worst_before)
    and (kept == earlier or (now.wobble == wobble and now.cause == cause))
}
