// The rules for shut valves: when they're named in place of the layout, and when the steward asks
// for them. Both go by trials of the pumps, with everybody held where they are.
import ./cause { Cause }
import ./station { Station }
import ./tanks { Tanks }
import ./teacups

// Whether a rattle that's no event's is the valves'. `last_named` is the last tick's cause. Once
// they're named, they keep the rattle while the pumps work it off, even if they've been opened.
pub fn are_to_blame(station: Station, last_named: Cause) -> Bool {
  if last_named is :shut_valves { return would_opening_cure(station) }
  is_stuck_with_any_shut(station) and would_opening_cure(station)
}

// If nothing else would do, the steward asks even while an event is named.
pub fn should_be_opened(station: Station, last_named: Cause) -> Bool {
  not station.time.is_night() and station.tanks.is_any_shut() and are_to_blame(station, last_named)
}

fn is_stuck_with_any_shut(station: Station) -> Bool {
  station.tanks.is_any_shut() and station.is_rattling() and not could_still(station, station.tanks)
}

fn would_opening_cure(station: Station) -> Bool {
  station.is_rattling() and could_still(station, station.tanks.with_valves_open())
}

fn could_still(station: Station, take tanks: Tanks) -> Bool {
  not teacups.rattle_at(station.wobble_at_rest(tanks))
}
