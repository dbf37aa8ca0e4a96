// The events that draw people out of their homes.
import ./clock { Minute, hour }
import ./geometry { Plot }

// Events start on the hour or the half hour.
pub const slot_minutes = 30

// An event lasts `minutes`, and may start at any time from `earliest` to `latest`. Even the latest
// leaves time to walk home by midnight.
pub table Activity | title: Str | minutes: Int | earliest: Minute | usual: Minute | latest: Minute {
  harvest          | "Harvest"  | 3 * hour     | 6 * hour         | 7 * hour      | 18 * hour
  lunch            | "Lunch"    | 90           | 11 * hour        | 12 * hour     | 15 * hour
  concert          | "Concert"  | 2 * hour     | 9 * hour         | 18 * hour     | 21 * hour
}

pub table headline_title(activity: Activity) -> Str {
  :harvest => "Strawberry picking"
  :lunch   => "Dumpling day"
  :concert => "The Coriolis Quartet"
}

pub data Event { activity: Activity, plot: Plot, start: Minute }

pub fn Event.end(self) -> Int { @start + @activity.minutes }

pub fn Event.is_on(self, minute: Int) -> Bool { @start <= minute < @end() }
