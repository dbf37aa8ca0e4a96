// Station time. It moves in ticks, and in each a resident takes one step and the pumps make one
// transfer.

pub const tick_minutes = 2
pub const hour = 60
pub const day_minutes = 24 * hour
pub const dawn = 6 * hour

// Counted from midnight.
pub type Minute = Int where 0 <= it < day_minutes

pub data Time { day: Int = 1, minute: Minute = dawn }

pub fn Time.next(self) -> Time {
  later = @minute + tick_minutes
  Time { day: @day + later / day_minutes, minute: later % day_minutes }
}

pub fn Time.is_night(self) -> Bool { @minute < dawn }

pub fn hours_and_minutes(minutes: Int) -> Text {
  "{(minutes / hour).zero_pad(2)}:{(minutes % hour).zero_pad(2)}"
}

expect Time { day: 4, minute: 1438 }.next() == Time { day: 5, minute: 0 }
expect hours_and_minutes(545) == "09:05"
