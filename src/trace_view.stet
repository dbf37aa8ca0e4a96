// The wobble trace, with the timetable below it on the same hours. On the drawing board, it's the
// trace as it will stand at midnight.
import extra/tui { Frame, Style }
import ./app { App }
import ./cause { Cause }
import ./clock { dawn, day_minutes, hour }
import ./palette
import ./rooms { venue_for }
import ./teacups { rattle_limit }
import ./timetable { Activity }
import ./wobble { Reading, Trace, reading_count }

// The culprits, the hours, and a row for each activity.
const rows_below_bars = 5
const min_full_scale = 3 * rattle_limit
const limit_marks = ["⡀", "⠄", "⠂", "⠁"]

pub fn draw(edit frame: Frame, state: App) {
  bar_rows = frame.rows - rows_below_bars
  if bar_rows < 1 or frame.columns == 0 { return }

  time = state.shown().station.time
  trace = if state.board is some(board) { board.with_plan.trace } else { state.settlement.trace }
  peaks = List.filled_by(frame.columns, column => peak(trace, column, frame.columns))
  draw_bars(edit frame, peaks, bar_rows, time.day)
  draw_culprits(edit frame, peaks, bar_rows)
  for hours in 6..24 by 3 {
    frame.put(column_at(frame, hours * hour), bar_rows + 1, hours.zero_pad(2), palette.muted)
  }

  if not time.is_night() {
    frame.put(column_at(frame, time.minute), 0, "▾", palette.heading)
  }

  for at, activity in Activity.all { draw_events(edit frame, state, activity, bar_rows + 2 + at) }
}

fn column_at(frame: Frame, minute: Int) -> Int {
  (minute - dawn) * frame.columns / (day_minutes - dawn)
}

// Returns the worst of the newest readings that fall in a column.
fn peak(trace: Trace, column: Int, columns: Int) -> Reading? {
  readings =
    trace.readings[column * reading_count / columns..(column + 1) * reading_count / columns]
  readings.filter_map(reading => reading).max_by(reading => (reading.day, reading.wobble))
}

fn style_of(cause: Cause) -> Style {
  if cause is :event(activity, _) { palette.of_room(venue_for(activity)) } else { palette.water }
}

// A dotted line marks where the teacups start to rattle. Yesterday's bars are dim.
fn draw_bars(edit frame: Frame, peaks: [Reading?], rows: Int, today: Int) {
  full_scale = max(peaks.filter_map(peak => peak?.wobble).max() else 0, min_full_scale)
  quarters = rattle_limit * rows * 4 / full_scale
  frame.put(
    0,
    rows - 1 - quarters / 4,
    limit_marks[quarters % 4].repeat(frame.columns),
    palette.hull,
  )
  for column, peak in peaks {
    reading = peak else continue
    color = if teacups.rattle_at(reading.wobble) { style_of(reading.cause) } else { palette.muted }
    eighths = max(reading.wobble * rows * 8 / full_scale, 1)
    for level in 0..eighths.ceil_div(8) {
      bar = palette.bars[min(eighths - level * 8, 8)]
      frame.put(column, rows - 1 - level, bar, Style { ..color, dim: reading.day < today })
    }
  }
}

// Tags each rattle with its cause. The worst get the space first.
fn draw_culprits(edit frame: Frame, peaks: [Reading?], row: Int) {
  var rattles = List<(Int, Reading)>(), is_taken = List.filled(peaks.size, false)
  for column, peak in peaks {
    if peak is some(reading) and teacups.rattle_at(reading.wobble) {
      rattles.push((column, reading))
    }
  }

  for (column, reading) in rattles.sorted_by(((_, reading)) => -reading.wobble) {
    tag = reading.cause.tag()
    start = max(min(column, peaks.size - tag.size), 0)
    end = min(start + tag.size + 1, peaks.size)
    if is_taken[start..end].has(true) { continue }
    for at in start..end { is_taken[at] = true }
    frame.put(start, row, tag, style_of(reading.cause))
  }
}

// The event under the cursor is drawn last, and solid.
fn draw_events(edit frame: Frame, state: App, activity: Activity, row: Int) {
  kind = venue_for(activity)
  events = state.shown().station.events().filter(event => event.activity == activity)
  frame.put(0, row, "·".repeat(frame.columns), palette.hull)
  for event in events.sorted_by(event => (event.plot == state.cursor, event.start)) {
    start = column_at(frame, event.start)
    fill = if event.plot == state.cursor { "█" } else { "━" }
    frame.put(
      start,
      row,
      "{kind.letter}{fill.repeat(column_at(frame, event.end()) - start - 1)}",
      palette.of_room(kind),
    )
  }
}
