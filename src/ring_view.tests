import ./geometry { Spot }

// At this size no sign covers a neighboring spot. The rim is 40 rows or 80 columns from the hub.
fn picture_of(state: App) -> Frame {
  var frame = Frame.new((163, 81))
  draw(edit frame, state)
  frame
}

// Returns the column and row of each cell that's drawn as people.
fn people_in(frame: Frame) -> List<(Int, Int)> {
  var cells = List<(Int, Int)>()
  for row, runs in frame.runs() {
    var column = 0
    for run in runs {
      for _ in run.text.chars {
        if run.style == palette.people { cells.push((column, row)) }
        column += 1
      }
    }
  }

  cells
}

// People stand side by side, so one may be in the next cell.
fn is_drawn_at(spot: Spot, cell: (Int, Int)) -> Bool {
  angle = F64(spot.bearing * 10).to_radians()
  column = 81.0 + 8.0 * F64(spot.level) * angle.sin()
  row = 40.0 - 4.0 * F64(spot.level) * angle.cos()
  (F64(cell.0) - column).abs() <= 1.5 and (F64(cell.1) - row).abs() <= 1.0
}

test "everybody between rooms is drawn where they are, and nobody is drawn anywhere else" {
  var state = App.new(u64(each(1, 7))), walkers_seen = 0

  // Until 14:40, which takes in the walks to the harvest and to lunch, and home from both.
  for _ in 0..52 {
    for _ in 0..5 { state.beat() }
    station = state.settlement.station
    walkers = station.residents
      .map(resident => resident.spot)
      .filter(spot => station.rooms.all(room => room.plot.spot() != spot))
    cells = people_in(picture_of(state))
    expect walkers.all(spot => cells.any(cell => is_drawn_at(spot, cell)))
    expect cells.all(cell => station.residents.any(resident => is_drawn_at(resident.spot, cell)))
    walkers_seen += walkers.size
  }

  expect walkers_seen > 100
}

// Returns the three characters round a cell.
fn sign_at(frame: Frame, column: Size, row: Size) -> Text {
  frame.text().lines()[row].char_list()[column - 1..column + 2].map(char => "{char}").join("")
}

test "each sign stands at its hour and deck, and counts those who are there" {
  var state = App.new(1)
  morning = picture_of(state)
  expect sign_at(morning, 81, 8) == " H6" and sign_at(morning, 123, 52) == " C "
  expect sign_at(morning, 39, 52) == " F " and sign_at(morning, 81, 56) == " M "
  tanks = state.settlement.station.tanks.all
  expect tanks[0].casks == 3 and sign_at(morning, 81, 0) == "▁03"
  expect tanks[2].casks == 38 and sign_at(morning, 81, 80) == "▇38"

  for _ in 0..210 { state.beat() }
  lunchtime = picture_of(state)
  expect sign_at(lunchtime, 81, 8) == " H " and sign_at(lunchtime, 123, 52) == "C12"
}
