import ./clock { hour }
import ./geometry { Plot }
import ./rooms { Room }

fn record_for(edit trace: Trace, edit station: Station, minutes: Int) {
  for _ in 0..minutes / clock.tick_minutes {
    station.tick()
    trace.record(station)
  }
}

const hall = Plot { sector: 3, deck: :inner }

fn concert_goers() -> Station {
  homes = [0, 6].map(sector => Room(Plot { sector, deck: :outer }, :home))
  var station = Station.new(homes + [Room(hall, :hall)])
  for _ in 0..16 { expect station.admit(110, 0) }
  station
}

test "the trace peaks when the concert draws its crowd, and names it" {
  var trace = Trace.new(), station = concert_goers()
  record_for(edit trace, edit station, 18 * hour)
  evening = trace.readings[12 * 6..].filter_map(reading => reading)
  expect evening.max_by(reading => reading.wobble)?.cause == Cause.event(:concert, hall)
  expect trace.readings[6 * 6] is some(noon) and noon.wobble < rattle_limit
  expect trace.worst_cause() == Cause.event(:concert, hall)
}

test "steady wobble breaks cups by day only, and the count starts again at dawn" {
  var station = Station.new([Room(Plot { sector: 3, deck: :outer }, :home)])
  for sector in [0, 3, 6, 9] {
    station.adjust_tank(Plot { sector, deck: :rim }, :turn_valve)
  }

  for _ in 0..8 { expect station.admit(100, 0) }
  while station.time.minute < 12 * hour { station.tick() }
  expect station.wobble() == 77

  var trace = Trace.new()
  strain_per_tick = (77 - 15) * 8
  record_for(edit trace, edit station, 20)
  expect trace.cups_broken() == 10 * strain_per_tick / 3000 and trace.worst_cause() == Cause.layout
  record_for(edit trace, edit station, 17 * hour)
  expect trace.cups_broken() == 359 * strain_per_tick / 3000
  record_for(edit trace, edit station, 40)
  expect trace.cups_broken() == 0
  expect trace.readings[0]?.day == 2 and trace.readings[6 * 6]?.day == 1
}
