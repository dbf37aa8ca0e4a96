import ./clock { hour }
import ./geometry { Plot }
import ./rooms { Room }
import ./settlement { Settlement }

fn record_for(edit trace: Trace, edit station: Station, minutes: Int) {
  for _ in 0..minutes / clock.tick_minutes {
    station.tick()
    trace.record(station)
  }
}

const hall = Plot { sector: 3, deck: :inner }

fn concert_goers() -> Station {
  homes = [0, 6].map(sector => Room(Plot { sector, deck: :outer }, :home))
  var station = Station.new(homes + [Room(hall, :hall)])
  for _ in 0..16 { expect station.admit(110, 0) }
  station
}

test "the trace peaks when the concert draws its crowd, and names it" {
  var trace = Trace.new(), station = concert_goers()
  record_for(edit trace, edit station, 18 * hour)
  evening = trace.readings[12 * 6..].filter_map(reading => reading)
  expect evening.max_by(reading => reading.wobble)?.cause == Cause.event(:concert, hall)
  expect trace.readings[6 * 6] is some(noon) and noon.wobble < rattle_limit
  expect trace.worst_cause() == Cause.event(:concert, hall)
}

test "steady wobble breaks cups by day only, and the count starts again at dawn" {
  var station = Station.new([Room(Plot { sector: 3, deck: :outer }, :home)])
  for sector in [0, 3, 6, 9] {
    station.adjust_tank(Plot { sector, deck: :rim }, :turn_valve)
  }

  for _ in 0..8 { expect station.admit(100, 0) }
  while station.time.minute < 12 * hour { station.tick() }
  expect station.wobble() == 77

  var trace = Trace.new()
  strain_per_tick = (77 - 15) * 8
  record_for(edit trace, edit station, 20)
  expect trace.cups_broken() == 10 * strain_per_tick / 3000
  expect trace.worst_cause() == Cause.shut_valves
  record_for(edit trace, edit station, 17 * hour)
  expect trace.cups_broken() == 359 * strain_per_tick / 3000
  record_for(edit trace, edit station, 40)
  expect trace.cups_broken() == 0
  expect trace.readings[0]?.day == 2 and trace.readings[6 * 6]?.day == 1
}

test "the readings, the cups and the worst cause agree with a log of every tick" (seed: u64) {
  var station = Settlement.new(seed).station, trace = Trace.new()
  for day in 1..=2 {
    var log = List<(Int, Reading)>()
    while station.time.day <= day {
      record_for(edit trace, edit station, 2)
      if station.time.is_night() { continue }
      log.push((station.time.minute, Reading { day, wobble: station.wobble(), cause: trace.cause }))
    }

    expect trace.readings == log
      .chunks_by(((minute, _)) => minute / 10)
      .map(ticks => ticks.max_by(((_, reading)) => reading.wobble)?.1)

    var strain = Map<Cause, Int>()
    for (_, reading) in log {
      strain.get_or_insert(reading.cause, 0) += max(reading.wobble - 15, 0) * 12
    }

    expect trace.cups_broken() == strain.values().sum() / 3000
    expect trace.worst_cause() is some(worst) and strain[worst] == strain.values().max()
  }
}

test "a wobble of 15 mg leaves the cups still, and one of 16 rattles them" {
  var station = Settlement.new(1).station, seen = Set<Int>()
  while station.time.day == 1 {
    var trace = Trace.new()
    record_for(edit trace, edit station, 2)
    expect (trace.worst_cause() is not none) == (station.wobble() > 15)
    seen.add(station.wobble())
  }

  expect seen.has(15) and seen.has(16)
}
