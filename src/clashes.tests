import random { Rng }
import ./advice
import ./first_station {
  at_tank, build_homes, canteen, farm, game_with, give, hall, move_to, run_to, turn_valves,
}
import ./geometry { Plot, hour_of }
import ./orders { Order }
import ./rooms { Kind }
import ./settlement { Settlement }

const concert_clash = "Concert at 6 o'clock: a clash made 12 miss it."
const no_beds = "Every bed is taken. Build a home."

fn at_midnight(edit game: Settlement) -> Text {
  game.tick()
  run_to(edit game, 0)
  advice.for_player(game)
}

fn after_day(orders: [Order]) -> Text {
  var game = game_with(orders)
  at_midnight(edit game)
}

test "a concert at lunchtime is a clash, until it's moved back" {
  var game = game_with(move_to(hall, 12))
  expect at_midnight(edit game) == concert_clash
  run_to(edit game, 1)
  give(edit game, List.filled(12, Order.reschedule(hall, :later)))
  expect advice.for_player(game) == "Rooms that face each other across the hub balance."
}

test "a harvest clashes with lunch, unless there's time for both to count" {
  expect after_day(move_to(farm, 12)) == "Lunch at 4 o'clock: a clash made 10 miss it."
  expect after_day(move_to(farm, 13)) == "Lunch at 4 o'clock: a clash made 5 miss it."
  expect after_day(move_to(farm, 11)) == "Harvest at 8 o'clock: a clash made 10 miss it."
  expect after_day(move_to(farm, 10)) == no_beds
}

test "taking any room down ends the advice about a clash" {
  var game = game_with(move_to(hall, 12) + build_homes([6]))
  expect at_midnight(edit game) == concert_clash
  game.obey(:take_down(Plot { sector: 6, deck: :outer }))
  expect advice.for_player(game).starts_with("Rooms that face")
}

test "the advice about a clash outlasts building, work on the tanks, the spin and refused orders" {
  var game = game_with(move_to(hall, 12))
  _ = at_midnight(edit game)
  give(edit game, build_homes([6]) + [at_tank(1, :put_up), at_tank(1, :take_down), :spin_faster])
  expect game.obey(:take_down(hall.turned(1))) fails :nothing_here
  expect game.obey(:reschedule(hall.turned(1), :later)) fails :no_event
  run_to(edit game, 23, 58)
  expect advice.for_player(game) == concert_clash
}

test "the next midnight ends the advice about a clash, if that day had none" {
  var game = game_with(move_to(farm, 15) + move_to(canteen, 15))

  // Lunch is moved back before midnight, so that no order ends the advice.
  run_to(edit game, 23)
  give(edit game, List.filled(6, Order.reschedule(canteen, :earlier)))
  expect at_midnight(edit game).starts_with("Lunch at 4 o'clock: a clash")
  expect not at_midnight(edit game).contains("clash")
}

test "a clash names the deck too, if there's another such room at that hour" {
  outer = Plot { ..canteen, deck: :outer }
  expect after_day(move_to(farm, 12) + [:build(outer, :canteen)])
    == "Lunch at 4 o'clock, outer: a clash made 10 miss it."
}

test "a clash comes after the seats at lunch, and before the broken teacups" {
  orders = move_to(farm, 18)
  expect after_day(orders + [:take_down(canteen)]).starts_with("Some find no seat")

  var game = game_with(orders + turn_valves())
  expect at_midnight(edit game) == "Concert at 6 o'clock: a clash made 10 miss it."
  expect game.yesterday?.report.cups is some(cups) and cups >= 5
}

test "a lunch with no meal isn't a clash, though a harvest overlaps it" {
  var game = game_with([:take_down(farm)])
  for _ in 0..2 { _ = at_midnight(edit game) }
  give(edit game, [Order.build(farm, :farm)] + move_to(farm, 10))
  expect game.meals == 0 and not at_midnight(edit game).contains("clash")
  expect game.yesterday?.report.lunch == 0
}

test "a concert that's moved out of a clash in time for it to count isn't missed" {
  var game = game_with(move_to(hall, 12))
  run_to(edit game, 15)
  give(edit game, List.filled(12, Order.reschedule(hall, :later)))
  expect at_midnight(edit game) == no_beds
}

test "a concert that's moved into the past isn't a clash, though it crossed lunch on the way" {
  var game = game_with([])
  run_to(edit game, 12, 30)
  for order in move_to(hall, 9) {
    game.obey(order)
    game.tick()
  }

  expect not at_midnight(edit game).contains("clash") and game.yesterday?.report.concert == 0
}

test "a clash is reported at midnight, even if its room was taken down that evening" {
  var game = game_with(move_to(hall, 12))
  run_to(edit game, 22)
  game.obey(:take_down(hall))
  expect at_midnight(edit game) == concert_clash
}

test "those who missed an event before and after it was moved are counted together" {
  missed = [720, 750, 750].map(start => Event { activity: :lunch, plot: canteen, start })
  expect worst(missed, [])?.missed_by == 3
}

test "in a tie, a room that's standing comes before one that's gone" {
  lunch = Event { activity: :lunch, plot: canteen, start: 720 }
  concert = Event { activity: :concert, plot: hall, start: 720 }
  expect worst(List.filled(3, lunch) + List.filled(3, concert), [Room(hall, :hall)])?.event
    == concert
}

// A harvest at 13:00 cuts lunch short only for hands who live far off, so this splits up a home.
fn plan_small_clash(edit game: Settlement, edit rng: Rng) {
  homes = build_homes(if rng.below(2) == 0 { [1, 10] } else { [10, 1] })
  give(edit game, move_to(farm, 13) + homes + [:take_down(Plot { sector: 11, deck: :outer })])
}

// Builds a room if it can, and puts every event somewhere between 11:00 and 14:00.
fn plan_busy_day(edit game: Settlement, edit rng: Rng) {
  kind = Kind.all[rng.below(4)]
  deck =
    game.station.rooms.first_where(room => room.kind == kind)?.plot.deck else panic("it has one")
  game.obey(:build(Plot { sector: rng.below(12), deck }, kind)) catch _ {}
  for event in game.station.events() {
    slots = (11 * 60 - event.start) / 30 + rng.below(7)
    for _ in 0..slots.abs() {
      game.obey(:reschedule(event.plot, if slots < 0 { :earlier } else { :later }))
    }
  }
}

// Plays on to midnight. Returns each event, oldest room first, with how many had a place there but
// weren't there for long enough.
fn watch_absences(edit game: Settlement) -> List<(Event, Int)> {
  (day, people) = (game.station.time.day, game.station.residents)
  var minutes = Map<(Event, Int), Int>()
  for at, resident in people {
    for event in resident.bookings { minutes[(event, at)] = 0 }
  }

  while game.station.time.day == day {
    for at, resident in game.station.residents {
      event = resident.engagement(game.station.time.minute) else continue
      if resident.spot == event.plot.spot() { minutes[(event, at)] += 2 }
    }

    game.tick()
  }

  game.station.events().map(event => {
    needed = [90, 30, 60][Int(event.activity)]
    (event, Int(minutes.count((place, spent) => place.0 == event and spent < needed)))
  })
}

// No walk from home is too long, so with no orders by day, only a clash keeps anybody from a place.
test "on any timetable, the steward names the event that most of those with a place missed" {
  var most_seen = Set<Int>(), ties_by_time = 0, ties_by_age = 0
  for seed in 0..100 {
    var game = Settlement.new(u64(seed)), rng = random.new(u64(seed))
    for day in 1..=5 {
      if day == 1 {
        plan_small_clash(edit game, edit rng)
      } else {
        plan_busy_day(edit game, edit rng)
      }

      absences = watch_absences(edit game)
      most = absences.map(((_, people)) => people).max() else panic("there are events")
      worst = absences.filter(((_, people)) => people == most).map(((event, _)) => event)
      earliest = worst.filter(event => worst.all(other => event.start <= other.start))

      said = advice.for_player(game)
      if said.ends_with("Build a farm.") or said.ends_with("Build a canteen.") { continue }
      most_seen.add(most)
      if most < 3 {
        expect not said.contains("clash")
        continue
      }

      title = "{earliest[0].activity.title} at {hour_of(earliest[0].plot.sector)} o'clock"
      expect said == "{title}: a clash made {most} miss it."
      ties_by_time += Int(earliest[0] != worst[0])
      ties_by_age += Int(earliest.size > 1)
    }
  }

  expect most_seen.has(2) and most_seen.has(3) and ties_by_time > 0 and ties_by_age > 0
}

test "a lone event has no clash, however it's moved or rebuilt during the day" (seed: u64) {
  var game = Settlement.new(seed), rng = random.new(seed)
  give(edit game, [:take_down(canteen), :take_down(hall)])
  rebuilt_at = 6 * 60 + 2 * rng.below(500)
  while game.station.time.minute < 23 * 60 {
    if game.station.time.minute == rebuilt_at {
      give(edit game, [:take_down(farm), :build(farm, :farm)])
    }

    game.obey(:reschedule(farm, if rng.below(2) == 0 { :earlier } else { :later })) catch _ {}
    game.tick()
  }

  // Too late for anybody to go, but then there's nothing more pressing for the steward to say.
  game.obey(:build(canteen, :canteen))
  expect not at_midnight(edit game).contains("clash")
}
