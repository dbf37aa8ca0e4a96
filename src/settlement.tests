import ./app { App }
import ./clock { hour }
import ./first_station { canteen }
import ./geometry { Deck }
import ./plots { inner, middle, outer, rim }
import ./rooms { Kind }
import ./view_driver { Game }
import ./waiting { run_for }

test "a room costs its price, and half comes back when it's taken down" {
  var settlement = Settlement.new(1)
  settlement.obey(:build(outer(5), :home))
  expect settlement.credits == 110 and settlement.station.room_at(outer(5))?.kind == :home
  settlement.obey(:take_down(outer(5)))
  expect settlement.credits == 130 and settlement.station.room_at(outer(5)) is none
}

test "each order has its price" {
  (empty, tank) = (outer(5), rim(0))
  prices: List<(Order, Int)> = [
    (:build(empty, :home), 40),
    (:build(empty, :farm), 50),
    (:build(empty, :canteen), 50),
    (:build(empty, :hall), 80),
    (:take_down(canteen), -25),
    (:take_down(inner(6)), -40),
    (:adjust_tank(rim(1), :put_up), 20),
    (:adjust_tank(tank, :carry_in), 1),
    (:adjust_tank(tank, :carry_out), 1),
    (:adjust_tank(tank, :turn_valve), 0),
    (:adjust_tank(rim(3), :take_down), 50),
    (:strengthen_pumps, 100),
    (:reschedule(canteen, :later), 0),
    (:spin_faster, 0),
  ]
  (order, price) = each(prices)
  var settlement = Settlement.new(1)
  settlement.obey(order)
  expect settlement.credits == 150 - price
}

test "the last credit can be spent, and no more" {
  var settlement = Settlement { ..Settlement.new(1), credits: 40 }
  expect settlement.obey(:build(middle(5), :farm)) fails :too_costly
  settlement.obey(:build(outer(5), :home))
  expect settlement.credits == 0
}

test "an order that makes no sense says why" {
  var settlement = Settlement.new(1)
  expect settlement.obey(:build(canteen, :farm)) fails :occupied
  expect settlement.obey(:build(rim(1), :farm)) fails :room_on_rim
  expect settlement.obey(:take_down(inner(1))) fails :nothing_here
  expect settlement.obey(:reschedule(outer(0), :later)) fails :no_event
  for _ in 0..24 { settlement.obey(:spin_faster) }
  expect settlement.obey(:spin_faster) fails :dial_at_end
}

test "a home comes down only when its people can move" {
  var settlement = Settlement.new(1)
  expect settlement.obey(:take_down(outer(0))) fails :no_other_beds
  settlement.obey(:build(outer(5), :home))
  settlement.obey(:take_down(outer(0)))
  expect settlement.station.places_taken(outer(5)) == 6
}

test "the people of a home that has come down walk to their new one" {
  var settlement = Settlement.new(1)
  settlement.obey(:build(outer(5), :home))
  settlement.obey(:take_down(outer(0)))
  expect settlement.station.headcount(outer(0)) == 6
  run_for(edit settlement, 28)
  expect settlement.station.headcount(outer(5)) == 0
  run_for(edit settlement, 2)
  expect settlement.station.headcount(outer(5)) == 6
}

test "the latest to arrive are the first to leave" {
  var settlement = Settlement.new(1)
  weights = settlement.station.residents.map(resident => resident.kilograms)
  settlement.obey(:take_down(canteen))
  for _ in 0..26 { settlement.obey(:spin_slower) }
  run_for(edit settlement, 18 * hour)
  expect settlement.yesterday?.growth == -4
  expect settlement.station.residents.map(resident => resident.kilograms) == weights[..8]
}

test "lunch can be moved between 11:00 and 15:00, and people come at the new time" {
  var settlement = Settlement.new(1)
  for _ in 0..2 { settlement.obey(:reschedule(canteen, :earlier)) }
  expect settlement.obey(:reschedule(canteen, :earlier)) fails :too_early
  for _ in 0..8 { settlement.obey(:reschedule(canteen, :later)) }
  expect settlement.obey(:reschedule(canteen, :later)) fails :too_late

  run_for(edit settlement, 7 * hour)
  expect settlement.station.headcount(canteen) == 0
  run_for(edit settlement, 3 * hour)
  expect settlement.station.headcount(canteen) == 12
}

test "the pumps can be strengthened three times" {
  var settlement = Settlement { ..Settlement.new(1), credits: 600 }
  for _ in 0..3 { settlement.obey(:strengthen_pumps) }
  expect settlement.credits == 0 and settlement.station.tanks.lift == 4
  expect settlement.obey(:strengthen_pumps) fails :strongest_pumps
}

test "the game opens at dawn, with everybody home and the ring in trim" {
  station = Settlement.new(u64(each(0..20))).station
  expect station.time == Time {} and station.residents.size == 12 and station.wobble() < 5
  expect station.residents.all(resident => resident.spot == resident.home.spot())
}

test "midnight brings the rent, the crop and as many newcomers as there are beds" {
  var settlement = Settlement.new(1)
  run_for(edit settlement, 18 * hour)
  yesterday = settlement.yesterday else panic("a day has gone by")
  expect yesterday.report.applicants() > 4 and yesterday.growth == 4
  expect settlement.credits == 150 + yesterday.report.rent()
  expect settlement.meals == 24 - 12 + yesterday.report.crop
}

test "a station with no gravity to speak of and no lunch is abandoned, and time stops" {
  var settlement = Settlement.new(1)
  settlement.obey(:take_down(canteen))
  for _ in 0..26 { settlement.obey(:spin_slower) }
  run_for(edit settlement, 10 * 24 * hour)
  expect settlement.is_abandoned() and settlement.station.time.day < 10
}

test "each midnight announces a headline event, which sells a ticket to everybody who stays" {
  var settlement = Settlement.new(1)
  expect settlement.station.headline is none
  run_for(edit settlement, 18 * hour)
  headline = settlement.station.headline_event() else panic("there's a headline")
  credits = settlement.credits

  run_for(edit settlement, 24 * hour)
  report = settlement.yesterday?.report else panic("a day has gone by")
  expect report.tickets == 16 and settlement.credits == credits + report.rent() + 16
  settlement.station.announce(headline)
  settlement.obey(:take_down(headline.plot))
  expect settlement.station.headline is none
}

fn expect_sound(station: Station) {
  expect Set.of(station.tanks.all.map(tank => tank.sector)).size == station.tanks.all.size
  expect Set.of(station.rooms.map(room => room.plot)).size == station.rooms.size
  expect station.rooms.all(room => station.places_taken(room.plot) <= room.places(station.headline))
  for resident in station.residents {
    expect station.room_at(resident.home)?.kind == Kind.home
    expect resident.bookings.all(event => station.room_at(event.plot)?.event() == event)
  }
}

// `take_down_room` picks a room that's there, which a generated order would seldom hit.
type Move = order(Order) | take_down_room(u8) | welcome(u8) | wait(u8) | announce(u8)

test "whatever the player does, everybody has a bed and no room is overbooked" (moves: List<Move>) {
  var settlement = Settlement { ..Settlement.new(1), credits: 5000 }
  for move in moves.first_items(30) {
    match move {
      :order(order) => settlement.obey(order) catch _ {}
      :take_down_room(at) => {
        built = settlement.station.rooms
        settlement.obey(:take_down(built[at % built.size].plot)) catch _ {}
      }
      :welcome(count) => _ = settlement.welcome(count)
      :announce(at) => settlement.station.announce(settlement.station.events().get(at % 8))
      :wait(minutes) => run_for(edit settlement, minutes)
    }

    expect_sound(settlement.station)
  }
}

test "the most crowded station gets through its worst day" {
  var settlement = Settlement { ..Settlement.new(1), credits: 10_000 }
  for deck in [Deck.inner, Deck.middle, Deck.outer] {
    for sector in 0..12 {
      settlement.obey(:build(Plot { sector, deck }, :home)) catch :occupied {}
    }
  }

  for sector in 0..12 {
    settlement.obey(:adjust_tank(rim(sector), :put_up)) catch :occupied {}
  }

  for _ in 0..3 { settlement.obey(:strengthen_pumps) }
  for _ in 0..24 { settlement.obey(:spin_faster) }
  expect settlement.welcome(1000) == 33 * 8 - 12
  settlement.station.announce(settlement.station.events().last())

  run_for(edit settlement, 24 * hour)
  expect settlement.yesterday?.report.mood() == 0
  expect_sound(settlement.station)
}

// This is here because only this file can hand out credits and people.
test "the board has room for the longest names and the largest numbers" {
  var settlement = Settlement { ..Settlement.new(1), credits: 10_000_000, meals: 1_000_000 }
  for taken in [canteen, inner(6), middle(8)] { settlement.obey(:take_down(taken)) }

  // The headline concert has a namesake, rattles the cups most, and clashes with lunch.
  for deck in [Deck.middle, Deck.inner] {
    settlement.obey(:build(Plot { sector: 10, deck }, :hall))
  }

  settlement.obey(:build(middle(4), :canteen))
  for _ in 0..12 { settlement.obey(:reschedule(middle(10), :earlier)) }
  for deck in [Deck.inner, Deck.middle, Deck.outer] {
    for sector in 0..12 {
      settlement.obey(:build(Plot { sector, deck }, :home)) catch :occupied {}
    }
  }

  for _ in 0..24 { settlement.obey(:spin_faster) }
  _ = settlement.welcome(1000)
  settlement.station.announce(settlement.station.events().first())

  var game = Game { state: App { seed: 1, settlement, dialog: none, cursor: middle(10) } }
  game.state.open_board()
  game.state.give(:reschedule(rim(0), :later))
  board = game.screen()
  expect board.contains("264/80 people  1000000 meals  9998640 cr") and not board.contains("…")
  expect board.contains("Concert at 10 o'clock, middle: a clash will make 20 miss it.\n")
  expect board.contains("a music hall to change its time.\n") and board.count(" H ") == 31

  game.state.dialog = :report
  report = game.screen()
  expect report.count("Concert at 10 o'clock, middle ") == 2 and not report.contains("…")
  expect report.count("9998964 after midnight") == 2 and report.contains("╰──")
}
