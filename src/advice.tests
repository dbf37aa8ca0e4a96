import ./geometry { Deck, Plot }
import ./orders { Order }

fn after_hours(take settlement: Settlement, hours: Int) -> Text {
  for _ in 0..hours * 30 { settlement.tick() }
  for_player(settlement)
}

test "the first thing that runs out is beds" {
  expect after_hours(Settlement.new(1), 0).starts_with("Rooms that face")
  expect after_hours(Settlement.new(1), 20) == "Every bed is taken. Build a home."
}

test "a missing room is asked for" {
  (sector, deck, wanted) =
    each((8, Deck.middle, "farm"), (4, Deck.middle, "canteen"), (6, Deck.inner, "music hall"))
  var settlement = Settlement.new(1)
  settlement.obey(:take_down(Plot { sector, deck }))
  expect after_hours(settlement, 8).ends_with("Build a {wanted}.")
}

test "a room on the wrong deck is pointed out" {
  var settlement = Settlement.new(1)
  settlement.obey(:build(Plot { sector: 2, deck: :inner }, :home))
  expect after_hours(settlement, 0) == "Home at 2 o'clock feels too light."
}

test "and so is its deck, if there's another like it at that hour" {
  var settlement = Settlement.new(1)
  settlement.obey(:build(Plot { sector: 0, deck: :inner }, :home))
  expect after_hours(settlement, 0) == "Home at 12 o'clock, inner deck, feels too light."
}

test "a room is pointed out just while its comfort is below 70" {
  var seen = Set<Int>()
  for (order, feeling) in [(Order.spin_slower, "light."), (Order.spin_faster, "heavy.")] {
    var settlement = Settlement.new(1)
    for _ in 0..10 { settlement.obey(order) }
    for _ in 0..150 {
      settlement.tick()
      station = settlement.station
      least = station.rooms.map(room => station.comfort_in(room)).min() else panic("it has rooms")
      expect for_player(settlement).ends_with(feeling) == (least < 70)
      seen.add(least)
    }
  }

  expect seen.has(69) and seen.has(70)
}

test "broken teacups are brought up from five a day" {
  var seen = Set<Int>()
  for clicks in 0..6 {
    var settlement = Settlement.new(1)
    for _ in 0..clicks { settlement.obey(:spin_faster) }
    for _ in 0..20 * 30 { settlement.tick() }
    cups = settlement.yesterday?.report.cups else panic("a day has gone by")
    expect for_player(settlement).starts_with("Teacups broke") == (cups >= 5)
    seen.add(cups)
  }

  expect seen.has(4) and seen.has(5)
}
