import ./geometry { Deck, Plot }

fn after_hours(take settlement: Settlement, hours: Int) -> Text {
  for _ in 0..hours * 30 { settlement.tick() }
  for_player(settlement)
}

test "the first thing that runs out is beds" {
  expect after_hours(Settlement.new(1), 0).starts_with("Rooms that face")
  expect after_hours(Settlement.new(1), 20) == "Every bed is taken. Build a home."
}

test "a missing room is asked for" {
  (sector, deck, wanted) =
    each((8, Deck.middle, "farm"), (4, Deck.middle, "canteen"), (6, Deck.inner, "music hall"))
  var settlement = Settlement.new(1)
  settlement.obey(:take_down(Plot { sector, deck }))
  expect after_hours(settlement, 8).ends_with("Build a {wanted}.")
}

test "a room on the wrong deck is pointed out" {
  var settlement = Settlement.new(1)
  settlement.obey(:build(Plot { sector: 2, deck: :inner }, :home))
  expect after_hours(settlement, 0) == "Home at 2 o'clock feels too light."
}

test "and so is its deck, if there's another like it at that hour" {
  var settlement = Settlement.new(1)
  settlement.obey(:build(Plot { sector: 0, deck: :inner }, :home))
  expect after_hours(settlement, 0) == "Home at 12 o'clock, inner deck, feels too light."
}
