// Why an order can't be carried out.

pub table Refusal   | message: Str {
  too_costly        | "You can't afford that yet."
  occupied          | "Something is already built here."
  room_on_rim       | "Only tanks go on the rim. Rooms go on the three decks."
  nothing_here      | "There's nothing here to take down."
  no_other_beds     | "The people who live here would have nowhere to sleep."
  no_event          | "Move to a farm, a canteen or a music hall to change its time."
  too_early         | "Nobody would come any earlier."
  too_late          | "Nobody would come any later."
  dial_at_end       | "The spin dial goes no further."
  off_rim           | "Tanks are on the rim. Press the up arrow to go there."
  no_tank           | "There's no tank here."
  too_few_tanks     | "The other tanks have no room for its water."
  no_water          | "There's no water to carry."
  no_room_for_water | "There's no room for another cask."
  strongest_pumps   | "The pumps are as strong as they come."
}
