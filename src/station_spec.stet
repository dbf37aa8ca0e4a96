// The terms that the claims about the station use. None of this runs.
part of station

// Every room counts where it's built, and every resident where they're standing.
spec fn load_x(station: Station) -> Int {
  station.rooms.sum(room => room.kind.kilograms * room.plot.spot().position().x)
    + station.residents.sum(resident => resident.kilograms * resident.spot.position().x)
}

spec fn load_y(station: Station) -> Int {
  station.rooms.sum(room => room.kind.kilograms * room.plot.spot().position().y)
    + station.residents.sum(resident => resident.kilograms * resident.spot.position().y)
}

spec fn has_home(rooms: [Room], plot: Plot) -> Bool {
  any room in rooms { room.plot == plot and room.kind is :home }
}

spec fn living_at(residents: [Resident], plot: Plot) -> Int {
  residents.count(resident => resident.home == plot)
}

spec fn are_homes_full(rooms: [Room], residents: [Resident]) -> Bool {
  every room in rooms {
    if room.kind is :home { living_at(residents, room.plot) >= room.kind.places }
  }
}

// Everybody who is in both lists has the same weight, and has gone no more than this many steps.
pub spec fn have_moved_at_most(steps: Int, before: [Resident], now: [Resident]) -> Bool {
  every at in 0..min(before.size, now.size) {
    now[at].kilograms == before[at].kilograms and now[at].spot.steps_to(before[at].spot) <= steps
  }
}

// They're the same people, on the same spots.
pub spec fn stand_still(before: [Resident], now: [Resident]) -> Bool {
  now.size == before.size and every at in 0..now.size {
    now[at].kilograms == before[at].kilograms and now[at].spot == before[at].spot
  }
}
