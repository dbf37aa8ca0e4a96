// The terms that the claims about the station use. None of this runs.
part of station

// Every room counts where it's built, and every resident where they're standing.
spec fn load_x(station: Station) -> Int {
  station.rooms.sum(room => room.kind.kilograms * room.plot.spot().position().x)
    + station.residents.sum(resident => resident.kilograms * resident.spot.position().x)
}

spec fn load_y(station: Station) -> Int {
  station.rooms.sum(room => room.kind.kilograms * room.plot.spot().position().y)
    + station.residents.sum(resident => resident.kilograms * resident.spot.position().y)
}

spec fn has_home(rooms: [Room], plot: Plot) -> Bool {
  any room in rooms { room.plot == plot and room.kind is :home }
}

// With no event in a room of this kind, it's the usual time.
spec fn is_latest_start(rooms: [Room], kind: Kind, start: Minute?) -> Bool {
  if every room in rooms { room.kind != kind or room.start is none } {
    return start == activity_in(kind)?.usual
  }

  start is some(latest)
    and any room in rooms { room.kind == kind and room.start == latest }
    and every room in rooms {
      if room.kind == kind and room.start is some(other) { other <= latest }
    }
}

spec fn living_at(residents: [Resident], plot: Plot) -> Int {
  residents.count(resident => resident.home == plot)
}

spec fn are_homes_full(rooms: [Room], residents: [Resident]) -> Bool {
  every room in rooms {
    if room.kind is :home { living_at(residents, room.plot) >= room.kind.places }
  }
}

// Everybody who is in both lists has the same weight, and has gone no more than this many steps.
pub spec fn have_moved_at_most(steps: Int, before: [Resident], now: [Resident]) -> Bool {
  every at in 0..min(before.size, now.size) {
    now[at].kilograms == before[at].kilograms and now[at].spot.steps_to(before[at].spot) <= steps
  }
}

// They're the same people, on the same spots.
pub spec fn stand_still(before: [Resident], now: [Resident]) -> Bool {
  now.size == before.size and every at in 0..now.size {
    now[at].kilograms == before[at].kilograms and now[at].spot == before[at].spot
  }
}

spec fn beds_in(rooms: [Room]) -> Int { rooms.count(room => room.kind is :home) * Kind.home.places }

spec fn housed_in(rooms: [Room], residents: [Resident]) -> Int {
  residents.count(resident => has_home(rooms, resident.home))
}

// So while there are as many beds as people, and somebody is homeless, some home has a free one.
proof fn full_homes_hold_their_beds(rooms: [Room], residents: [Resident]) {
  require rooms.all_distinct(room => room.plot)
  claim if are_homes_full(rooms, residents) { housed_in(rooms, residents) >= beds_in(rooms) }

  if rooms.size > 0 {
    full_homes_hold_their_beds(rooms[..rooms.size - 1], residents)
    housed_by_last(rooms, residents)
  }
}

// Nobody lives in two rooms, so the last room's people can be counted apart from the rest.
proof fn housed_by_last(rooms: [Room], residents: [Resident]) {
  require rooms.size > 0, rooms.all_distinct(room => room.plot)

  spec last = rooms[rooms.size - 1]
  spec in_last = if last.kind is :home { living_at(residents, last.plot) } else { 0 }
  claim housed_in(rooms, residents) == housed_in(rooms[..rooms.size - 1], residents) + in_last

  if residents.size > 0 { housed_by_last(rooms, residents[..residents.size - 1]) }
}
