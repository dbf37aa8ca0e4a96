// Rooms and timetables that are drawn at random. Some tests in blame_random.tests have a fixed
// seed, which gives the case that they're there for only while these draw the same numbers in turn.
import random { Rng }
import ./geometry { Plot }
import ./plots { outer, shuffled_plots }
import ./rooms { Kind, Room, activity_in }
import ./settlement { Settlement }
import ./timetable { slot_minutes }

fn at_any_time(edit rng: Rng, plot: Plot, kind: Kind) -> Room {
  activity = activity_in(kind) else return Room(plot, kind)
  slots = (activity.latest - activity.earliest) / slot_minutes
  Room { plot, kind, start: activity.earliest + rng.below(slots + 1) * slot_minutes }
}

// Two to four homes and one to five events, anywhere and at any time.
pub fn any_rooms(edit rng: Rng) -> List<Room> {
  plots = shuffled_plots(edit rng)
  venues: List<Kind> = [:farm, :canteen, :hall, :farm, :canteen]
  kinds = List.filled(2 + rng.below(3), Kind.home) + venues[..1 + rng.below(5)]
  List.filled_by(kinds.size, at => at_any_time(edit rng, plots[at], kinds[at]))
}

// Two or three homes side by side, which is about where the tanks give out, and one or two events.
pub fn any_lopsided_rooms(edit rng: Rng) -> List<Room> {
  first = outer(rng.below(12))
  homes = List.filled_by(2 + rng.below(2), at => Room(first.turned(at), :home))
  venues =
    any_rooms(edit rng).filter(room => room.kind is not :home and room.plot.deck is not :outer)
  homes + venues.first_items(1 + rng.below(2))
}

// Homes in facing pairs, which the pumps can nearly always make up for, and a busy timetable.
pub fn any_paired_rooms(edit rng: Rng) -> List<Room> {
  first = outer(rng.below(6))
  homes = [0, 1, 6, 7].map(sectors => Room(first.turned(sectors), :home))
  homes
    + any_rooms(edit rng).filter(room => room.kind is not :home and room.plot.deck is not :outer)
}

// The first settlers' rooms, at any times that let each event end before the next begins.
pub fn any_timetable_in_turn(edit rng: Rng) -> List<Room> {
  first_rooms = Settlement.new(1).station.rooms
  loop {
    rooms = first_rooms.map(room => at_any_time(edit rng, room.plot, room.kind))
    events = rooms.filter_map(room => room.event())
    if events.all(event => events.count(other => other.is_on(event.start)) == 1) { return rooms }
  }
}
