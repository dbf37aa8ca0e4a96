// The station as a physical thing: what's on it, where its weight is, and how that changes from
// one tick to the next.
part station_spec

import ./clock { Minute, Time }
import ./geometry { Plot, Spot, Vector }
import ./refusal { Refusal }
import ./residents {
  Kilograms, Lateness, Resident, book_places, booked_at, has_made_headway, is_held,
}
import ./rooms { Kind, Percent, Room, activity_in, comfort }
import ./spin { Spin }
import ./tanks {
  Adjustment, Tanks, Transfer, cask_kilograms, is_pump_rule_kept, total_casks, water_x, water_y,
}
import ./teacups
import ./timetable { Event }

// The bare hull is in perfect balance.
const hull_kilograms = 12_000
const hull_meters = 70

pub type Station {
  pub readonly time: Time,
  pub readonly rooms: List<Room>,
  pub readonly residents: List<Resident> = [],
  pub readonly tanks: Tanks = Tanks.new(),
  pub readonly spin: Spin = Spin.new(),
  // The room whose event is today's headline, and is filled before any other of its kind.
  pub readonly headline: Plot? = none,
  // What the pumps did in the last tick.
  pub readonly transfer: Transfer? = none,
}
  // No two rooms share a plot.
  claim @rooms.all_distinct(room => room.plot)
  // Everybody has a bed: their home is standing, and has no more people than beds.
  claim every resident in @residents { has_home(@rooms, resident.home) }
  claim every plot: Plot { living_at(@residents, plot) <= Kind.home.places }
  // Every booking is for an event that's on the timetable, and no room is overbooked.
  claim every resident in @residents {
    every event in resident.bookings { is_held(@rooms, event) }
  }
  claim every room in @rooms { booked_at(@residents, room.plot) <= room.places(@headline) }
  // The tanks that the last transfer names are still there.
  claim if @transfer is some(made) { made.from < @tanks.all.size and made.to < @tanks.all.size }
  // Only the pumps and the player's work on the tanks move water.
  claim every method except [tick, adjust_tank] { @tanks.all == old @tanks.all }
  // Nobody jumps. People move only in a tick, and come and go only by the shuttle.
  claim every method except [tick, admit, see_off] { stand_still(old @residents, @residents) }

pub fn Station.new(take rooms: List<Room>, time: Time = Time {}) -> Station {
  proved require rooms.all_distinct(room => room.plot)

  Station { time, rooms }
}

pub fn Station.room_at(self, plot: Plot) -> Room? { @rooms.first_where(room => room.plot == plot) }

// Whether a room of this kind stands at the same hour on another deck, so that the hour isn't
// enough to name this one.
pub fn Station.has_namesake(self, plot: Plot, kind: Kind) -> Bool {
  @rooms.any(room => room.kind == kind and room.plot.sector == plot.sector and room.plot != plot)
}

pub fn Station.headcount(self, plot: Plot) -> Size {
  @residents.count(resident => resident.spot == plot.spot())
}

pub fn Station.places_in(self, kind: Kind) -> Int {
  @rooms.count(room => room.kind == kind) * kind.places
}

pub fn Station.places_taken(self, plot: Plot) -> Size {
  @residents.count(
    resident => resident.home == plot or resident.bookings.any(event => event.plot == plot)
  )
}

pub fn Station.events(self) -> List<Event> { @rooms.filter_map(room => room.event()) }

pub fn Station.announce(edit self, headline: Event?) {
  @headline = headline?.plot
  book_places(edit @residents, @rooms, @headline)
}

pub fn Station.headline_event(self) -> Event? {
  @events().first_where(event => event.plot == @headline)
}

// Returns the home that has the most free beds, if any has one.
fn emptiest_home(rooms: [Room], residents: [Resident]) -> Plot? {
  claim if result is some(home) {
    has_home(rooms, home) and living_at(residents, home) < Kind.home.places
  }

  claim if result is none { are_homes_full(rooms, residents) }

  homes =
    rooms.filter(room => room.kind is :home and beds_taken(residents, room.plot) < room.kind.places)
  homes.min_by(room => beds_taken(residents, room.plot))?.plot
}

fn beds_taken(residents: [Resident], home: Plot) -> Size {
  residents.count(resident => resident.home == home)
}

// A newcomer steps off the shuttle at the hub. Returns false if there's no bed for them.
pub fn Station.admit(edit self, kilograms: Kilograms, lateness: Lateness) -> Bool {
  claim result == not are_homes_full(old @rooms, old @residents)
  claim @residents.size == (old @residents).size + Int(result)
  claim have_moved_at_most(0, old @residents, @residents)
  claim if result { @residents[@residents.size - 1].spot.level == 0 }

  home = emptiest_home(@rooms, @residents) else return false
  @residents.push(Resident { kilograms, lateness, home, spot: Spot { ..home.spot(), level: 0 } })
  book_places(edit @residents, @rooms, @headline)
  true
}

// The latest to arrive are the first to go.
pub fn Station.see_off(edit self, leavers: Size) {
  require leavers <= @residents.size
  claim @residents == (old @residents)[..(old @residents).size - leavers]

  @residents.truncate(@residents.size - leavers)
}

fn Station.kilograms(self) -> Int {
  hull_kilograms
    + total_casks * cask_kilograms
    + @rooms.sum(room => room.kind.kilograms)
    + @residents.sum(resident => resident.kilograms)
}

// The moment of everything but the water.
fn Station.load(self) -> Vector {
  claim result.x == load_x(self) and result.y == load_y(self)

  Vector {
    x: @rooms.sum(room => room.kind.kilograms * room.plot.spot().position().x)
      + @residents.sum(resident => resident.kilograms * resident.spot.position().x),
    y: @rooms.sum(room => room.kind.kilograms * room.plot.spot().position().y)
      + @residents.sum(resident => resident.kilograms * resident.spot.position().y),
  }
}

// The moment of the whole station about its hub. It's zero in perfect balance.
pub fn Station.imbalance(self) -> Vector {
  claim result.x == load_x(self) + water_x(@tanks.all)
  claim result.y == load_y(self) + water_y(@tanks.all)

  @load().plus(@tanks.moment())
}

pub fn Station.center_of_mass(self) -> Vector { @imbalance().divided_by(@kilograms()) }

// The ring turns about its center of mass, so that's where gravity is measured from.
pub fn Station.gravity_at(self, plot: Plot) -> Int {
  @spin.gravity_at(plot.spot().position().minus(@center_of_mass()).length())
}

pub fn Station.comfort_in(self, room: Room) -> Percent {
  comfort(room.kind, @gravity_at(room.plot))
}

// The gravity at the hub, which would be none if the ring ran true.
pub fn Station.wobble(self) -> Int { @spin.gravity_at(@center_of_mass().length()) }

pub fn Station.is_rattling(self) -> Bool { teacups.rattle_at(@wobble()) }

// The wobble that would be left if the pumps worked on these tanks until they rested, with
// everybody held where they are.
pub fn Station.wobble_at_rest(self, take tanks: Tanks) -> Int {
  load = @load()
  while tanks.pump(load) is not none {}
  @spin.gravity_at(load.plus(tanks.moment()).divided_by(@kilograms()).length())
}

// In kilograms times square meters, about the hub.
fn Station.inertia(self) -> Int {
  water =
    total_casks * cask_kilograms * Plot { sector: 0, deck: :rim }.spot().meters_from_hub().pow(2)
  hull_kilograms * hull_meters.pow(2)
    + water
    + @rooms.sum(room => room.kind.kilograms * room.plot.spot().meters_from_hub().pow(2))
    + @residents.sum(resident => resident.kilograms * resident.spot.meters_from_hub().pow(2))
}

pub fn Station.turn_dial(edit self, clicks: Int) {
  if not @spin.turn_dial(clicks) { fail Refusal.dial_at_end }
}

pub fn Station.adjust_tank(edit self, plot: Plot, adjustment: Adjustment) {
  // The screen can't go on to show a transfer between the wrong tanks.
  claim if succeeds { @transfer is none }

  if plot.deck is not :rim { fail Refusal.off_rim }
  @tanks.adjust(plot.sector, adjustment)

  // That transfer's tanks may have changed places in the list.
  @transfer = none
}

pub fn Station.strengthen_pumps(edit self) { @tanks.strengthen_pumps() }

pub fn Station.build(edit self, plot: Plot, kind: Kind) {
  // The new room keeps time with the latest of its kind, and no other event moves.
  claim if succeeds {
    @rooms.last() is some(built)
      and @rooms == old @rooms + [Room { plot, kind, start: built.start }]
      and is_latest_start(old @rooms, kind, built.start)
  }

  if plot.deck is :rim { fail Refusal.room_on_rim }
  if @room_at(plot) is not none { fail Refusal.occupied }

  // People take the nearest place, so an earlier start could book them for an event that's over.
  latest = @rooms.filter(room => room.kind == kind).filter_map(room => room.start).max()
  @rooms.push(Room { plot, kind, start: latest else activity_in(kind)?.usual })
  book_places(edit @residents, @rooms, @headline)
}

// Anybody who lived there walks to another home.
pub fn Station.take_down(edit self, plot: Plot) {
  // A room that's there comes down, unless it's a home and too few beds would be left.
  claim every room in old @rooms {
    if room.plot == plot {
      fails
        == (room.kind is :home and beds_in(old @rooms) - room.kind.places < (old @residents).size)
    }
  }

  // Then it's gone, so it can't be sold twice, and every other room is left standing.
  claim if succeeds {
    @rooms.size == (old @rooms).size - 1
      and every room in old @rooms { @rooms.has(room) == (room.plot != plot) }
  }

  at = @rooms.find_where(room => room.plot == plot) else fail Refusal.nothing_here
  if @rooms[at].kind is :home and @places_in(:home) - Kind.home.places < @residents.size {
    fail Refusal.no_other_beds
  }

  _ = @rooms.remove(at)
  if plot == @headline { @headline = none }
  rehouse(edit @residents, plot, @rooms)
  book_places(edit @residents, @rooms, @headline)
}

// Gives everybody who lived at `plot` a bed in one of the rooms that are left.
fn rehouse(edit residents: [Resident], plot: Plot, rooms: [Room]) {
  proved require rooms.all_distinct(room => room.plot) and not has_home(rooms, plot)
  proved require living_at(residents, plot) == 0 or beds_in(rooms) >= residents.size
  proved require every resident in residents {
    resident.home == plot or has_home(rooms, resident.home)
  }

  proved require every other: Plot { living_at(residents, other) <= Kind.home.places }
  claim never panics
  claim terminates
  claim stand_still(old residents, residents)
  claim every resident in residents { has_home(rooms, resident.home) }
  claim every other: Plot { living_at(residents, other) <= Kind.home.places }

  while residents.find_where(resident => resident.home == plot) is some(homeless) {
    decreases living_at(residents, plot)
    invariant every resident in residents {
      resident.home == plot or has_home(rooms, resident.home)
    }

    invariant living_at(residents, plot) == 0 or beds_in(rooms) >= residents.size

    proof full_homes_hold_their_beds(rooms, residents)
    residents[homeless].home =
      emptiest_home(rooms, residents) else panic("the other homes have enough beds")
  }
}

pub fn Station.reschedule(edit self, plot: Plot, minutes: Int) {
  at = @rooms.find_where(room => room.plot == plot) else fail Refusal.no_event
  event = @rooms[at].event() else fail Refusal.no_event
  start = event.start + minutes
  if start < event.activity.earliest { fail Refusal.too_early }
  if start > event.activity.latest { fail Refusal.too_late }
  @rooms[at].start = start
  book_places(edit @residents, @rooms, @headline)
}

pub fn Station.tick(edit self) {
  claim @time == (old @time).next()

  // The pumps answer to where everybody is now, after this tick's step.
  claim is_pump_rule_kept(old @tanks, @tanks, @transfer, load_x(self), load_y(self))

  // Nobody appears, vanishes, changes weight or goes more than a step.
  claim @residents.size == (old @residents).size
  claim have_moved_at_most(1, old @residents, @residents)

  // Nobody dawdles or goes astray, so they get there.
  claim every at, resident in @residents {
    has_made_headway((old @residents)[at], resident.spot, @time.minute)
  }

  @time = @time.next()
  inertia_before = @inertia()
  for edit resident in @residents { resident.walk(@time.minute) }
  @spin.tick(inertia_before, @inertia())
  @transfer = @tanks.pump(@load())
}
