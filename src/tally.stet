// What the residents got out of a day, and what comes of that at midnight.
import ./clashes { Chances, Clash }
import ./clock { tick_minutes }
import ./rooms { Percent, comfort, venue_for }
import ./station { Station }
import ./timetable { Activity }

// What a hand picks in a day, on a farm that has the gravity it wants.
pub const meals_per_hand = 2

pub const mood_to_attract = 60
pub const mood_to_stay = 45
pub const mood_per_cup = 2

// How long somebody has to be at an event for it to count.
pub table minutes_needed(activity: Activity) -> Int {
  :harvest => 90
  :lunch   => 30
  :concert => 60
}

pub type Tally {
  // By activity and by position in the list of residents, which only changes at midnight.
  minutes: Map<(Activity, Size), Int> = Map(),
  // The room's comfort, added up over everybody for whom an activity has counted.
  points: Map<Activity, Int> = Map(),
  // How many a concert has counted for.
  listeners: Size = 0,
  // A credit from everybody who stayed at the headline event.
  tickets: Size = 0,
  chances: Chances = Chances.new(),
}

pub fn Tally.new() -> Tally { Tally {} }

// Call this after each tick. A lunch takes a meal from the larder, and only counts if there is one.
pub fn Tally.record(edit self, station: Station, edit meals: Size) {
  @chances.record(station)
  for at, resident in station.residents {
    event = resident.engagement(station.time.minute) else continue
    if resident.spot != event.plot.spot() { continue }

    edit minutes = @minutes.get_or_insert((event.activity, at), 0)
    minutes += tick_minutes
    if minutes != minutes_needed(event.activity) { continue }
    if event.activity is :lunch {
      if meals == 0 { continue }
      meals -= 1
    }

    if event.activity is :concert { @listeners += 1 }
    if event.plot == station.headline { @tickets += 1 }
    @points.get_or_insert(event.activity, 0) += comfort(
      venue_for(event.activity),
      station.gravity_at(event.plot),
    )
  }
}

// Call this at midnight. Somebody who sat through lunch with no meal didn't miss it by a clash.
pub fn Tally.worst_clash(self, station: Station) -> Clash? {
  missed = @chances.all.filter(chance => {
    activity = chance.event.activity
    (@minutes.get((activity, chance.resident)) else 0) < minutes_needed(activity)
  })

  clashes.worst(missed.map(chance => chance.event), station.rooms)
}

// `homes`, `lunch` and `concert` are averages over everybody, where missing out counts as 0.
pub data Report {
  day: Int,
  residents: Size,
  homes: Percent,
  lunch: Percent,
  concert: Percent,
  // The average over just those for whom a concert counted, if there were any.
  concert_comfort: Percent? = none,
  cups: Int,
  crop: Size,
  tickets: Size = 0,
}

pub fn Tally.report(self, station: Station, day: Int, cups: Int) -> Report {
  require not station.residents.is_empty()

  residents = station.residents.size
  Report {
    day,
    residents,
    homes: station.residents.sum(resident => comfort(:home, station.gravity_at(resident.home)))
      / residents,
    lunch: @points_for(:lunch) / residents,
    concert: @points_for(:concert) / residents,
    concert_comfort: if @listeners > 0 { @points_for(:concert) / @listeners } else { none },
    cups,
    crop: @points_for(:harvest) * meals_per_hand / 100,
    tickets: @tickets,
  }
}

fn Tally.points_for(self, activity: Activity) -> Int { @points.get(activity) else 0 }

pub fn Report.mood(self) -> Percent {
  max((35 * @homes + 40 * @lunch + 25 * @concert) / 100 - mood_per_cup * @cups, 0)
}

// Each resident pays from one credit to four.
pub fn Report.rent(self) -> Size { @residents * (100 + 3 * @mood()) / 100 }

pub fn Report.applicants(self) -> Size {
  if @mood() < mood_to_attract { 0 } else { 1 + (@mood() - mood_to_attract) / 5 }
}

pub fn Report.leavers(self) -> Size {
  claim result <= @residents

  if @mood() >= mood_to_stay { 0 } else { min(1 + (mood_to_stay - @mood()) / 10, @residents) }
}
