import ./clock { hour }
import ./geometry { Deck, Plot }
import ./rooms { Kind, Room }

// Ten people live next to a venue, with a twin of each across the ring.
fn village(kind: Kind, deck: Deck) -> Station {
  (home, venue) = (Plot { sector: 0, deck: :outer }, Plot { sector: 1, deck })
  var station = Station.new([
    Room(home, :home),
    Room(home.turned(6), :home),
    Room(venue, kind),
    Room(venue.turned(6), kind),
  ])
  for _ in 0..10 { expect station.admit(70, 0) }
  station
}

fn spend(edit tally: Tally, edit station: Station, edit meals: Size, minutes: Int) {
  for _ in 0..minutes / tick_minutes {
    station.tick()
    tally.record(station, edit meals)
  }
}

fn day_in(take station: Station, edit meals: Size) -> Report {
  var tally = Tally.new()
  spend(edit tally, edit station, edit meals, 18 * hour)
  tally.report(station, 1, 0)
}

test "a farm yields two meals a hand in the right gravity, and less in the wrong one" {
  var meals: Size = 0
  expect day_in(village(:farm, :middle), edit meals).crop == 20
  expect day_in(village(:farm, :outer), edit meals).crop == 7
}

test "lunch takes one meal each, and those who find the larder bare go without" {
  var meals: Size = 15
  expect day_in(village(:canteen, :middle), edit meals).lunch == 93 and meals == 5
  expect day_in(village(:canteen, :middle), edit meals).lunch == 46 and meals == 0
}

test "moving lunch later doesn't serve it twice" {
  var tally = Tally.new(), station = village(:canteen, :middle), meals: Size = 50
  spend(edit tally, edit station, edit meals, 8 * hour)
  station.reschedule(Plot { sector: 1, deck: :middle }, 3 * hour)
  spend(edit tally, edit station, edit meals, 10 * hour)
  expect meals == 40
}

test "a harvest counts after 90 minutes there, a lunch after 30 and a concert after 60" {
  (kind, deck, needed) =
    each((Kind.farm, Deck.middle, 90), (Kind.canteen, Deck.middle, 30), (Kind.hall, Deck.inner, 60))
  var tally = Tally.new(), station = village(kind, deck), meals: Size = 50, minutes_there = 0
  while station.time.day == 1 {
    spend(edit tally, edit station, edit meals, 2)
    if station.headcount(Plot { sector: 1, deck }) > 0 { minutes_there += 2 }
    report = tally.report(station, 1, 0)
    expect (report.crop + report.lunch + report.concert > 0) == (minutes_there >= needed)
  }

  expect minutes_there > needed
}

test "homes are judged by the gravity in each resident's own" {
  plots = [Plot { sector: 0, deck: :outer }, Plot { sector: 0, deck: :inner }]
  homes = plots.map(plot => Room(plot, :home)) + plots.map(plot => Room(plot.turned(6), :home))
  var station = Station.new(homes), meals: Size = 0
  for _ in 0..4 { expect station.admit(70, 0) }
  expect day_in(station, edit meals).homes == 50
}

fn mood_for(homes: Percent, lunch: Percent, concert: Percent, cups: Int) -> Int {
  Report { day: 1, residents: 20, homes, lunch, concert, cups, crop: 0 }.mood()
}

test mood_for {
  100, 0, 0, 0     => 35
  0, 100, 0, 0     => 40
  0, 0, 100, 0     => 25
  80, 50, 20, 3    => 47
  100, 100, 100, 1 => 98
}

test "nobody leaves at a mood of 45" {
  report = Report { day: 1, residents: 20, homes: 0, lunch: 50, concert: 100, cups: 0, crop: 0 }
  expect report.mood() == 45 and report.leavers() == 0
}

fn perfect_but(cups: Int) -> Report {
  Report { day: 1, residents: 20, homes: 100, lunch: 100, concert: 100, cups, crop: 0 }
}

test "broken teacups first stop the newcomers, and then drive people away" {
  outcomes = [0, 20, 21, 27, 28, 500].map(cups => {
    report = perfect_but(cups)
    (Int(report.mood()), Int(report.rent()), report.applicants() - report.leavers())
  })

  expect outcomes
    == [(100, 80, 9), (60, 56, 1), (58, 54, 0), (46, 47, 0), (44, 46, -1), (0, 20, -5)]
}
