// Clashes in the timetable. One has made somebody miss an event if that didn't count for them, but
// would have if they'd had no other event to go to.
import ./cause { cause_of }
import ./clock { tick_minutes }
import ./geometry { Spot }
import ./rooms { Room, venue_for }
import ./station { Station }
import ./tally { minutes_needed }
import ./timetable { Activity, Event }

const fewest_worth_mention = 3

// A resident as they would be with only one activity in their day.
type Double { activity: Activity, spot: Spot, minutes_there: Int = 0 }

// An event that would have counted for the resident at this position in the list.
pub data Chance { resident: Size, event: Event }

pub type Chances {
  pub readonly all: List<Chance> = [],
  // By position in the list of residents, one for each activity.
  doubles: List<List<Double>> = [],
}

pub fn Chances.new() -> Chances { Chances {} }

// Call this after each tick.
pub fn Chances.record(edit self, station: Station) {
  for at, resident in station.residents {
    if at == @doubles.size {
      @doubles.push(Activity.all.map(activity => Double { activity, spot: resident.spot }))
    }

    engagements = resident.engagements(station.time.minute)
    for edit double in @doubles[at] {
      engagement = engagements.first_where(event => event.activity == double.activity)
      goal = (engagement?.plot else resident.home).spot()
      double.spot = double.spot.step_toward(goal)
      if engagement is some(event) and double.spot == goal {
        double.minutes_there += tick_minutes
        if double.minutes_there == minutes_needed(event.activity) {
          @all.push(Chance { resident: at, event })
        }
      }
    }
  }
}

pub data Clash { event: Event, missed_by: Size }

// `verb` says when, and is "made" or "will make".
pub fn Clash.sentence(self, station: Station, verb: Str) -> Text {
  "{cause_of(@event).title_on(station)}: a clash {verb} {@missed_by} miss it."
}

// `missed` has an event once for everybody who missed it. One that was moved during the day is
// still the same event.
pub fn worst(missed: [Event], rooms: [Room]) -> Clash? {
  claim if result is some(clash) {
    missed.has(clash.event)
      and clash.missed_by == absent_from(missed, clash.event)
      and clash.missed_by >= 3
  }

  claim every event in missed { absent_from(missed, event) <= (result?.missed_by else 2) }

  clashes = missed.map(event => Clash {
    event,
    missed_by: missed.count(other => other.activity == event.activity and other.plot == event.plot),
  })

  clash =
    try clashes.min_by(one => (-one.missed_by, one.event.start, build_order(rooms, one.event)))
  if clash.missed_by >= fewest_worth_mention { clash } else { none }
}

// A room that has been taken down comes last.
fn build_order(rooms: [Room], event: Event) -> Size {
  rooms.find_where(room => room.plot == event.plot and room.kind == venue_for(event.activity))
    else rooms.size
}

spec fn absent_from(missed: [Event], event: Event) -> Int {
  missed.count(other => other.activity == event.activity and other.plot == event.plot)
}
