// What can be behind the wobble, and what the screen calls it.
import ./geometry { Plot, hour_of }
import ./rooms { venue_for }
import ./station { Station }
import ./timetable { Activity, Event }

// `layout` is the rooms, the people at home, and water that no event accounts for. `shut_valves`
// has no share of its own. The trace names it in place of the layout, where they're the cure.
pub type Cause = event(Activity, Plot) | layout | shut_valves

pub fn Cause.title(self) -> Text {
  match self {
    :event(activity, plot) => "{activity.title} at {hour_of(plot.sector)} o'clock"
    :layout => "The layout"
    :shut_valves => "Shut valves"
  }
}

// Adds the deck where the hour isn't enough.
pub fn Cause.title_on(self, station: Station) -> Text {
  if self is :event(activity, plot) and station.has_namesake(plot, venue_for(activity)) {
    return "{@title()}, {plot.deck.name}"
  }

  @title()
}

// An event goes by its room's letter and hour, as in C@4.
pub fn Cause.tag(self) -> Text {
  match self {
    :event(activity, plot) => "{venue_for(activity).letter}@{hour_of(plot.sector)}"
    :layout => "L"
    :shut_valves => "V"
  }
}

pub fn cause_of(event: Event) -> Cause { :event(event.activity, event.plot) }
