// Displaced water is stranded while a shut valve keeps any of it from going back. Every difference
// that this makes to the blame is here.
import ./cause { Cause }
import ./displacement { Displacement }
import ./geometry { Vector }
import ./station { Station }
import ./tanks { Tanks }

pub type Flow = free | stranded

pub fn flow_of(displaced: Displacement, tanks: Tanks) -> Flow {
  is_stranded = tanks.all.any(tank => not tank.is_open and displaced.casks[tank.sector] != 0)
  if is_stranded { :stranded } else { :free }
}

// What becomes of a share of the water that has no crowd any more.
pub type Fate = kept | shared_out | left_to_layout

// An event that its crowd has left answers for its water only until the pumps have had their chance
// to bring that back.
pub fn Flow.fate_of(self, water: Vector, station: Station) -> Fate {
  is_resting = station.transfer is none
  match self {
    // Water that could come back, but does good where it is, now makes up for somebody else.
    :free if is_resting or water.dot(station.imbalance()) < 0 => :shared_out
    // The event can't be named again, and a crowd that's hiding its water didn't strand it.
    :stranded if is_resting and not station.is_rattling() => :left_to_layout
    else => :kept
  }
}

// The layout's stranded water can't come back. If its share wore down, an event would inherit it.
pub fn Flow.can_share_out_to(self, cause: Cause) -> Bool { self is :free or cause is not :layout }
