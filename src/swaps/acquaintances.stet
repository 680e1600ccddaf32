// What one boat has already heard of the reports that others carry.
import ../boat { Boat }
import ../memory { Memory }
import ../report { Trip, Urgency }

// The other boats go by their positions in the fleet.
pub type Acquaintances { by_boat: Map<Size, Acquaintance> }

// She has heard the reports that the other carries with numbers below `heard_below`. Any of them
// that she has had no room for were no more urgent to her than `crowded_out_up_to`, which is none
// if she hasn't been full since.
pub data Acquaintance { heard_below: Size = 0, crowded_out_up_to: Urgency? = none }

pub fn Acquaintances.new() -> Acquaintances { Acquaintances { by_boat: Map() } }

// Returns how things stood, and counts all that the other carries as heard.
pub fn Acquaintances.meet(edit self, other: Size, carried: Memory) -> Acquaintance {
  up_to_date = Acquaintance { heard_below: carried.catalog.next_number }
  @by_boat.put(other, up_to_date) else Acquaintance {}
}

// After a swap, whatever her own memory had no room for is no more urgent than the least it holds.
pub fn Acquaintances.note_crowding(edit self, own: Memory) {
  if own.room() > 0 { return }
  least_kept = own.least_urgency() else return
  for _, edit known in @by_boat {
    known.crowded_out_up_to = max(known.crowded_out_up_to else least_kept, least_kept)
  }
}

// What the others carry of this trip no longer counts as heard.
pub fn Acquaintances.forget_trip(edit self, trip: Trip, boats: [Boat]) {
  for other, edit known in @by_boat {
    catalog = boats[other].carried.catalog
    for position in catalog.positions_for(trip) {
      known.heard_below = min(known.heard_below, catalog.cards[position].number)
    }
  }
}
