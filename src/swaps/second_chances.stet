// A report that was crowded out of a boat's memory gets a second chance when she has more room, or
// what she holds has become less urgent. This finds those among what another boat still carries.
import ../memory { Memory }
import ../report { Tier, Urgency, delivered_note_tier, routine_tier, undelivered_note_tier }
import ./acquaintances { Acquaintance }
import ./listener { Listener }

// The positions in `theirs` of the reports that she has heard from it before, and may now keep.
// They're no more urgent than what was crowded out, and no less than what she's going to keep.
pub fn second_chances(listener: Listener, theirs: Memory, known: Acquaintance) -> List<Size> {
  high = known.crowded_out_up_to else return []
  low = least_she_will_keep(listener, theirs, high)
  var positions = List<Size>()
  for Band { tier, first, last } in as_ranked_by_others(low, high) {
    (from, to) = (Urgency { tier, minute: first }, Urgency { tier, minute: last })
    positions.append(theirs.catalog.positions_between(from, to))
  }

  first_unheard = theirs.catalog.position_of(known.heard_below)
  positions.retain(at => at < first_unheard and listener.could_take(theirs.held()[at].report))
  positions.sorted()
}

// Once she has heard `theirs`, she'll hold nothing less urgent than this. Her free room is filled
// from its reports, going down from `high`. If they don't fill it, she may keep anything.
fn least_she_will_keep(listener: Listener, theirs: Memory, high: Urgency) -> Urgency {
  own = listener.boat.carried
  var least = own.least_urgency() else high, room = listener.room
  if room == 0 { return least }
  is_filled = theirs.catalog.any_down_from(high, position => {
    report = theirs.held()[position].report
    if listener.could_take(report) and own.catalog.positions_for(report.trip).is_empty() {
      least = min(least, own.ledger.urgency(report))
      room -= 1
    }

    room == 0
  })

  if is_filled { least } else { Urgency { tier: routine_tier, minute: 0 } }
}

// The urgencies in one tier from the minute `first` to `last`.
type Band { tier: Tier, first: Int, last: Int }

// Where another boat may rank what this one ranks from `low` to `high`. They may differ on what's
// ashore, which moves routine news by its head start, and a note to the other tier of notes.
fn as_ranked_by_others(low: Urgency, high: Urgency) -> List<Band> {
  var bands = List<Band>()
  if low > high { return bands }
  (head_start, end) = (report.max_head_start, Int.max_value())
  if low.tier == routine_tier {
    last = if high.tier == routine_tier { high.minute + head_start } else { end }
    bands.push(Band { tier: routine_tier, first: low.minute - head_start, last })
  }

  if high.tier != routine_tier {
    (first, last) = if low.tier == high.tier { (low.minute, high.minute) } else { (0, end) }
    for tier in [delivered_note_tier, undelivered_note_tier] {
      bands.push(Band { tier, first, last })
    }
  }

  bands
}
