// What a boat knows about other crews' trips, apart from the news that she carries. It takes none
// of her room, and she doesn't pass it on. Distress outranks everything, so without it resolved
// notes would go from boat to boat for good, until they filled every memory.
import ./report { Report, Trip, Urgency, counts_as_written_at }

// What a boat learns of one trip, from a station or from a report that she hears.
pub type Notice = landed(Trip) | all_clear(Trip, serial: Int) | note_ashore(Trip, serial: Int)

// Only a station's word shows that anything is ashore.
pub type Source = station | boat

pub fn Notice.trip(self) -> Trip {
  match self {
    :landed(trip) | :all_clear(trip, _) | :note_ashore(trip, _) => trip
  }
}

pub fn notice_in(report: Report) -> Notice? {
  match report.kind {
    :landing(_) => :landed(report.trip)
    :all_clear => :all_clear(report.trip, report.serial)
    :check_in | :distress(_) => none
  }
}

// `landed` and `all_clears` have what she knows from any source, and the rest what stations have
// told her. The maps have the serial number of each trip's latest.
pub type Ledger {
  landed: Set<Trip> = Set(),
  all_clears: Map<Trip, Int> = Map(),
  landings_ashore: Set<Trip> = Set(),
  all_clears_ashore: Map<Trip, Int> = Map(),
  notes_ashore: Map<Trip, Int> = Map(),
}

pub fn Ledger.new() -> Ledger {
  claim every report: Report { not result.clears(report) and not result.has_ashore(report) }

  Ledger {}
}

// Whether the report is no longer worth carrying. A landing report or an all-clear always is, since
// some station may be cut off from the rest.
pub fn Ledger.clears(self, report: Report) -> Bool {
  Report { trip, serial, .. } = report
  match report.kind {
    :check_in => @landed.has(trip)
    :distress(_) => @landed.has(trip) or (@all_clears.get(trip) is some(latest) and latest > serial)
    :all_clear | :landing(_) => false
  }
}

// Whether a station has told her that it has this report, or one that makes it unnecessary. She's
// told nothing of check-ins, and a note that's been called off is cleared instead.
pub fn Ledger.has_ashore(self, report: Report) -> Bool {
  Report { trip, serial, .. } = report
  match report.kind {
    :check_in => false
    :distress(_) => @notes_ashore.get(trip) is some(told) and told >= serial
    :all_clear => @landings_ashore.has(trip)
      or (@all_clears_ashore.get(trip) is some(told) and told >= serial)
      or (@notes_ashore.get(trip) is some(told) and told > serial)
    :landing(_) => @landings_ashore.has(trip)
  }
}

// Whether hearing this from a boat would teach her nothing.
pub fn Ledger.has_heard(self, notice: Notice) -> Bool {
  match notice {
    :landed(trip) => @landed.has(trip)
    :all_clear(trip, serial) => @all_clears.get(trip) is some(latest) and latest >= serial
    :note_ashore(_, _) => true
  }
}

pub fn Ledger.urgency(self, report: Report) -> Urgency { report.urgency(@has_ashore(report)) }

pub spec fn ranks_as_high(report: Report, other: Report, ledger: Ledger) -> Bool {
  (is_ashore, is_other_ashore) = (ledger.has_ashore(report), ledger.has_ashore(other))
  if report.kind is :distress(_) {
    other.kind is not :distress(_)
      or if is_ashore == is_other_ashore { report.fix.at >= other.fix.at } else { is_other_ashore }
  } else {
    other.kind is not :distress(_)
      and counts_as_written_at(report, is_ashore) >= counts_as_written_at(other, is_other_ashore)
  }
}

pub fn Ledger.add(edit self, notices: [Notice], source: Source) {
  claim is_extended_by(old self, notices, source, self)

  for notice in notices {
    match notice {
      :landed(trip) => {
        @landed.add(trip)
        if source is :station { @landings_ashore.add(trip) }
      }
      :all_clear(trip, serial) => {
        keep_latest(edit @all_clears, trip, serial)
        if source is :station { keep_latest(edit @all_clears_ashore, trip, serial) }
      }
      :note_ashore(trip, serial) => {
        if source is :station { keep_latest(edit @notes_ashore, trip, serial) }
      }
    }
  }
}

// Notices can come in any order, since a boat or a station may be behind the rest.
fn keep_latest(edit serials: Map<Trip, Int>, trip: Trip, serial: Int) {
  edit latest = serials.get_or_insert(trip, serial)
  latest = max(latest, serial)
}

// It knows what it knew before and what the notices say, and no more.
pub spec fn is_extended_by(
  before: Ledger,
  notices: [Notice],
  source: Source,
  after: Ledger,
) -> Bool {
  every report: Report {
    is_ruled_out = any notice in notices { rules_out(notice, report) }
    is_shown_ashore = source is :station and any notice in notices { shows_ashore(notice, report) }
    after.clears(report) == (before.clears(report) or is_ruled_out)
      and after.has_ashore(report) == (before.has_ashore(report) or is_shown_ashore)
  }
}

// A notice is only ever about its own trip.
spec fn rules_out(notice: Notice, report: Report) -> Bool {
  match notice {
    :landed(trip) => report.trip == trip and report.kind is :check_in | :distress(_)
    :all_clear(trip, serial) => {
      report.trip == trip and report.kind is :distress(_) and report.serial < serial
    }
    :note_ashore(_, _) => false
  }
}

spec fn shows_ashore(notice: Notice, report: Report) -> Bool {
  match notice {
    :landed(trip) => report.trip == trip and report.kind is :landing(_) | :all_clear
    :all_clear(trip, serial) => {
      report.trip == trip and report.kind is :all_clear and report.serial <= serial
    }
    :note_ashore(trip, serial) => report.trip == trip and match report.kind {
      :distress(_) => report.serial <= serial
      :all_clear => report.serial < serial
      :check_in | :landing(_) => false
    }
  }
}
