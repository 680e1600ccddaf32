// What a boat knows about other crews' trips, apart from the news that she carries. It takes none
// of her room, and she doesn't pass it on. Distress outranks everything, so without it resolved
// notes would go from boat to boat for good, until they filled every memory.
import ./report { Report, Trip, is_as_urgent }

// What a boat learns of one trip, from a station or from a report that she hears.
pub type Notice = landed(Trip) | all_clear(Trip, serial: Int) | note_ashore(Trip, serial: Int)

// Hearing a distress note from a boat doesn't show that it's ashore.
pub fn notice_in(report: Report) -> Notice? {
  match report.kind {
    :landing(_) => :landed(report.trip)
    :all_clear => :all_clear(report.trip, report.serial)
    :check_in | :distress(_) => none
  }
}

// The two maps have the serial number of each trip's latest.
pub type Ledger {
  landed: Set<Trip> = Set(),
  all_clears: Map<Trip, Int> = Map(),
  notes_ashore: Map<Trip, Int> = Map(),
}

pub fn Ledger.new() -> Ledger {
  claim every report: Report { not result.clears(report) and not result.has_ashore(report) }

  Ledger {}
}

// Whether the report is no longer worth carrying. A landing report always is, since some station
// may be cut off from the rest.
pub fn Ledger.clears(self, report: Report) -> Bool {
  is_called_off =
    report.is_distress() and @all_clears.get(report.trip) is some(serial) and serial > report.serial
  is_called_off or (report.kind is not :landing(_) and @landed.has(report.trip))
}

// Whether it's a distress note, and a station has it or a later one from that trip.
pub fn Ledger.has_ashore(self, report: Report) -> Bool {
  report.is_distress()
    and @notes_ashore.get(report.trip) is some(serial)
    and serial >= report.serial
}

// Notes that may not be ashore come first. The rest still outrank routine news, since another
// station may be cut off.
pub fn Ledger.urgency(self, report: Report) -> (Bool, (Bool, Int)) {
  (report.is_distress() and not @has_ashore(report), report.urgency())
}

pub spec fn ranks_as_high(report: Report, other: Report, ledger: Ledger) -> Bool {
  if report.kind is :distress(_)
      and other.kind is :distress(_)
      and ledger.has_ashore(report) != ledger.has_ashore(other) {
    ledger.has_ashore(other)
  } else {
    is_as_urgent(report, other)
  }
}

pub fn Ledger.add(edit self, notices: [Notice]) {
  claim is_extended_by(old self, notices, self)

  for notice in notices {
    match notice {
      :landed(trip) => @landed.add(trip)
      :all_clear(trip, serial) => keep_latest(edit @all_clears, trip, serial)
      :note_ashore(trip, serial) => keep_latest(edit @notes_ashore, trip, serial)
    }
  }
}

// Notices can come in any order, since a boat or a station may be behind the rest.
fn keep_latest(edit serials: Map<Trip, Int>, trip: Trip, serial: Int) {
  edit latest = serials.get_or_insert(trip, serial)
  latest = max(latest, serial)
}

// It knows what it knew before and what the notices say, and no more.
pub spec fn is_extended_by(before: Ledger, notices: [Notice], after: Ledger) -> Bool {
  every report: Report {
    is_ruled_out = any notice in notices { rules_out(notice, report) }
    is_shown_ashore = any notice in notices { shows_ashore(notice, report) }
    after.clears(report) == (before.clears(report) or is_ruled_out)
      and after.has_ashore(report) == (before.has_ashore(report) or is_shown_ashore)
  }
}

// A notice is only ever about its own trip.
spec fn rules_out(notice: Notice, report: Report) -> Bool {
  match notice {
    :landed(trip) => report.trip == trip and report.kind is :check_in | :distress(_) | :all_clear
    :all_clear(trip, serial) => {
      report.trip == trip and report.kind is :distress(_) and report.serial < serial
    }
    :note_ashore(_, _) => false
  }
}

spec fn shows_ashore(notice: Notice, report: Report) -> Bool {
  notice is :note_ashore(trip, serial)
    and report.trip == trip
    and report.kind is :distress(_)
    and report.serial <= serial
}
