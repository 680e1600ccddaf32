// What a boat knows about other crews' trips, apart from the news that she carries. It takes none
// of her room, and she doesn't pass it on. Distress outranks everything, so without it resolved
// notes would go from boat to boat for good, until they filled every memory.
import ./report { Report, Trip }

// What a station says of one trip.
pub type Notice = | landed(Trip)

pub type Ledger { landed: Set<Trip> = Set() }

pub fn Ledger.new() -> Ledger {
  claim every report: Report { not result.clears(report) }

  Ledger {}
}

// Whether the report is no longer worth carrying. A landing report always is, since some station
// may be cut off from the rest.
pub fn Ledger.clears(self, report: Report) -> Bool {
  report.kind is not :landing(_) and @landed.has(report.trip)
}

pub fn Ledger.add(edit self, notices: [Notice]) {
  claim is_extended_by(old self, notices, self)

  for notice in notices {
    match notice {
      :landed(trip) => @landed.add(trip)
    }
  }
}

// It knows what it knew before and what the notices say, and no more.
pub spec fn is_extended_by(before: Ledger, notices: [Notice], after: Ledger) -> Bool {
  every report: Report {
    after.clears(report)
      == (before.clears(report) or any notice in notices { rules_out(notice, report) })
  }
}

// A notice is only ever about its own trip.
pub spec fn rules_out(notice: Notice, report: Report) -> Bool {
  match notice {
    :landed(trip) => report.trip == trip and report.kind is :check_in | :distress(_) | :all_clear
  }
}
