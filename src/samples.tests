// Reports for the tests of each kind of node.
import ./area { Fix }
import ./chart { Square }
import ./clock { Minute }
import ./report { BeachId, BoatId, Kind, News, Plan, Report, Trip }

// These beaches are 9 and 3 miles of open water from every sample's square.
pub const beaches: List<Square> = [Square { column: 15, row: 5 }, Square { column: 5, row: 1 }]

pub fn fix(at: Minute) -> Fix { Fix { at, square: Square { column: 5, row: 5 } } }

// A report whose serial number is the minute at which it was written.
pub fn sample(boat: Int, at: Minute, kind: Kind, trip: Int = 1, due: Minute = 600) -> News {
  News {
    report: Report {
      trip: Trip { boat: BoatId(boat), number: trip },
      serial: at,
      fix: fix(at),
      speed: 4,
      declared_speed: 4,
      plan: Plan { beach: BeachId(0), due, is_revised: due != 600 },
      kind,
    },
  }
}
