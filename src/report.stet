// What crews tell each other, and when one report makes another unnecessary.
import ./area { Area, Fix }
import ./chart { Knots, Square }
import ./clock { Minute }

pub type BoatId = distinct Int
pub type BeachId = distinct Int
pub type RunnerId = distinct Int

// A boat numbers its own trips from 1.
pub data Trip { boat: BoatId, number: Int }

pub data Plan { beach: BeachId, due: Minute, is_revised: Bool = false }

pub type Kind = check_in | distress(Text) | all_clear | landing(BeachId)

// Any report may be the only one to get ashore, so each has all that a search needs. `serial`
// counts a boat's reports, which orders even those that are written in the same minute. `speed` is
// what the crew states for the rest of this trip, and `declared_speed` is how her next one begins.
pub data Report {
  trip: Trip,
  serial: Int,
  fix: Fix,
  speed: Knots,
  declared_speed: Knots,
  plan: Plan,
  kind: Kind,
}

// One copy of a report, with the other boats that it has passed through, in order.
pub data News { report: Report, carriers: List<BoatId> = [] }

pub fn Report.is_distress(self) -> Bool { @kind is :distress(_) }

// Where to ask after the boat, if this is her last news.
pub fn Report.beach(self) -> BeachId {
  claim points_to(self, result)

  if @kind is :landing(beach) { beach } else { @plan.beach }
}

pub spec fn points_to(report: Report, beach: BeachId) -> Bool {
  report.kind == :landing(beach) or (report.kind is not :landing(_) and report.plan.beach == beach)
}

// The speed to draw the boat's area at, if this is her last news. A lower speed only binds her
// until she lands. So once she could have, she may be out again unheard, at her declared speed.
pub fn Report.search_speed(self, beaches: [Square], now: Minute) -> Knots {
  claim result == if could_have_landed(self, beaches, now) { @declared_speed } else { @speed }

  if now <= @fix.at { return @speed }
  a_minute_ago = area.reachable(@fix, @speed, now - 1)
  if beaches.any(beach => a_minute_ago.has(beach)) { @declared_speed } else { @speed }
}

// At some minute from the report's until just before `now`, its stated speed allows a beach.
pub spec fn could_have_landed(report: Report, beaches: [Square], now: Minute) -> Bool {
  now > report.fix.at and any beach in beaches {
    Area { center: report.fix.square, reach: report.speed * (now - 1 - report.fix.at) }.has(beach)
  }
}

// Whether a later report of one kind stands in for an earlier one from the same trip.
table stands_in_for(later: Kind, earlier: Kind) -> Bool {
  _                          | :landing(_)                => false
  :landing(_)                | _                          => true
  :check_in                  | :check_in                  => true
  :distress(_) or :all_clear | :distress(_) or :all_clear => true
  _                          | _                          => false
}

pub fn Report.supersedes(self, other: Report) -> Bool {
  claim result == makes_obsolete(self, other)

  @trip == other.trip and @serial > other.serial and stands_in_for(@kind, other.kind)
}

// The claims' own wording of the rule. Like the other spec functions here, it shares nothing with
// the code that it checks, so that one slip can't change both.
pub spec fn makes_obsolete(later: Report, earlier: Report) -> Bool {
  later.trip == earlier.trip and later.serial > earlier.serial and match earlier.kind {
    :check_in => later.kind is :check_in | :landing(_)
    :distress(_) | :all_clear => later.kind is not :check_in
    :landing(_) => false
  }
}

// These two ask the same thing, of news that a boat has heard and of reports that she has written.
pub spec fn is_superseded_by_news(report: Report, known: [News]) -> Bool {
  any later in known { makes_obsolete(later.report, report) }
}

pub spec fn is_superseded_in_logbook(report: Report, written: [Report]) -> Bool {
  any later in written { makes_obsolete(later, report) }
}

// Only the crew that sent a distress note can call it off, and only on that trip.
pub spec fn resolves(report: Report, distress: Report) -> Bool {
  report.kind is :all_clear | :landing(_)
    and report.trip == distress.trip
    and report.serial > distress.serial
}

pub spec fn is_called_off(distress: Report, known: [News]) -> Bool {
  any later in known { resolves(later.report, distress) }
}

// A landing ends its trip's check-ins and notes, and an all-clear the notes that came before it.
pub spec fn ends(report: Report, other: Report) -> Bool {
  report.trip == other.trip and match report.kind {
    :landing(_) => other.kind is :check_in | :distress(_)
    :all_clear => other.kind is :distress(_) and other.serial < report.serial
    :check_in | :distress(_) => false
  }
}

// Unlike `is_called_off`, this covers a landed trip's check-ins too, and whatever their numbers.
pub spec fn is_called_off_or_landed(report: Report, known: [News]) -> Bool {
  any news in known { ends(news.report, report) }
}

// The same distress note, or a later one from that trip.
pub spec fn renews(report: Report, distress: Report) -> Bool {
  report.kind is :distress(_) and report.trip == distress.trip and report.serial >= distress.serial
}

// Routine news that can prevent a needless search counts as this many hours fresher than it is. If
// it always came first, last week's landings would crowd out today's positions. A landing or an
// all-clear that's already ashore has done that job.
table head_start_hours(kind: Kind, has_revised_plan: Bool, is_ashore: Bool) -> Int {
  :distress(_)              | _     | _     => 0
  :landing(_) or :all_clear | _     | false => 6
  :landing(_) or :all_clear | _     | true  => 0
  :check_in                 | true  | _     => 3
  :check_in                 | false | _     => 0
}

// The most that knowing a routine report to be ashore takes off it, in minutes.
pub const max_head_start = head_start_hours(:all_clear, false, false) * clock.minutes_per_hour

// Notes that aren't known to be ashore come first. Those that are still outrank routine news, since
// another station may be cut off.
pub type Tier = Int where 0 <= it <= 2

pub const routine_tier: Tier = 0
pub const delivered_note_tier: Tier = 1
pub const undelivered_note_tier: Tier = 2

// Greater is more urgent. Within a tier that goes by `minute`, when a report counts as written.
pub data Urgency { tier: Tier, minute: Int }

Urgency is Ordered

pub fn Report.urgency(self, is_ashore: Bool) -> Urgency {
  note_tier = if is_ashore { delivered_note_tier } else { undelivered_note_tier }
  head_start = head_start_hours(@kind, @plan.is_revised, is_ashore) * clock.minutes_per_hour
  Urgency {
    tier: if @is_distress() { note_tier } else { routine_tier },
    minute: @fix.at + head_start,
  }
}

pub spec fn counts_as_written_at(routine: Report, is_ashore: Bool) -> Int {
  if routine.kind is :landing(_) | :all_clear {
    return if is_ashore { routine.fix.at } else { routine.fix.at + 6 * 60 }
  }

  if routine.plan.is_revised { routine.fix.at + 3 * 60 } else { routine.fix.at }
}
