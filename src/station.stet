// The rules that a landing station follows: what it keeps, who is overdue and where to look.
part station_guarantees

import ./area { Area, is_within_speed }
import ./chart { Chart, Knots, Point, Square }
import ./clock { Minute }
import ./ledger { Notice }
import ./report { BeachId, BoatId, Plan, Report, RunnerId, Trip, points_to, renews, resolves }
import ./visits { Visit, Visits }
import ./watchlist { Watchlist }

// A report, and how it came ashore. Stations pass these to each other unchanged. A runner who
// brought it comes after the boats that carried it.
pub data Delivery {
  report: Report,
  carriers: List<BoatId>,
  runner: RunnerId? = none,
  station: BeachId,
  at: Minute,
}

// What's known of one trip. `alarm` is the latest report that isn't a check-in, so it says whether
// the crew is in distress, and no check-in can overwrite it.
pub data TripFile { latest: Delivery, alarm: Delivery? = none, is_closed: Bool = false }

// `beaches` has every square where a boat can land.
// Closed files are kept, so that a check-in that arrives late can't reopen its trip.
// So that a bulletin needn't read them all, `unsettled` has the trips that may need a search, and
// `latest_trips` has the one with each boat's latest news.
// `changes` names a trip each time that its notice may have changed, and `changes_told` is how far
// down that list each boat has been told. `received` is all that the station has been told,
// `passed_on` is the part that was news to it, and `told` is every notice that it has given each
// boat. Only claims read those three, and they aren't stored.
pub type Station {
  pub readonly beaches: List<Square>,
  pub readonly files: Map<Trip, TripFile>,
  pub readonly visits: Visits = Visits(),
  unsettled: Watchlist = Watchlist(),
  latest_trips: Map<BoatId, Trip> = Map(),
  changes: List<Trip> = [],
  changes_told: Map<BoatId, Size> = Map(),
  pub readonly received: ProofOnly<List<Delivery>> = proof_only([]),
  pub readonly passed_on: ProofOnly<List<Delivery>> = proof_only([]),
  told: ProofOnly<List<(BoatId, Notice)>> = proof_only([]),
}
  // The files have the best of all that was received, and nothing that wasn't passed on.
  claim every delivery in @received { adds_nothing(delivery, @files) }
  claim every delivery in @passed_on { @received.has(delivery) }
  claim every trip, file in @files { is_made_from(file, trip, @passed_on) }
  claim every trip, file in @files { @unsettled.listed_from.get(trip) == file.listed_from() }
  claim every trip, _ in @unsettled.listed_from { @files.has(trip) }
  claim has_latest_trips(@latest_trips, @files)
  // A boat has been given each trip's present notice, or else will be when she next calls.
  claim every boat: BoatId {
    next = @changes_told.get(boat) else 0
    next <= @changes.size and every trip, file in @files {
      if file.notice() is some(notice) { @told.has((boat, notice)) or @changes[next..].has(trip) }
    }
  }
  claim every method { @beaches == old @beaches }
  claim every method except [brief] { @told == old @told }
  claim every method except [receive_visit] { identical(@visits, old @visits) }
  claim every trip, file in @files { file.latest.report.trip == trip }
  claim every trip, file in @files {
    if file.alarm is some(alarm) {
      alarm.report.trip == trip and alarm.report.kind is not :check_in
    }
  }

spec fn has_latest_trips(latest_trips: Map<BoatId, Trip>, files: Map<Trip, TripFile>) -> Bool {
  opaque

  (every trip, _ in files { latest_trips.has(trip.boat) }) and every boat, latest in latest_trips {
    latest.boat == boat and files.get(latest) is some(last) and every trip, file in files {
      if trip.boat == boat { rank(file.latest) <= rank(last.latest) }
    }
  }
}

// One entry in the overdue list. `last_news` may be from a later trip of the same boat. `asked_at`
// is when a runner last asked at that news's beach, if he has since it was written. `speed` is the
// one that the area is drawn at.
pub data Alert {
  trip: Trip,
  plan: Plan,
  distress: Delivery?,
  last_news: Delivery,
  asked_at: Minute?,
  speed: Knots,
  area: Area,
}

pub fn Station.new(beaches: [Square]) -> Station {
  claim result.files.is_empty() and result.received.is_empty() and result.told.is_empty()
  claim result.visits.received.is_empty() and result.beaches == beaches

  Station { beaches, files: Map() }
}

// A later report is better, and so is the first copy of it to get ashore. Ties go by station, so
// that all the stations credit the same carriers. If a faulty radio gives two reports one number,
// the distress note is believed.
fn Delivery.improves_on(self, other: Delivery) -> Bool {
  claim result == (rank(self) > rank(other))

  if @report.serial != other.report.serial { return @report.serial > other.report.serial }
  if @report.is_distress() != other.report.is_distress() { return @report.is_distress() }
  (@at, Int(@station)) < (other.at, Int(other.station))
}

pub spec fn rank(delivery: Delivery) -> (Int, Bool, Int, Int) {
  Delivery { report, at, station, .. } = delivery
  (report.serial, report.kind is :distress(_), -at, -Int(station))
}

pub fn TripFile.distress(self) -> Delivery? {
  claim result
    == if @alarm is some(alarm) and alarm.report.kind is :distress(_) { @alarm } else { none }

  alarm = try @alarm
  if alarm.report.is_distress() { alarm } else { none }
}

// The first minute at which the trip is listed, unless more news comes.
fn TripFile.listed_from(self) -> Int? {
  if @distress() is not none { return 0 }
  if @is_closed { none } else { @latest.report.plan.due + 1 }
}

fn TripFile.notice(self) -> Notice? {
  if @is_closed { return :landed(@latest.report.trip) }
  alarm = (try @alarm).report
  if alarm.is_distress() { :note_ashore(alarm.trip, alarm.serial) } else { ledger.notice_in(alarm) }
}

// Returns whether the file changed.
fn TripFile.add(edit self, delivery: Delivery) -> Bool {
  kind = delivery.report.kind
  is_latest = delivery.improves_on(@latest)
  is_alarm = kind is not :check_in and (@alarm.map(alarm => delivery.improves_on(alarm)) else true)
  closes = kind is :landing(_) and not @is_closed
  if is_latest { @latest = delivery }
  if is_alarm { @alarm = delivery }
  if closes { @is_closed = true }
  is_latest or is_alarm or closes
}

pub spec fn adds_nothing(delivery: Delivery, files: Map<Trip, TripFile>) -> Bool {
  kind = delivery.report.kind
  files.get(delivery.report.trip) is some(file)
    and rank(file.latest) >= rank(delivery)
    and (kind is :check_in or (file.alarm is some(alarm) and rank(alarm) >= rank(delivery)))
    and (kind is not :landing(_) or file.is_closed)
}

pub spec fn is_made_from(file: TripFile, trip: Trip, deliveries: [Delivery]) -> Bool {
  deliveries.has(file.latest)
    and (if file.alarm is some(alarm) { deliveries.has(alarm) })
    and if file.is_closed {
      any delivery in deliveries {
        delivery.report.trip == trip and delivery.report.kind is :landing(_)
      }
    }
}

pub spec fn has_closed(station: Station, trip: Trip) -> Bool {
  station.files.get(trip) is some(file) and file.is_closed
}

// The station's alarm for that trip is this distress note, a later one, or what resolved it.
pub spec fn accounts_for(station: Station, distress: Report) -> Bool {
  station.files.get(distress.trip) is some(file)
    and file.alarm is some(alarm)
    and (renews(alarm.report, distress) or resolves(alarm.report, distress))
}

// Files a report from a boat or another station. Returns whether it told this station anything, in
// which case the other stations should be told too.
pub fn Station.receive(edit self, delivery: Delivery) -> Bool {
  spec heard = delivery.report

  // News is always passed on, and nothing else is, so it can't circle between stations.
  claim result == not adds_nothing(delivery, old @files)
  claim @received == old @received + [delivery]
  claim @passed_on == if result { old @passed_on + [delivery] } else { old @passed_on }

  // A landing report closes its own trip. Nothing else closes a trip, and nothing reopens one.
  claim every trip: Trip {
    has_closed(self, trip)
      == (has_closed(old self, trip) or (heard.kind is :landing(_) and heard.trip == trip))
  }

  // A distress note is always taken in, and stands until it's resolved.
  claim if heard.kind is :distress(_) { accounts_for(self, heard) }
  claim every note: Report {
    if accounts_for(old self, note) { accounts_for(self, note) }
  }

  // The latest report of a trip is the one that's kept, whatever order they came in.
  claim @files.get(heard.trip) is some(file) and file.latest.report.serial >= heard.serial
  claim every trip, before in old @files {
    @files.get(trip) is some(file)
      and file.latest.report.serial >= before.latest.report.serial
      and (file.latest == before.latest or file.latest == delivery)
  }

  // Nothing is made up, so a crew is only listed or cleared by what was really received.
  claim every trip, file in @files {
    before = (old @files).get(trip)
    (file.latest == delivery or file.latest == before?.latest)
      and (file.alarm == delivery or file.alarm == before?.alarm)
  }

  trip = delivery.report.trip
  is_new_trip = not @files.has(trip)
  has_changed = @files.get_or_insert(trip, TripFile { latest: delivery }).add(delivery)
  @received = proof_only(@received + [delivery])
  if not is_new_trip and not has_changed { return false }

  @passed_on = proof_only(@passed_on + [delivery])
  if is_new_trip or delivery.report.kind is not :check_in { @changes.push(trip) }
  @unsettled.set(trip, @files[trip].listed_from())

  edit latest = @latest_trips.get_or_insert(trip.boat, trip)
  if latest != trip and delivery.improves_on(@files[latest].latest) { latest = trip }
  true
}

// Notes a visit by its own runner or another station's, and returns whether that was news. What he
// brought has to be received first, since a boat that's still listed is taken not to have been
// there.
pub fn Station.receive_visit(edit self, visit: Visit) -> Bool {
  claim @visits.received == old @visits.received + [visit]
  claim @visits.passed_on
    == if result { old @visits.passed_on + [visit] } else { old @visits.passed_on }

  // Nothing that's known of any trip changes.
  claim identical(self, Station { ..old self, visits: @visits })

  @visits.add(visit)
}

// Answers a boat's call. She remembers what she's told, so this leaves out the trips that haven't
// changed since her last call. Repeating them would make each call slower as the season went on.
pub fn Station.brief(edit self, boat: BoatId) -> List<Notice> {
  // By now she has been told how every trip stands, and nothing that isn't so.
  claim every notice: Notice {
    if is_current(notice, self) { @told.has((boat, notice)) }
  }

  claim every notice in result { is_current(notice, self) }
  claim @told == old @told + result.map(notice => (boat, notice))
  claim identical(@files, old @files)
  claim @received == old @received and @passed_on == old @passed_on

  next = replace(edit @changes_told.get_or_insert(boat, 0), @changes.size)
  notices = @changes[next..].filter_map(trip => @files[trip].notice())
  @told = proof_only(@told + notices.map(notice => (boat, notice)))

  // The notice of each trip that had changed is now among those told, and so are all the old ones.
  prove every trip, file in @files {
    if file.notice() is some(notice) and @changes[next..].has(trip) { notices.has(notice) }
  }

  prove every notice in notices { @told.has((boat, notice)) }
  prove every earlier in old @told { @told.has(earlier) }

  notices
}

spec fn is_current(notice: Notice, station: Station) -> Bool {
  match notice {
    :landed(trip) => has_closed(station, trip)
    :all_clear(trip, serial) => open_alarm(station, trip) is some(alarm)
      and alarm.kind is :all_clear
      and alarm.serial == serial
    :note_ashore(trip, serial) => open_alarm(station, trip) is some(alarm)
      and alarm.kind is :distress(_)
      and alarm.serial == serial
  }
}

spec fn open_alarm(station: Station, trip: Trip) -> Report? {
  if station.files.get(trip) is some(file) and not file.is_closed {
    file.alarm?.report
  } else {
    none
  }
}

pub spec fn is_latest_of_boat(station: Station, last: Delivery) -> Bool {
  every trip, file in station.files {
    if trip.boat == last.report.trip.boat { rank(file.latest) <= rank(last) }
  }
}

// The latest that's been heard of a file's boat, on that trip or any other.
fn Station.last_news(self, file: TripFile) -> Delivery {
  claim result.report.trip.boat == file.latest.report.trip.boat
  claim result == file.latest or @files.get(result.report.trip)?.latest == result
  claim is_latest_of_boat(self, result)

  last = @files[@latest_trips[file.latest.report.trip.boat]].latest
  if last.improves_on(file.latest) { last } else { file.latest }
}

fn Station.alert(self, file: TripFile, now: Minute) -> Alert? {
  if now < try file.listed_from() { return none }
  Report { trip, plan, .. } = file.latest.report
  last_news = @last_news(file)
  speed = last_news.report.search_speed(@beaches, now)
  marked = area.reachable(last_news.report.fix, speed, now)
  asked_at = @visits.latest_after(last_news.report.beach(), last_news.report.fix.at)
  Alert { trip, plan, distress: file.distress(), last_news, asked_at, speed, area: marked }
}

pub spec fn needs_search(file: TripFile, now: Int) -> Bool {
  (file.alarm is some(alarm) and alarm.report.kind is :distress(_))
    or (not file.is_closed and now > file.latest.report.plan.due)
}

pub spec fn may_precede(first: Alert, second: Alert) -> Bool {
  if (first.distress is none) != (second.distress is none) { return second.distress is none }
  first.plan.due <= second.plan.due
}

spec fn shows_latest_visit(alert: Alert, visits: Visits) -> Bool {
  last = alert.last_news.report
  (every beach, at in visits.latest {
    if points_to(last, beach) and at > last.fix.at { alert.asked_at == at }
  })
    and if alert.asked_at is some(at) { at > last.fix.at and visits.latest.get(last.beach()) == at }
}

// The overdue list: crews in distress first, and then those who were due the longest ago.
pub fn Station.alerts(self, now: Minute) -> List<Alert> {
  claim never panics

  // Everyone who is late or in distress is listed, and nobody else is.
  claim every trip, file in @files {
    if needs_search(file, now) {
      any alert in result { alert.trip == trip }
    }
  }

  claim every alert in result {
    @files.get(alert.trip) is some(file) and needs_search(file, now)
  }

  // No trip is listed twice, and nobody is listed above a more pressing case.
  claim every trip: Trip { result.count(alert => alert.trip == trip) <= 1 }
  claim every index in 1..result.size { may_precede(result[index - 1], result[index]) }

  // An alert has its own trip's latest plan, and its distress note if one stands.
  claim every alert in result {
    @files.get(alert.trip) is some(file)
      and alert.plan == file.latest.report.plan
      and alert.distress
        == if file.alarm?.report.kind is some(:distress(_)) { file.alarm } else { none }
  }

  // Each area is worked out from the position and speed in the boat's latest report, on any trip.
  claim every alert in result { is_latest_of_boat(self, alert.last_news) }
  claim every alert in result {
    @files.get(alert.last_news.report.trip)?.latest == alert.last_news
  }

  claim every alert in result {
    last = alert.last_news.report
    last.trip.boat == alert.trip.boat and alert.area == area.reachable(last.fix, alert.speed, now)
  }

  claim every alert in result {
    alert.speed == alert.last_news.report.search_speed(@beaches, now)
  }

  // An alert has the latest visit to its beach when, and only when, that came after its last news.
  claim every alert in result { shows_latest_visit(alert, @visits) }

  var alerts = List<Alert>()
  for trip, _ in @unsettled.listed_from {
    invariant every done, _ in @unsettled.listed_from {
      if not _rest.has(done) and needs_search(@files[done], now) {
        any alert in alerts { alert.trip == done }
      }
    }

    invariant every other: Trip {
      alerts.count(alert => alert.trip == other) <= if _rest.has(other) { 0 } else { 1 }
    }

    if @alert(@files[trip], now) is some(alert) { alerts.push(alert) }
  }

  alerts.sort_by(alert => {
    (alert.distress is none, alert.plan.due, Int(alert.trip.boat), alert.trip.number)
  })

  alerts
}

// Whether any entry on the list has this beach. A boat's entries all have her last news, so one
// will do for each boat.
pub fn Station.has_entry_for(self, beach: BeachId, now: Minute) -> Bool {
  claim if have_no_ties(self, self) {
    result == any alert in @alerts(now) { points_to(alert.last_news.report, beach) }
  }

  for boat, _ in @latest_trips {
    invariant if have_no_ties(self, self) {
      every alert in @alerts(now) {
        _rest.has(alert.trip.boat) or not points_to(alert.last_news.report, beach)
      }
    }

    trip = @unsettled.listed_trip(boat, now) else continue
    last = @last_news(@files[trip])
    prove every alert in @alerts(now) {
      if alert.trip.boat == boat and have_no_ties(self, self) { alert.last_news == last }
    } by {
      last_news_is_unique(self, alert.last_news, last)
    }

    if last.report.beach() == beach { return true }
  }

  false
}
