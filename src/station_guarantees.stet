// What follows from a station's claims over its whole life. Nothing here runs.
part of station

pub spec fn has_shared(from: Station, to: Station) -> Bool {
  (every delivery in from.passed_on { to.received.has(delivery) })
    and every visit in from.visits.passed_on { to.visits.received.has(visit) }
}

// Two deliveries of a boat's news tie if they have one serial number, and came ashore at one
// station in one minute. That station passes on only the first copy of a report, so it takes a
// faulty radio.
pub spec fn have_no_ties(one: Station, other: Station) -> Bool {
  every a in one.passed_on {
    every b in other.passed_on {
      if a.report.trip.boat == b.report.trip.boat and rank(a) == rank(b) { a == b }
    }
  }
}

// This holds however late, repeated or out of order the news came.
pub proof fn stations_agree(one: Station, other: Station, now: Minute) {
  require has_shared(one, other), has_shared(other, one), have_no_ties(one, other)
  require one.beaches == other.beaches

  claim every trip: Trip { one.files.get(trip) == other.files.get(trip) }
  claim every beach: BeachId {
    one.visits.latest.get(beach) == other.visits.latest.get(beach)
  }

  claim every alert in one.alerts(now) { other.alerts(now).has(alert) }

  prove every trip: Trip { one.files.get(trip) == other.files.get(trip) }
  prove every alert in one.alerts(now) { other.alerts(now).has(alert) } by {
    same_files_give_same_alert(one, other, now, alert)
  }
}

proof fn same_files_give_same_alert(one: Station, other: Station, now: Minute, alert: Alert) {
  require every trip: Trip { one.files.get(trip) == other.files.get(trip) }
  require every beach: BeachId {
    one.visits.latest.get(beach) == other.visits.latest.get(beach)
  }

  require one.beaches == other.beaches, have_no_ties(one, other), one.alerts(now).has(alert)

  claim other.alerts(now).has(alert)

  prove other.files.get(alert.trip) is some(file) and needs_search(file, now)

  if other.alerts(now).first_where(twin => twin.trip == alert.trip) is some(twin) {
    prove other.files.get(alert.last_news.report.trip)?.latest == alert.last_news
    prove one.files.get(twin.last_news.report.trip)?.latest == twin.last_news
    prove rank(twin.last_news) == rank(alert.last_news)
    prove twin.last_news == alert.last_news
  }
}

proof fn last_news_is_unique(station: Station, one: Delivery, other: Delivery) {
  require station.files.get(one.report.trip)?.latest == one, is_latest_of_boat(station, one)
  require station.files.get(other.report.trip)?.latest == other, is_latest_of_boat(station, other)

  claim if one.report.trip.boat == other.report.trip.boat and have_no_ties(station, station) {
    one == other
  }
}

pub proof fn distress_is_never_overlooked(station: Station, note: Delivery, now: Minute) {
  require station.received.has(note), note.report.kind is :distress(_)
  require every other in station.received { not resolves(other.report, note.report) }

  claim any alert in station.alerts(now) {
    alert.trip == note.report.trip
      and alert.distress is some(shown)
      and renews(shown.report, note.report)
  }
}

pub proof fn silence_is_never_overlooked(station: Station, heard: Delivery, now: Minute) {
  require station.received.has(heard)
  require every other in station.received {
    if other.report.trip == heard.report.trip {
      other.report.kind is not :landing(_) and other.report.plan.due < now
    }
  }

  claim any alert in station.alerts(now) { alert.trip == heard.report.trip }
}

pub proof fn nobody_searches_for_a_landed_trip(station: Station, landing: Delivery, now: Minute) {
  require station.received.has(landing), landing.report.kind is :landing(_)
  require every other in station.received {
    if other.report.trip == landing.report.trip and other.report.kind is :distress(_) {
      other.report.serial < landing.report.serial
    }
  }

  claim every alert in station.alerts(now) { alert.trip != landing.report.trip }
}

// A runner found the boat ashore at `asked_at`, when she had written `written` reports. So each of
// those is from a trip whose landing he brought, and she wrote no more before then.
pub proof fn found_boat_is_never_said_to_be_away(
  station: Station,
  boat: BoatId,
  written: Int,
  asked_at: Minute,
  now: Minute,
) {
  require every heard in station.received {
    report = heard.report
    if report.trip.boat == boat {
      if report.serial <= written {
        has_landing_of(station, report)
      } else {
        report.fix.at >= asked_at
      }
    }
  }

  claim every alert in station.alerts(now) { alert.trip.boat != boat or alert.asked_at != asked_at }
}

spec fn has_landing_of(station: Station, report: Report) -> Bool {
  any landing in station.received {
    landing.report.kind is :landing(_)
      and (landing.report == report or resolves(landing.report, report))
  }
}

// Since her last news, the boat has kept within the speed that it states. Or else she did until a
// landing before now, and however often she has sailed since, has kept within her declared speed.
pub proof fn listed_boat_is_inside_her_area(
  station: Station,
  alert: Alert,
  now: Minute,
  was_at: Point,
  is_at: Point,
  landing: (Minute, Point)?,
) {
  spec last = alert.last_news.report

  require station.alerts(now).has(alert), last.fix.square == was_at.square()
  require last.speed <= last.declared_speed
  require if landing is some((landed_at, beach)) {
    last.fix.at <= landed_at < now
      and station.beaches.has(beach.square())
      and is_within_speed(was_at, beach, last.speed, landed_at - last.fix.at)
      and is_within_speed(was_at, is_at, last.declared_speed, now - last.fix.at)
  } else {
    is_within_speed(was_at, is_at, last.speed, now - last.fix.at)
  }

  claim alert.area.has(is_at.square())

  spec sea = Chart { columns: chart.max_side, rows: chart.max_side }
  if landing is some((landed_at, beach)) {
    area.more_time_goes_further(
      was_at,
      beach,
      last.speed,
      landed_at - last.fix.at,
      now - 1 - last.fix.at,
    )
    area.true_square_is_marked(sea, last.fix, last.speed, now - 1, was_at, beach)
    prove alert.speed == last.declared_speed
  } else {
    area.more_speed_goes_further(was_at, is_at, last.speed, alert.speed, now - last.fix.at)
  }

  area.true_square_is_marked(sea, last.fix, alert.speed, now, was_at, is_at)
}
