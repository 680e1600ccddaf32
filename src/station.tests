import random
import ./report { Kind, News }
import ./samples { sample }

const landing: Kind = :landing(BeachId(1))

fn delivered(news: News, station: Int = 0, at: Minute = 2000) -> Delivery {
  Delivery { report: news.report, carriers: news.carriers, station: BeachId(station), at }
}

fn having_received(deliveries: [Delivery]) -> Station {
  var station = Station(samples.beaches)
  for delivery in deliveries { _ = station.receive(delivery) }
  station
}

fn having_heard(heard: [News]) -> Station { having_received(heard.map(news => delivered(news))) }

test "a boat is overdue from the minute after its latest plan says" {
  station = having_heard([sample(1, 20, :check_in, due: 700), sample(1, 10, :check_in)])
  expect station.alerts(700).is_empty()
  expect station.alerts(701).map(alert => alert.area.reach) == [4 * 681]
}

test "a landing at any beach closes its trip, and a late check-in doesn't reopen it" {
  expect having_heard([sample(1, 20, landing), sample(1, 10, :check_in)]).alerts(900).is_empty()
}

test "yesterday's landing doesn't close today's trip, and nor does another boat's" {
  station = having_heard([
    sample(1, 30, :check_in, trip: 2),
    sample(1, 20, landing),
    sample(2, 40, landing, trip: 2),
  ])
  expect station.alerts(900).map(alert => alert.trip) == [Trip { boat: BoatId(1), number: 2 }]
}

test "a later trip doesn't close an earlier one, but is the last news of the boat" {
  station = having_heard([sample(1, 10, :check_in), sample(1, 800, landing, trip: 2)])
  expect station.alerts(900).map(alert => (alert.trip.number, alert.last_news.report.fix.at))
    == [(1, 800)]
}

test "an alert has its own trip's plan and distress note, and the boat's latest news" {
  leak = sample(1, 10, :distress("leak"))
  latest = sample(1, 90, :check_in, trip: 3, due: 990)
  heard: List<News> = [
    leak,
    sample(1, 20, :check_in, due: 700),
    latest,
    sample(1, 50, landing, trip: 2),
    sample(2, 95, :check_in),
  ]
  [alert] = having_heard(each(heard, heard.reversed())).alerts(100) else panic("one trip is listed")
  expect alert.plan.due == 700 and alert.distress == delivered(leak)
  expect alert.last_news == delivered(latest) and alert.area.reach == 4 * 10
}

test "distress is listed at once and first, whatever check-ins follow" {
  station = having_heard([
    sample(1, 10, :check_in, due: 50),
    sample(2, 30, :check_in),
    sample(2, 20, :distress("leak")),
    sample(3, 10, :check_in, due: 40),
  ])
  expect station.alerts(60).map(alert => Int(alert.trip.boat)) == [2, 3, 1]
}

test "an all-clear ends the distress, but not the trip" {
  station = having_heard([sample(1, 30, :all_clear), sample(1, 20, :distress("leak"))])
  expect station.alerts(600).is_empty()
  expect station.alerts(601).map(alert => alert.distress is none) == [true]
}

test "distress wins if a faulty radio gives two reports one number" {
  heard = [sample(1, 20, :distress("leak")), sample(1, 20, each(:all_clear, landing))]
  expect having_heard(heard).alerts(30).size == 1
  expect having_heard(heard.reversed()).alerts(30).size == 1
}

test "only what's news is passed on, and the first copy ashore gets the credit" {
  news = sample(1, 10, each(:check_in, :distress("leak"), :all_clear, landing))
  var station = Station(samples.beaches)
  expect station.receive(delivered(news, at: 50))
  expect not station.receive(delivered(news, at: 50))
  expect not station.receive(delivered(news, station: 1, at: 60))
  expect station.receive(delivered(news, station: 2, at: 40))
}

test "of two copies that come in one minute, only the first is passed on" {
  news = sample(1, 10, each(:check_in, :distress("leak"), :all_clear, landing))
  var station = Station(samples.beaches)
  expect station.receive(delivered(News { ..news, carriers: [BoatId(3)] }))
  expect not station.receive(delivered(News { ..news, carriers: [BoatId(2)] }))
  expect station.files[news.report.trip].latest.carriers == [BoatId(3)]
}

test "each boat is told once of each closed trip, whatever landing reports are missing" {
  (second, third) = (sample(1, 20, landing, trip: 2), sample(1, 30, landing, trip: 3))
  var station = having_heard([sample(1, 10, :check_in), third])
  expect station.brief(BoatId(7)) == [:landed(third.report.trip)]
  expect station.brief(BoatId(7)).is_empty()
  for news in [second, third] { _ = station.receive(delivered(news)) }
  expect station.brief(BoatId(7)) == [:landed(second.report.trip)]
  expect station.brief(BoatId(8)) == [:landed(third.report.trip), :landed(second.report.trip)]
}

test "a boat is told only how an open trip stands now" {
  leak = sample(1, 10, :distress("leak"))
  trip = leak.report.trip
  var station = having_heard([leak])
  expect station.brief(BoatId(7)) == [:note_ashore(trip, 10)]
  _ = station.receive(delivered(sample(1, 20, :all_clear)))
  expect station.brief(BoatId(7)) == [:all_clear(trip, 20)]
  _ = station.receive(delivered(sample(1, 30, :distress("fire"))))
  expect Set.of(station.brief(BoatId(8))) == Set.of([Notice.note_ashore(trip, 30)])
  _ = station.receive(delivered(sample(1, 40, :check_in)))
  expect station.brief(BoatId(8)).is_empty()
}

test "a station keeps each beach's latest visit, and passes on only what's news" {
  var station = Station(samples.beaches)
  visits = [(0, 50), (0, 50), (0, 40), (1, 40), (0, 60)]
  expect visits.map(((beach, at)) => station.receive_visit(Visit { beach: BeachId(beach), at }))
    == [true, false, false, true, true]
  expect station.visits.latest == Map.of_pairs([(BeachId(0), 60), (BeachId(1), 40)])
}

// Every sample's plan is for beach 0, and the landing is at beach 1.
test "an alert has a visit only to its last news's beach, and only from after that was written" {
  (last, its_beach) = each((Kind.check_in, 0), (landing, 1))
  var station = having_heard([sample(1, 10, :distress("leak")), sample(1, 20, last, trip: 2)])
  unasked = station.alerts(100)[0]
  _ = station.receive_visit(Visit { beach: BeachId(1 - its_beach), at: 90 })
  _ = station.receive_visit(Visit { beach: BeachId(its_beach), at: 20 })
  expect station.alerts(100) == [unasked] and unasked.asked_at is none
  _ = station.receive_visit(Visit { beach: BeachId(its_beach), at: 21 })
  expect station.alerts(100) == [Alert { ..unasked, asked_at: 21 }]
}

fn at_one_knot(news: News) -> News { News { ..news, report: Report { ..news.report, speed: 1 } } }

test "a lower speed is used until the boat could have landed and left again" {
  station = having_heard([at_one_knot(sample(1, 10, :distress("engine failed")))])
  (silence, speed) = each((0, 1), (1, 1), (180, 1), (181, 4), (14_000_000, 4))
  expect station.alerts(10 + silence).map(alert => (alert.speed, alert.area.reach))
    == [(speed, speed * silence)]
}

test "a boat that landed after slowing may have left at her declared speed" {
  var landed = at_one_knot(sample(1, 20, landing, trip: 2))
  landed.report.fix.square = samples.beaches[1]
  station = having_heard([sample(1, 10, :distress("leak")), landed])
  expect station.alerts(20).map(alert => alert.area.reach) == [0]
  expect station.alerts(21).map(alert => alert.area.reach) == [4]
}

test "the speed comes from the boat's own last news, whatever order the news came in" {
  heard: List<News> = [
    sample(1, 10, :distress("leak")),
    at_one_knot(sample(1, 20, :check_in)),
    sample(2, 20, :distress("leak")),
    at_one_knot(sample(3, 10, :distress("leak"))),
    sample(3, 20, :check_in, trip: 2),
  ]
  station = having_heard(each(heard, heard.reversed()))
  expect station.alerts(30).map(alert => alert.area.reach) == [10, 40, 40]
}

type Few = Int where 0 <= it <= 2

test "stations agree, however late, repeated or out of order the news came" (
  written: List<(Few, Few, Kind)>,
  seed: u32,
) {
  var rng = random.new(seed), deliveries = List<Delivery>()
  for serial, (boat, trip, kind) in written {
    for _ in 0..rng.below(3) {
      deliveries.push(delivered(sample(boat, serial, kind, trip), rng.below(3), rng.below(3)))
    }
  }

  var jumbled = deliveries + deliveries
  rng.shuffle(edit jumbled)
  expect having_received(jumbled).files == having_received(deliveries).files
  expect having_received(jumbled).alerts(900) == having_received(deliveries).alerts(900)
}

test "a station has an entry for a beach just when its list does" (seed: Int) {
  var rng = random.new(seed), station = Station(samples.beaches)
  for _ in 0..30 {
    kinds: List<Kind> = [:check_in, :distress("leak"), :all_clear, :landing(BeachId(rng.below(3)))]
    (trip, kind) = (rng.below(4), kinds[rng.below(kinds.size)])
    var news = sample(rng.below(2), 10 * trip + rng.below(10), kind, trip)
    news.report.plan = Plan { beach: BeachId(rng.below(3)), due: rng.below(5) }
    _ = station.receive(delivered(news))
    for now in 0..=5 {
      beaches = station.alerts(now).map(alert => {
        last = alert.last_news.report
        if last.kind is :landing(beach) { beach } else { last.plan.beach }
      })

      for id in 0..3 {
        expect station.has_entry_for(BeachId(id), now) == beaches.has(BeachId(id))
      }
    }
  }
}
