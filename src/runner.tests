// Runs crowded little stories, and judges runners and stations by what the crews really did.
import random
import ./network { Network }
import ./report { Trip }
import ./scenario { Crew, Scenario }
import ./station { Alert }
import ./storyteller { Storyteller }

const minutes = 240

// The last two beaches share a square.
const coast = """
  chart 20 6
  range boats 1 shore 1
  station Beach0 1,1
  station Beach1 7,1
  station Beach2 20,1
  beach Beach3 13,1
  beach Beach4 13,1

  """

// Trips are short and end anywhere, and shore links are often down.
fn crowded_story(seed: Int) -> Scenario {
  beaches = List.filled_by(5, id => "Beach{id}")
  var teller = Storyteller { rng: random.new(seed), text: coast, stations: 3, beaches, minutes }
  teller.add_runners(5, longest: 12)
  for _ in 0..4 { add_busy_boat(edit teller) }
  teller.lose_contacts(20, [:boat, :station, :two_stations], longest: 60)
  teller.finish()
}

fn add_busy_boat(edit teller: Storyteller) {
  name = teller.add_boat(teller.beach(), speed: 4, memory: teller.rng.below(4))
  var now = teller.rng.below(30)
  while now < minutes {
    teller.leave(now, name, teller.beach(), due: now + teller.rng.below(20))
    if teller.rng.chance(0.3) { teller.say(now, name, "distress leak") }
    now += teller.wait(30)
    teller.land(now, name, teller.beach())
    now += teller.rng.below(25)
  }
}

fn was_ashore(crew: Crew, beach: BeachId, time: Int) -> Bool {
  last = crew.entries.last_where(entry => entry.at <= time) else return crew.home == beach
  last.action == :land(beach)
}

fn beach_of(alert: Alert) -> BeachId {
  last = alert.last_news.report
  if last.kind is :landing(beach) { beach } else { last.plan.beach }
}

fn landings_through(crew: Crew, time: Int) -> Int {
  crew.entries.count(entry => entry.at <= time and entry.action is :land(_))
}

test "no station says that a boat wasn't ashore where she was, or closes a trip that's still out" (
  seed: Int,
) {
  story = crowded_story(seed)
  var network = Network(story)
  for now in 0..minutes {
    network.run_through(now)
    for _, station in network.stations {
      for alert in station.alerts(now) {
        if alert.asked_at is some(at) {
          expect not was_ashore(story.crew(alert.trip.boat), beach_of(alert), at)
        }
      }

      for trip, file in station.files {
        if file.is_closed {
          expect trip.number <= landings_through(story.crew(trip.boat), now)
        }
      }
    }
  }
}

test "a runner goes when his beach is listed, and brings every landing of the boats there" (
  seed: Int,
) {
  story = crowded_story(seed)
  var network = Network(story), left_at = List<Int?>.filled(story.runners.size, none)
  for now in 0..minutes {
    network.run_through(now)
    for index, runner in network.runners {
      route = runner.route
      station = network.stations[route.station]
      if left_at[index] == now - 2 * route.minutes {
        left_at[index] = none
        asked_at = now - route.minutes
        expect station.visits.latest[route.beach] >= asked_at
        for id, crew in story.crews {
          if not was_ashore(crew, route.beach, asked_at) { continue }
          for number in 1..=landings_through(crew, asked_at) {
            expect station.files[Trip { boat: BoatId(id), number }].is_closed
          }
        }
      }

      is_wanted = station.alerts(now).any(alert => beach_of(alert) == route.beach)
      if left_at[index] is none and is_wanted { left_at[index] = now }
      expect runner.round.map(round => Int(round.left_at)) == left_at[index]
    }
  }
}

test "stations that are in touch agree, about visits too" (seed: Int) {
  story = crowded_story(seed)
  var network = Network(story)
  for now in 0..minutes + 60 {
    network.run_through(now)
    is_all_linked = story.outages.all(outage => {
      outage.node is :boat(_) or not (outage.from <= now < outage.until)
    })

    if not is_all_linked { continue }
    first = network.stations[BeachId(0)]
    for _, other in network.stations {
      expect other.files == first.files and other.visits.latest == first.visits.latest
      expect other.alerts(now) == first.alerts(now)
    }
  }
}
