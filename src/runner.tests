// Runs crowded little stories, and judges runners and stations by what the crews really did.
import random { Rng }
import ./network { Network }
import ./parser
import ./report { Trip }
import ./scenario { Crew, Scenario }
import ./station { Alert }

const minutes = 240
const boats = 4
const stations = 3

// The last two beaches share a square.
const coast = """
  chart 20 6
  range boats 1 shore 1
  station Beach0 1,1
  station Beach1 7,1
  station Beach2 20,1
  beach Beach3 13,1
  beach Beach4 13,1
  00:00 bulletin

  """

// Trips are short and end anywhere, and shore links are often down.
fn crowded_story(seed: Int) -> Scenario {
  var rng = random.new(seed), text: Text = coast
  for id in 0..5 {
    text += "runner Runner{id} from Beach{rng.below(stations)} to {any_beach(edit rng)} "
    text += "minutes {rng.between(1, 12)}\n"
  }

  for id in 0..boats { text += any_boat("Boat{id}", edit rng) }
  for _ in 0..20 {
    from = rng.below(minutes)
    station = rng.below(stations)
    who: List<Text> = [
      "Boat{rng.below(boats)}",
      "Beach{station}",
      "Beach{station} Beach{(station + 1) % stations}",
    ]
    until = clock.format(from + rng.between(1, 60))
    text += "{clock.format(from)} lost {who[rng.below(who.size)]} until {until}\n"
  }

  parser.parse(text)
}

fn any_beach(edit rng: Rng) -> Text { "Beach{rng.below(5)}" }

fn any_boat(name: Str, edit rng: Rng) -> Text {
  var text = "boat {name} from {any_beach(edit rng)} speed 4 memory {rng.below(4)}\n"
  var now = rng.below(30)
  while now < minutes {
    due = clock.format(now + rng.below(20))
    text += "{clock.format(now)} {name} leaves for {any_beach(edit rng)} by {due}\n"
    if rng.chance(0.3) { text += "{clock.format(now)} {name} distress leak\n" }
    now += rng.between(1, 30)
    text += "{clock.format(now)} {name} lands {any_beach(edit rng)}\n"
    now += rng.below(25)
  }

  text
}

fn was_ashore(crew: Crew, beach: BeachId, time: Int) -> Bool {
  last = crew.entries.last_where(entry => entry.at <= time) else return crew.home == beach
  last.action == :land(beach)
}

fn beach_of(alert: Alert) -> BeachId {
  last = alert.last_news.report
  if last.kind is :landing(beach) { beach } else { last.plan.beach }
}

fn landings_through(crew: Crew, time: Int) -> Int {
  crew.entries.count(entry => entry.at <= time and entry.action is :land(_))
}

test "no station says that a boat wasn't ashore where she was, or closes a trip that's still out" (
  seed: Int,
) {
  story = crowded_story(seed)
  var network = Network(story)
  for now in 0..minutes {
    network.run_through(now)
    for _, station in network.stations {
      for alert in station.alerts(now) {
        if alert.asked_at is some(at) {
          expect not was_ashore(story.crew(alert.trip.boat), beach_of(alert), at)
        }
      }

      for trip, file in station.files {
        if file.is_closed {
          expect trip.number <= landings_through(story.crew(trip.boat), now)
        }
      }
    }
  }
}

test "a runner goes when his beach is listed, and brings every landing of the boats there" (
  seed: Int,
) {
  story = crowded_story(seed)
  var network = Network(story), left_at = List<Int?>.filled(story.runners.size, none)
  for now in 0..minutes {
    network.run_through(now)
    for index, runner in network.runners {
      route = runner.route
      station = network.stations[route.station]
      if left_at[index] == now - 2 * route.minutes {
        left_at[index] = none
        asked_at = now - route.minutes
        expect station.visits.latest[route.beach] >= asked_at
        for id, crew in story.crews {
          if not was_ashore(crew, route.beach, asked_at) { continue }
          for number in 1..=landings_through(crew, asked_at) {
            expect station.files[Trip { boat: BoatId(id), number }].is_closed
          }
        }
      }

      is_wanted = station.alerts(now).any(alert => beach_of(alert) == route.beach)
      if left_at[index] is none and is_wanted { left_at[index] = now }
      expect runner.round.map(round => Int(round.left_at)) == left_at[index]
    }
  }
}

test "stations that are in touch agree, about visits too" (seed: Int) {
  story = crowded_story(seed)
  var network = Network(story)
  for now in 0..minutes + 60 {
    network.run_through(now)
    is_all_linked = story.outages.all(outage => {
      outage.node is :boat(_) or not (outage.from <= now < outage.until)
    })

    if not is_all_linked { continue }
    first = network.stations[BeachId(0)]
    for _, other in network.stations {
      expect other.files == first.files and other.visits.latest == first.visits.latest
      expect other.alerts(now) == first.alerts(now)
    }
  }
}
