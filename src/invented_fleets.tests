// Runs whole invented fleets, and judges the stations by what really happened in the scenario.
import random
import ./clock { Minute }
import ./contact_model { can_tell, place }
import ./invent
import ./network { Network }
import ./parser
import ./report { BeachId, BoatId, Report }
import ./runner { Route }
import ./scenario { Crew, Entry, NamedRunner, Node, Scenario }
import ./station { Alert, Delivery }

type FleetSize = Int where 3 <= it <= 7
type SmallMemory = Int where 0 <= it <= 3

const days = 2
const minutes = days * 24 * 60

fn fleet(seed: Int, boats: FleetSize, memory: Size) -> Scenario {
  var story = parser.parse(invent.scenario_text(seed, boats, days))
  for edit crew in story.crews { crew.memory = memory }
  story
}

// One of them is much slower than another who goes to the same beach.
fn with_runners(story: Scenario) -> Scenario {
  routes = [(0, 1, 20), (2, 1, 150), (3, 0, 45), (2, 2, 5)]
  runners = routes.map(((station, beach, each_way)) => NamedRunner {
    name: "Runner{each_way}",
    route: Route { station: BeachId(station), beach: BeachId(beach), minutes: each_way },
  })

  Scenario { ..story, runners }
}

// Crews say that they've slowed, in the minute of another entry, but sail as they did.
fn with_slowing(take story: Scenario, seed: Int) -> Scenario {
  var rng = random.new(seed)
  for edit crew in story.crews {
    var stated = crew.speed
    for entry in replace(edit crew.entries, []) {
      crew.entries.push(entry)
      if entry.action is :land(_) {
        stated = crew.speed
      } else if stated > 1 and rng.chance(0.6) {
        stated = rng.between(1, stated - 1)
        crew.entries.push(Entry { at: entry.at, action: :slow(stated) })
      }
    }
  }

  story
}

// Whether each holder met the next in turn, and the last was at the station when it says, or else
// ashore where its runner asked.
fn could_have_come(story: Scenario, delivery: Delivery) -> Bool {
  var holder = delivery.report.trip.boat, now: Int = delivery.report.fix.at
  for carrier in delivery.carriers {
    while now < delivery.at and not can_tell(story, :boat(holder), :boat(carrier), now) { now += 1 }
    holder = carrier
    now += 1
  }

  if delivery.runner is some(id) {
    route = story.runner(id).route
    asked_at = delivery.at - route.minutes
    return now <= asked_at
      and story.crew(holder).beach_at(asked_at) == route.beach
      and delivery.station == route.station
  }

  now <= delivery.at and can_tell(story, :boat(holder), :station(delivery.station), delivery.at)
}

test "with little memory and lost contacts, what the stations say is true" (
  seed: Int,
  boats: FleetSize,
  memory: SmallMemory,
) {
  set_time_limit(120s)
  expect_true_reports(fleet(seed, boats, memory))
}

test "with runners, little memory and lost contacts, what the stations say is true" (
  seed: Int,
  boats: FleetSize,
  memory: SmallMemory,
) {
  set_time_limit(120s)
  expect_true_reports(with_runners(fleet(seed, boats, memory)))
}

fn expect_true_reports(story: Scenario) {
  var network = Network(story)
  for now in 0..minutes by 45 {
    network.run_through(now)
    for _, station in network.stations {
      for trip, file in station.files {
        landings = story.crew(trip.boat).entries.count(e => e.at <= now and e.action is :land(_))
        if file.is_closed { expect trip.number <= landings }

        // The area's proof assumes that the network gives each boat its true position and speed.
        Report { fix, speed, .. } = file.latest.report
        expect fix.square == place(story, :boat(trip.boat), fix.at).square()
        expect speed == story.crew(trip.boat).speed
      }

      for alert in station.alerts(now) {
        expect alert.area.has(place(story, :boat(alert.trip.boat), now).square())
        expect could_have_come(story, alert.last_news)
        if alert.distress is some(note) { expect could_have_come(story, note) }
      }
    }

    for first, one in network.stations {
      for second, other in network.stations {
        if can_tell(story, :station(first), :station(second), now) {
          expect one.files == other.files
        }
      }
    }
  }
}

// With room for everything, news floods. So the model keeps no reports, but only the latest minute
// of each boat's log that could have reached each node. `answers` has how far the stations that a
// boat has called had got, since she stops carrying what they know to be over.
type Flood { heard: Map<Node, Heard>, answers: List<Heard>, errands: List<Errand?> }

// `notes` is the same as `logs`, but counts only those who still carried the boat's distress note.
// `visits` has each beach's latest.
type Heard { logs: List<Int>, notes: List<Int>, visits: List<Int> }

type Errand { left_at: Int, heard: Heard }

const nothing = -1

fn Heard.new(story: Scenario) -> Heard {
  logs = List.filled(story.crews.size, nothing)
  Heard { logs, notes: logs, visits: List.filled(story.beaches.size, nothing) }
}

fn Heard.add(edit self, told: Heard) {
  for id, edit minute in @logs { minute = max(minute, told.logs[id]) }
  for id, edit minute in @notes { minute = max(minute, told.notes[id]) }
  for id, edit minute in @visits { minute = max(minute, told.visits[id]) }
}

// She drops a note that a station knows to be called off, and a closed trip's check-ins. That
// leaves her with the trip's all-clear, or else the landing before it.
fn Heard.drop_what_is_over(edit self, story: Scenario, answer: Heard) {
  for id, crew in story.crews {
    (log, note) = (@logs[id], @notes[id])
    for entry in crew.entries {
      if entry.at > answer.logs[id] or entry.action is not :all_clear | :land(_) { continue }
      if entry.at > note { @notes[id] = nothing }
      if entry.at > log and entry.action is :land(_) {
        kept = crew.entries.last_where(e => e.at <= log and e.action is :all_clear | :land(_))
        @logs[id] = kept?.at else nothing
      }
    }
  }
}

fn Flood.new(story: Scenario) -> Flood {
  var heard = Map<Node, Heard>()
  for id in 0..story.crews.size { heard[:boat(BoatId(id))] = Heard(story) }
  for id, beach in story.beaches {
    if beach.has_station { heard[:station(BeachId(id))] = Heard(story) }
  }

  answers = List.filled(story.crews.size, Heard(story))
  Flood { heard, answers, errands: List.filled(story.runners.size, none) }
}

// Each minute has one hop by radio, and as many ashore as three stations can need.
fn Flood.run_minute(edit self, story: Scenario, now: Minute) {
  for id in 0..story.crews.size { @write_and_call(story, id, now) }
  @ask_and_come_back(story, now)
  for is_ashore in [false, true, true] {
    peers = @heard.filter((node, _) => (node is :station(_)) == is_ashore)
    for from, told in peers {
      for to, _ in peers {
        if from != to and can_tell(story, from, to, now) { @heard[to].add(told) }
      }
    }
  }

  for id, answer in @answers { @heard[:boat(BoatId(id))].drop_what_is_over(story, answer) }
  for index, NamedRunner { route, .. } in story.runners {
    is_wanted = @list(story, route.station, now).any(row => row.beach == Int(route.beach))
    if is_wanted and @errands[index] is none {
      @errands[index] = Errand { left_at: now, heard: Heard(story) }
    }
  }
}

fn Flood.write_and_call(edit self, story: Scenario, id: Int, now: Minute) {
  boat = Node.boat(BoatId(id))
  @heard[boat].logs[id] = now
  @heard[boat].notes[id] = now
  for node in @heard.keys() {
    if node is :boat(_) or not can_tell(story, boat, node, now) { continue }
    @heard[node].add(copy @heard[boat])
    @answers[id].add(@heard[node])
    @heard[boat].drop_what_is_over(story, @answers[id])
  }
}

fn Flood.ask_and_come_back(edit self, story: Scenario, now: Minute) {
  for index, NamedRunner { route, .. } in story.runners {
    edit errand = @errands[index] else continue
    if now == errand.left_at + route.minutes {
      errand.heard.visits[Int(route.beach)] = now
      for id, crew in story.crews {
        if crew.beach_at(now) == route.beach { errand.heard.add(@heard[:boat(BoatId(id))]) }
      }
    } else if now == errand.left_at + 2 * route.minutes {
      @heard[:station(route.station)].add(errand.heard)
      @errands[index] = none
    }
  }
}

// What the model can say of one entry on a list.
data Listing {
  boat: Int,
  trip: Int,
  due: Int,
  is_in_distress: Bool,
  beach: Int,
  asked_at: Int?,
  area_speed: Int,
}

fn Listing.of_alert(alert: Alert) -> Listing {
  Listing {
    boat: Int(alert.trip.boat),
    trip: alert.trip.number,
    due: alert.plan.due,
    is_in_distress: alert.distress is not none,
    beach: Int(alert.last_news.report.beach()),
    asked_at: alert.asked_at.map(at => Int(at)),
    area_speed: alert.speed,
  }
}

fn Flood.list(self, story: Scenario, station: BeachId, now: Minute) -> List<Listing> {
  heard = @heard[:station(station)]
  List.filled_by(story.crews.size, id => listing(story, id, heard, now)).filter_map(row => row)
}

fn listing(story: Scenario, id: Int, heard: Heard, now: Minute) -> Listing? {
  var trips = 0, due = 0, beach = 0, is_out = false, is_in_distress = false
  for entry in story.crews[id].entries.filter(entry => entry.at <= heard.logs[id]) {
    if entry.action is :leave(_, _) { trips += 1 }
    if entry.action is :leave(bound_for, planned) | :revise(bound_for, planned) {
      beach = Int(bound_for)
      due = planned
    }

    if entry.action is not :revise(_, _) | :slow(_) {
      is_in_distress = entry.action is :distress(_) and entry.at <= heard.notes[id]
    }

    is_out = entry.action is not :land(_)
  }

  if not (is_out and (is_in_distress or now > due)) { return none }
  visit = heard.visits[beach]
  Listing {
    boat: id,
    trip: trips,
    due,
    is_in_distress,
    beach,
    asked_at: if visit > heard.logs[id] { visit } else { none },
    area_speed: area_speed(story, id, heard.logs[id], now),
  }
}

fn area_speed(story: Scenario, id: Int, heard_at: Int, now: Minute) -> Int {
  crew = story.crews[id]
  var stated = crew.speed
  for entry in crew.entries.filter(entry => entry.at <= heard_at) {
    if entry.action is :leave(_, _) { stated = crew.speed }
    if entry.action is :slow(lower) { stated = lower }
  }

  from = crew.track.point_at(heard_at).square()
  could_have_landed = now > heard_at and story.beaches.any(beach => {
    sides = [beach.square.column - from.column, beach.square.row - from.row]
    sides.sum(side => (max(side.abs() - 1, 0) * 60).pow(2))
      <= (stated * (now - 1 - heard_at)).pow(2)
  })

  if could_have_landed { crew.speed } else { stated }
}

test "with ample memory, the overdue lists match a model" (seed: Int, boats: FleetSize) {
  set_time_limit(120s)
  expect_lists_of_model(fleet(seed, boats, 100))
}

test "with ample memory and runners, the overdue lists match a model" (
  seed: Int,
  boats: FleetSize,
) {
  set_time_limit(120s)
  expect_lists_of_model(with_runners(fleet(seed, boats, 100)))
}

test "with ample memory and crews that slow, the overdue lists match a model" (
  seed: Int,
  boats: FleetSize,
) {
  set_time_limit(120s)
  expect_lists_of_model(with_slowing(with_runners(fleet(seed, boats, 100)), seed))
}

// Palmyra is cut off, and its runner asks Esha at Kalpa. She had Devi's revised plan, but Kalpa has
// told her that the trip is closed.
test "a runner doesn't bring a cut-off station the check-ins that a boat has dropped" {
  seed = Int.min_value()
  expect_lists_of_model(with_slowing(with_runners(fleet(seed, 7, 100)), seed))
}

fn expect_lists_of_model(story: Scenario) {
  var network = Network(story), flood = Flood(story)
  for now in 0..minutes {
    network.run_through(now)
    flood.run_minute(story, now)
    if now % 20 != 0 { continue }
    for beach, station in network.stations {
      listed = station.alerts(now).map(alert => Listing.of_alert(alert))
      expect listed.sorted_by(row => row.boat) == flood.list(story, beach, now)
    }
  }
}
