// Runs whole invented fleets, and judges the stations by what really happened in the scenario.
import ./chart { Point }
import ./clock { Minute }
import ./invent
import ./network { Network }
import ./parser
import ./report { BeachId, BoatId, Report }
import ./scenario { Crew, Node, Scenario }
import ./station { Delivery }
import ./track

type FleetSize = Int where 3 <= it <= 7
type SmallMemory = Int where 0 <= it <= 3

const days = 2
const minutes = days * 24 * 60

fn fleet(seed: Int, boats: FleetSize, memory: Size) -> Scenario {
  var story = parser.parse(invent.scenario_text(seed, boats, days))
  for edit crew in story.crews { crew.memory = memory }
  story
}

fn place(story: Scenario, node: Node, now: Minute) -> Point {
  match node {
    :boat(id) => story.crew(id).track.point_at(now)
    :station(id) => track.middle(story.beach(id).square)
  }
}

fn can_tell(story: Scenario, from: Node, to: Node, now: Minute) -> Bool {
  if from is :station(_) {
    if to is :boat(_) { return false }
  } else {
    (a, b) = (place(story, from, now), place(story, to, now))
    miles = if to is :boat(_) { story.ranges.boats } else { story.ranges.shore }
    if (a.east - b.east).pow(2) + (a.south - b.south).pow(2) > (miles * 60).pow(2) { return false }
  }

  not story.outages.any(outage => {
    outage.from <= now < outage.until
      and [from, to].has(outage.node)
      and (outage.other is none or outage.other == from or outage.other == to)
  })
}

// Whether each holder met the next in turn, and the last was at the station when it says.
fn could_have_come(story: Scenario, delivery: Delivery) -> Bool {
  var holder = delivery.report.trip.boat, now: Int = delivery.report.fix.at
  for carrier in delivery.carriers {
    while now < delivery.at and not can_tell(story, :boat(holder), :boat(carrier), now) { now += 1 }
    holder = carrier
    now += 1
  }

  now <= delivery.at and can_tell(story, :boat(holder), :station(delivery.station), delivery.at)
}

test "with little memory and lost contacts, what the stations say is true" (
  seed: Int,
  boats: FleetSize,
  memory: SmallMemory,
) {
  set_time_limit(120s)
  story = fleet(seed, boats, memory)
  var network = Network(story)
  for now in 0..minutes by 45 {
    network.run_through(now)
    for _, station in network.stations {
      for trip, file in station.files {
        landings = story.crew(trip.boat).entries.count(e => e.at <= now and e.action is :land(_))
        if file.is_closed { expect trip.number <= landings }

        // The area's proof assumes that the network gives each boat its true position and speed.
        Report { fix, speed, .. } = file.latest.report
        expect fix.square == place(story, :boat(trip.boat), fix.at).square()
        expect speed == story.crew(trip.boat).speed
      }

      for alert in station.alerts(now) {
        expect alert.area.has(place(story, :boat(alert.trip.boat), now).square())
        expect could_have_come(story, alert.last_news)
        if alert.distress is some(note) { expect could_have_come(story, note) }
      }
    }

    for first, one in network.stations {
      for second, other in network.stations {
        if can_tell(story, :station(first), :station(second), now) {
          expect one.files == other.files
        }
      }
    }
  }
}

// With room for everything, news floods. So the model keeps no reports, but only the latest minute
// of each boat's log that could have reached each node.
type Flood { heard: Map<Node, List<Int>> }

fn Flood.new(story: Scenario) -> Flood {
  var heard = Map<Node, List<Int>>()
  nothing = List.filled(story.crews.size, -1)
  for id in 0..story.crews.size { heard[:boat(BoatId(id))] = nothing }
  for id, beach in story.beaches {
    if beach.has_station { heard[:station(BeachId(id))] = nothing }
  }

  Flood { heard }
}

// Each minute has one hop by radio, and as many ashore as three stations can need.
fn Flood.run_minute(edit self, story: Scenario, now: Minute) {
  for id in 0..story.crews.size { @heard[:boat(BoatId(id))][id] = now }
  for is_ashore in [false, true, true] {
    speakers = @heard.filter((node, _) => (node is :station(_)) == is_ashore)
    for from, told in speakers {
      for to, edit known in @heard {
        if not can_tell(story, from, to, now) { continue }
        for id, edit minute in known { minute = max(minute, told[id]) }
      }
    }
  }
}

// The boat, its trip, when it's due and whether it's in distress.
type Listing = (Int, Int, Int, Bool)

fn listing(id: Int, crew: Crew, heard_through: Int, now: Minute) -> Listing? {
  var trips = 0, due = 0, is_out = false, is_in_distress = false
  for entry in crew.entries.filter(entry => entry.at <= heard_through) {
    if entry.action is :leave(_, _) { trips += 1 }
    if entry.action is :leave(_, planned) | :revise(_, planned) { due = planned }
    if entry.action is not :revise(_, _) { is_in_distress = entry.action is :distress(_) }
    is_out = entry.action is not :land(_)
  }

  if is_out and (is_in_distress or now > due) { (id, trips, due, is_in_distress) } else { none }
}

test "with ample memory, the overdue lists match a model" (seed: Int, boats: FleetSize) {
  set_time_limit(120s)
  story = fleet(seed, boats, 100)
  var network = Network(story), flood = Flood(story)
  for now in 0..minutes {
    network.run_through(now)
    flood.run_minute(story, now)
    if now % 20 != 0 { continue }
    for beach, station in network.stations {
      var expected = List<Listing>()
      for id, crew in story.crews {
        if listing(id, crew, flood.heard[:station(beach)][id], now) is some(row) {
          expected.push(row)
        }
      }

      listed = station.alerts(now).map(alert => {
        (Int(alert.trip.boat), alert.trip.number, Int(alert.plan.due), alert.distress is not none)
      })

      expect listed.sorted() == expected
    }
  }
}
