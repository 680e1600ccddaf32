// Boats act, call and pass each other at random, and each one's memory is compared with a model.
import random
import ./boat { Action, Boat }
import ./clock { Minute }
import ./network { Network }
import ./parser
import ./report { BeachId, Report, Trip }
import ./samples
import ./station { Station }

const west = BeachId(0)
const east = BeachId(1)

// Crews get into and out of trouble far more often here than on invented trips.
fn any_action(boat: Boat, now: Minute, edit rng: random.Rng) -> Action {
  if not boat.is_at_sea() { return :leave(west, now) }
  actions: List<Action> = [
    :distress("leak"),
    :distress("fire"),
    :all_clear,
    :revise(west, now),
    :land(west),
  ]
  actions[rng.below(actions.size)]
}

// A slow model of what one boat has learned. A station tells her all that it knows on every call.
type Learned {
  landed: Set<Trip> = Set(),
  all_clears: Set<Report> = Set(),
  closed: Set<Trip> = Set(),
  alarms_ashore: Set<Report> = Set(),
}

fn Learned.call(edit self, station: Station) {
  for trip, file in station.files {
    if file.is_closed {
      @landed.add(trip)
      @closed.add(trip)
    } else if file.alarm is some(alarm) {
      @hear(alarm.report)
      @alarms_ashore.add(alarm.report)
    }
  }
}

fn Learned.hear(edit self, report: Report) {
  if report.kind is :landing(_) { @landed.add(report.trip) }
  if report.kind is :all_clear { @all_clears.add(report) }
}

fn Learned.refuses(self, report: Report) -> Bool {
  is_called_off = report.is_distress()
    and @all_clears.any(later => later.trip == report.trip and later.serial > report.serial)
  is_called_off or (report.kind is :check_in | :distress(_) and @landed.has(report.trip))
}

// Routine news is in group 0, a note that she knows to be ashore in 1, and any other note in 2.
// After the group comes the minute that the report counts as written in.
fn Learned.rank(self, report: Report) -> (Int, Int) {
  is_ashore = @closed.has(report.trip)
    or @alarms_ashore.any(told => told.trip == report.trip and told.serial >= report.serial)
  written: Int = report.fix.at
  match report.kind {
    :distress(_) => (if is_ashore { 1 } else { 2 }, written)
    :landing(_) | :all_clear => (0, if is_ashore { written } else { written + 360 })
    :check_in => (0, if report.plan.is_revised { written + 180 } else { written })
  }
}

// The boat has the most urgent of the reports that still matter, and as many as it has room for.
fn expect_most_urgent(boat: Boat, known: [Report], learned: Learned) {
  taken = known.filter(report => report.trip.boat != boat.id and not learned.refuses(report))
  live = Set.of(taken.filter(report => not taken.any(later => later.supersedes(report))))
  kept = Set.of(boat.carried.held().map(news => news.report))
  expect live.has_all(kept) and kept.size == min(live.size, boat.carried.capacity)
  for dropped in live.difference(kept) {
    expect kept.all(report => learned.rank(report) >= learned.rank(dropped))
  }
}

// Calls are few and the stations seldom share, so each has its own gaps in the landing reports.
test "after a call or a swap, a boat has the most urgent of all that still matters" (seed: Int) {
  var rng = random.new(seed), text: Text = "chart 5 5\nstation West 1,1\nstation East 5,1\n"
  for id in 0..6 {
    text += "boat Boat{id} from West speed 4 memory {rng.below(5)}\n"
  }

  var world = Network(parser.parse(text + "00:00 bulletin"), small_memory: rng.below(5))
  var learned = List.filled(world.fleet.boats.size, Learned {})
  for now in 0..600 by 20 {
    var passings = List<(Size, Size)>()
    for index in 0..world.fleet.boats.size {
      var actions = List<Action>()
      if rng.chance(0.4) {
        actions.push(any_action(world.fleet.boats[index], now, edit rng))
      }

      network.force_entries(edit world, index, actions, samples.fix(now))
      for other in 0..index {
        if rng.chance(0.2) { passings.push((index, other)) }
      }
    }

    for index in 0..world.fleet.boats.size {
      for station in [west, east] {
        if not rng.chance(0.08) { continue }
        held = world.fleet.boats[index].carried.held().map(news => news.report)
        network.force_call(edit world, index, station, now)
        learned[index].call(world.stations[station])
        expect_most_urgent(world.fleet.boats[index], held, learned[index])
      }
    }

    // A boat's broadcast has all that it holds.
    told = world.fleet.boats.map(boat => boat.broadcast().map(news => news.report))
    var known = copy told, neighbors = List.filled(told.size, List<Size>())
    for (a, b) in passings {
      neighbors[a].push(b)
      neighbors[b].push(a)
      known[a].extend(told[b])
      known[b].extend(told[a])
    }

    network.force_swap(edit world, neighbors)
    for index, boat in world.fleet.boats {
      for report in known[index] { learned[index].hear(report) }
      expect_most_urgent(boat, known[index], learned[index])
    }

    if rng.chance(0.1) { network.force_sharing(edit world) }
  }
}
