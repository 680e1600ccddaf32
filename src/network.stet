// The simulated network. It gives the order of each minute, and leaves what they say and keep to
// the boats, the stations and the runners.
import ./blackout { Blackout }
import ./clock { Minute }
import ./fleet { Fleet }
import ./harbor { Harbors }
import ./report { BeachId, RunnerId }
import ./runner { Runner, has_kept_up }
import ./scenario { Node, Scenario }
import ./shore { Message, Shore }
import ./station { Delivery, Station }
import ./swaps

// `has_news_ashore` is whether any has come since calls last began.
pub type Network {
  story: Scenario,
  pub readonly fleet: Fleet,
  pub readonly stations: Map<BeachId, Station>,
  pub readonly runners: List<Runner>,
  harbors: Harbors,
  shore: Shore,
  blackout: Blackout,
  has_news_ashore: Bool = false,
  next_minute: Int = 0,
}
  // This is what lets a runner leave out what he has copied before.
  claim every runner in @runners {
    every boat in @fleet.boats { has_kept_up(runner, boat) }
  }

// `small_memory` only changes how long it takes.
pub fn Network.new(story: Scenario, small_memory: Size = swaps.usual_small_memory) -> Network {
  fleet = Fleet(story, small_memory)
  coast = story.beaches.map(beach => beach.square)
  var stations = Map<BeachId, Station>()
  for id, beach in story.beaches {
    if beach.has_station { stations[BeachId(id)] = Station(coast) }
  }

  runners = List.filled_by(story.runners.size, id => Runner(RunnerId(id), story.runners[id].route))
  Network {
    story,
    fleet,
    stations,
    runners,
    harbors: Harbors(fleet.boats.size),
    shore: Shore(stations.size),
    blackout: Blackout(story.outages),
  }
}

// Runs every minute that hasn't been run yet, up to and including `end`.
pub fn Network.run_through(edit self, end: Minute) {
  while @next_minute <= end {
    @run_minute(@next_minute)
    @next_minute += 1
  }

  @harbors.catch_up_all(edit @fleet)
}

// Stations are called before boats swap news, so that a report makes one radio hop each minute,
// whatever order the boats were declared in.
fn Network.run_minute(edit self, now: Minute) {
  @begin_minute(now)
  for index in @harbors.outside { @fleet.sail(index, @story, now) }
  @find_contacts()
  @call_stations(now)
  for index in 0..@runners.size { @advance_runner(index, now) }
  @swap_news(now)
  @shore.share(edit @stations)
  @send_runners(now)
}

fn Network.begin_minute(edit self, now: Minute) {
  have_outages_changed = @blackout.advance_to(now)
  if have_outages_changed {
    nodes = @stations.map((id, _) => Node.station(id))
    @shore.set_links((a, b) => not @blackout.separates(nodes[a], nodes[b]))
  }

  @harbors.begin_minute(edit @fleet, now, have_outages_changed)
}

// A harbor's contacts stay as they were, until another boat comes within range and breaks it up.
// That adds its boats to `outside`, so the list grows during this loop, which goes on to them too.
fn Network.find_contacts(edit self) {
  var next = 0
  while @harbors.outside.get(next) is some(index) {
    @fleet.find_contacts(index, @blackout)
    for other in copy @fleet.neighbors(index) { @harbors.disturb(edit @fleet, other) }
    next += 1
  }
}

// A paused boat has nothing to say, so her call only matters once news has come ashore. Stations
// share it in that same minute, or else when an outage ends, which breaks up every harbor.
fn Network.call_stations(edit self, now: Minute) {
  had_news = replace(edit @has_news_ashore, false)
  if not had_news and @harbors.unpaused().all(index => @fleet.stations_in_reach(index).is_empty()) {
    return
  }

  for index in 0..@fleet.boats.size {
    for call in 0..@fleet.stations_in_reach(index).size {
      @call_station(index, @fleet.stations_in_reach(index)[call], now)
    }
  }
}

fn Network.call_station(edit self, index: Size, station: BeachId, now: Minute) {
  if not @harbors.is_paused(index) {
    for news in @fleet.call_station(index, station) {
      delivery = Delivery { report: news.report, carriers: news.carriers, station, at: now }
      @deliver(station, :report(delivery))
    }
  }

  notices = @stations[station].brief(@fleet.boats[index].id)
  if notices.is_empty() { return }
  @harbors.disturb(edit @fleet, index)
  @fleet.pass_notices(index, notices)
}

// He goes in person, so no lost contact stops him.
fn Network.advance_runner(edit self, index: Size, now: Minute) {
  round = @runners[index].round else return
  route = @runners[index].route
  if now == round.asks_at {
    for asked in 0..@fleet.boats.size {
      if @story.crew(@fleet.boats[asked].id).beach_at(now) == route.beach { @ask(index, asked) }
    }
  } else if now == round.back_at {
    (deliveries, visit) = @runners[index].come_back(now)
    for delivery in deliveries { @deliver(route.station, :report(delivery)) }
    @deliver(route.station, :visit(visit))
  }
}

fn Network.ask(edit self, runner: Size, boat: Size) {
  @harbors.catch_up(edit @fleet, boat)
  @runners[runner].ask(@fleet.boats[boat])
}

fn Network.swap_news(edit self, now: Minute) {
  for learner in @fleet.swap_news(@harbors.unpaused()) { @harbors.disturb(edit @fleet, learner) }
  @harbors.after_swap(@fleet, @story, now)
}

fn Network.send_runners(edit self, now: Minute) {
  for edit runner in @runners {
    route = runner.route
    if runner.round is none and @stations[route.station].has_entry_for(route.beach, now) {
      runner.set_out(now)
    }
  }
}

fn Network.deliver(edit self, station: BeachId, take message: Message) {
  is_report = message is :report(_)
  if @shore.bring(edit @stations, station, message) and is_report { @has_news_ashore = true }
}
