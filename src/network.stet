// The simulated network. It decides who can hear whom each minute, and leaves what they say and
// keep to the boats, the stations and the runners.
import ./area { Fix }
import ./blackout { Blackout }
import ./boat { Boat }
import ./clock { Minute }
import ./contacts { Contacts }
import ./groups
import ./harbor { Harbor }
import ./report { BeachId, BoatId, RunnerId }
import ./runner { Runner }
import ./scenario { Node, Scenario }
import ./shore { Message, Shore }
import ./station { Delivery, Station }
import ./swaps { Swaps }

// `boats` has only those whose crews take part, and a boat is given by her position in it. A harbor
// goes by its first member, `harbor_of` has each boat's, and `outside` has the boats that aren't in
// one. `has_news_ashore` is whether any has come since calls last began.
pub type Network {
  story: Scenario,
  pub readonly boats: List<Boat>,
  pub readonly stations: Map<BeachId, Station>,
  pub readonly runners: List<Runner>,
  contacts: Contacts,
  harbor_of: List<Size?>,
  harbors: Map<Size, Harbor> = Map(),
  outside: List<Size>,
  has_news_ashore: Bool = false,
  swaps: Swaps,
  shore: Shore,
  blackout: Blackout,
  next_minute: Int = 0,
}

// `small_memory` only changes how long it takes.
pub fn Network.new(story: Scenario, small_memory: Size = swaps.usual_small_memory) -> Network {
  var boats = List<Boat>(), stations = Map<BeachId, Station>()
  for id, crew in story.crews {
    if crew.memory is some(capacity) { boats.push(Boat(BoatId(id), crew.speed, capacity)) }
  }

  coast = story.beaches.map(beach => beach.square)
  for id, beach in story.beaches {
    if beach.has_station { stations[BeachId(id)] = Station(coast) }
  }

  runners = List.filled_by(story.runners.size, id => Runner(RunnerId(id), story.runners[id].route))
  Network {
    story,
    boats,
    stations,
    runners,
    contacts: Contacts(story, boats.map(boat => boat.id)),
    harbor_of: List.filled(boats.size, none),
    outside: List.filled_by(boats.size, index => index),
    swaps: Swaps(boats.size, small_memory),
    shore: Shore(stations.size),
    blackout: Blackout(story.outages),
  }
}

// Runs every minute that hasn't been run yet, up to and including `end`.
pub fn Network.run_through(edit self, end: Minute) {
  while @next_minute <= end {
    @run_minute(@next_minute)
    @next_minute += 1
  }

  for harbor in @harbors.keys() { @catch_up(harbor) }
}

// Stations are called before boats swap news, so that a report makes one radio hop each minute,
// whatever order the boats were declared in.
fn Network.run_minute(edit self, now: Minute) {
  have_outages_changed = @blackout.advance_to(now)
  if have_outages_changed { @update_links() }
  ended = @harbors.filter_map((id, harbor) => {
    if have_outages_changed or harbor.until == now { id } else { none }
  })

  for harbor in ended { @break_up(harbor) }
  @sail(now)
  @update_contacts()
  @call_stations(now)
  for index in 0..@runners.size { @advance_runner(index, now) }
  @swap_news(now)
  @form_harbors(now)
  @shore.share(edit @stations)
  @send_runners(now)
}

fn Network.sail(edit self, now: Minute) {
  for index in @outside {
    edit boat = @boats[index]
    crew = @story.crew(boat.id)
    point = crew.track.point_at(now)
    @contacts.move(index, point)
    fix = Fix { at: now, square: point.square() }
    for entry in crew.entries_at(now) { boat.act(entry.action, fix) }
    boat.check_in(fix)
  }
}

// A harbor's contacts stay as they were, until another boat comes within range and breaks it up.
fn Network.update_contacts(edit self) {
  var next = 0
  while @outside.get(next) is some(index) {
    @contacts.find(index, @blackout)
    for other in copy @contacts.radios[index].neighbors { @disturb(other) }
    next += 1
  }
}

// A paused boat has nothing to say, so her call only matters once news has come ashore. Stations
// share it in that same minute, or else when an outage ends, which breaks up every harbor.
fn Network.call_stations(edit self, now: Minute) {
  had_news = replace(edit @has_news_ashore, false)
  if not had_news and @unpaused().all(index => @contacts.radios[index].stations.is_empty()) {
    return
  }

  for index in 0..@boats.size {
    for call in 0..@contacts.radios[index].stations.size {
      @call_station(index, @contacts.radios[index].stations[call], now)
    }
  }
}

fn Network.call_station(edit self, index: Size, station: BeachId, now: Minute) {
  if not @is_paused(index) {
    for news in @boats[index].call_station(station) {
      delivery = Delivery { report: news.report, carriers: news.carriers, station, at: now }
      @deliver(station, :report(delivery))
    }
  }

  notices = @stations[station].brief(@boats[index].id)
  if notices.is_empty() { return }
  @disturb(index)
  @swaps.pass_notices(edit @boats, index, notices)
}

// He goes in person, so no lost contact stops him.
fn Network.advance_runner(edit self, index: Size, now: Minute) {
  round = @runners[index].round else return
  route = @runners[index].route
  if now == round.asks_at {
    for asked in 0..@boats.size {
      if @story.crew(@boats[asked].id).beach_at(now) != route.beach { continue }
      if @harbor_of[asked] is some(harbor) { @catch_up(harbor) }
      @runners[index].ask(@boats[asked])
    }
  } else if now == round.back_at {
    (deliveries, visit) = @runners[index].come_back(now)
    for delivery in deliveries { @deliver(route.station, :report(delivery)) }
    @deliver(route.station, :visit(visit))
  }
}

fn Network.send_runners(edit self, now: Minute) {
  for edit runner in @runners {
    route = runner.route
    if runner.round is none and @stations[route.station].has_entry_for(route.beach, now) {
      runner.set_out(now)
    }
  }
}

fn Network.swap_news(edit self, now: Minute) {
  for learner in @swaps.run(edit @boats, @unpaused(), @contacts.radios) { @disturb(learner) }
  for _, edit harbor in @harbors {
    if not harbor.is_paused() { harbor.watch(@boats, now) }
  }
}

fn Network.unpaused(self) -> List<Size> {
  var boats = copy @outside
  for _, harbor in @harbors {
    if not harbor.is_paused() { boats.extend(harbor.members) }
  }

  boats
}

fn Network.is_paused(self, index: Size) -> Bool {
  @harbor_of[index] is some(harbor) and @harbors[harbor].is_paused()
}

// Boats that are in touch, directly or through others, make a harbor if none of them is at sea.
fn Network.form_harbors(edit self, now: Minute) {
  var grouped = Set<Size>()
  for first in @outside {
    if @boats[first].is_at_sea() or not grouped.add(first) { continue }
    members = groups.linked_group(first, member => {
      @contacts.radios[member].neighbors.filter(other => grouped.add(other))
    })

    if members.any(index => @boats[index].is_at_sea()) { continue }
    for index in members { @harbor_of[index] = first }
    until = members.filter_map(index => @story.crew(@boats[index].id).next_entry(now)?.at).min()
    @harbors[first] = Harbor(members, until, @boats, now)
  }

  @outside.retain(index => @harbor_of[index] is none)
}

// Brings a harbor's boats to where they'd be after the last minute that has been run.
fn Network.catch_up(edit self, id: Size) {
  edit harbor = @harbors[id]
  for _ in 0..harbor.catch_up(@next_minute - 1) {
    _ = @swaps.run(edit @boats, harbor.members, @contacts.radios)
  }
}

fn Network.disturb(edit self, index: Size) {
  if @harbor_of[index] is some(harbor) { @break_up(harbor) }
}

fn Network.break_up(edit self, id: Size) {
  @catch_up(id)
  harbor = @harbors.swap_remove(id) else panic("a member's harbor exists")
  for index in harbor.members { @harbor_of[index] = none }
  @outside.extend(harbor.members)
}

fn Network.deliver(edit self, station: BeachId, take message: Message) {
  is_report = message is :report(_)
  if @shore.bring(edit @stations, station, message) and is_report { @has_news_ashore = true }
}

fn Network.update_links(edit self) {
  nodes = @stations.map((id, _) => Node.station(id))
  @shore.set_links((a, b) => not @blackout.separates(nodes[a], nodes[b]))
}
