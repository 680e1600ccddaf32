// The simulated network. It decides who can hear whom each minute, and leaves what they say and
// keep to the boats, the stations and the runners.
import ./area { Fix }
import ./boat { Boat }
import ./chart { Coordinate, Point }
import ./clock { Minute }
import ./harbor { Harbor }
import ./report { BeachId, BoatId, RunnerId }
import ./runner { Runner }
import ./scenario { Node, Outage, Scenario }
import ./shore { Message, Shore }
import ./station { Delivery, Station }
import ./swaps { Swaps }
import ./track

// `boats` has only those whose crews take part, and a boat is given by her position in it. The four
// lists after `runners` have an item for each. A harbor goes by its first member, and `outside` has
// the boats that aren't in one. `has_news_ashore` is whether any has come since calls last began.
pub type Network {
  story: Scenario,
  pub readonly boats: List<Boat>,
  pub readonly stations: Map<BeachId, Station>,
  pub readonly runners: List<Runner>,
  points: List<Point>,
  neighbors: List<List<Size>>,
  calls: List<List<BeachId>>,
  harbor_of: List<Size?>,
  harbors: Map<Size, Harbor> = Map(),
  outside: List<Size>,
  has_news_ashore: Bool = false,
  swaps: Swaps,
  shore: Shore,
  blackout: Blackout,
  next_minute: Int = 0,
}

// The outages that are in force. `upcoming` has the rest, with the next to begin at its end.
type Blackout { upcoming: List<Outage>, lost_until: Map<(Node, Node?), Minute> = Map() }

fn Blackout.new(outages: [Outage]) -> Blackout {
  Blackout { upcoming: outages.sorted_by(outage => -outage.from) }
}

// Returns whether any outage began or ended.
fn Blackout.advance_to(edit self, now: Minute) -> Bool {
  before = (@upcoming.size, @lost_until.size)
  @lost_until.retain((_, until) => now < until)
  while @upcoming.last() is some(outage) and outage.from <= now {
    edit until = @lost_until.get_or_insert((outage.node, outage.other), outage.until)
    until = max(until, outage.until)
    _ = @upcoming.pop()
  }

  (@upcoming.size, @lost_until.size) != before
}

fn Blackout.separates(self, a: Node, b: Node) -> Bool {
  lost = @lost_until
  if lost.is_empty() { return false }
  lost.has((a, none)) or lost.has((b, none)) or lost.has((a, b)) or lost.has((b, a))
}

fn are_within(miles: Coordinate, a: Point, b: Point) -> Bool {
  (east, south) = (a.east - b.east, a.south - b.south)
  range = miles * chart.arcseconds_per_square
  east * east + south * south <= range * range
}

// `small_memory` only changes how long it takes.
pub fn Network.new(story: Scenario, small_memory: Size = swaps.usual_small_memory) -> Network {
  var boats = List<Boat>(), stations = Map<BeachId, Station>()
  for id, crew in story.crews {
    if crew.memory is some(capacity) { boats.push(Boat(BoatId(id), crew.speed, capacity)) }
  }

  coast = story.beaches.map(beach => beach.square)
  for id, beach in story.beaches {
    if beach.has_station { stations[BeachId(id)] = Station(coast) }
  }

  runners = List.filled_by(story.runners.size, id => Runner(RunnerId(id), story.runners[id].route))
  Network {
    story,
    boats,
    stations,
    runners,
    points: boats.map(boat => story.crew(boat.id).track.point_at(0)),
    neighbors: List.filled(boats.size, []),
    calls: List.filled(boats.size, []),
    harbor_of: List.filled(boats.size, none),
    outside: List.filled_by(boats.size, index => index),
    swaps: Swaps(boats.size, small_memory),
    shore: Shore(stations.size),
    blackout: Blackout(story.outages),
  }
}

// Runs every minute that hasn't been run yet, up to and including `end`.
pub fn Network.run_through(edit self, end: Minute) {
  while @next_minute <= end {
    @run_minute(@next_minute)
    @next_minute += 1
  }

  for harbor in @harbors.keys() { @catch_up(harbor) }
}

// Stations are called before boats swap news, so that a report makes one radio hop each minute,
// whatever order the boats were declared in.
fn Network.run_minute(edit self, now: Minute) {
  have_outages_changed = @blackout.advance_to(now)
  if have_outages_changed { @update_links() }
  ended = @harbors.filter_map((id, harbor) => {
    if have_outages_changed or harbor.until == now { id } else { none }
  })

  for harbor in ended { @break_up(harbor) }
  @sail(now)
  @update_contacts()
  @call_stations(now)
  for index in 0..@runners.size { @advance_runner(index, now) }
  @swap_news(now)
  @form_harbors(now)
  @shore.share(edit @stations)
  @send_runners(now)
}

fn Network.sail(edit self, now: Minute) {
  for index in @outside {
    edit boat = @boats[index]
    crew = @story.crew(boat.id)
    @points[index] = crew.track.point_at(now)
    fix = Fix { at: now, square: @points[index].square() }
    for entry in crew.entries_at(now) { boat.act(entry.action, fix) }
    boat.check_in(fix)
  }
}

// A harbor's contacts stay as they were, until another boat comes within range and breaks it up.
fn Network.update_contacts(edit self) {
  var next = 0
  while @outside.get(next) is some(index) {
    @find_contacts(index)
    for other in copy @neighbors[index] { @disturb(other) }
    next += 1
  }
}

fn Network.find_contacts(edit self, index: Size) {
  (node, point) = (Node.boat(@boats[index].id), @points[index])
  @neighbors[index].clear()
  for other, boat in @boats {
    is_near = other != index and are_within(@story.ranges.boats, point, @points[other])
    if is_near and not @blackout.separates(node, :boat(boat.id)) { @neighbors[index].push(other) }
  }

  @calls[index].clear()
  for station, _ in @stations {
    is_near = are_within(@story.ranges.shore, point, track.middle(@story.beach(station).square))
    if is_near and not @blackout.separates(node, :station(station)) { @calls[index].push(station) }
  }
}

// A paused boat has nothing to say, so her call only matters once news has come ashore. Stations
// share it in that same minute, or else when an outage ends, which breaks up every harbor.
fn Network.call_stations(edit self, now: Minute) {
  had_news = replace(edit @has_news_ashore, false)
  if not had_news and @unpaused().all(index => @calls[index].is_empty()) { return }
  for index in 0..@boats.size {
    for call in 0..@calls[index].size { @call_station(index, @calls[index][call], now) }
  }
}

fn Network.call_station(edit self, index: Size, station: BeachId, now: Minute) {
  if not @is_paused(index) {
    for news in @boats[index].call_station(station) {
      delivery = Delivery { report: news.report, carriers: news.carriers, station, at: now }
      @deliver(station, :report(delivery))
    }
  }

  notices = @stations[station].brief(@boats[index].id)
  if notices.is_empty() { return }
  @disturb(index)
  @swaps.pass_notices(edit @boats, index, notices)
}

// He goes in person, so no lost contact stops him.
fn Network.advance_runner(edit self, index: Size, now: Minute) {
  round = @runners[index].round else return
  route = @runners[index].route
  if now == round.asks_at {
    for asked in 0..@boats.size {
      if @story.crew(@boats[asked].id).beach_at(now) != route.beach { continue }
      if @harbor_of[asked] is some(harbor) { @catch_up(harbor) }
      @runners[index].ask(@boats[asked])
    }
  } else if now == round.back_at {
    (deliveries, visit) = @runners[index].come_back(now)
    for delivery in deliveries { @deliver(route.station, :report(delivery)) }
    @deliver(route.station, :visit(visit))
  }
}

fn Network.send_runners(edit self, now: Minute) {
  for edit runner in @runners {
    route = runner.route
    if runner.round is none and @stations[route.station].has_entry_for(route.beach, now) {
      runner.set_out(now)
    }
  }
}

fn Network.swap_news(edit self, now: Minute) {
  for learner in @swaps.run(edit @boats, @unpaused(), @neighbors) { @disturb(learner) }
  for _, edit harbor in @harbors {
    if not harbor.is_paused() { harbor.watch(@boats, now) }
  }
}

fn Network.unpaused(self) -> List<Size> {
  var boats = copy @outside
  for _, harbor in @harbors {
    if not harbor.is_paused() { boats.extend(harbor.members) }
  }

  boats
}

fn Network.is_paused(self, index: Size) -> Bool {
  @harbor_of[index] is some(harbor) and @harbors[harbor].is_paused()
}

// Boats that are in touch, directly or through others, make a harbor if none of them is at sea.
fn Network.form_harbors(edit self, now: Minute) {
  var grouped = Set<Size>()
  for first in @outside {
    if @boats[first].is_at_sea() or not grouped.add(first) { continue }
    var members: List<Size> = [first], next = 0
    while members.get(next) is some(member) {
      members.append(@neighbors[member].filter(other => grouped.add(other)))
      next += 1
    }

    if members.any(index => @boats[index].is_at_sea()) { continue }
    for index in members { @harbor_of[index] = first }
    until = members.filter_map(index => @story.crew(@boats[index].id).next_entry(now)?.at).min()
    @harbors[first] = Harbor(members, until, @boats, now)
  }

  @outside.retain(index => @harbor_of[index] is none)
}

// Brings a harbor's boats to where they'd be after the last minute that has been run.
fn Network.catch_up(edit self, id: Size) {
  edit harbor = @harbors[id]
  for _ in 0..harbor.catch_up(@next_minute - 1) {
    _ = @swaps.run(edit @boats, harbor.members, @neighbors)
  }
}

fn Network.disturb(edit self, index: Size) {
  if @harbor_of[index] is some(harbor) { @break_up(harbor) }
}

fn Network.break_up(edit self, id: Size) {
  @catch_up(id)
  harbor = @harbors.swap_remove(id) else panic("a member's harbor exists")
  for index in harbor.members { @harbor_of[index] = none }
  @outside.extend(harbor.members)
}

fn Network.deliver(edit self, station: BeachId, take message: Message) {
  is_report = message is :report(_)
  if @shore.bring(edit @stations, station, message) and is_report { @has_news_ashore = true }
}

fn Network.update_links(edit self) {
  nodes = @stations.map((id, _) => Node.station(id))
  @shore.set_links((a, b) => not @blackout.separates(nodes[a], nodes[b]))
}
