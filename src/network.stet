// The simulated network. It decides who can hear whom each minute, and leaves what they say and
// keep to the boats, the stations and the runners.
import ./area { Fix }
import ./boat { Boat }
import ./chart { Coordinate, Point }
import ./clock { Minute }
import ./report { BeachId, BoatId, RunnerId }
import ./runner { Runner }
import ./scenario { Node, Outage, Scenario }
import ./station { Delivery, Station }
import ./swaps { Swaps }
import ./track
import ./visits { Visit }

// `boats` has only those whose crews take part.
pub type Network {
  story: Scenario,
  pub readonly boats: List<Boat>,
  pub readonly stations: Map<BeachId, Station>,
  pub readonly runners: List<Runner>,
  swaps: Swaps,
  links: List<ShoreLink>,
  blackout: Blackout,
  next_minute: Int = 0,
}

// What one station has yet to tell another. It waits for as long as the link is down, and keeps
// its order, so that no station hears of a runner's visit before it has what he found.
type ShoreLink { from: BeachId, to: BeachId, waiting: List<Message> = [] }
type Message = report(Delivery) | visit(Visit)

// Who is in touch during one minute. A boat is given by its position in the network's `boats`.
type Contacts { passings: List<(Size, Size)> = [], calls: List<(Size, BeachId)> = [] }

// The outages that are in force. `upcoming` has the rest, with the next to begin at its end.
type Blackout { upcoming: List<Outage>, lost_until: Map<(Node, Node?), Minute> = Map() }

fn Blackout.new(outages: [Outage]) -> Blackout {
  Blackout { upcoming: outages.sorted_by(outage => -outage.from) }
}

fn Blackout.advance_to(edit self, now: Minute) {
  @lost_until.retain((_, until) => now < until)
  while @upcoming.last() is some(outage) and outage.from <= now {
    edit until = @lost_until.get_or_insert((outage.node, outage.other), outage.until)
    until = max(until, outage.until)
    _ = @upcoming.pop()
  }
}

fn Blackout.separates(self, a: Node, b: Node) -> Bool {
  lost = @lost_until
  lost.has((a, none)) or lost.has((b, none)) or lost.has((a, b)) or lost.has((b, a))
}

fn are_within(miles: Coordinate, a: Point, b: Point) -> Bool {
  (east, south) = (a.east - b.east, a.south - b.south)
  range = miles * chart.arcseconds_per_square
  east * east + south * south <= range * range
}

pub fn Network.new(story: Scenario) -> Network {
  var boats = List<Boat>(), stations = Map<BeachId, Station>(), links = List<ShoreLink>()
  for id, crew in story.crews {
    if crew.memory is some(capacity) { boats.push(Boat(BoatId(id), crew.speed, capacity)) }
  }

  coast = story.beaches.map(beach => beach.square)
  for id, beach in story.beaches {
    if beach.has_station { stations[BeachId(id)] = Station(coast) }
  }

  for from, _ in stations {
    for to, _ in stations {
      if from != to { links.push(ShoreLink { from, to }) }
    }
  }

  runners = List.filled_by(story.runners.size, id => Runner(RunnerId(id), story.runners[id].route))
  swaps = Swaps(boats.size)
  Network { story, boats, stations, runners, swaps, links, blackout: Blackout(story.outages) }
}

// Runs every minute that hasn't been run yet, up to and including `end`.
pub fn Network.run_through(edit self, end: Minute) {
  while @next_minute <= end {
    @run_minute(@next_minute)
    @next_minute += 1
  }
}

// Stations are called before boats swap news, so that a report makes one radio hop each minute,
// whatever order the boats were declared in.
fn Network.run_minute(edit self, now: Minute) {
  points = @boats.map(boat => @story.crew(boat.id).track.point_at(now))
  @blackout.advance_to(now)
  contacts = @find_contacts(points)
  for index, edit boat in @boats {
    fix = Fix { at: now, square: points[index].square() }
    for entry in @story.crew(boat.id).entries_at(now) { boat.act(entry.action, fix) }
    boat.check_in(fix)
  }

  for (index, station) in contacts.calls { @call_station(index, station, now) }
  for index in 0..@runners.size { @advance_runner(index, now) }
  @swap_news(contacts.passings)
  @share_ashore()
  @send_runners(now)
}

fn Network.find_contacts(self, points: [Point]) -> Contacts {
  var contacts = Contacts {}
  for index, boat in @boats {
    for other in 0..index {
      is_near = are_within(@story.ranges.boats, points[index], points[other])
      if is_near and not @blackout.separates(:boat(boat.id), :boat(@boats[other].id)) {
        contacts.passings.push((index, other))
      }
    }

    for station, _ in @stations {
      mast = track.middle(@story.beach(station).square)
      is_near = are_within(@story.ranges.shore, points[index], mast)
      if is_near and not @blackout.separates(:boat(boat.id), :station(station)) {
        contacts.calls.push((index, station))
      }
    }
  }

  contacts
}

fn Network.call_station(edit self, index: Size, station: BeachId, now: Minute) {
  for news in @boats[index].call_station(station) {
    delivery = Delivery { report: news.report, carriers: news.carriers, station, at: now }
    @deliver(station, :report(delivery))
  }

  notices = @stations[station].brief(@boats[index].id)
  @swaps.pass_notices(edit @boats, index, notices)
}

// He goes in person, so no lost contact stops him.
fn Network.advance_runner(edit self, index: Size, now: Minute) {
  edit runner = @runners[index]
  round = runner.round else return
  route = runner.route
  if now == round.asks_at {
    for boat in @boats {
      if @story.crew(boat.id).beach_at(now) == route.beach { runner.ask(boat) }
    }
  } else if now == round.back_at {
    (deliveries, visit) = runner.come_back(now)
    for delivery in deliveries { @deliver(route.station, :report(delivery)) }
    @deliver(route.station, :visit(visit))
  }
}

fn Network.send_runners(edit self, now: Minute) {
  for edit runner in @runners {
    route = runner.route
    if runner.round is none and @stations[route.station].has_entry_for(route.beach, now) {
      runner.set_out(now)
    }
  }
}

fn Network.swap_news(edit self, passings: [(Size, Size)]) {
  var speakers = List.filled(@boats.size, List<Size>())
  for (a, b) in passings {
    speakers[a].push(b)
    speakers[b].push(a)
  }

  @swaps.run(edit @boats, speakers)
}

fn Network.deliver(edit self, station: BeachId, message: Message) {
  is_news = match message {
    :report(delivery) => @stations[station].receive(delivery)
    :visit(visit) => @stations[station].receive_visit(visit)
  }

  if not is_news { return }
  for edit link in @links {
    if link.from == station { link.waiting.push(message) }
  }
}

// News goes around a broken link by way of the other stations. This ends because a station passes
// on only what was new to it.
fn Network.share_ashore(edit self) {
  while @links.find_where(link => link.is_ready(@blackout)) is some(index) {
    for message in replace(edit @links[index].waiting, []) { @deliver(@links[index].to, message) }
  }
}

fn ShoreLink.is_ready(self, blackout: Blackout) -> Bool {
  not @waiting.is_empty() and not blackout.separates(:station(@from), :station(@to))
}
