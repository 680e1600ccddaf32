// The network may leave out work that would change nothing. So random stories are also run on a
// plain one, in which everyone says everything to all in range, every minute, and the two have to
// agree on every report, its carriers and its place in each memory.
import random { Rng }
import ./area { Fix }
import ./boat { Boat }
import ./chart { Point }
import ./clock { Minute }
import ./network { Network }
import ./parser
import ./report { BeachId, News }
import ./runner { Round }
import ./scenario { Node, Scenario }
import ./station { Delivery, Station }
import ./track
import ./visits { Visit }

type Message = report(Delivery) | visit(Visit)
type Errand { round: Round, bag: List<News> = [] }

type PlainNetwork {
  story: Scenario,
  boats: List<Boat>,
  stations: Map<BeachId, Station>,
  errands: List<Errand?>,
  waiting: Map<(BeachId, BeachId), List<Message>> = Map(),
}

fn PlainNetwork.new(story: Scenario) -> PlainNetwork {
  fresh = Network(story)
  errands: List<Errand?> = List.filled(story.runners.size, none)
  PlainNetwork { story, boats: fresh.boats, stations: fresh.stations, errands }
}

fn PlainNetwork.run_minute(edit self, now: Minute) {
  points = @boats.map(boat => @story.crew(boat.id).track.point_at(now))
  for index, edit boat in @boats {
    fix = Fix { at: now, square: points[index].square() }
    for entry in @story.crew(boat.id).entries_at(now) { boat.act(entry.action, fix) }
    boat.check_in(fix)
  }

  for index, point in points {
    for station in @stations.keys() {
      is_near = are_within(@story.ranges.shore, point, track.middle(@story.beach(station).square))
      if is_near and @are_in_touch(:boat(@boats[index].id), :station(station), now) {
        @call(index, station, now)
      }
    }
  }

  for id in 0..@errands.size { @advance_runner(id, now) }
  @swap(points, now)
  @share_ashore(now)
  for id, edit errand in @errands {
    route = @story.runners[id].route
    if errand is none and @stations[route.station].has_entry_for(route.beach, now) {
      (asks_at, back_at) = (now + route.minutes, now + 2 * route.minutes)
      errand = Errand { round: Round { left_at: now, asks_at, back_at } }
    }
  }
}

fn are_within(miles: Int, a: Point, b: Point) -> Bool {
  (a.east - b.east).pow(2) + (a.south - b.south).pow(2) <= (miles * 60).pow(2)
}

fn PlainNetwork.are_in_touch(self, a: Node, b: Node, now: Minute) -> Bool {
  not @story.outages.any(lost => {
    lost.from <= now < lost.until
      and (lost.node == a or lost.node == b)
      and (lost.other is none or lost.other == a or lost.other == b)
  })
}

fn PlainNetwork.call(edit self, index: Size, station: BeachId, now: Minute) {
  boat = @boats[index]
  for News { report, carriers } in boat.landings.map(report => News { report }) + boat.broadcast() {
    @deliver(station, :report(Delivery { report, carriers, station, at: now }))
  }

  notices = @stations[station].brief(@boats[index].id)
  @boats[index].hear_notices(notices)
}

fn PlainNetwork.advance_runner(edit self, id: Size, now: Minute) {
  route = @story.runners[id].route
  edit errand = @errands[id] else return
  asks_at = errand.round.asks_at
  if now == asks_at {
    for boat in @boats {
      if @story.crew(boat.id).beach_at(now) != route.beach { continue }
      errand.bag += boat.landings.map(report => News { report }) + boat.carried.held
    }
  } else if now == errand.round.back_at {
    bag = replace(edit errand.bag, [])
    @errands[id] = none
    (runner, station) = (report.RunnerId(id), route.station)
    for news in bag {
      delivery = Delivery { report: news.report, carriers: news.carriers, runner, station, at: now }
      @deliver(station, :report(delivery))
    }

    @deliver(station, :visit(Visit { beach: route.beach, at: asks_at }))
  }
}

fn PlainNetwork.swap(edit self, points: [Point], now: Minute) {
  broadcasts = @boats.map(boat => boat.broadcast())
  for index, point in points {
    var heard = List<News>()
    for other, speaker in @boats {
      is_near = other != index and are_within(@story.ranges.boats, point, points[other])
      if is_near and @are_in_touch(:boat(@boats[index].id), :boat(speaker.id), now) {
        heard.extend(broadcasts[other])
      }
    }

    @boats[index].hear(heard)
  }
}

fn PlainNetwork.deliver(edit self, station: BeachId, message: Message) {
  is_news = match message {
    :report(delivery) => @stations[station].receive(delivery)
    :visit(visit) => @stations[station].receive_visit(visit)
  }

  if not is_news { return }
  for other, _ in @stations {
    if other != station { @waiting.get_or_insert((station, other), []).push(message) }
  }
}

fn PlainNetwork.share_ashore(edit self, now: Minute) {
  while @waiting.keys()
        .first_where(((from, to)) => { @are_in_touch(:station(from), :station(to), now) })
      is some(link) {
    for message in @waiting.swap_remove(link) else [] { @deliver(link.1, message) }
  }
}

const minutes = 20 * 60

// Boats at neighboring beaches are in range, and the last beach is on its own.
const coast = """
  chart 16 5
  range boats 2 shore 1
  station Beach0 1,1
  station Beach1 3,1
  station Beach2 7,1
  station Beach3 11,1
  beach Beach4 5,1
  beach Beach5 15,1
  00:00 bulletin

  """

// Times are multiples of `step`, so that reports often tie.
type Storyteller { rng: Rng, step: Int, beaches: List<Text>, text: Text = coast }

fn Storyteller.new(seed: Int) -> Storyteller {
  var rng = random.new(seed)
  step = [1, 10, 30][rng.below(3)]
  beaches = List.filled_by(rng.between(2, 6), _ => "Beach{rng.below(6)}")
  Storyteller { rng, step, beaches }
}

fn Storyteller.finish(edit self, boats: Int, outages: Int) -> Scenario {
  for id in 0..@rng.below(3) {
    route = "from Beach{@rng.below(4)} to {@beach()}"
    each_way = @rng.between(1, 40)
    @text += "runner Runner{id} {route} minutes {each_way}\n"
  }

  for _ in 0..@rng.below(outages) { @add_outage(boats) }
  parser.parse(@text)
}

fn any_story(seed: Int) -> Scenario {
  var teller = Storyteller(seed)
  boats = teller.rng.between(3, 7)
  for id in 0..boats { teller.add_boat("Boat{id}") }
  teller.finish(boats, outages: 16)
}

fn Storyteller.beach(edit self) -> Text { @beaches[@rng.below(@beaches.size)] }

fn Storyteller.wait(edit self, up_to: Int) -> Int { @rng.between(1, up_to).round_up(@step) }

fn Storyteller.say(edit self, now: Int, line: Str) { @text += "{clock.format(now)} {line}\n" }

// There are short trips and long spells in harbor, and some boats never come back.
fn Storyteller.add_boat(edit self, name: Str) {
  memory = [0, 1, 2, 3, 4, 5, 8, 12, 1000][@rng.below(9)]
  home = @beach()
  @text += "boat {name} from {home} speed 4 memory {memory}\n"
  var now = @wait(60)
  while now < minutes {
    @say(now, "{name} leaves for {@beach()} by {clock.format(now + @wait(90))}")
    for _ in 0..@rng.below(6) {
      now += @wait(20)
      events: List<Text> = [
        "at {@rng.between(1, 16)},{@rng.between(1, 5)}",
        "distress leak",
        "all-clear",
        "plans {@beach()} by {clock.format(now + @wait(60))}",
      ]
      @say(now, "{name} {events[@rng.below(events.size)]}")
    }

    if @rng.chance(0.03) { return }
    now += @wait(30)
    @say(now, "{name} lands {@beach()}")
    now += if @rng.chance(0.2) { @wait(500) } else { @wait(30) - @step }
  }
}

fn Storyteller.add_outage(edit self, boats: Int) {
  (boat, station) = (@rng.below(boats), @rng.below(4))
  who: List<Text> = [
    "Boat{boat}",
    "Boat{boat} Boat{(boat + 1) % boats}",
    "Boat{boat} Beach{station}",
    "Beach{station}",
    "Beach{station} Beach{(station + @rng.between(1, 3)) % 4}",
  ]
  from = @rng.below(minutes)
  @say(from, "lost {who[@rng.below(who.size)]} until {clock.format(from + @wait(600))}")
}

// The two are compared at intervals of a minute to a few hours.
fn expect_plain_answers(story: Scenario, seed: Int, end: Minute) {
  var rng = random.new(seed), plain = PlainNetwork(story), next = 0
  var network = Network(story, small_memory: rng.below(5))
  for now in 0..=end {
    plain.run_minute(now)
    if now < next and now < end { continue }
    next = now + rng.between(1, if rng.chance(0.1) { 200 } else { 10 })
    network.run_through(now)
    for index, boat in plain.boats {
      expect network.boats[index].carried.held == boat.carried.held
      expect network.boats[index].carried.ledger == boat.carried.ledger
    }

    for id, station in plain.stations {
      expect network.stations[id].files == station.files
      expect network.stations[id].visits.latest == station.visits.latest
    }

    expect network.runners.map(runner => runner.round) == plain.errands.map(errand => errand?.round)
  }
}

test "the network gives the answers of a plain one, in any story" (seed: Int) {
  set_time_limit(120s)
  expect_plain_answers(any_story(seed), seed, minutes + 5 * 60)
}

// Most of a fleet lands in a few batches and stays in, so landings that tie go round and round.
// Now and then a boat comes by, a station has news, a runner asks or a contact is lost.
fn harbor_story(seed: Int) -> Scenario {
  var teller = Storyteller(seed)
  boats = teller.rng.between(5, 14)
  for id in 0..boats {
    name = "Boat{id}"
    if teller.rng.chance(0.1) {
      teller.add_boat(name)
      continue
    }

    (home, beach, memory) = (teller.beach(), teller.beach(), teller.rng.between(1, 8))
    teller.text += "boat {name} from {home} speed 4 memory {memory}\n"
    teller.say(0, "{name} leaves for {beach} by 00:30")
    teller.say(10 * teller.rng.between(1, 2), "{name} lands {beach}")
  }

  teller.finish(boats, outages: 5)
}

test "the network gives the answers of a plain one, in a crowded harbor" (seed: Int) {
  set_time_limit(120s)
  expect_plain_answers(harbor_story(seed), seed, minutes / 2)
}
