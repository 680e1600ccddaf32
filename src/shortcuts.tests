// The network may leave out work that would change nothing. So random stories are also run on a
// plain one, in which everyone says everything to all in range, every minute, and the two have to
// agree on every report, its carriers and its place in each memory.
import random
import ./area { Fix }
import ./boat { Boat }
import ./clock { Minute }
import ./contact_model { can_tell, place }
import ./network { Network }
import ./report { BeachId, News }
import ./runner { Round }
import ./scenario { Scenario }
import ./station { Delivery, Station }
import ./storyteller { Loss, Storyteller }
import ./visits { Visit }

type Message = report(Delivery) | visit(Visit)
type Errand { round: Round, bag: List<News> = [] }

type PlainNetwork {
  story: Scenario,
  boats: List<Boat>,
  stations: Map<BeachId, Station>,
  errands: List<Errand?>,
  waiting: Map<(BeachId, BeachId), List<Message>> = Map(),
}

fn PlainNetwork.new(story: Scenario) -> PlainNetwork {
  fresh = Network(story)
  errands: List<Errand?> = List.filled(story.runners.size, none)
  PlainNetwork { story, boats: fresh.fleet.boats, stations: fresh.stations, errands }
}

fn PlainNetwork.run_minute(edit self, now: Minute) {
  for edit boat in @boats {
    fix = Fix { at: now, square: place(@story, :boat(boat.id), now).square() }
    for entry in @story.crew(boat.id).entries_at(now) { boat.act(entry.action, fix) }
    boat.check_in(fix)
  }

  for index in 0..@boats.size {
    for station in @stations.keys() {
      if can_tell(@story, :boat(@boats[index].id), :station(station), now) {
        @call(index, station, now)
      }
    }
  }

  for id in 0..@errands.size { @advance_runner(id, now) }
  @swap(now)
  @share_ashore(now)
  for id, edit errand in @errands {
    route = @story.runners[id].route
    if errand is none and @stations[route.station].has_entry_for(route.beach, now) {
      (asks_at, back_at) = (now + route.minutes, now + 2 * route.minutes)
      errand = Errand { round: Round { left_at: now, asks_at, back_at } }
    }
  }
}

fn PlainNetwork.call(edit self, index: Size, station: BeachId, now: Minute) {
  boat = @boats[index]
  for News { report, carriers } in boat.landings.map(report => News { report }) + boat.broadcast() {
    @deliver(station, :report(Delivery { report, carriers, station, at: now }))
  }

  notices = @stations[station].brief(@boats[index].id)
  @boats[index].hear_notices(notices)
}

fn PlainNetwork.advance_runner(edit self, id: Size, now: Minute) {
  route = @story.runners[id].route
  edit errand = @errands[id] else return
  asks_at = errand.round.asks_at
  if now == asks_at {
    for boat in @boats {
      if @story.crew(boat.id).beach_at(now) != route.beach { continue }
      errand.bag += boat.landings.map(report => News { report }) + boat.carried.held()
    }
  } else if now == errand.round.back_at {
    bag = replace(edit errand.bag, [])
    @errands[id] = none
    (runner, station) = (report.RunnerId(id), route.station)
    for news in bag {
      delivery = Delivery { report: news.report, carriers: news.carriers, runner, station, at: now }
      @deliver(station, :report(delivery))
    }

    @deliver(station, :visit(Visit { beach: route.beach, at: asks_at }))
  }
}

fn PlainNetwork.swap(edit self, now: Minute) {
  broadcasts = @boats.map(boat => boat.broadcast())
  for index in 0..@boats.size {
    var heard = List<News>()
    for other, speaker in @boats {
      if other != index and can_tell(@story, :boat(speaker.id), :boat(@boats[index].id), now) {
        heard.extend(broadcasts[other])
      }
    }

    @boats[index].hear(heard)
  }
}

fn PlainNetwork.deliver(edit self, station: BeachId, message: Message) {
  is_news = match message {
    :report(delivery) => @stations[station].receive(delivery)
    :visit(visit) => @stations[station].receive_visit(visit)
  }

  if not is_news { return }
  for other, _ in @stations {
    if other != station { @waiting.get_or_insert((station, other), []).push(message) }
  }
}

// A link that's up, and has messages waiting.
fn PlainNetwork.open_link(self, now: Minute) -> (BeachId, BeachId)? {
  @waiting.keys().first_where(((from, to)) => can_tell(@story, :station(from), :station(to), now))
}

fn PlainNetwork.share_ashore(edit self, now: Minute) {
  while @open_link(now) is some(link) {
    for message in @waiting.swap_remove(link) else [] { @deliver(link.1, message) }
  }
}

const minutes = 20 * 60

// Boats at neighboring beaches are in range, and the last beach is on its own.
const coast = """
  chart 16 5
  range boats 2 shore 1
  station Beach0 1,1
  station Beach1 3,1
  station Beach2 7,1
  station Beach3 11,1
  beach Beach4 5,1
  beach Beach5 15,1

  """

// A story keeps to a few beaches, and its times may be round, so that reports often tie.
fn new_teller(seed: Int) -> Storyteller {
  var rng = random.new(seed)
  step = [1, 10, 30][rng.below(3)]
  beaches = List.filled_by(rng.between(2, 6), _ => "Beach{rng.below(6)}")
  Storyteller { rng, text: coast, stations: 4, beaches, minutes, step }
}

fn with_runners_and_outages(take teller: Storyteller, most_outages: Int) -> Scenario {
  teller.add_runners(teller.rng.below(3), longest: 40)
  teller.lose_contacts(teller.rng.between(0, most_outages), Loss.all, longest: 600)
  teller.finish()
}

fn any_story(seed: Int) -> Scenario {
  var teller = new_teller(seed)
  for _ in 0..teller.rng.between(3, 7) { add_any_boat(edit teller) }
  with_runners_and_outages(teller, most_outages: 15)
}

// There are short trips and long spells in harbor, and some boats never come back.
fn add_any_boat(edit teller: Storyteller) {
  memory = [0, 1, 2, 3, 4, 5, 8, 12, 1000][teller.rng.below(9)]
  name = teller.add_boat(teller.beach(), speed: 4, memory: memory)
  var now = teller.wait(60)
  while now < minutes {
    teller.leave(now, name, teller.beach(), due: now + teller.wait(90))
    for _ in 0..teller.rng.below(6) {
      now += teller.wait(20)
      events: List<Text> = [
        "at {teller.rng.between(1, 16)},{teller.rng.between(1, 5)}",
        "distress leak",
        "all-clear",
        "plans {teller.beach()} by {clock.format(now + teller.wait(60))}",
      ]
      teller.say(now, name, events[teller.rng.below(events.size)])
    }

    if teller.rng.chance(0.03) { return }
    now += teller.wait(30)
    teller.land(now, name, teller.beach())
    now += if teller.rng.chance(0.2) { teller.wait(500) } else { teller.wait(30) - teller.step }
  }
}

// The two are compared at intervals of a minute to a few hours.
fn expect_plain_answers(story: Scenario, seed: Int, end: Minute) {
  var rng = random.new(seed), plain = PlainNetwork(story), next = 0
  var network = Network(story, small_memory: rng.below(5))
  for now in 0..=end {
    plain.run_minute(now)
    if now < next and now < end { continue }
    next = now + rng.between(1, if rng.chance(0.1) { 200 } else { 10 })
    network.run_through(now)
    for index, boat in plain.boats {
      expect network.fleet.boats[index].carried.held() == boat.carried.held()
      expect network.fleet.boats[index].carried.ledger == boat.carried.ledger
    }

    for id, station in plain.stations {
      expect network.stations[id].files == station.files
      expect network.stations[id].visits.latest == station.visits.latest
    }

    expect network.runners.map(runner => runner.round) == plain.errands.map(errand => errand?.round)
  }
}

test "the network gives the answers of a plain one, in any story" (seed: Int) {
  set_time_limit(120s)
  expect_plain_answers(any_story(seed), seed, minutes + 5 * 60)
}

// Most of a fleet lands in a few batches and stays in, so landings that tie go round and round.
// Now and then a boat comes by, a station has news, a runner asks or a contact is lost.
fn harbor_story(seed: Int) -> Scenario {
  var teller = new_teller(seed)
  for _ in 0..teller.rng.between(5, 14) {
    if teller.rng.chance(0.1) {
      add_any_boat(edit teller)
      continue
    }

    name = teller.add_boat(teller.beach(), speed: 4, memory: teller.rng.between(1, 8))
    beach = teller.beach()
    teller.leave(0, name, beach, due: 30)
    teller.land(10 * teller.rng.between(1, 2), name, beach)
  }

  with_runners_and_outages(teller, most_outages: 4)
}

test "the network gives the answers of a plain one, in a crowded harbor" (seed: Int) {
  set_time_limit(120s)
  expect_plain_answers(harbor_story(seed), seed, minutes / 2)
}
