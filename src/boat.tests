import ./samples { fix }

const home = BeachId(0)

fn sailing(id: Int, capacity: Size = 4) -> Boat {
  var boat = Boat(BoatId(id), 4, capacity)
  boat.act(:leave(home, 600), fix(0))
  boat
}

fn tell(speaker: Boat, edit listener: Boat) { listener.hear(speaker.broadcast()) }

fn kinds(boat: Boat) -> List<Kind> { boat.broadcast().map(news => news.report.kind) }

test "a report has its trip, position and speed, and the next serial number" {
  var boat = Boat(BoatId(7), 9, 0)
  boat.act(:leave(home, 600), fix(0))
  boat.act(:land(home), fix(10))
  boat.act(:leave(home, 900), fix(10))
  expect boat.broadcast().last()?.report == Report {
    trip: Trip { boat: BoatId(7), number: 2 },
    serial: 3,
    fix: fix(10),
    speed: 9,
    declared_speed: 9,
    plan: Plan { beach: home, due: 900 },
    kind: :check_in,
  }
}

test "a check-in carries the revised plan" {
  var boat = sailing(1)
  boat.act(:revise(BeachId(1), 700), fix(10))
  boat.check_in(fix(20))
  expect boat.broadcast().map(news => (news.report.fix.at, news.report.plan))
    == [(20, Plan { beach: BeachId(1), due: 700, is_revised: true })]
}

test "a distress note outlasts check-ins, and lists every trouble since the last all-clear" {
  var boat = sailing(1, capacity: 0)
  boat.act(:distress("leak"), fix(10))
  boat.act(:distress("fire"), fix(10))
  boat.check_in(fix(20))
  expect kinds(boat) == [:distress("leak; fire"), :check_in]

  boat.act(:all_clear, fix(30))
  expect kinds(boat) == [:check_in, :all_clear]
  boat.act(:distress("no fuel"), fix(30))
  expect kinds(boat) == [:check_in, :distress("no fuel")]
}

fn speeds(boat: Boat) -> List<(Kind, Knots)> {
  boat.broadcast().map(news => (news.report.kind, news.report.speed))
}

test "slowing changes the speed in later reports, and leaves a distress note as it was" {
  var boat = sailing(1)
  boat.act(:distress("leak"), fix(10))
  boat.act(:slow(3), fix(10))
  expect speeds(boat) == [(:distress("leak"), 4), (:check_in, 3)]
  boat.act(:slow(1), fix(10))
  boat.act(:distress("fire"), fix(10))
  expect speeds(boat) == [(:check_in, 1), (:distress("leak; fire"), 1)]
}

test "only the next trip brings the declared speed back" {
  var boat = sailing(1)
  boat.act(:slow(2), fix(10))
  boat.act(:revise(home, 700), fix(20))
  boat.act(:all_clear, fix(30))
  boat.check_in(fix(30))
  expect speeds(boat) == [(:all_clear, 2), (:check_in, 2)]
  boat.act(:land(home), fix(40))
  boat.act(:leave(home, 900), fix(40))
  expect speeds(boat) == [(:landing(home), 2), (:check_in, 4)]
  expect boat.broadcast().all(news => news.report.declared_speed == 4)
}

test "a boat ashore sends its landing report and no positions" {
  var boat = sailing(1)
  boat.act(:land(home), fix(10))
  boat.check_in(fix(20))
  expect kinds(boat) == [:landing(home)]
}

test "each station is told of the landings that it may have missed" {
  var boat = sailing(1)
  boat.act(:land(home), fix(10))
  boat.act(:leave(home, 900), fix(20))
  boat.act(:land(home), fix(30))
  expect boat.call_station(home).any(news => news.report.trip.number == 1)
  expect boat.call_station(home).all(news => news.report.trip.number == 2)
  expect boat.call_station(BeachId(1)).any(news => news.report.trip.number == 1)
}

test "each station is told once of each report that she carries" {
  var boat = Boat(BoatId(9), 4, 2)
  for id in 1..=4 {
    boat.hear([samples.sample(id, id, :check_in)])
    expect boat.call_station(home).map(news => news.report.trip.boat) == [BoatId(id)]
    expect boat.call_station(home).is_empty()
  }

  expect boat.call_station(BeachId(1)) == boat.carried.held()
}

test "news names its carriers in order, and a boat doesn't carry its own" {
  var first = sailing(1), second = sailing(2), third = sailing(3)
  tell(first, edit second)
  tell(second, edit third)
  tell(third, edit first)
  expect third.carried.held().map(news => news.carriers) == [[third.id], [second.id, third.id]]
  expect first.carried.held().map(news => news.report.trip.boat) == [third.id, second.id]
}

test "news that comes back around doesn't name a carrier twice" {
  var boat = sailing(2)
  boat.hear([News { ..samples.sample(1, 0, :check_in), carriers: [BoatId(4), boat.id, BoatId(3)] }])
  expect boat.carried.held()[0].carriers == [BoatId(4), boat.id]
}

test "nothing that a crew does wipes the distress note that it carries for another" {
  var boat = sailing(2, capacity: 1)
  boat.hear([samples.sample(1, 0, :distress("leak"))])
  actions: List<Action> = [
    :revise(home, 700),
    :distress("fire"),
    :all_clear,
    :land(home),
    :leave(home, 900),
  ]
  for station, action in actions {
    boat.act(action, fix(10))
    boat.check_in(fix(10))
    expect boat.call_station(BeachId(station)).any(news => news.report.kind == :distress("leak"))
  }
}

test "news is carried however many boats it has been through" {
  carriers = List.filled_by(each(0, 4, 300), index => BoatId(10 + index))
  heard = samples.sample(1, 0, each(:check_in, :distress("leak"))).report
  var boat = sailing(2)
  boat.hear([News { report: heard, carriers }])
  expect boat.carried.held() == [News { report: heard, carriers: carriers + [boat.id] }]
}

test "a boat passes on its last landing, its own distress note and those it holds" {
  var boat = sailing(2, capacity: 1)
  boat.hear([samples.sample(1, 0, :distress("leak"))])
  boat.act(:distress("no fuel"), fix(10))
  boat.act(:land(home), fix(20))
  boat.act(:leave(home, 900), fix(30))
  boat.act(:distress("fire"), fix(40))
  boat.act(:revise(home, 950), fix(50))
  boat.act(:distress("smoke"), fix(60))
  boat.act(:distress("smoke"), fix(70))
  boat.check_in(fix(9000))
  expect kinds(boat) == [:landing(home), :distress("fire; smoke"), :check_in, :distress("leak")]
}

const leak = samples.sample(1, 20, :distress("leak"))

test "a landing or an all-clear is remembered without room, and isn't passed on" {
  resolution = samples.sample(1, 30, each(:all_clear, :landing(home)))
  fire = samples.sample(3, 10, :distress("fire"))
  var boat = sailing(2, capacity: 1)
  for news in [fire, resolution, leak] { boat.hear([news]) }
  expect kinds(boat) == [:check_in, :distress("fire")]
}

test "an all-clear is remembered though a later note stands in for it" {
  var boat = sailing(2, capacity: 1)
  boat.hear([samples.sample(1, 40, :distress("smoke"))])
  boat.hear([samples.sample(1, 30, :all_clear)])
  expect boat.carried.ledger.clears(leak.report)
  expect kinds(boat) == [:check_in, :distress("smoke")]
}

test "a note that's refused as called off doesn't push out an earlier all-clear" {
  var boat = sailing(2)
  boat.hear([samples.sample(1, 10, :all_clear)])
  boat.hear_notices([:all_clear(leak.report.trip, 30)])
  boat.hear([leak])
  expect kinds(boat) == [:check_in, :all_clear]
}
