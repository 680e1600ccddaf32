// Runs stories in which crews slow, land unheard and sail again, and judges the stations by them.
import random
import ./area
import ./chart { Square }
import ./clock
import ./network { Network }
import ./report { BoatId }
import ./scenario { Scenario }
import ./station { Alert, Delivery }
import ./storyteller { Storyteller }

const minutes = 900
const declared_speed = 12
const beach_columns = [5, 25, 15]

const coast = """
  chart 30 9
  range boats 2 shore 3
  station Beach0 5,1
  station Beach1 25,1
  beach Beach2 15,1
  runner Bike from Beach0 to Beach2 minutes 30

  """

fn slowing_story(seed: Int) -> Scenario {
  beaches = List.filled_by(beach_columns.size, id => "Beach{id}")
  var teller = Storyteller { rng: random.new(seed), text: coast, stations: 2, beaches, minutes }
  for _ in 0..4 {
    name = teller.add_boat("Beach2", speed: declared_speed, memory: teller.rng.below(4))
    sail_honestly(edit teller, name)
    for _ in 0..2 { teller.lose_contact(name, longest: 300) }
  }

  teller.finish()
}

// She sails each leg as fast as her stated speed then allows.
fn sail_honestly(edit teller: Storyteller, name: Str) {
  var now = teller.rng.below(30), square = Square { column: 15, row: 1 }
  while now < minutes {
    var speed = declared_speed
    beach = teller.rng.below(beach_columns.size)
    column = beach_columns[beach]
    teller.leave(now, name, "Beach{beach}", due: now + 30)
    for _ in 0..teller.rng.between(1, 2) {
      next = Square { column: column + teller.rng.between(-3, 3), row: teller.rng.between(1, 7) }
      now += minutes_between(square, next, speed)
      square = next
      teller.say(now, name, "at {square}")
      var lines: List<Text> = ["distress leak", "all-clear", "plans Beach2 by {clock.format(now)}"]
      lines.retain(_ => teller.rng.chance(0.4))
      if speed > 1 and teller.rng.chance(0.7) {
        speed = teller.rng.between(1, speed - 1)
        lines.push("slows to {speed}")
      }

      teller.rng.shuffle(edit lines)
      for line in lines { teller.say(now, name, line) }
    }

    now += minutes_between(square, Square { column, row: 1 }, speed)
    square = Square { column, row: 1 }
    teller.land(now, name, "Beach{beach}")
    now += teller.rng.below(3)
  }
}

fn minutes_between(from: Square, to: Square, speed: Int) -> Int {
  (east, south) = ((to.column - from.column) * 60, (to.row - from.row) * 60)
  (east * east + south * south).isqrt() / speed + 1
}

test "a boat that keeps within the speed that she states is always inside her area" (seed: Int) {
  set_time_limit(120s)
  story = slowing_story(seed)
  var network = Network(story)
  for now in 0..minutes {
    network.run_through(now)
    for _, station in network.stations {
      for alert in station.alerts(now) {
        expect alert.area.has(story.crew(alert.trip.boat).track.point_at(now).square())
      }
    }
  }
}

// Slowing writes a report, so it shifts the boat's serial numbers too.
fn without_speed(take delivery: Delivery) -> Delivery {
  delivery.report.speed = declared_speed
  delivery.report.serial = 0
  delivery
}

fn as_if_never_slowed(alert: Alert, now: Int) -> Alert {
  Alert {
    ..alert,
    distress: alert.distress.map(note => without_speed(note)),
    last_news: without_speed(alert.last_news),
    speed: declared_speed,
    area: area.reachable(alert.last_news.report.fix, declared_speed, now),
  }
}

test "a boat's slowing changes nothing on any list but her own speed and area" (seed: Int) {
  set_time_limit(120s)
  story = slowing_story(seed)
  crippled = BoatId(0)
  var silent_story = copy story
  silent_story.crew(crippled).entries.retain(entry => entry.action is not :slow(_))
  var network = Network(story), silent = Network(silent_story)
  for now in 0..minutes by 5 {
    network.run_through(now)
    silent.run_through(now)
    for id, station in network.stations {
      (list, silent_list) = (station.alerts(now), silent.stations[id].alerts(now))
      expect list.size == silent_list.size
      for index, alert in list {
        if alert.trip.boat == crippled {
          expect as_if_never_slowed(alert, now) == as_if_never_slowed(silent_list[index], now)
          expect alert.area.reach <= silent_list[index].area.reach
        } else {
          expect alert == silent_list[index]
        }
      }
    }
  }
}
