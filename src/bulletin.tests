import random
import ./chart { Square }
import ./invent
import ./network { Network }
import ./parser
import ./report { BoatId, Kind, Plan, Report, Trip }
import ./samples { sample }
import ./visits { Visit }

fn first_bulletin(text: Str) -> Text {
  story = parser.parse(text)
  var network = Network(story)
  network.run_through(story.bulletins[0])
  Bulletin { story, now: story.bulletins[0] }.write(network.stations, network.runners)
}

const departure = """
  chart 30 12
  station Kalpa 1,1
  beach Spit 21,1
  boat Amal from Kalpa speed 5 memory 1
  05:00 Amal leaves for Kalpa by 14:00

  """

test "a search begins from a check-in that's later than the distress note" {
  text = first_bulletin(departure + "05:00 Amal distress leak\n06:00 Amal at 3,3\n06:00 bulletin")
  expect text.contains("Distress   \"leak\" at 05:00 in square 1,1")
  expect text.contains("Last news  checked in at 06:00 in square 3,3")
  expect text.contains("begin in square 3,3 and work outward")
}

test "a trip stays listed, with a remark, if only the next trip's landing gets ashore" {
  text = first_bulletin(
    departure + """
      10:00 Amal lands Spit
      11:00 Amal leaves for Spit by 13:00
      12:00 Amal lands Spit
      boat Bela from Spit speed 5 memory 1
      13:00 Bela leaves for Kalpa by 18:00
      17:00 Bela lands Kalpa
      18:00 bulletin
      """
  )
  expect text.contains("OVERDUE Amal, trip 1") and text.contains("landed at Spit at 12:00")
  expect text.contains("that was on trip 2, but trip 1 has no landing report")
  expect text.contains("begin by asking at Spit")
}

test "an old trip's entry doesn't send the search away from a boat that's sinking" {
  text = first_bulletin(
    departure + """
      10:00 Amal lands Spit
      11:00 Amal leaves for Spit by 13:00
      12:00 Amal lands Spit
      13:00 Amal leaves for Kalpa by 20:00
      13:00 Amal distress sinking
      boat Bela from Spit speed 5 memory 1
      13:00 Bela leaves for Kalpa by 18:00
      17:00 Bela lands Kalpa
      18:00 bulletin
      """
  )
  expect text.contains("DISTRESS Amal, trip 3") and text.contains("OVERDUE Amal, trip 1")
  expect text.lines().filter(line => line.starts_with("  Search")) == [
    "  Search     begin in square 21,1 and work outward",
    "  Search     begin in square 21,1 and work outward",
  ]
}

const kinds: List<Kind> = [:check_in, :distress("leak"), :all_clear, :landing(BeachId(1))]

fn ends_in_distress(reports: [Report], trip: Trip) -> Bool {
  reports.last_where(report => report.trip == trip and report.kind is not :check_in)?.is_distress()
    == true
}

test "whichever reports get ashore, no search takes a boat in distress to be under way" (
  seed: Int,
) {
  var rng = random.new(seed)
  var station = Station(samples.beaches)
  var trips = [1, 1]
  var ashore = List<Report>()
  for at in 0..20 {
    boat = rng.below(2)
    report = sample(boat, at, kinds[rng.below(kinds.size)], trips[boat]).report
    if report.kind is :landing(_) { trips[boat] += 1 }
    if rng.chance(0.5) { continue }
    ashore.push(report)
    _ = station.receive(Delivery { report, carriers: [], station: BeachId(0), at })
  }

  expected = station.alerts(700).map(alert => {
    last = ashore.last_where(report => report.trip.boat == alert.trip.boat)
      else panic("it's been heard of")
    if last.kind is :landing(_) { return "by asking at Spit" }
    is_adrift = ends_in_distress(ashore, last.trip) or ends_in_distress(ashore, alert.trip)
    if is_adrift {
      "in square 5,5 and work outward"
    } else {
      "in square 5,5 and work toward Kalpa (1,1)"
    }
  })

  story = parser.parse(departure + "boat Bela from Spit speed 5 memory 1\n18:00 bulletin")
  printed = Bulletin { story, now: 700 }.write(Map.of_pairs([(BeachId(0), station)]))
  expect printed.lines().filter_map(line => line.strip_prefix("  Search     begin ")) == expected
}

test "a boat isn't called late until the minute after it's due" {
  text = first_bulletin(departure + "13:00 Amal distress leak\n14:00 bulletin")
  expect text.contains("DISTRESS Amal, trip 1, due at Kalpa by 14:00\n")
}

test "every carrier is named in order, and the search is toward the latest trip's beach" {
  var text: Text = departure + "18:00 bulletin\n"
  for name in ["Bela", "Cora", "Devi", "Esha", "Faro"] {
    text += "boat {name} from Spit speed 5 memory 1\n"
  }

  earlier = sample(0, 300, :check_in).report
  later = Report {
    ..sample(0, 900, :all_clear, trip: 2).report,
    plan: Plan { beach: BeachId(1), due: 1200 },
  }

  carriers = [5, 3, 4, 1, 2].map(id => BoatId(id))
  var station = Station(samples.beaches)
  for report in [earlier, later] {
    _ = station.receive(Delivery { report, carriers, station: BeachId(0), at: 960 })
  }

  story = parser.parse(text)
  printed = Bulletin { story, now: 1080 }.write(Map.of_pairs([(BeachId(0), station)]))
  expect printed.lines()[2..7] == [
    "OVERDUE Amal, trip 1, due at Kalpa by 10:00, 8h00m late",
    "  Last news  gave the all-clear at 15:00 in square 5,5",
    "             carried by Faro, then Devi, then Esha, then Bela, then Cora; reached Kalpa at 16:00",
    "  Remark     that was on trip 2, but trip 1 has no landing report",
    "  Search     begin in square 5,5 and work toward Spit (21,1)",
  ]
}

// Amal's first trip is overdue, and her last news is from her second, at 15:00.
fn told_of_visit(last: Kind, visit: Visit) -> Station {
  var station = Station(samples.beaches)
  for news in [sample(0, 300, :check_in), sample(0, 900, last, trip: 2, due: 1200)] {
    _ = station.receive(Delivery {
      report: news.report,
      carriers: [],
      station: BeachId(0),
      at: 960,
    })
  }

  _ = station.receive_visit(visit)
  station
}

test "a visit is shown above the advice, which it changes only if that was to ask there" {
  (last, beach, name, advice) = each(
    (Kind.check_in, BeachId(0), "Kalpa", "toward Kalpa (1,1)"),
    (Kind.landing(BeachId(1)), BeachId(1), "Spit", "outward"),
  )
  station = told_of_visit(last, Visit { beach, at: 1000 })
  story = parser.parse(departure + "18:00 bulletin")
  printed = Bulletin { story, now: 1080 }.write(Map.of_pairs([(BeachId(0), station)]))
  expect printed.lines()[5..8] == [
    "  Remark     that was on trip 2, but trip 1 has no landing report",
    "  Asked      not ashore at {name} at 16:40",
    "  Search     begin in square 5,5 and work {advice}",
  ]
}

test "stations share a list if their Asked lines match, whatever other visits they know of" {
  (one, other, lists) = each(((0, 1000), (0, 1001), 2), ((0, 899), (1, 1000), 1))
  stations = [one, other].map(((beach, at)) => {
    told_of_visit(:check_in, Visit { beach: BeachId(beach), at })
  })

  story = parser.parse(departure + "station Cape 30,1\n18:00 bulletin")
  printed = Bulletin { story, now: 1080 }.write(Map.of_pairs([
    (BeachId(0), stations[0]),
    (BeachId(2), stations[1]),
  ]))
  expect printed.count("== 18:00 at ") == lists
}

test "runners are listed in the order declared, under their own station's list" {
  text = departure + """
    station Cape 30,1
    runner Van from Cape to Kalpa minutes 30
    runner Bike from Kalpa to Kalpa minutes 10
    runner Idle from Kalpa to Spit minutes 10
    05:30 Amal at 9,9
    14:05 bulletin
    """
  van = "RUNNER Van left Cape for Kalpa at 14:01, back at 15:01\n"
  bike = "RUNNER Bike left Kalpa for Kalpa at 14:01, back at 14:21\n"
  expect first_bulletin(text).ends_with("marked\n\n{van}{bike}\n")

  cut_off = first_bulletin(text + "\n05:05 lost Cape until 20:00")
  expect cut_off.contains("marked\n\n{bike}\n== 14:05 at Cape")
  expect cut_off.ends_with("marked\n\n{van}\n")
}

test "a runner can set out in the last minute that a scenario has" {
  story =
    parser.parse(departure + "runner Bike from Kalpa to Spit minutes 1440\n23:59+9999 bulletin")
  var runners = Network(story).runners
  now = story.bulletins[0]
  runners[0].set_out(now)
  expect Bulletin { story, now }.write(
    Map.of_pairs([(BeachId(0), Station(samples.beaches))]),
    runners,
  ).ends_with("RUNNER Bike left Kalpa for Spit at 23:59+9999, back at 23:59+10001\n\n")
}

// Reads an entry's map as a searcher would. The chart is small enough for one mark to a square.
fn marked_squares(entry: Str, sea: Chart) -> List<Square> {
  if entry.ends_with("the whole chart is marked") { return all_squares(sea) }
  rows = entry.lines().last_items(sea.rows + 1).map(line => "{line}")
  all_squares(sea).filter(square => rows[square.row - 1][4 + 2 * square.column] == '#')
}

fn all_squares(sea: Chart) -> List<Square> {
  List.filled_by(sea.columns * sea.rows, index => {
    Square { column: index % sea.columns + 1, row: index / sea.columns + 1 }
  })
}

test "every alert is printed, in order, with a map of exactly its area" (seed: Int) {
  // With the stations off the air, most of the fleet becomes overdue.
  var text = invent.scenario_text(seed, 12, 1)
  for name in ["Kalpa", "Mutwal", "Palmyra"] { text += "08:00 lost {name} until 23:00\n" }
  story = parser.parse(text)
  var network = Network(story)
  for hour in [10, 12, 16] {
    now: Minute = hour * 60
    network.run_through(now)
    station = network.stations[BeachId(0)]
    printed = Bulletin { story, now }.write(Map.of_pairs([(BeachId(0), station)]))
    entries = printed.trim_end().split_text("\n\n").list()
    alerts = station.alerts(now)
    expect entries.size == 1 + alerts.size
    for index, alert in alerts {
      entry = entries[1 + index]
      expect entry.contains(" {story.crew(alert.trip.boat).name}, trip 1, due at ")
      expect marked_squares(entry, story.sea)
        == all_squares(story.sea).filter(square => alert.area.has(square))
    }
  }
}
