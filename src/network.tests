import ./area { Fix }
import ./boat { Action }
import ./invent
import ./parser
import ./report { BoatId }
import ./samples
import ./station { Alert }

// These four let memory_model.tests take the steps of a minute one at a time, wherever boats are.
pub fn force_entries(edit network: Network, index: Size, actions: [Action], fix: Fix) {
  fleet.force_entries(edit network.fleet, index, actions, fix)
}

pub fn force_call(edit network: Network, index: Size, station: BeachId, now: Minute) {
  network.call_station(index, station, now)
}

pub fn force_swap(edit network: Network, neighbors: [List<Size>]) {
  fleet.force_swap(edit network.fleet, neighbors)
}

pub fn force_sharing(edit network: Network) { network.shore.share(edit network.stations) }

const west = BeachId(0)
const east = BeachId(1)
const amal = BoatId(0)
const bela = BoatId(1)

// Amal goes out and stays there. Bela is with her from 09:00 to 10:00, and then lands at East.
const meeting = """
  chart 30 12
  range boats 1 shore 2
  station West 1,1
  station East 21,1
  station Cape 30,1
  beach Spit 11,1
  boat Amal from West speed 5 memory 2
  boat Bela from East speed 5 memory 2
  05:00 Amal leaves for West by 14:00
  08:00 Amal at 11,9
  06:00 Bela leaves for East by 14:00
  09:00 Bela at 11,9
  10:00 Bela at 11,9
  13:00 Bela lands East
  15:00 bulletin

  """

fn alerts_at(text: Str, station: BeachId, time: Str) -> List<Alert> {
  now = clock.parse(time) else panic("a test gives a time")
  var network = Network(parser.parse(text))
  network.run_through(now)
  network.stations[station].alerts(now)
}

test "a passing boat carries the last news ashore, and the stations share it" {
  [alert] = alerts_at(meeting, each(west, east), "15:00") else panic("one boat is overdue")
  expect alert.trip.boat == amal and "{alert.area.center}" == "11,9"
  expect alert.last_news.carriers == [bela] and alert.last_news.station == east
}

test "if no carrier meets a boat, her last news is from when she left the station's range" {
  text = each(
    meeting + "08:00 lost Amal Bela until 11:00",
    meeting + "08:00 lost Bela until 11:00",
    meeting.replace("East speed 5 memory 2", "East speed 5 memory 0"),
    meeting.replace("East speed 5 memory 2", "East speed 5 opts out"),
  )
  [alert] = alerts_at(text, east, "15:00") else panic("one boat is overdue")
  expect alert.last_news.carriers.is_empty() and alert.last_news.station == west
  expect clock.format(alert.last_news.report.fix.at) == "05:28"
}

test "a station that was cut off catches up as soon as its links are back" {
  text = meeting + "12:00 lost West until 16:00"
  expect alerts_at(text, west, "15:59").map(alert => alert.trip.boat) == [amal, bela]
  expect alerts_at(text, west, "16:00") == alerts_at(text, east, "16:00")
}

test "a link that's down for days loses nothing" {
  text = meeting + """
    12:00 lost West until 12:00+4
    14:00 Bela leaves for East by 18:00+4
    11:00+4 Bela distress leak
    """
  caught_up = alerts_at(text, west, "12:00+4")
  expect caught_up.map(alert => alert.trip.boat) == [bela, amal]
  expect caught_up == alerts_at(text, east, "12:00+4")
}

test "a short outage inside a long one doesn't end it" {
  text = meeting + "12:00 lost West until 16:00\n13:00 lost West until 13:30"
  expect alerts_at(text, west, "15:59").map(alert => alert.trip.boat) == [amal, bela]
}

test "news goes around a broken shore link" {
  unbroken = meeting + each("", "08:30 Amal distress leak\n")
  text = unbroken + "00:00 lost West East until 23:00"
  expect alerts_at(text, west, "15:00") == alerts_at(unbroken, west, "15:00")
}

test "a landing at a beach with no station counts only once someone carries it to one" {
  text = meeting + """
    11:00 Amal at 11,9
    13:00 Amal lands Spit
    15:00 Bela leaves for West by 20:00
    19:00 Bela lands West
    """
  expect alerts_at(text, east, "18:00").map(alert => alert.trip.boat) == [amal]
  expect alerts_at(text, east, "19:00").is_empty()
}

test "a station that's cut off gets a landing report from a boat that knows another has it" {
  text = meeting + """
    12:00 lost West East until 23:00
    12:00 lost West Cape until 23:00
    boat Cora from East speed 5 memory 2
    14:00 Cora leaves for West by 20:00
    19:00 Cora lands West
    """
  expect alerts_at(text, west, "18:00").map(alert => alert.trip.boat) == [amal, bela]
  expect alerts_at(text, west, "19:00").map(alert => alert.trip.boat) == [amal]
}

test "with room for one report, a carrier brings the distress note and not a later position" {
  text = meeting.replace("memory 2", "memory 1") + "08:30 Amal distress leak"
  [alert] = alerts_at(text, west, "13:00") else panic("one boat is in distress")
  expect alert.distress == alert.last_news and alert.last_news.carriers == [bela]
}

test "resolved distress notes don't pile up over a week" {
  var network = Network(parser.parse(invent.scenario_text(1, 12, 7)))
  network.run_through(6 * clock.minutes_per_day)
  for boat in network.fleet.boats {
    notes = boat.carried.held().filter(news => news.report.is_distress())
    expect notes.all(news => news.report.fix.at >= 4 * clock.minutes_per_day)
  }
}

// Each boat is just in range of the next, and the first is just in range of the station.
fn line_of_boats(order: [Int], station_column: Int) -> Text {
  var text = "chart 30 3\nstation West {station_column},1\n"
  for place in order {
    text += "beach Cove{place} {6 + 2 * place},1\n"
    text += "boat Boat{place} from Cove{place} speed 4 memory 1\n"
  }

  text + "05:00 Boat9 leaves for West by 20:00\n06:00 Boat9 distress leak\n07:00 bulletin"
}

test "a distress note comes down a long line of boats, one hop a minute" {
  outward = List.filled_by(10, place => Int(place))
  order = each(outward, outward.reversed())
  text = line_of_boats(order, station_column: 2)
  [alert] = alerts_at(text, west, "07:00") else panic("one boat is in distress")
  note = alert.distress else panic("it has a distress note")
  expect note.carriers.map(id => order[Int(id)]) == [8, 7, 6, 5, 4, 3, 2, 1, 0]
  expect clock.format(note.at) == "06:09"

  // One more mile, to the station or between two boats, breaks the line.
  expect alerts_at(line_of_boats(order, station_column: 1), west, "07:00").is_empty()
  expect alerts_at(text.replace("Cove9 24,1", "Cove9 25,1"), west, "07:00").is_empty()
}

test "all that a crew enters in one minute counts, in order" {
  text = meeting + """
    13:00 Bela leaves for East by 20:00
    13:00 Bela distress leak
    13:00 Bela all-clear
    13:00 Bela distress fire
    """
  [alert] = alerts_at(text, west, "13:00") else panic("one boat is in distress")
  expect alert.trip.number == 2 and alert.distress?.report.kind == :distress("fire")
}

test "a boat is told of a landing only by the station that it calls" {
  text = meeting + """
    boat Cora from West speed 5 memory 2
    12:00 lost West East until 16:00
    12:00 lost West Cape until 16:00
    """
  position = samples.sample(Int(bela), 0, :check_in).report
  var network = Network(parser.parse(text))
  network.run_through(16 * 60 - 1)
  expect network.fleet.boats.map(boat => boat.carried.ledger.clears(position))
    == [false, true, false]
  network.run_through(16 * 60 + 1)
  expect network.fleet.boats.map(boat => boat.carried.ledger.clears(position))
    == [false, true, true]
}

// Devi meets Amal and Bela in distress, and then Cora, who has Bela's all-clear and a note of her
// own.
test "a note that's called off in the same swap doesn't push out one that stands" {
  text = """
    chart 40 12
    range boats 1 shore 1
    station West 1,1
    beach Near 10,10
    beach Far 20,10
    boat Amal from Near speed 5 memory 0
    boat Bela from Far speed 5 memory 0
    boat Cora from Far speed 20 memory 1
    boat Devi from Near speed 20 memory 2
    05:00 Amal leaves for West by 20:00
    05:00 Amal distress sinking
    05:00 Bela leaves for West by 20:00
    06:00 Bela distress engine failed
    08:00 Bela all-clear
    08:30 Cora leaves for West by 20:00
    09:30 Cora at 27,10
    09:30 Cora distress out of fuel
    10:30 Cora at 30,10
    05:00 Devi leaves for West by 20:00
    05:10 Devi at 10,10
    06:30 Devi at 20,10
    07:30 Devi at 30,10
    11:00 Devi at 30,10
    12:00 Devi at 30,2
    14:00 Devi lands West
    15:00 bulletin
    """
  expect alerts_at(text, west, "15:00").map(alert => alert.distress?.report.kind)
    == [:distress("sinking"), :distress("out of fuel")]
}

// Amal is overdue at Spit from 10:01, when Bike sets out. He asks at 10:21, and is back at 10:41.
const errand = """
  chart 30 12
  range boats 1 shore 2
  station West 1,1
  station East 21,1
  beach Spit 11,1
  beach Creek 11,1
  runner Bike from West to Spit minutes 20
  boat Amal from West speed 5 memory 2
  05:00 Amal leaves for Spit by 10:00
  09:00 Amal at 11,1
  15:00 bulletin

  """

test "a runner finds a boat that's ashore at his beach, whatever contacts are lost" {
  text = errand + each(
    "10:21 Amal lands Spit",
    "10:00 Amal lands Spit\n10:22 Amal leaves for West by 20:00",
    "10:00 Amal lands Spit\n09:00 lost Amal until 20:00\n09:00 lost West until 20:00",
  )
  expect alerts_at(text, west, "10:40").map(alert => alert.asked_at) == [none]
  expect alerts_at(text, west, "10:41").is_empty()
}

test "a boat isn't ashore at a beach just for being in its square" {
  text = errand + each(
    "",
    "10:00 Amal lands Creek",
    "10:22 Amal lands Spit",
    "10:00 Amal lands Spit\n10:21 Amal leaves for West by 20:00",
  )
  expect alerts_at(text, each(west, east), "10:41").map(alert => alert.asked_at) == [10 * 60 + 21]
}

// Cora lies at Spit, and hears Amal's landing.
test "of two copies of a report, a runner brings the one from the boat declared first" {
  cora = "boat Cora from Spit speed 5 memory 2\n"
  (text, carriers): (Text, List<BoatId>) =
    each((errand + cora, []), (errand.replace("boat Amal", "{cora}boat Amal"), [BoatId(0)]))
  var network = Network(parser.parse(text + "10:00 Amal lands Spit"))
  network.run_through(10 * 60 + 41)
  [file] = network.stations[east].files.values() else panic("there's one trip")
  expect file.is_closed and file.latest.carriers == carriers and file.latest.runner == RunnerId(0)
}

test "a runner asks a boat that hasn't sailed yet, but not one that opts out" {
  (memory, carriers): (Str, List<BoatId>) = each(("opts out", []), ("memory 2", [BoatId(1)]))
  text = errand + "boat Cora from Spit speed 5 {memory}\n"
  [alert] = alerts_at(text, west, "10:41") else panic("one boat is overdue")
  expect alert.asked_at == 10 * 60 + 21 and alert.last_news.carriers == carriers
}
