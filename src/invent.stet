// Invents a scenario from a seed. It's written out as a scenario file, so that it can be read,
// edited and run again. Every boat keeps within its stated speed.
import random { Rng }
import ./chart { Chart, Knots, Square }
import ./clock { Minute, minutes_per_day, minutes_per_hour }
import ./scenario { Beach }

// The last day's trips need time to end.
pub type Days = Int where 1 <= it < clock.max_days

const sea = Chart { columns: 36, rows: 16 }

const beaches: List<Beach> = [
  Beach { name: "Kalpa", square: Square { column: 7, row: 1 }, has_station: true },
  Beach { name: "Sandspit", square: Square { column: 14, row: 1 }, has_station: false },
  Beach { name: "Mutwal", square: Square { column: 22, row: 1 }, has_station: true },
  Beach { name: "Palmyra", square: Square { column: 30, row: 1 }, has_station: true },
]

const fishing_grounds = [Square { column: 13, row: 9 }, Square { column: 23, row: 11 }]
const names: List<Text> = ["Amal", "Bela", "Cora", "Devi", "Esha", "Faro", "Gita", "Hira"]
const troubles: List<Text> = ["engine failed", "taking water", "crew injured", "out of fuel"]

// How often each thing happens on a trip.
const chance_of_new_plan = 0.3
const chance_of_distress = 0.12
const chance_of_lost_contact = 0.4

pub fn scenario_text(seed: Int, boats: Size, days: Days) -> Text {
  var rng = random.new(seed)
  var text = "# Invented from seed {seed}.\nchart {sea.columns} {sea.rows}\n"
  for beach in beaches {
    text += "{if beach.has_station { "station" } else { "beach" }} {beach.name} {beach.square}\n"
  }

  for index in 0..boats {
    var skipper = Skipper(boat_name(index), edit rng)
    for day in 0..days { skipper.make_trip(day, is_last: day == days - 1, edit rng) }
    text += "\n" + skipper.lines
  }

  for day in 0..days {
    text += "\n" + lost_contacts(day, boats, edit rng)
    for hour in [12, 16] { text += "{clock.format(time_of(day, hour))} bulletin\n" }
  }

  text
}

fn boat_name(index: Size) -> Text {
  name = names[index % names.size]
  if index < names.size { name } else { "{name}{index / names.size + 1}" }
}

fn time_of(day: Int, hour: Int) -> Minute { day * minutes_per_day + hour * minutes_per_hour }

fn pick<T: Copy>(choices: [T], edit rng: Rng) -> T { choices[rng.below(choices.size)] }

// Most crews prefer a beach that has a station.
fn pick_beach(edit rng: Rng) -> Beach {
  weights = beaches.map(beach => if beach.has_station { 3.0 } else { 1.0 })
  beaches[rng.weighted(weights) else panic("the weights are positive")]
}

// One boat's lines so far, and where and when they leave it.
type Skipper { name: Text, speed: Knots, square: Square, now: Minute = 0, lines: Text }

fn Skipper.new(name: Str, edit rng: Rng) -> Skipper {
  home = pick_beach(edit rng)
  speed = rng.between(4, 6)
  lines = "boat {name} from {home.name} speed {speed} memory {rng.between(2, 6)}\n"
  Skipper { name, speed, square: home.square, lines }
}

// The longest trip takes less than a day. Only on the last is a boat left adrift.
fn Skipper.make_trip(edit self, day: Int, is_last: Bool, edit rng: Rng) {
  @now = max(@now, time_of(day, 3) + rng.below(180))
  ground = near(pick(fishing_grounds, edit rng), edit rng)
  var beach = pick_beach(edit rng)
  fishing_minutes = rng.between(120, 240)
  due = @now
    + @minutes_between(@square, ground)
    + fishing_minutes
    + @minutes_between(ground, beach.square)
  @say("leaves for {beach.name} by {clock.format(due.round_up(minutes_per_hour))}")
  @sail_to(ground)
  @sail_to(near(ground, edit rng), at_least: fishing_minutes)

  if rng.chance(chance_of_distress) {
    @say("distress {pick(troubles, edit rng)}")
    @sail_to(near(ground, edit rng), at_least: rng.between(60, 180))
    if is_last { return }
    @say("all-clear")
  }

  if rng.chance(chance_of_new_plan) {
    beach = pick_beach(edit rng)
    new_due = @now + @minutes_between(@square, beach.square)
    @say("plans {beach.name} by {clock.format(new_due.round_up(minutes_per_hour))}")
  }

  @now += @minutes_between(@square, beach.square)
  @square = beach.square
  @say("lands {beach.name}")
}

fn Skipper.sail_to(edit self, square: Square, at_least: Int = 0) {
  @now += max(@minutes_between(@square, square), at_least)
  @square = square
  @say("at {square}")
}

fn Skipper.say(edit self, event: Str) { @lines += "{clock.format(@now)} {@name} {event}\n" }

// This rounds up, so that the boat is never too fast.
fn Skipper.minutes_between(self, from: Square, to: Square) -> Int {
  east = (to.column - from.column) * chart.arcseconds_per_square
  south = (to.row - from.row) * chart.arcseconds_per_square
  (east * east + south * south).isqrt() / @speed + 1
}

fn near(square: Square, edit rng: Rng) -> Square {
  Square { column: square.column + rng.between(-2, 2), row: square.row + rng.between(-2, 2) }
}

// Some radios go dead for a while, some pairs miss each other, and one station is cut off.
fn lost_contacts(day: Int, boats: Size, edit rng: Rng) -> Text {
  var text = ""
  for index in 0..boats {
    if not rng.chance(chance_of_lost_contact) { continue }
    other = rng.below(boats)
    var who = boat_name(index)
    if other != index and rng.chance(0.5) { who += " {boat_name(other)}" }
    text += outage(who, day, edit rng)
  }

  station = pick(beaches.filter(beach => beach.has_station), edit rng)
  text + outage(station.name, day, edit rng)
}

fn outage(who: Str, day: Int, edit rng: Rng) -> Text {
  from = rng.between(time_of(day, 6), time_of(day, 14))
  "{clock.format(from)} lost {who} until {clock.format(from + rng.between(30, 240))}\n"
}
