// Reads a scenario file, whose lines README.md describes.
import ./area { Fix }
import ./boat { Action }
import ./chart { Chart, Coordinate, Knots, Square }
import ./clock { Minute }
import ./report { BeachId, BoatId }
import ./runner { Route }
import ./scenario { Beach, Crew, Entry, NamedRunner, Node, Outage, Ranges, Scenario }
import ./track { Track }

pub data Invalid { line_number: Int, reason: Text }

// What's wrong with the line that's being read.
type Mistake { reason: Text }

pub fn parse(input: [u8]) -> Scenario {
  var story: Scenario? = none
  lines = (input.strip_prefix("\u{feff}") else input).trim_end().split('\n').list()
  for index, line in lines {
    read_line(edit story, line) catch mistake {
      fail Invalid { line_number: index + 1, reason: mistake.reason }
    }
  }

  if story is some(whole) and is_complete(whole) { return whole }
  fail Invalid {
    line_number: lines.size,
    reason: "a scenario needs a chart, a station and a line such as '18:00 bulletin'",
  }
}

fn is_complete(story: Scenario) -> Bool {
  story.beaches.any(beach => beach.has_station) and not story.bulletins.is_empty()
}

fn read_line(edit story: Scenario?, line: [u8]) {
  text = line.utf8() else fail Mistake { reason: "the line isn't UTF-8" }
  words = text.words().list()
  if words.is_empty() or words[0].starts_with("#") { return }
  if words.any(word => word.chars.any(char => char.is_unsafe_to_print())) {
    fail Mistake { reason: "the line has a control character" }
  }

  if edit story is some(so_far) {
    if words[0][0].is_digit() {
      add_event(edit so_far, parse_time(words[0]), words[1..])
    } else {
      declare(edit so_far, words)
    }
  } else {
    ["chart", columns, rows] = words else fail Mistake { reason: "begin with 'chart COLUMNS ROWS'" }
    story = Scenario { sea: Chart { columns: parse_miles(columns), rows: parse_miles(rows) } }
  }
}

fn declare(edit story: Scenario, words: [Str]) {
  match words {
    ["range", "boats", boats, "shore", shore] => {
      story.ranges = Ranges { boats: parse_miles(boats), shore: parse_miles(shore) }
    }
    ["station" | "beach", name, square] => story.beaches.push(Beach {
      name: new_name(story, name),
      square: parse_square(story.sea, square),
      has_station: words[0] == "station",
    })
    ["boat", name, "from", home, "speed", knots, _, _] => story.crews.push(Crew {
      name: new_name(story, name),
      speed: parse_speed(knots),
      memory: parse_memory(words[6..]),
      home: find_beach(story, home),
      track: Track(story.beach(find_beach(story, home)).square),
    })
    ["runner", name, "from", station, "to", beach, "minutes", minutes] => {
      story.runners.push(NamedRunner {
        name: new_name(story, name),
        route: Route {
          station: find_station(story, station),
          beach: find_beach(story, beach),
          minutes: parse_number(minutes, runner.max_minutes_each_way, "minutes"),
        },
      })
    }
    else => fail Mistake { reason: "expected {form_of(words[0])}" }
  }
}

table form_of(first_word: Str) -> Str {
  "range"   => "'range boats MILES shore MILES'"
  "station" => "'station NAME COLUMN,ROW'"
  "beach"   => "'beach NAME COLUMN,ROW'"
  "boat"    => "'boat NAME from BEACH speed KNOTS memory REPORTS'"
  "runner"  => "'runner NAME from STATION to BEACH minutes MINUTES'"
  else      => "range, station, beach, boat, runner or a time"
}

fn add_event(edit story: Scenario, at: Minute, words: [Str]) {
  match words {
    ["bulletin"] => story.bulletins.push(at)
    ["lost", ..] => story.outages.push(parse_outage(story, at, words[1..]))
    [name, _, ..] => add_to_trip(edit story, find_boat(story, name), at, words[1..])
    else => fail Mistake { reason: "expected bulletin, lost, or a boat and what it does" }
  }
}

fn parse_outage(story: Scenario, from: Minute, words: [Str]) -> Outage {
  other: Node? = match words {
    [_, "until", _] => none
    [_, name, "until", _] => find_node(story, name)
    else => fail Mistake { reason: "expected 'lost NAME [NAME] until TIME'" }
  }

  node = find_node(story, words[0])
  until = parse_time(words[words.size - 1])
  if other == node {
    fail Mistake { reason: "{words[0]} can't lose contact with itself" }
  }

  if until <= from {
    fail Mistake { reason: "a lost contact has to end after it begins" }
  }

  Outage { from, until, node, other }
}

fn add_to_trip(edit story: Scenario, id: BoatId, at: Minute, words: [Str]) {
  check_sequence(story.crew(id), at, is_leaving: words[0] == "leaves")
  if words is ["at", place] {
    square = parse_square(story.sea, place)
    move(edit story.crew(id), Fix { at, square })
    return
  }

  action = parse_action(story, at, words)
  if action is :slow(speed) { check_slower(story.crew(id), speed) }
  waypoint: Square? = match action {
    :leave(_, _) => story.crew(id).track.end().square
    :land(beach) => story.beach(beach).square
    :revise(_, _) | :distress(_) | :all_clear | :slow(_) => none
  }

  if waypoint is some(square) { move(edit story.crew(id), Fix { at, square }) }
  story.crew(id).entries.push(Entry { at, action })
}

fn check_sequence(crew: Crew, at: Minute, is_leaving: Bool) {
  last = crew.entries.last()
  if at < crew.track.end().at or (last is some(entry) and at < entry.at) {
    fail Mistake { reason: "{crew.name}'s lines have to be in order of time" }
  }

  is_at_sea = last is some(entry) and entry.action is not :land(_)
  if is_leaving and is_at_sea { fail Mistake { reason: "{crew.name} is already at sea" } }
  if not is_leaving and not is_at_sea { fail Mistake { reason: "{crew.name} isn't at sea" } }
}

fn check_slower(crew: Crew, speed: Knots) {
  last_set = crew.entries.last_where(entry => entry.action is :leave(_, _) | :slow(_))
  stated = if last_set?.action is some(:slow(lower)) { lower } else { crew.speed }
  if speed >= stated {
    fail Mistake { reason: "{crew.name}'s stated speed is already {stated.with_noun("knot")}" }
  }
}

// A boat may go faster than it says it can, so that a scenario can show what that does to a search.
fn move(edit crew: Crew, to: Fix) {
  if to.at == crew.track.end().at and to != crew.track.end() {
    fail Mistake { reason: "{crew.name} can't be in two squares at once" }
  }

  crew.track.add(to)
}

fn parse_action(story: Scenario, at: Minute, words: [Str]) -> Action {
  match words {
    ["leaves", "for", beach, "by", due] => :leave(find_beach(story, beach), parse_due(due, at))
    ["plans", beach, "by", due] => :revise(find_beach(story, beach), parse_due(due, at))
    ["distress", _, ..] => :distress(words[1..].join(" "))
    ["all-clear"] => :all_clear
    ["slows", "to", knots] => :slow(parse_speed(knots))
    ["lands", beach] => :land(find_beach(story, beach))
    else => fail Mistake {
      reason: "expected 'leaves for BEACH by TIME', 'at COLUMN,ROW', 'plans BEACH by TIME', "
        + "'distress NOTE', 'all-clear', 'slows to KNOTS' or 'lands BEACH'",
    }
  }
}

fn new_name(story: Scenario, name: Str) -> Text {
  is_taken = story.beaches.any(beach => beach.name == name)
    or story.crews.any(crew => crew.name == name)
    or story.runners.any(declared => declared.name == name)
  if is_taken or name == "lost" { fail Mistake { reason: "the name {name} is taken" } }
  name
}

fn find_beach(story: Scenario, name: Str) -> BeachId {
  found = story.beaches.find_where(beach => beach.name == name)
  BeachId(found else fail Mistake { reason: "there's no beach named {name}" })
}

fn find_station(story: Scenario, name: Str) -> BeachId {
  found = story.beaches.find_where(beach => beach.name == name and beach.has_station)
  BeachId(found else fail Mistake { reason: "there's no station named {name}" })
}

fn find_boat(story: Scenario, name: Str) -> BoatId {
  found = story.crews.find_where(crew => crew.name == name)
  BoatId(found else fail Mistake { reason: "there's no boat named {name}" })
}

fn find_node(story: Scenario, name: Str) -> Node {
  if story.crews.find_where(crew => crew.name == name) is some(id) { return :boat(BoatId(id)) }
  found = story.beaches.find_where(beach => beach.name == name and beach.has_station)
  :station(BeachId(found else fail Mistake { reason: "there's no boat or station named {name}" }))
}

fn parse_number(text: Str, highest: Int, unit: Str) -> Int {
  if text.parse_digits(10) is some(number) and 1 <= number <= highest { return number }
  fail Mistake { reason: "expected from 1 to {highest} {unit}, not {text}" }
}

fn parse_miles(text: Str) -> Coordinate { parse_number(text, chart.max_side, "miles") }
fn parse_speed(text: Str) -> Knots { parse_number(text, chart.max_knots, "knots") }

fn parse_memory(words: [Str]) -> Size? {
  if words is ["opts", "out"] { return none }
  if words is ["memory", digits]
      and digits.parse_digits(10) is some(number)
      and Size.of(number) is some(size) {
    return size
  }

  fail Mistake { reason: "expected 'memory REPORTS' or 'opts out'" }
}

fn parse_square(sea: Chart, text: Str) -> Square {
  (column, some(row)) = text.cut(',')
    else fail Mistake { reason: "expected a square such as 12,7, not {text}" }

  square = Square { column: parse_miles(column), row: parse_miles(row) }
  if not sea.has(square) { fail Mistake { reason: "{square} is off the chart" } }
  square
}

fn parse_time(text: Str) -> Minute {
  clock.parse(text) else fail Mistake {
    reason: "expected a time such as 05:30, or 05:30+1 for the next day, not {text}",
  }
}

fn parse_due(text: Str, now: Minute) -> Minute {
  due = parse_time(text)
  if due < now { fail Mistake { reason: "{text} has already passed" } }
  due
}
