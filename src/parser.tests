const coast = """
  # A comment, and then a blank line.

  chart 20 10
  range boats 1 shore 3
  station Kalpa 2,1
  beach Spit 18,1
  runner Bike from Kalpa to Spit minutes 1440
  boat Amal from Kalpa speed 4 memory 3
  boat Bela from Spit speed 5 opts out
  05:00 Amal leaves for Kalpa by 12:00
  07:00 Amal at 8,5
  """

const whole_day = coast + "\n" + """
  08:00 Amal plans Spit by 01:00+1
  09:00 Amal distress pump #2  failed
  09:00 Amal slows to 3
  09:30 Amal all-clear
  13:00 Amal lands Spit
  06:00 lost Amal until 07:00
  06:00 lost Kalpa Amal until 08:00
  18:00 bulletin
  """

test "every kind of line is read" {
  story = parse(whole_day)
  amal = story.crews[0]
  expect story.ranges == Ranges { boats: 1, shore: 3 } and story.bulletins == [1080]
  expect story.beaches.map(beach => beach.has_station) == [true, false]
  expect amal.memory == 3 and story.crews[1].memory is none
  expect amal.track.end() == Fix { at: 780, square: Square { column: 18, row: 1 } }
  expect amal.entries.map(entry => entry.action) == [
    :leave(BeachId(0), 720),
    :revise(BeachId(1), 1500),
    :distress("pump #2 failed"),
    :slow(3),
    :all_clear,
    :land(BeachId(1)),
  ]
  expect story.runners == [
    NamedRunner {
      name: "Bike",
      route: Route { station: BeachId(0), beach: BeachId(1), minutes: 1440 },
    },
  ]
  expect story.outages == [
    Outage { from: 360, until: 420, node: :boat(BoatId(0)), other: none },
    Outage { from: 360, until: 480, node: :station(BeachId(0)), other: :boat(BoatId(0)) },
  ]
}

const mistakes: List<(Text, Text)> = [
  ("06:00 Amal all-clear", "Amal's lines have to be in order of time"),
  ("07:00 Amal lands Spit", "Amal can't be in two squares at once"),
  ("08:00 Amal leaves for Spit by 12:00", "Amal is already at sea"),
  ("08:00 Bela distress leak", "Bela isn't at sea"),
  ("08:00 Bela slows to 1", "Bela isn't at sea"),
  ("06:59 Amal slows to 1", "Amal's lines have to be in order of time"),
  ("08:00 Amal slows to 4", "Amal's stated speed is already 4 knots"),
  ("08:00 Amal slows to 5", "Amal's stated speed is already 4 knots"),
  ("08:00 Amal slows to 0", "expected from 1 to 200 knots, not 0"),
  ("08:00 Amal slows to 1.5", "expected from 1 to 200 knots, not 1.5"),
  ("08:00 Amal at 21,1", "21,1 is off the chart"),
  ("08:00 Amal at 7", "expected a square such as 12,7, not 7"),
  ("08:00 Amal plans Spit by 07:59", "07:59 has already passed"),
  ("08:00 Amal lands Dover", "there's no beach named Dover"),
  ("08:00 Cora lands Spit", "there's no boat named Cora"),
  ("08:00 lost Spit until 09:00", "there's no boat or station named Spit"),
  ("08:00 lost Amal until 08:00", "a lost contact has to end after it begins"),
  ("08:00 lost Amal Amal until 09:00", "Amal can't lose contact with itself"),
  ("08:00 Amal distress \u{1b}[2J", "the line has a control character"),
  ("08:00", "expected bulletin, lost, or a boat and what it does"),
  ("beach Amal 3,1", "the name Amal is taken"),
  ("beach Cove", "expected 'beach NAME COLUMN,ROW'"),
  ("boat Cora from Spit speed 201 memory 1", "expected from 1 to 200 knots, not 201"),
  ("boat Cora from Spit speed 4 memory -1", "expected 'memory REPORTS' or 'opts out'"),
  ("runner Van from Spit to Kalpa minutes 5", "there's no station named Spit"),
  ("runner Van from Kalpa to Amal minutes 5", "there's no beach named Amal"),
  ("runner Van from Kalpa to Spit minutes 0", "expected from 1 to 1440 minutes, not 0"),
  ("runner Van from Kalpa to Spit minutes 1441", "expected from 1 to 1440 minutes, not 1441"),
  ("runner Van from Kalpa to Spit", "expected 'runner NAME from STATION to BEACH minutes MINUTES'"),
  ("runner Bike from Kalpa to Spit minutes 5", "the name Bike is taken"),
  ("runner Amal from Kalpa to Spit minutes 5", "the name Amal is taken"),
  ("runner Spit from Kalpa to Spit minutes 5", "the name Spit is taken"),
  ("boat Bike from Spit speed 4 memory 1", "the name Bike is taken"),
  ("beach Bike 3,1", "the name Bike is taken"),
  ("08:00 Bike leaves for Spit by 12:00", "there's no boat named Bike"),
  ("08:00 Amal lands Bike", "there's no beach named Bike"),
  ("08:00 lost Bike until 09:00", "there's no boat or station named Bike"),
  ("08:00 lost Amal Bike until 09:00", "there's no boat or station named Bike"),
  ("beach Cove 3,1", "a scenario needs a chart, a station and a line such as '18:00 bulletin'"),
]

test "a mistake is refused with its line and its reason" {
  for (line, reason) in mistakes {
    refusal: Invalid? = {
      _ = parse("{coast}\n{line}")
      none
    } catch invalid {
      invalid
    }

    expect refusal == Invalid { line_number: 12, reason }
  }
}

test "a crew can slow only below the speed that it has stated on this trip" {
  slowed = coast + "\n08:00 Amal slows to 2\n09:00 Amal all-clear\n18:00 bulletin\n"
  expect parse(slowed + "09:00 Amal slows to 1").crews[0].entries.last()?.action == :slow(1)
  expect parse(slowed + "09:00 Amal slows to {each(2, 3)}") fails Invalid { line_number: 15, .. }

  landed = slowed + "12:00 Amal lands Spit\n"
  expect parse(landed + "12:00 Amal slows to 1") fails Invalid { line_number: 16, .. }
  next_trip = landed + "12:00 Amal leaves for Spit by 15:00\n12:00 Amal slows to 3"
  expect parse(next_trip).crews[0].entries.last()?.action == :slow(3)
}

test "damaged input is read or refused, without a panic" (position: u16, damage: Text, cut: u8) {
  at = Int(position) % whole_day.size
  rest = whole_day[min(at + Int(cut), whole_day.size)..]
  _ = parse("{whole_day[..at]}{damage}{rest}") catch invalid { expect invalid.line_number >= 1 }
}

expect parse("chart 5 5\nbeach Spit 1,1\n18:00 bulletin") fails Invalid { line_number: 3, .. }
