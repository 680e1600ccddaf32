import ./network { Network }
import ./parser

fn first_bulletin(text: Str) -> Text {
  story = parser.parse(text)
  var network = Network(story)
  network.run_through(story.bulletins[0])
  Bulletin { story, now: story.bulletins[0] }.write(network.stations)
}

const departure = """
  chart 30 12
  station Kalpa 1,1
  beach Spit 21,1
  boat Amal from Kalpa speed 5 memory 1
  05:00 Amal leaves for Kalpa by 14:00

  """

test "a search begins from a check-in that's later than the distress note" {
  text = first_bulletin(departure + "05:00 Amal distress leak\n06:00 Amal at 3,3\n06:00 bulletin")
  expect text.contains("Distress   \"leak\" at 05:00 in square 1,1")
  expect text.contains("Last news  checked in at 06:00 in square 3,3")
  expect text.contains("begin in square 3,3 and work outward")
}

test "a trip stays listed, with a remark, if only the next trip's landing gets ashore" {
  text = first_bulletin(
    departure + """
      10:00 Amal lands Spit
      11:00 Amal leaves for Spit by 13:00
      12:00 Amal lands Spit
      boat Bela from Spit speed 5 memory 1
      13:00 Bela leaves for Kalpa by 18:00
      17:00 Bela lands Kalpa
      18:00 bulletin
      """
  )
  expect text.contains("OVERDUE Amal, trip 1") and text.contains("landed at Spit at 12:00")
  expect text.contains("that was on trip 2, but trip 1 has no landing report")
  expect text.contains("begin by asking at Spit")
}
