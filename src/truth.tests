import ./parser

test "a boat is missed only while it's really late or in distress" {
  story = parser.parse("""
    chart 9 9
    station Kalpa 1,1
    boat Amal from Kalpa speed 4 opts out
    05:00 Amal leaves for Kalpa by 08:00
    06:00 Amal distress leak
    06:00 Amal slows to 1
    07:00 Amal all-clear
    09:00 Amal distress fire
    10:00 Amal lands Kalpa
    11:00 Amal leaves for Kalpa by 15:00
    18:00 bulletin
    """)
  (time, missed) = each(
    ("04:59", ""),
    ("06:00", "UNLISTED Amal is in distress in square 1,1\n"),
    ("08:00", ""),
    ("08:01", "UNLISTED Amal is late in square 1,1\n"),
    ("10:00", ""),
    ("11:00", ""),
  )
  expect missed_by([], story, clock.parse(time) else panic("a test gives a time")) == missed
}
