// Stories of news that is passed on, from boat to boat and from station to station.
import server/scenarios
import ./tool { expect_prints }

test "news that's passed along a harbor after idle days has its carriers and its minute"
    with scenarios {
  input = """
    chart 30 12
    station Kalpa 1,1
    beach Palmyra 5,1
    beach Reef 7,1
    beach Sandspit 9,1
    boat Amal from Kalpa speed 4 memory 2
    boat Bela from Reef speed 4 memory 2
    boat Cora from Palmyra speed 4 memory 2
    05:00 Amal leaves for Sandspit by 12:00
    05:01 lost Amal until 03:00+3
    10:00 Amal lands Sandspit
    11:00 Amal leaves for Sandspit by 16:00
    15:00 Amal lands Sandspit
    03:01+3 bulletin
    12:00+7 bulletin
    """
  printed = """
    == 03:01+3 at Kalpa: 0 in distress, 1 overdue ==

    OVERDUE Amal, trip 1, due at Sandspit by 12:00, 63h01m late
      Last news  checked in at 05:00 in square 1,1
                 heard directly; reached Kalpa at 05:00
      Search     begin in square 1,1 and work toward Sandspit (9,1)
      Area       360 squares, after 70h01m at up to 4 knots, and more beyond the chart
                 rows 1-12: columns 1-30

    == 12:00+7 at Kalpa: 0 in distress, 1 overdue ==

    OVERDUE Amal, trip 1, due at Sandspit by 12:00, 168h00m late
      Last news  landed at Sandspit at 15:00 in square 9,1
                 carried by Bela, then Cora; reached Kalpa at 03:02+3
      Remark     that was on trip 2, but trip 1 has no landing report
      Search     begin by asking at Sandspit
      Area       360 squares, after 165h00m at up to 4 knots, and more beyond the chart
                 rows 1-12: columns 1-30


    """
  expect_prints(input, printed)
}
