// Stories of when a landing or an all-clear counts as fresher than it is.
import server/scenarios
import ./tool { expect_prints }

test "a landing that's already ashore doesn't shut out the only news of a late boat"
    with scenarios {
  input = """
    chart 30 12
    station Kalpa 1,1
    beach Sandspit 20,1
    boat Amal from Sandspit speed 4 memory 1
    boat Bela from Kalpa speed 4 memory 1
    boat Cora from Kalpa speed 6 memory 1
    01:00 Bela leaves for Kalpa by 07:00
    06:00 Bela lands Kalpa
    05:00 Amal leaves for Sandspit by 12:00
    09:00 Amal at 12,8
    06:30 Cora leaves for Kalpa by 14:00
    09:00 Cora at 12,8
    11:00 Cora at 12,8
    13:30 Cora lands Kalpa
    18:00 bulletin
    """
  printed = """
    == 18:00 at Kalpa: 0 in distress, 1 overdue ==

    OVERDUE Amal, trip 1, due at Sandspit by 12:00, 6h00m late
      Last news  checked in at 11:22 in square 12,8
                 carried by Cora; reached Kalpa at 12:44
      Search     begin in square 12,8 and work toward Sandspit (20,1)
      Area       360 squares, after 6h38m at up to 4 knots, and more beyond the chart
                 rows 1-12: columns 1-30


    """
  expect_prints(input, printed)
}

test "an all-clear that's already ashore doesn't shut out the only news of a late boat"
    with scenarios {
  input = """
    chart 30 12
    station Kalpa 1,1
    beach Sandspit 20,1
    boat Amal from Sandspit speed 4 memory 1
    boat Bela from Kalpa speed 4 memory 1
    boat Cora from Kalpa speed 6 memory 1
    05:00 Bela leaves for Kalpa by 20:00
    05:30 Bela distress engine failed
    06:00 Bela at 2,2
    06:00 Bela all-clear
    06:10 lost Bela until 23:00
    05:00 Amal leaves for Sandspit by 12:00
    09:00 Amal at 12,8
    06:30 Cora leaves for Kalpa by 14:00
    09:00 Cora at 12,8
    11:00 Cora at 12,8
    13:30 Cora lands Kalpa
    18:00 bulletin
    """
  printed = """
    == 18:00 at Kalpa: 0 in distress, 1 overdue ==

    OVERDUE Amal, trip 1, due at Sandspit by 12:00, 6h00m late
      Last news  checked in at 11:22 in square 12,8
                 carried by Cora; reached Kalpa at 12:44
      Search     begin in square 12,8 and work toward Sandspit (20,1)
      Area       360 squares, after 6h38m at up to 4 knots, and more beyond the chart
                 rows 1-12: columns 1-30


    """
  expect_prints(input, printed)
}

test "a landing that was only heard from a boat keeps its head start" with scenarios {
  input = """
    chart 30 12
    station Kalpa 1,1
    beach Sandspit 20,1
    boat Amal from Sandspit speed 4 memory 1
    boat Bela from Kalpa speed 4 memory 1
    boat Cora from Sandspit speed 6 memory 1
    00:00 Bela leaves for Sandspit by 07:00
    06:00 Bela lands Sandspit
    05:00 Amal leaves for Sandspit by 12:00
    09:00 Amal at 12,8
    06:30 Cora leaves for Kalpa by 14:00
    09:00 Cora at 12,8
    11:00 Cora at 12,8
    13:30 Cora lands Kalpa
    12:00 bulletin
    18:00 bulletin
    """
  printed = """
    == 12:00 at Kalpa: 0 in distress, 1 overdue ==

    OVERDUE Bela, trip 1, due at Sandspit by 07:00, 5h00m late
      Last news  checked in at 01:16 in square 5,1
                 heard directly; reached Kalpa at 01:16
      Search     begin in square 5,1 and work toward Sandspit (20,1)
      Area       360 squares, after 10h44m at up to 4 knots, and more beyond the chart
                 rows 1-12: columns 1-30

    == 18:00 at Kalpa: no boat is known to be overdue ==


    """
  expect_prints(input, printed)
}
