// Stories of an all-clear that a station still needs after its boat has landed.
import server/scenarios
import ./tool { expect_prints }

test "an all-clear is still carried to a cut-off station after a call that closes its trip"
    with scenarios {
  input = """
    chart 30 12
    station Kalpa 1,1
    station Mutwal 20,1
    boat Amal from Mutwal speed 6 memory 3
    boat Cora from Kalpa speed 6 memory 3
    00:00 lost Kalpa Mutwal until 23:00
    05:00 Amal leaves for Kalpa by 12:00
    05:10 Amal distress engine failed
    06:00 Amal at 20,6
    07:00 Amal all-clear
    09:00 Amal at 8,8
    11:00 Amal lands Kalpa
    05:00 Cora leaves for Mutwal by 18:00
    09:00 Cora at 8,8
    11:00 Cora at 8,8
    12:00 Cora at 4,3
    15:00 Cora lands Mutwal
    16:00 bulletin
    """
  printed = """
    == 16:00 at Kalpa: no boat is known to be overdue ==

    == 16:00 at Mutwal: 0 in distress, 1 overdue ==

    OVERDUE Amal, trip 1, due at Kalpa by 12:00, 4h00m late
      Last news  gave the all-clear at 07:00 in square 16,7
                 carried by Cora; reached Mutwal at 14:16
      Search     begin in square 16,7 and work toward Kalpa (1,1)
      Area       360 squares, after 9h00m at up to 6 knots, and more beyond the chart
                 rows 1-12: columns 1-30


    """
  expect_prints(input, printed)
}

test "a boat that knows of a landing still takes that trip's all-clear" with scenarios {
  input = """
    chart 30 12
    station Kalpa 1,1
    station Mutwal 20,1
    beach Sandspit 10,10
    boat Amal from Mutwal speed 6 memory 3
    boat Cora from Kalpa speed 6 memory 3
    boat Devi from Sandspit speed 4 memory 3
    00:00 lost Kalpa Mutwal until 23:00
    00:00 lost Amal Cora until 23:00
    05:00 Amal leaves for Kalpa by 12:00
    05:10 Amal distress engine failed
    06:00 Amal at 20,6
    07:00 Amal all-clear
    09:00 Amal at 10,9
    11:30 Amal lands Kalpa
    12:00 Cora leaves for Mutwal by 20:00
    14:30 Cora at 10,9
    17:00 Cora lands Mutwal
    14:00 bulletin
    18:00 bulletin
    """
  printed = """
    == 14:00 at Kalpa: no boat is known to be overdue ==

    == 14:00 at Mutwal: 1 in distress, 0 overdue ==

    DISTRESS Amal, trip 1, due at Kalpa by 12:00, 2h00m late
      Distress   "engine failed" at 05:10 in square 20,2
                 heard directly; reached Mutwal at 05:10
      Last news  checked in at 05:48 in square 20,5
                 heard directly; reached Mutwal at 05:48
      Search     begin in square 20,5 and work outward
      Area       360 squares, after 8h12m at up to 6 knots, and more beyond the chart
                 rows 1-12: columns 1-30

    == 18:00 at Kalpa: no boat is known to be overdue ==

    == 18:00 at Mutwal: 0 in distress, 1 overdue ==

    OVERDUE Amal, trip 1, due at Kalpa by 12:00, 6h00m late
      Last news  gave the all-clear at 07:00 in square 17,7
                 carried by Devi, then Cora; reached Mutwal at 16:14
      Search     begin in square 17,7 and work toward Kalpa (1,1)
      Area       360 squares, after 11h00m at up to 6 knots, and more beyond the chart
                 rows 1-12: columns 1-30


    """
  expect_prints(input, printed)
}

test "a landing report takes the place of its trip's all-clear in a carrier's memory"
    with scenarios {
  input = """
    chart 30 12
    station Kalpa 1,1
    station Mutwal 20,1
    boat Amal from Mutwal speed 6 memory 1
    boat Cora from Kalpa speed 6 memory 1
    00:00 lost Kalpa Mutwal until 23:00
    05:00 Amal leaves for Kalpa by 12:00
    05:10 Amal distress engine failed
    06:00 Amal at 20,6
    07:00 Amal all-clear
    11:00 Amal lands Kalpa
    12:00 Cora leaves for Mutwal by 18:00
    16:00 Cora lands Mutwal
    12:00 bulletin
    16:00 bulletin
    """
  printed = """
    == 12:00 at Kalpa: no boat is known to be overdue ==

    == 12:00 at Mutwal: 1 in distress, 0 overdue ==

    DISTRESS Amal, trip 1, due at Kalpa by 12:00
      Distress   "engine failed" at 05:10 in square 20,2
                 heard directly; reached Mutwal at 05:10
      Last news  checked in at 05:48 in square 20,5
                 heard directly; reached Mutwal at 05:48
      Search     begin in square 20,5 and work outward
      Area       360 squares, after 6h12m at up to 6 knots, and more beyond the chart
                 rows 1-12: columns 1-30

    == 16:00 at Kalpa, Mutwal: no boat is known to be overdue ==


    """
  expect_prints(input, printed)
}
