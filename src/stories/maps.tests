// Stories that show how an area is drawn.
import server/scenarios
import ./tool { expect_prints }

test "a map marks the area, the last news and the beaches, until the area fills the chart"
    with scenarios {
  input = """
    chart 14 8
    range boats 1 shore 1
    station Kalpa 2,1
    beach Sandspit 10,1
    boat Amal from Sandspit speed 2 memory 2
    boat Bela from Kalpa speed 8 memory 2
    05:00 Amal leaves for Sandspit by 09:00
    07:00 Amal at 9,4
    07:00 Bela leaves for Kalpa by 12:00
    08:00 Bela at 9,4
    09:00 Bela lands Kalpa
    09:10 bulletin
    16:00 bulletin
    """
  printed = """
    == 09:10 at Kalpa: 0 in distress, 1 overdue ==

    OVERDUE Amal, trip 1, due at Sandspit by 09:00, 0h10m late
      Last news  checked in at 08:07 in square 9,4
                 carried by Bela; reached Kalpa at 08:53
      Search     begin in square 9,4 and work toward Sandspit (10,1)
      Area       37 squares, after 1h03m at up to 2 knots
          1         6         11
        1 . .S. . . . . # # #B. . . .
        2 . . . . . . # # # # # . . .
        3 . . . . . # # # # # # # . .
        4 . . . . . # # # #X# # # . .
        5 . . . . . # # # # # # # . .
        6 . . . . . . # # # # # . . .
        7 . . . . . . . # # # . . . .
        8 . . . . . . . . . . . . . .
          # could be here   X last news   S station   B beach

    == 16:00 at Kalpa: 0 in distress, 1 overdue ==

    OVERDUE Amal, trip 1, due at Sandspit by 09:00, 7h00m late
      Last news  checked in at 08:07 in square 9,4
                 carried by Bela; reached Kalpa at 08:53
      Search     begin in square 9,4 and work toward Sandspit (10,1)
      Area       112 squares, after 7h53m at up to 2 knots, and more beyond the chart
                 the whole chart is marked


    """
  expect_prints(input, printed, command: "run")
}

test "a wide chart is drawn with several squares to a mark" with scenarios {
  input = """
    chart 45 9
    range boats 1 shore 40
    station Kalpa 1,1
    beach Cove 2,1
    beach Sandspit 22,1
    boat Amal from Sandspit speed 4 memory 0
    05:00 Amal leaves for Sandspit by 18:00
    07:00 Amal at 26,7
    07:00 Amal distress out of fuel
    07:01 lost Amal until 20:00
    07:45 bulletin
    """
  printed = """
    == 07:45 at Kalpa: 1 in distress, 0 overdue ==

    DISTRESS Amal, trip 1, due at Sandspit by 18:00
      Distress   "out of fuel" at 07:00 in square 26,7
                 heard directly; reached Kalpa at 07:00
      Last news  checked in at 07:00 in square 26,7
                 heard directly; reached Kalpa at 07:00
      Search     begin in square 26,7 and work outward
      Area       51 squares, after 0h45m at up to 4 knots, and more beyond the chart
          1         11        21        31        41
        1 .S. . . . . . . . . .B. . . . . . . . . . . .
        3 . . . . . . . . . . . # # # # . . . . . . . .
        5 . . . . . . . . . . # # # # # . . . . . . . .
        7 . . . . . . . . . . # # #X# # . . . . . . . .
        9 . . . . . . . . . . . # # # # . . . . . . . .
          # could be here   X last news   S station   B beach
          Each mark stands for 2 by 2 squares.


    """
  expect_prints(input, printed, command: "run")
}
