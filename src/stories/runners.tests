// Stories of runners who ask at a beach, and of what they bring back.
import server/scenarios
import ./tool { expect_prints }

test "a runner brings back a late boat's landing report" with scenarios {
  input = """
    chart 24 6
    range boats 1 shore 2
    station Kalpa 2,1
    beach Sandspit 18,1
    runner Bike from Kalpa to Sandspit minutes 20
    boat Bela from Kalpa speed 4 memory 2
    08:00 Bela leaves for Sandspit by 13:30
    13:00 Bela lands Sandspit
    13:30 bulletin
    13:31 bulletin
    14:10 bulletin
    14:11 bulletin
    """
  printed = """
    == 13:30 at Kalpa: no boat is known to be overdue ==

    == 13:31 at Kalpa: 0 in distress, 1 overdue ==

    OVERDUE Bela, trip 1, due at Sandspit by 13:30, 0h01m late
      Last news  checked in at 08:37 in square 4,1
                 heard directly; reached Kalpa at 08:37
      Search     begin in square 4,1 and work toward Sandspit (18,1)
      Area       144 squares, after 4h54m at up to 4 knots, and more beyond the chart
                 rows 1-6: columns 1-24

    RUNNER Bike left Kalpa for Sandspit at 13:31, back at 14:11

    == 14:10 at Kalpa: 0 in distress, 1 overdue ==

    OVERDUE Bela, trip 1, due at Sandspit by 13:30, 0h40m late
      Last news  checked in at 08:37 in square 4,1
                 heard directly; reached Kalpa at 08:37
      Search     begin in square 4,1 and work toward Sandspit (18,1)
      Area       144 squares, after 5h33m at up to 4 knots, and more beyond the chart
                 rows 1-6: columns 1-24

    RUNNER Bike left Kalpa for Sandspit at 13:31, back at 14:11

    == 14:11 at Kalpa: no boat is known to be overdue ==


    """
  expect_prints(input, printed)
}

test "a runner who just misses a boat says so, and goes again" with scenarios {
  input = """
    chart 24 6
    range boats 1 shore 2
    station Kalpa 2,1
    beach Sandspit 18,1
    runner Bike from Kalpa to Sandspit minutes 20
    boat Amal from Kalpa speed 4 memory 2
    boat Bela from Kalpa speed 4 opts out
    # Amal lands one minute after the first visit. Bela takes no part.
    08:00 Amal leaves for Sandspit by 13:30
    13:52 Amal lands Sandspit
    08:00 Bela leaves for Kalpa by 12:00
    09:00 Bela at 3,4
    14:11 bulletin
    14:51 bulletin
    """
  printed = """
    == 14:11 at Kalpa: 0 in distress, 1 overdue ==

    OVERDUE Amal, trip 1, due at Sandspit by 13:30, 0h41m late
      Last news  checked in at 08:44 in square 4,1
                 heard directly; reached Kalpa at 08:44
      Asked      not ashore at Sandspit at 13:51
      Search     begin in square 4,1 and work toward Sandspit (18,1)
      Area       144 squares, after 5h27m at up to 4 knots, and more beyond the chart
      Truth      ashore in square 18,1, inside the area
                 rows 1-6: columns 1-24

    RUNNER Bike left Kalpa for Sandspit at 14:11, back at 14:51

    UNLISTED Bela is late in square 3,4

    == 14:51 at Kalpa: no boat is known to be overdue ==

    UNLISTED Bela is late in square 3,4


    """
  expect_prints(input, printed, command: "run --rows --truth")
}

test "a runner brings back a distress note from a boat whose radio is dead" with scenarios {
  input = """
    chart 24 6
    range boats 1 shore 2
    station Kalpa 2,1
    beach Sandspit 18,1
    runner Bike from Kalpa to Sandspit minutes 20
    boat Amal from Sandspit speed 1 memory 2
    boat Cora from Kalpa speed 6 memory 2
    # Cora lands in the minute of the visit, with Amal's note and a dead radio.
    08:00 Amal leaves for Sandspit by 18:00
    11:00 Amal at 18,4
    11:00 Amal distress engine failed
    09:00 Cora leaves for Sandspit by 12:30
    12:00 Cora at 18,4
    12:51 Cora lands Sandspit
    12:30 lost Cora until 20:00
    13:11 bulletin
    """
  printed = """
    == 13:11 at Kalpa: 1 in distress, 0 overdue ==

    DISTRESS Amal, trip 1, due at Sandspit by 18:00
      Distress   "engine failed" at 11:00 in square 18,4
                 carried by Cora, then Bike; reached Kalpa at 13:11
      Last news  checked in at 12:17 in square 18,4
                 carried by Cora, then Bike; reached Kalpa at 13:11
      Asked      not ashore at Sandspit at 12:51
      Search     begin in square 18,4 and work outward
      Area       9 squares, after 0h54m at up to 1 knot
                 rows 3-5: columns 17-19

    RUNNER Bike left Kalpa for Sandspit at 13:11, back at 13:51


    """
  expect_prints(input, printed)
}

test "a station that was cut off hears of a visit when its link is mended" with scenarios {
  input = """
    chart 24 6
    range boats 1 shore 2
    station Kalpa 2,1
    beach Sandspit 18,1
    station Mutwal 10,1
    runner Bike from Kalpa to Sandspit minutes 20
    boat Amal from Kalpa speed 3 memory 2
    # Mutwal hears of the visit only when its link is mended.
    08:00 Amal leaves for Sandspit by 13:30
    09:30 Amal at 4,5
    13:00 lost Kalpa Mutwal until 14:30
    14:20 bulletin
    14:30 bulletin
    """
  printed = """
    == 14:20 at Kalpa: 0 in distress, 1 overdue ==

    OVERDUE Amal, trip 1, due at Sandspit by 13:30, 0h50m late
      Last news  checked in at 08:40 in square 3,3
                 heard directly; reached Kalpa at 08:40
      Asked      not ashore at Sandspit at 13:51
      Search     begin in square 3,3 and work toward Sandspit (18,1)
      Area       123 squares, after 5h40m at up to 3 knots, and more beyond the chart
                 row 1: columns 1-20
                 rows 2-4: columns 1-21
                 rows 5-6: columns 1-20

    RUNNER Bike left Kalpa for Sandspit at 14:11, back at 14:51

    == 14:20 at Mutwal: 0 in distress, 1 overdue ==

    OVERDUE Amal, trip 1, due at Sandspit by 13:30, 0h50m late
      Last news  checked in at 08:40 in square 3,3
                 heard directly; reached Kalpa at 08:40
      Search     begin in square 3,3 and work toward Sandspit (18,1)
      Area       123 squares, after 5h40m at up to 3 knots, and more beyond the chart
                 row 1: columns 1-20
                 rows 2-4: columns 1-21
                 rows 5-6: columns 1-20

    == 14:30 at Kalpa, Mutwal: 0 in distress, 1 overdue ==

    OVERDUE Amal, trip 1, due at Sandspit by 13:30, 1h00m late
      Last news  checked in at 08:40 in square 3,3
                 heard directly; reached Kalpa at 08:40
      Asked      not ashore at Sandspit at 13:51
      Search     begin in square 3,3 and work toward Sandspit (18,1)
      Area       126 squares, after 5h50m at up to 3 knots, and more beyond the chart
                 rows 1-6: columns 1-21

    RUNNER Bike left Kalpa for Sandspit at 14:11, back at 14:51


    """
  expect_prints(input, printed)
}

test "a search begins outward from a landing once a runner has asked there" with scenarios {
  input = """
    chart 24 6
    range boats 1 shore 2
    station Kalpa 2,1
    beach Sandspit 18,1
    runner Bike from Kalpa to Sandspit minutes 20
    boat Bela from Kalpa speed 6 memory 2
    boat Cora from Sandspit speed 6 memory 2
    # Cora brings only Bela's second landing, and Bela has sailed again before the visit.
    04:00 Bela leaves for Sandspit by 13:00
    07:00 Bela lands Sandspit
    07:10 Bela leaves for Sandspit by 13:00
    08:00 Bela lands Sandspit
    12:00 Bela leaves for Sandspit by 20:00
    13:00 Bela at 20,5
    04:00 lost Bela Cora until 08:00
    09:00 Cora leaves for Kalpa by 13:00
    12:00 Cora lands Kalpa
    13:01 bulletin
    13:41 bulletin
    """
  printed = """
    == 13:01 at Kalpa: 0 in distress, 1 overdue ==

    OVERDUE Bela, trip 1, due at Sandspit by 13:00, 0h01m late
      Last news  landed at Sandspit at 08:00 in square 18,1
                 carried by Cora; reached Kalpa at 11:38
      Remark     that was on trip 2, but trip 1 has no landing report
      Search     begin by asking at Sandspit
      Area       144 squares, after 5h01m at up to 6 knots, and more beyond the chart
                 rows 1-6: columns 1-24

    RUNNER Bike left Kalpa for Sandspit at 13:01, back at 13:41

    == 13:41 at Kalpa: 0 in distress, 1 overdue ==

    OVERDUE Bela, trip 1, due at Sandspit by 13:00, 0h41m late
      Last news  landed at Sandspit at 08:00 in square 18,1
                 carried by Cora; reached Kalpa at 11:38
      Remark     that was on trip 2, but trip 1 has no landing report
      Asked      not ashore at Sandspit at 13:21
      Search     begin in square 18,1 and work outward
      Area       144 squares, after 5h41m at up to 6 knots, and more beyond the chart
                 rows 1-6: columns 1-24

    RUNNER Bike left Kalpa for Sandspit at 13:41, back at 14:21


    """
  expect_prints(input, printed)
}

test "a runner brings all of a boat's landings, and finds one at the wrong beach" with scenarios {
  input = """
    chart 24 6
    range boats 1 shore 2
    station Kalpa 2,1
    beach Sandspit 18,1
    beach Palmyra 10,1
    runner Truck from Kalpa to Palmyra minutes 15
    runner Bike from Kalpa to Sandspit minutes 20
    boat Bela from Kalpa speed 6 memory 0
    boat Devi from Kalpa speed 6 memory 0
    boat Esha from Kalpa speed 6 memory 0
    # Bela's two landings both come back. Esha landed at the wrong beach, and is found there
    # once Devi's being late sends Truck.
    04:00 Bela leaves for Sandspit by 12:00
    07:00 Bela lands Sandspit
    08:00 Bela leaves for Sandspit by 12:00
    09:00 Bela lands Sandspit
    08:00 Devi leaves for Palmyra by 13:00
    10:00 Devi lands Palmyra
    07:00 Esha leaves for Sandspit by 12:00
    09:00 Esha lands Palmyra
    13:10 bulletin
    13:31 bulletin
    14:01 bulletin
    """
  printed = """
    == 13:10 at Kalpa: 0 in distress, 2 overdue ==

    OVERDUE Esha, trip 1, due at Sandspit by 12:00, 1h10m late
      Last news  checked in at 07:30 in square 4,1
                 heard directly; reached Kalpa at 07:30
      Asked      not ashore at Sandspit at 12:21
      Search     begin in square 4,1 and work toward Sandspit (18,1)
      Area       144 squares, after 5h40m at up to 6 knots, and more beyond the chart
                 rows 1-6: columns 1-24

    OVERDUE Devi, trip 1, due at Palmyra by 13:00, 0h10m late
      Last news  checked in at 08:30 in square 4,1
                 heard directly; reached Kalpa at 08:30
      Search     begin in square 4,1 and work toward Palmyra (10,1)
      Area       144 squares, after 4h40m at up to 6 knots, and more beyond the chart
                 rows 1-6: columns 1-24

    RUNNER Truck left Kalpa for Palmyra at 13:01, back at 13:31
    RUNNER Bike left Kalpa for Sandspit at 12:41, back at 13:21

    == 13:31 at Kalpa: no boat is known to be overdue ==

    RUNNER Bike left Kalpa for Sandspit at 13:21, back at 14:01

    == 14:01 at Kalpa: no boat is known to be overdue ==


    """
  expect_prints(input, printed)
}
