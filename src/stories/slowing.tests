// Stories of crews who state a lower speed, and of the areas that are drawn for them.
import server/scenarios { run_command }
import ./tool { expect_prints, with_tool }

test "a check-in after slowing keeps the area small" with scenarios {
  input = """
    chart 40 40
    range boats 1 shore 3
    station Kalpa 20,1
    boat Amal from Kalpa speed 5 memory 2
    boat Bela from Kalpa speed 10 memory 2
    04:00 Amal leaves for Kalpa by 18:00
    09:00 Amal at 20,24
    09:30 Amal distress engine failed
    09:45 Amal slows to 1
    07:00 Bela leaves for Kalpa by 14:00
    10:00 Bela at 20,24
    13:00 Bela lands Kalpa
    13:00 bulletin
    """
  printed = """
    == 13:00 at Kalpa: 1 in distress, 0 overdue ==

    DISTRESS Amal, trip 1, due at Kalpa by 18:00
      Distress   "engine failed" at 09:30 in square 20,24
                 carried by Bela; reached Kalpa at 12:37
      Last news  checked in at 10:07 in square 20,24
                 carried by Bela; reached Kalpa at 12:37
      Search     begin in square 20,24 and work outward
      Area       49 squares, after 2h53m at up to 1 knot
                 rows 21-27: columns 17-23


    """
  expect_prints(input, printed)
}

test "a distress note written after slowing states the lower speed" with scenarios {
  input = """
    chart 40 40
    range boats 1 shore 3
    station Kalpa 20,1
    boat Amal from Kalpa speed 5 memory 2
    boat Bela from Kalpa speed 10 memory 1
    04:00 Amal leaves for Kalpa by 18:00
    09:00 Amal at 20,24
    09:30 Amal slows to 1
    09:30 Amal distress engine failed
    07:00 Bela leaves for Kalpa by 14:00
    10:00 Bela at 20,24
    13:00 Bela lands Kalpa
    13:00 bulletin
    """
  printed = """
    == 13:00 at Kalpa: 1 in distress, 0 overdue ==

    DISTRESS Amal, trip 1, due at Kalpa by 18:00
      Last news  "engine failed" at 09:30 in square 20,24
                 carried by Bela; reached Kalpa at 12:37
      Search     begin in square 20,24 and work outward
      Area       69 squares, after 3h30m at up to 1 knot
                 row 20: columns 18-22
                 row 21: columns 17-23
                 rows 22-26: columns 16-24
                 row 27: columns 17-23
                 row 28: columns 18-22


    """
  expect_prints(input, printed)
}

test "a distress note written before slowing, in the same minute, states the higher speed"
    with scenarios {
  input = """
    chart 40 40
    range boats 1 shore 3
    station Kalpa 20,1
    boat Amal from Kalpa speed 5 memory 2
    boat Bela from Kalpa speed 10 memory 1
    04:00 Amal leaves for Kalpa by 18:00
    09:00 Amal at 20,24
    09:30 Amal distress engine failed
    09:30 Amal slows to 1
    07:00 Bela leaves for Kalpa by 14:00
    10:00 Bela at 20,24
    13:00 Bela lands Kalpa
    13:00 bulletin
    """
  printed = """
    == 13:00 at Kalpa: 1 in distress, 0 overdue ==

    DISTRESS Amal, trip 1, due at Kalpa by 18:00
      Last news  "engine failed" at 09:30 in square 20,24
                 carried by Bela; reached Kalpa at 12:37
      Search     begin in square 20,24 and work outward
      Area       1,089 squares, after 3h30m at up to 5 knots, and more beyond the chart
                 row 6: columns 15-25
                 row 7: columns 12-28
                 row 8: columns 10-30
                 row 9: columns 9-31
                 row 10: columns 8-32
                 row 11: columns 7-33
                 row 12: columns 6-34
                 row 13: columns 5-35
                 rows 14-15: columns 4-36
                 rows 16-18: columns 3-37
                 rows 19-29: columns 2-38
                 rows 30-32: columns 3-37
                 rows 33-34: columns 4-36
                 row 35: columns 5-35
                 row 36: columns 6-34
                 row 37: columns 7-33
                 row 38: columns 8-32
                 row 39: columns 9-31
                 row 40: columns 10-30


    """
  expect_prints(input, printed)
}

test "after slowing twice, an all-clear and a revised plan keep the lowest speed" with scenarios {
  input = """
    chart 40 40
    range boats 1 shore 30
    station Kalpa 20,1
    boat Amal from Kalpa speed 5 memory 2
    04:00 Amal leaves for Kalpa by 18:00
    09:00 Amal at 20,24
    09:00 Amal distress mast broken
    09:05 Amal slows to 3
    09:10 Amal slows to 2
    09:20 Amal all-clear
    09:30 Amal plans Kalpa by 11:00
    10:01 lost Amal until 20:00
    11:00 bulletin
    11:30 bulletin
    """
  printed = """
    == 11:00 at Kalpa: no boat is known to be overdue ==

    == 11:30 at Kalpa: 0 in distress, 1 overdue ==

    OVERDUE Amal, trip 1, due at Kalpa by 11:00 (revised), 0h30m late
      Last news  checked in at 10:00 in square 20,24
                 heard directly; reached Kalpa at 10:00
      Search     begin in square 20,24 and work toward Kalpa (20,1)
      Area       61 squares, after 1h30m at up to 2 knots
                 row 20: columns 19-21
                 rows 21-22: columns 17-23
                 rows 23-25: columns 16-24
                 rows 26-27: columns 17-23
                 row 28: columns 19-21


    """
  expect_prints(input, printed)
}

test "a station uses the lower speed only once it has a report that states it" with scenarios {
  input = """
    chart 40 40
    range boats 1 shore 30
    station Kalpa 20,1
    station Mutwal 24,1
    boat Amal from Kalpa speed 5 memory 2
    04:00 Amal leaves for Kalpa by 10:30
    09:00 Amal at 20,24
    10:00 Amal slows to 1
    10:00 lost Amal Mutwal until 20:00
    10:01 lost Amal until 20:00
    09:00 lost Kalpa Mutwal until 11:30
    11:00 bulletin
    12:00 bulletin
    """
  printed = """
    == 11:00 at Kalpa: 0 in distress, 1 overdue ==

    OVERDUE Amal, trip 1, due at Kalpa by 10:30, 0h30m late
      Last news  checked in at 10:00 in square 20,24
                 heard directly; reached Kalpa at 10:00
      Search     begin in square 20,24 and work toward Kalpa (20,1)
      Area       21 squares, after 1h00m at up to 1 knot
                 row 22: columns 19-21
                 rows 23-25: columns 18-22
                 row 26: columns 19-21

    == 11:00 at Mutwal: 0 in distress, 1 overdue ==

    OVERDUE Amal, trip 1, due at Kalpa by 10:30, 0h30m late
      Last news  checked in at 09:59 in square 20,24
                 heard directly; reached Mutwal at 09:59
      Search     begin in square 20,24 and work toward Kalpa (20,1)
      Area       129 squares, after 1h01m at up to 5 knots
                 row 18: columns 19-21
                 row 19: columns 16-24
                 rows 20-22: columns 15-25
                 rows 23-25: columns 14-26
                 rows 26-28: columns 15-25
                 row 29: columns 16-24
                 row 30: columns 19-21

    == 12:00 at Kalpa, Mutwal: 0 in distress, 1 overdue ==

    OVERDUE Amal, trip 1, due at Kalpa by 10:30, 1h30m late
      Last news  checked in at 10:00 in square 20,24
                 heard directly; reached Kalpa at 10:00
      Search     begin in square 20,24 and work toward Kalpa (20,1)
      Area       37 squares, after 2h00m at up to 1 knot
                 row 21: columns 19-21
                 row 22: columns 18-22
                 rows 23-25: columns 17-23
                 row 26: columns 18-22
                 row 27: columns 19-21


    """
  expect_prints(input, printed)
}

test "a slowed boat's next trip begins at her declared speed" with scenarios {
  input = """
    chart 40 40
    range boats 1 shore 30
    station Kalpa 20,1
    boat Amal from Kalpa speed 5 memory 2
    04:00 Amal leaves for Kalpa by 09:00
    04:30 Amal at 20,3
    04:30 Amal slows to 2
    06:00 Amal lands Kalpa
    07:00 Amal leaves for Kalpa by 12:30
    12:00 Amal at 20,24
    12:01 lost Amal until 20:00
    13:00 bulletin
    """
  printed = """
    == 13:00 at Kalpa: 0 in distress, 1 overdue ==

    OVERDUE Amal, trip 2, due at Kalpa by 12:30, 0h30m late
      Last news  checked in at 12:00 in square 20,24
                 heard directly; reached Kalpa at 12:00
      Search     begin in square 20,24 and work toward Kalpa (20,1)
      Area       129 squares, after 1h00m at up to 5 knots
                 row 18: columns 19-21
                 row 19: columns 16-24
                 rows 20-22: columns 15-25
                 rows 23-25: columns 14-26
                 rows 26-28: columns 15-25
                 row 29: columns 16-24
                 row 30: columns 19-21


    """
  expect_prints(input, printed)
}

// At one knot, Amal could be at Sandspit by 09:00. She lands there unheard, and sails again.
test "a slowed boat is still inside her area on a next trip that nobody has heard of"
    with scenarios {
  input = """
    chart 40 40
    range boats 1 shore 30
    station Kalpa 10,1
    beach Sandspit 20,1
    boat Amal from Kalpa speed 5 memory 2
    04:00 Amal leaves for Sandspit by 08:00
    07:00 Amal at 20,4
    07:00 Amal slows to 1
    07:01 lost Amal until 20:00
    10:00 Amal lands Sandspit
    10:00 Amal leaves for Kalpa by 20:00
    14:00 Amal at 20,21
    09:00 bulletin
    14:00 bulletin
    """
  with_tool(() => {
    printed = run_command("run --rows --truth", input: input).stdout
    expect printed.contains("after 2h00m at up to 1 knot\n")
    expect printed.contains("after 7h00m at up to 5 knots")
    expect printed.contains("at sea in square 20,21, inside the area")
  })
}
