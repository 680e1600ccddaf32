// Stories of which distress notes a boat keeps, and when she lets one go.
import server/scenarios
import ./tool { expect_prints }

// Dina brings Bela's second landing report to Kalpa, but nobody brings her first.
test "a station clears a landed trip's note, though an earlier landing report is missing"
    with scenarios {
  input = """
    chart 16 8
    range boats 1 shore 1
    station Kalpa 1,1
    beach Sandspit 16,1
    boat Amal from Sandspit speed 4 memory 0
    boat Bela from Sandspit speed 4 memory 0
    boat Cora from Kalpa speed 5 memory 1
    boat Dina from Kalpa speed 5 memory 1
    03:00 Bela leaves for Sandspit by 05:00
    04:00 Bela lands Sandspit
    05:00 Bela leaves for Sandspit by 12:00
    07:00 Bela at 10,5
    07:00 Bela distress taking water
    08:00 Bela at 10,5
    10:00 Bela lands Sandspit
    05:00 Cora leaves for Kalpa by 12:00
    07:15 Cora at 10,5
    09:30 Cora lands Kalpa
    07:00 Dina leaves for Kalpa by 14:00
    10:30 Dina at 16,1
    14:00 Dina lands Kalpa
    11:00 lost Cora Dina until 00:00+2
    00:00 lost Amal until 07:00+1
    04:00+1 Amal leaves for Sandspit by 10:00+1
    07:00+1 Amal at 8,7
    05:00+1 Cora leaves for Kalpa by 12:00+1
    08:00+1 Cora at 8,7
    10:30+1 Cora lands Kalpa
    11:00+1 bulletin
    """
  printed = """
    == 11:00+1 at Kalpa: 0 in distress, 1 overdue ==

    OVERDUE Amal, trip 1, due at Sandspit by 10:00+1, 1h00m late
      Last news  checked in at 08:16+1 in square 8,7
                 carried by Cora; reached Kalpa at 10:14+1
      Search     begin in square 8,7 and work toward Sandspit (16,1)
      Area       128 squares, after 2h44m at up to 4 knots, and more beyond the chart
                 rows 1-8: columns 1-16


    """
  expect_prints(input, printed)
}

// Kalpa has closed only Amal's second trip when Cora calls there, on her way to Mutwal.
test "a later trip's landing doesn't clear an earlier trip's note" with scenarios {
  input = """
    chart 16 8
    range boats 1 shore 1
    station Kalpa 1,1
    station Mutwal 16,1
    beach Sandspit 8,1
    boat Amal from Sandspit speed 4 memory 0
    boat Cora from Sandspit speed 5 memory 1
    boat Dina from Kalpa speed 5 memory 1
    00:00 lost Kalpa Mutwal until 20:00
    04:00 Amal leaves for Sandspit by 07:00
    05:00 Amal at 8,4
    05:00 Amal distress taking water
    06:00 Amal lands Sandspit
    06:30 Amal leaves for Sandspit by 09:00
    07:30 Amal lands Sandspit
    04:00 Cora leaves for Mutwal by 18:00
    05:00 Cora at 8,4
    05:10 lost Amal Cora until 20:00
    00:00 lost Cora Dina until 20:00
    06:00 Cora at 6,7
    10:00 Cora at 6,7
    12:00 Cora at 1,1
    15:00 Cora lands Mutwal
    06:30 Dina leaves for Kalpa by 12:00
    08:00 Dina at 8,1
    09:30 Dina lands Kalpa
    15:30 bulletin
    """
  printed = """
    == 15:30 at Kalpa: 1 in distress, 0 overdue ==

    DISTRESS Amal, trip 1, due at Sandspit by 07:00, 8h30m late
      Distress   "taking water" at 05:00 in square 8,4
                 carried by Cora; reached Kalpa at 11:45
      Last news  landed at Sandspit at 07:30 in square 8,1
                 carried by Dina; reached Kalpa at 09:17
      Remark     that was on trip 2, but trip 1 has no landing report
      Search     begin by asking at Sandspit
      Area       128 squares, after 8h00m at up to 4 knots, and more beyond the chart
                 rows 1-8: columns 1-16

    == 15:30 at Mutwal: 1 in distress, 0 overdue ==

    DISTRESS Amal, trip 1, due at Sandspit by 07:00, 8h30m late
      Last news  "taking water" at 05:00 in square 8,4
                 carried by Cora; reached Mutwal at 14:48
      Search     begin in square 8,4 and work outward
      Area       128 squares, after 10h30m at up to 4 knots, and more beyond the chart
                 rows 1-8: columns 1-16


    """
  expect_prints(input, printed)
}

// Cora has no room for Bela's all-clear, and then meets Dina, who still has Bela's note.
test "a stale copy of a note that was called off doesn't push out one that stands" with scenarios {
  input = """
    chart 16 8
    range boats 1 shore 1
    station Kalpa 1,1
    beach Sandspit 16,1
    boat Amal from Sandspit speed 4 memory 0
    boat Bela from Sandspit speed 4 memory 0
    boat Cora from Kalpa speed 5 memory 1
    boat Dina from Sandspit speed 5 memory 1
    04:00 Amal leaves for Sandspit by 18:00
    07:00 Amal at 10,8
    07:00 Amal distress sinking
    06:00 Bela leaves for Sandspit by 18:00
    07:30 Bela at 12,4
    07:30 Bela distress net in the propeller
    08:30 Bela all-clear
    06:00 Dina leaves for Sandspit by 18:00
    07:30 Dina at 12,4
    07:40 Dina at 12,4
    09:00 Dina at 6,3
    06:00 Cora leaves for Kalpa by 18:00
    07:30 Cora at 3,8
    09:00 Cora at 10,8
    10:00 Cora at 12,4
    11:30 Cora at 6,3
    13:00 Cora lands Kalpa
    13:30 bulletin
    """
  printed = """
    == 13:30 at Kalpa: 1 in distress, 0 overdue ==

    DISTRESS Amal, trip 1, due at Sandspit by 18:00
      Last news  "sinking" at 07:00 in square 10,8
                 carried by Cora; reached Kalpa at 12:44
      Search     begin in square 10,8 and work outward
      Area       128 squares, after 6h30m at up to 4 knots, and more beyond the chart
                 rows 1-8: columns 1-16


    """
  expect_prints(input, printed)
}

// Cora never hears Bela's all-clear from Bela, but Kalpa has it.
test "a station's word of an all-clear frees the room that the note took" with scenarios {
  input = """
    chart 16 8
    range boats 1 shore 1
    station Kalpa 1,1
    beach Sandspit 16,1
    boat Amal from Sandspit speed 4 memory 0
    boat Bela from Kalpa speed 4 memory 0
    boat Cora from Kalpa speed 5 memory 1
    05:00 Bela leaves for Kalpa by 20:00
    05:15 Bela at 2,1
    05:15 Bela distress fouled anchor
    05:30 lost Bela Cora until 20:00
    06:00 Bela all-clear
    04:00 Amal leaves for Sandspit by 10:00
    07:00 Amal at 8,7
    06:30 Cora leaves for Kalpa by 12:00
    08:30 Cora at 8,7
    10:30 Cora lands Kalpa
    11:00 bulletin
    """
  printed = """
    == 11:00 at Kalpa: 0 in distress, 1 overdue ==

    OVERDUE Amal, trip 1, due at Sandspit by 10:00, 1h00m late
      Last news  checked in at 08:42 in square 8,7
                 carried by Cora; reached Kalpa at 10:17
      Search     begin in square 8,7 and work toward Sandspit (16,1)
      Area       128 squares, after 2h18m at up to 4 knots, and more beyond the chart
                 rows 1-8: columns 1-16


    """
  expect_prints(input, printed)
}

test "a note that's already ashore gives way to an older one that isn't" with scenarios {
  input = """
    chart 16 8
    range boats 1 shore 1
    station Kalpa 1,1
    boat Amal from Kalpa speed 4 memory 0
    boat Bela from Kalpa speed 4 memory 0
    boat Cora from Kalpa speed 5 memory 1
    05:00 Amal leaves for Kalpa by 18:00
    07:30 Amal at 8,6
    07:30 Amal distress sinking
    07:45 Bela leaves for Kalpa by 18:00
    08:00 Bela at 2,1
    08:00 Bela distress engine failed
    08:30 Cora leaves for Kalpa by 18:00
    10:30 Cora at 8,6
    12:30 Cora at 8,6
    14:30 Cora lands Kalpa
    15:00 bulletin
    """
  printed = """
    == 15:00 at Kalpa: 2 in distress, 0 overdue ==

    DISTRESS Amal, trip 1, due at Kalpa by 18:00
      Last news  "sinking" at 07:30 in square 8,6
                 carried by Cora; reached Kalpa at 14:17
      Search     begin in square 8,6 and work outward
      Area       128 squares, after 7h30m at up to 4 knots, and more beyond the chart
                 rows 1-8: columns 1-16

    DISTRESS Bela, trip 1, due at Kalpa by 18:00
      Distress   "engine failed" at 08:00 in square 2,1
                 heard directly; reached Kalpa at 08:00
      Last news  checked in at 15:00 in square 2,1
                 heard directly; reached Kalpa at 15:00
      Search     begin in square 2,1 and work outward
      Area       6 squares, after 0h00m at up to 4 knots
                 rows 1-2: columns 1-3


    """
  expect_prints(input, printed)
}

test "a new note isn't taken to be ashore or called off because an earlier one was" with scenarios {
  input = """
    chart 16 8
    range boats 1 shore 1
    station Kalpa 1,1
    boat Amal from Kalpa speed 4 memory 0
    boat Bela from Kalpa speed 4 memory 0
    boat Cora from Kalpa speed 5 memory 1
    04:00 Amal leaves for Kalpa by 18:00
    04:15 Amal at 2,1
    04:15 Amal distress small leak
    05:00 Amal at 2,1
    05:00 Amal all-clear
    07:30 Amal at 8,6
    07:30 Amal distress sinking
    07:45 Bela leaves for Kalpa by 19:00
    08:00 Bela at 2,1
    08:00 Bela distress engine failed
    08:30 Cora leaves for Kalpa by 18:00
    10:30 Cora at 8,6
    12:30 Cora lands Kalpa
    13:00 bulletin
    """
  printed = """
    == 13:00 at Kalpa: 2 in distress, 0 overdue ==

    DISTRESS Amal, trip 1, due at Kalpa by 18:00
      Last news  "sinking" at 07:30 in square 8,6
                 carried by Cora; reached Kalpa at 12:17
      Search     begin in square 8,6 and work outward
      Area       128 squares, after 5h30m at up to 4 knots, and more beyond the chart
                 rows 1-8: columns 1-16

    DISTRESS Bela, trip 1, due at Kalpa by 19:00
      Distress   "engine failed" at 08:00 in square 2,1
                 heard directly; reached Kalpa at 08:00
      Last news  checked in at 13:00 in square 2,1
                 heard directly; reached Kalpa at 13:00
      Search     begin in square 2,1 and work outward
      Area       6 squares, after 0h00m at up to 4 knots
                 rows 1-2: columns 1-3


    """
  expect_prints(input, printed)
}

test "a second note isn't taken to be ashore because the first is" with scenarios {
  input = """
    chart 16 8
    range boats 1 shore 1
    station Kalpa 1,1
    boat Amal from Kalpa speed 4 memory 0
    boat Bela from Kalpa speed 4 memory 0
    boat Cora from Kalpa speed 5 memory 1
    04:00 Amal leaves for Kalpa by 18:00
    04:15 Amal at 2,1
    04:15 Amal distress no rudder
    07:30 Amal at 8,6
    07:30 Amal distress man overboard
    07:45 Bela leaves for Kalpa by 19:00
    08:00 Bela at 2,1
    08:00 Bela distress engine failed
    08:30 Cora leaves for Kalpa by 18:00
    10:30 Cora at 8,6
    12:30 Cora lands Kalpa
    13:00 bulletin
    """
  printed = """
    == 13:00 at Kalpa: 2 in distress, 0 overdue ==

    DISTRESS Amal, trip 1, due at Kalpa by 18:00
      Last news  "no rudder; man overboard" at 07:30 in square 8,6
                 carried by Cora; reached Kalpa at 12:17
      Search     begin in square 8,6 and work outward
      Area       128 squares, after 5h30m at up to 4 knots, and more beyond the chart
                 rows 1-8: columns 1-16

    DISTRESS Bela, trip 1, due at Kalpa by 19:00
      Distress   "engine failed" at 08:00 in square 2,1
                 heard directly; reached Kalpa at 08:00
      Last news  checked in at 13:00 in square 2,1
                 heard directly; reached Kalpa at 13:00
      Search     begin in square 2,1 and work outward
      Area       6 squares, after 0h00m at up to 4 knots
                 rows 1-2: columns 1-3


    """
  expect_prints(input, printed)
}

test "a note that's ashore is still carried to a station that's cut off" with scenarios {
  input = """
    chart 16 8
    range boats 1 shore 1
    station Kalpa 1,1
    station Mutwal 16,1
    boat Amal from Kalpa speed 4 memory 0
    boat Bela from Kalpa speed 4 memory 0
    boat Cora from Kalpa speed 5 memory 1
    00:00 lost Kalpa Mutwal until 20:00
    05:00 Amal leaves for Kalpa by 18:00
    05:15 Amal at 2,1
    05:15 Amal distress engine failed
    05:00 Bela leaves for Kalpa by 18:00
    07:00 Bela at 8,3
    07:30 Bela plans Kalpa by 19:00
    06:00 Cora leaves for Mutwal by 12:00
    08:00 Cora at 8,3
    10:00 Cora lands Mutwal
    10:30 bulletin
    """
  printed = """
    == 10:30 at Kalpa: 1 in distress, 0 overdue ==

    DISTRESS Amal, trip 1, due at Kalpa by 18:00
      Distress   "engine failed" at 05:15 in square 2,1
                 heard directly; reached Kalpa at 05:15
      Last news  checked in at 10:30 in square 2,1
                 heard directly; reached Kalpa at 10:30
      Search     begin in square 2,1 and work outward
      Area       6 squares, after 0h00m at up to 4 knots
                 rows 1-2: columns 1-3

    == 10:30 at Mutwal: 1 in distress, 0 overdue ==

    DISTRESS Amal, trip 1, due at Kalpa by 18:00
      Last news  "engine failed" at 05:15 in square 2,1
                 carried by Cora; reached Mutwal at 09:46
      Search     begin in square 2,1 and work outward
      Area       128 squares, after 5h15m at up to 4 knots, and more beyond the chart
                 rows 1-8: columns 1-16


    """
  expect_prints(input, printed)
}

// Cora has no room for Amal, who is six hours late and isn't listed. README.md has this as a limit.
test "a lost boat's note stands for good, and takes a carrier's room" with scenarios {
  input = """
    chart 30 12
    station Kalpa 1,1
    beach Sandspit 20,1
    boat Amal from Sandspit speed 4 memory 1
    boat Bela from Kalpa speed 4 memory 1
    boat Cora from Kalpa speed 6 memory 1
    05:00 Bela leaves for Kalpa by 12:00
    05:30 Bela at 1,2
    05:30 Bela distress sinking
    06:00 lost Bela until 00:00+99
    05:00+2 Amal leaves for Sandspit by 12:00+2
    09:00+2 Amal at 12,8
    06:30+2 Cora leaves for Kalpa by 14:00+2
    09:00+2 Cora at 12,8
    11:00+2 Cora at 12,8
    13:30+2 Cora lands Kalpa
    18:00+2 bulletin
    """
  printed = """
    == 18:00+2 at Kalpa: 1 in distress, 0 overdue ==

    DISTRESS Bela, trip 1, due at Kalpa by 12:00, 54h00m late
      Distress   "sinking" at 05:30 in square 1,2
                 heard directly; reached Kalpa at 05:30
      Last news  checked in at 05:59 in square 1,2
                 heard directly; reached Kalpa at 05:59
      Search     begin in square 1,2 and work outward
      Area       360 squares, after 60h01m at up to 4 knots, and more beyond the chart
                 rows 1-12: columns 1-30


    """
  expect_prints(input, printed)
}
