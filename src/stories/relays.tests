// Stories of news that is passed on, from boat to boat and from station to station.
import server/scenarios
import ./tool { expect_prints }

test "news that's passed along a harbor after idle days has its carriers and its minute"
    with scenarios {
  input = """
    chart 30 12
    station Kalpa 1,1
    beach Palmyra 5,1
    beach Reef 7,1
    beach Sandspit 9,1
    boat Amal from Kalpa speed 4 memory 2
    boat Bela from Reef speed 4 memory 2
    boat Cora from Palmyra speed 4 memory 2
    05:00 Amal leaves for Sandspit by 12:00
    05:01 lost Amal until 03:00+3
    10:00 Amal lands Sandspit
    11:00 Amal leaves for Sandspit by 16:00
    15:00 Amal lands Sandspit
    03:01+3 bulletin
    12:00+7 bulletin
    """
  printed = """
    == 03:01+3 at Kalpa: 0 in distress, 1 overdue ==

    OVERDUE Amal, trip 1, due at Sandspit by 12:00, 63h01m late
      Last news  checked in at 05:00 in square 1,1
                 heard directly; reached Kalpa at 05:00
      Search     begin in square 1,1 and work toward Sandspit (9,1)
      Area       360 squares, after 70h01m at up to 4 knots, and more beyond the chart
                 rows 1-12: columns 1-30

    == 12:00+7 at Kalpa: 0 in distress, 1 overdue ==

    OVERDUE Amal, trip 1, due at Sandspit by 12:00, 168h00m late
      Last news  landed at Sandspit at 15:00 in square 9,1
                 carried by Bela, then Cora; reached Kalpa at 03:02+3
      Remark     that was on trip 2, but trip 1 has no landing report
      Search     begin by asking at Sandspit
      Area       360 squares, after 165h00m at up to 4 knots, and more beyond the chart
                 rows 1-12: columns 1-30


    """
  expect_prints(input, printed)
}

test "a roomy radio that was full takes a check-in that it had refused, once it has room"
    with scenarios {
  var input: Text = """
    chart 30 12
    range boats 2 shore 2
    station Kalpa 1,1
    station Mutwal 1,12
    beach Cove 3,1
    beach Reef 5,1
    beach Sandspit 7,1
    boat Amal from Sandspit speed 4 memory 0
    boat Cora from Cove speed 4 memory 17
    boat Devi from Reef speed 4 memory 20
    # Cora is full of fresher check-ins when she first hears Devi, who has Amal's.
    # She has room for it only once Kalpa tells her that those trips are closed.
    04:00 Amal leaves for Sandspit by 06:30
    06:00 Amal at 14,4
    00:00 lost Cora Devi until 06:00

    """
  for number in 1..=17 {
    input += """
      boat B{number} from Kalpa speed 4 memory 0
      05:00 B{number} leaves for Mutwal by 12:00
      08:00 B{number} lands Mutwal

      """
  }

  input += "08:01 bulletin\n08:02 bulletin\n"
  printed = """
    == 08:01 at Kalpa, Mutwal: no boat is known to be overdue ==

    == 08:02 at Kalpa, Mutwal: 0 in distress, 1 overdue ==

    OVERDUE Amal, trip 1, due at Sandspit by 06:30, 1h32m late
      Last news  checked in at 04:00 in square 7,1
                 carried by Devi, then Cora; reached Kalpa at 08:02
      Search     begin in square 7,1 and work toward Sandspit (7,1)
      Area       272 squares, after 4h02m at up to 4 knots, and more beyond the chart
                 rows 1-4: columns 1-24
                 rows 5-7: columns 1-23
                 rows 8-10: columns 1-22
                 row 11: columns 1-21
                 row 12: columns 1-20


    """
  expect_prints(input, printed)
}

test "landings of one minute take turns in a harbor, and a boat leaves with just one"
    with scenarios {
  input = """
    chart 24 6
    range boats 1 shore 1
    station Kalpa 1,1
    beach Sandspit 20,1
    boat Amal from Kalpa speed 5 memory 1
    boat Bela from Kalpa speed 5 memory 1
    boat Cora from Sandspit speed 5 memory 1
    # Two landings of the same minute take turns in Cora's memory for days.
    05:00 Amal leaves for Sandspit by 10:00
    05:00 Bela leaves for Sandspit by 10:00
    09:00 Amal lands Sandspit
    09:00 Bela lands Sandspit
    05:01+5 lost Cora until 08:00+5
    06:00+5 Cora leaves for Kalpa by 12:00+5
    10:00+5 Cora lands Kalpa
    11:00+5 bulletin
    """
  printed = """
    == 11:00+5 at Kalpa: 0 in distress, 1 overdue ==

    OVERDUE Amal, trip 1, due at Sandspit by 10:00, 121h00m late
      Last news  checked in at 05:12 in square 2,1
                 heard directly; reached Kalpa at 05:12
      Search     begin in square 2,1 and work toward Sandspit (20,1)
      Area       144 squares, after 125h48m at up to 5 knots, and more beyond the chart
                 rows 1-6: columns 1-24


    """
  expect_prints(input, printed)
}

test "a note goes around a broken link, and on to a station whose links come back" with scenarios {
  input = """
    chart 40 6
    range boats 1 shore 2
    station Kalpa 2,1
    station Mutwal 14,1
    station Palmyra 26,1
    station Cape 38,1
    boat Amal from Kalpa speed 1 memory 0
    # The note goes around a broken link to Palmyra, and from there to Cape after Kalpa has gone silent.
    05:00 Amal leaves for Kalpa by 18:00
    06:00 Amal distress leak
    06:01 lost Amal until 20:00
    05:30 lost Kalpa Palmyra until 20:00
    05:30 lost Cape until 07:00
    06:30 lost Kalpa until 20:00
    06:30 lost Mutwal until 20:00
    06:00 bulletin
    07:00 bulletin
    """
  printed = """
    == 06:00 at Kalpa, Mutwal, Palmyra: 1 in distress, 0 overdue ==

    DISTRESS Amal, trip 1, due at Kalpa by 18:00
      Distress   "leak" at 06:00 in square 2,1
                 heard directly; reached Kalpa at 06:00
      Last news  checked in at 06:00 in square 2,1
                 heard directly; reached Kalpa at 06:00
      Search     begin in square 2,1 and work outward
      Area       6 squares, after 0h00m at up to 1 knot
                 rows 1-2: columns 1-3

    == 06:00 at Cape: no boat is known to be overdue ==

    == 07:00 at Kalpa, Mutwal, Palmyra, Cape: 1 in distress, 0 overdue ==

    DISTRESS Amal, trip 1, due at Kalpa by 18:00
      Distress   "leak" at 06:00 in square 2,1
                 heard directly; reached Kalpa at 06:00
      Last news  checked in at 06:00 in square 2,1
                 heard directly; reached Kalpa at 06:00
      Search     begin in square 2,1 and work outward
      Area       11 squares, after 1h00m at up to 1 knot, and more beyond the chart
                 rows 1-2: columns 1-4
                 row 3: columns 1-3


    """
  expect_prints(input, printed)
}
