== 12:30 at Kalpa: no boat is known to be overdue ==

== 12:30 at Mutwal: 1 in distress, 0 overdue ==

DISTRESS Amal, trip 1, due at Kalpa by 16:00
  Last news  "engine failed, drifting east" at 10:00 in square 20,9
             carried by Bela, then Cora; reached Mutwal at 12:26
  Search     begin in square 20,9 and work outward
  Area       234 squares, after 2h30m at up to 3 knots, and more beyond the chart
             row 1: columns 17-23
             row 2: columns 15-25
             row 3: columns 14-26
             rows 4-5: columns 13-27
             rows 6-12: columns 12-28
             rows 13-14: columns 13-27
             row 15: columns 14-26
             row 16: columns 15-25

== 13:45 at Kalpa, Mutwal: 1 in distress, 1 overdue ==

DISTRESS Amal, trip 1, due at Kalpa by 16:00
  Last news  "engine failed, drifting east" at 10:00 in square 20,9
             carried by Bela, then Cora; reached Mutwal at 12:26
  Search     begin in square 20,9 and work outward
  Area       374 squares, after 3h45m at up to 3 knots, and more beyond the chart
             row 1: columns 11-29
             row 2: columns 10-30
             rows 3-5: columns 9-31
             rows 6-12: columns 8-32
             rows 13-15: columns 9-31
             row 16: columns 10-30

OVERDUE Bela, trip 1, due at Sandspit by 13:30 (revised), 0h15m late
  Last news  checked in at 11:24 in square 23,7
             carried by Cora; reached Mutwal at 12:26
  Search     begin in square 23,7 and work toward Sandspit (18,1)
  Area       300 squares, after 2h21m at up to 4 knots, and more beyond the chart
             row 1: columns 15-31
             rows 2-3: columns 14-32
             rows 4-10: columns 13-33
             rows 11-12: columns 14-32
             rows 13-14: columns 15-31
             row 15: columns 16-30
             row 16: columns 18-28

== 16:30 at Kalpa, Mutwal: 1 in distress, 0 overdue ==

DISTRESS Amal, trip 1, due at Kalpa by 16:00, 0h30m late
  Last news  "engine failed, drifting east" at 10:00 in square 20,9
             carried by Bela, then Cora; reached Mutwal at 12:26
  Search     begin in square 20,9 and work outward
  Area       576 squares, after 6h30m at up to 3 knots, and more beyond the chart
             rows 1-16: columns 1-36

