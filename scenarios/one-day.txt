# One day on a coast with two landing stations, and a beach that has none.
chart 36 16
range boats 1 shore 3
station Kalpa 4,1
beach Sandspit 18,1
station Mutwal 30,1

boat Amal from Kalpa speed 3 memory 3
boat Bela from Kalpa speed 4 memory 3
boat Cora from Mutwal speed 6 memory 2
boat Devi from Sandspit speed 4 memory 3

# Amal's engine fails far out, and she drifts east.
03:00 Amal leaves for Kalpa by 16:00
09:30 Amal at 20,9
10:00 Amal distress engine failed, drifting east
18:00 Amal at 24,10

# Bela passes Amal and then Cora, and decides to land at Sandspit.
04:00 Bela leaves for Kalpa by 17:00
10:15 Bela at 20,9
10:20 Bela plans Sandspit by 13:30
11:15 Bela at 23,7
13:20 Bela lands Sandspit

# Cora has room for two reports, and keeps the distress note and the revised plan.
07:00 Cora leaves for Mutwal by 14:00
11:15 Cora at 23,7
13:00 Cora lands Mutwal

# Nobody knows that Bela is safe until Devi sails from Sandspit with her landing report.
14:00 Devi leaves for Mutwal by 19:00
17:00 Devi lands Mutwal

# The link between the stations is down over midday.
11:00 lost Kalpa Mutwal until 13:00

12:30 bulletin
13:45 bulletin
16:30 bulletin
