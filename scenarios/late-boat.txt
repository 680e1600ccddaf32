chart 14 8
range boats 1 shore 1
station Kalpa 2,1
beach Sandspit 10,1
boat Amal from Sandspit speed 2 memory 2
boat Bela from Kalpa speed 8 memory 2

# Amal goes out beyond the station's range, and doesn't come back.
05:00 Amal leaves for Sandspit by 09:00
07:00 Amal at 9,4

# Bela passes her, and then goes home.
07:00 Bela leaves for Kalpa by 12:00
08:00 Bela at 9,4
09:00 Bela lands Kalpa

09:10 bulletin
