#!/bin/sh
set -eu
# A long season in which Bike goes back and forth for Amal, who never comes, and finds Bela with one
# more landing report each day. Van stays home, while every other landing report of Cora's is lost
# and her open trips to his beach pile up, not yet due. This takes a few seconds. If a round took
# longer for each landing so far, or a minute at home for each open trip, it would take many minutes.
days=3000
{
  echo 'chart 30 9
range boats 2 shore 2
station Kalpa 1,1
beach Rocks 3,1
beach Cove 5,1
beach Sandspit 20,1
runner Bike from Kalpa to Sandspit minutes 1
runner Van from Kalpa to Cove minutes 1
boat Amal from Kalpa speed 4 memory 0
boat Bela from Sandspit speed 4 memory 0
boat Cora from Cove speed 4 memory 0
boat Devi from Rocks speed 4 memory 1
00:00 Amal leaves for Sandspit by 05:00
02:00 Amal at 1,9'
  for day in $(seq 0 $((days - 1))); do
    echo "05:00+$day Bela leaves for Sandspit by 08:00+$day
06:00+$day Bela lands Sandspit
05:00+$day Cora leaves for Cove by 00:00+$days
06:00+$day lost Cora until 09:00+$day
07:00+$day Cora lands Cove
08:00+$day Cora leaves for Cove by 12:00+$day
08:30+$day Cora lands Cove"
  done
  echo "00:01+$days bulletin
00:03+$days bulletin"
} > scenario.txt
timeout 120 "$PROGRAM" run scenario.txt --rows > out

# Cora's trips all fall due at the end, and one round of Van's closes them.
grep -qF "00:01+$days at Kalpa: 0 in distress, $((days + 1)) overdue" out
grep -qF "RUNNER Van left Kalpa for Cove at 00:01+$days" out
grep -qF "00:03+$days at Kalpa: 0 in distress, 1 overdue" out
grep -qF "not ashore at Sandspit at 00:02+$days" out
