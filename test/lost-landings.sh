#!/bin/sh
set -eu
# A long season in which every other landing report of Bela's is lost, starting with the first.
# Cora lies between her beach and Kalpa, and calls there every minute. This takes a few seconds. If
# a call took longer for each trip or each gap so far, it would take many minutes.
days=5000
{
  echo 'chart 9 9
range boats 2 shore 2
station Kalpa 1,1
beach Cove 3,1
beach Sandspit 5,1
boat Bela from Sandspit speed 4 memory 0
boat Cora from Cove speed 4 memory 1'
  for day in $(seq 0 $((days - 1))); do
    echo "05:00+$day Bela leaves for Sandspit by 08:00+$day
05:30+$day Bela distress leak
06:00+$day lost Bela until 09:00+$day
07:00+$day Bela lands Sandspit
08:00+$day Bela leaves for Sandspit by 12:00+$day
08:30+$day Bela lands Sandspit"
  done
  echo "00:00+$days bulletin"
} > scenario.txt
timeout 120 "$PROGRAM" run scenario.txt --rows > out
grep -qF "at Kalpa: $days in distress, 0 overdue" out
