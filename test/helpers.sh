# What the scripts share. This file isn't a test, so it has no #! line.

# expect_soon SECONDS TEXT
# The scenario on standard input has to print TEXT in that time. What it prints is left in out.
expect_soon() {
  timeout "$1" "$PROGRAM" run --rows > out
  grep -qF "$2" out
}

# lost_landings DAYS MEMORIES DUE LANDS
# Each day the note from Bela's first trip gets ashore and its landing doesn't, so notes pile up.
# Her second trip is due at DUE, and she lands at LANDS. For each of MEMORIES, a boat lies within
# range of her and of Kalpa, and calls there every minute.
lost_landings() {
  echo 'chart 9 9
range boats 2 shore 2
station Kalpa 1,1
beach Cove 3,1
beach Sandspit 5,1
boat Bela from Sandspit speed 4 memory 0'
  for memory in $2; do echo "boat B$memory from Cove speed 4 memory $memory"; done
  for day in $(seq 0 $(($1 - 1))); do
    echo "05:00+$day Bela leaves for Sandspit by 08:00+$day
05:30+$day Bela distress leak
06:00+$day lost Bela until 09:00+$day
07:00+$day Bela lands Sandspit
08:00+$day Bela leaves for Sandspit by $3+$day
$4+$day Bela lands Sandspit"
  done
  echo "00:00+$1 bulletin"
}
