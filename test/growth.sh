#!/bin/sh
set -eu
. "$(dirname "$0")/helpers.sh"

# A season's running time grows in step with its length, however much the radios hold. Each kind of
# season is run for some days, and then for six times as many. If any step took longer for each
# report that a radio holds, that could take 36 times as long.

# The usual fleet. Its boats are given these memories in turn.
invented() {
  "$PROGRAM" invent --days "$1" | awk -v memories="$2" '
    BEGIN { count = split(memories, memory) }
    $1 == "boat" { $NF = memory[boats++ % count + 1] }
    { print }'
}

# Boats with these memories sail together and land in the same minute, so their reports always tie.
# A runner goes back and forth to their beach, for a boat that never comes.
in_convoy() {
  echo 'chart 30 9
station Kalpa 1,1
beach Sandspit 20,1
runner Bike from Kalpa to Sandspit minutes 1
boat Amal from Kalpa speed 4 memory 0
00:00 Amal leaves for Sandspit by 05:00
02:00 Amal at 1,9'
  for memory in $2; do
    echo "boat B$memory from Sandspit speed 4 memory $memory"
    for day in $(seq 0 $(($1 - 1))); do
      echo "05:00+$day B$memory leaves for Sandspit by 16:00+$day
15:00+$day B$memory lands Sandspit"
    done
  done
  echo "00:00+$1 bulletin"
}

# Bela is at sea all day, so the boats that hold her notes go on swapping.
with_standing_notes() { lost_landings "$1" "$2" 20:00 20:00; }

# Prints the hundredths of a second that a run takes. It's processor time, as the machine may be busy.
time_season() {
  "$@" > scenario.txt
  (timeout 120 "$PROGRAM" run scenario.txt --rows > out && times > took) || {
    echo "$*: failed, or took over two minutes" >&2
    exit 1
  }
  awk -F '[ms ]' 'NR == 2 { printf "%d\n", (($1 + $4) * 60 + $2 + $5) * 100 }' took
}

is_steady() {
  short=$(time_season "$1" "$2" "$3") || exit 1
  long=$(time_season "$1" $(($2 * 6)) "$3") || exit 1
  echo "$*: $short and then $long hundredths of a second"
  [ "$long" -le $((short * 12 + 50)) ]
}

# A shared machine can halve its speed between the two runs, so a miss is measured once more.
expect_steady() { is_steady "$@" || is_steady "$@"; }

expect_steady invented 30 '1000000'
expect_steady invented 30 '3 100 1000000'
expect_steady in_convoy 40 '2 50 51 1000000 1000001'
expect_steady with_standing_notes 150 '1 50 1000000'
