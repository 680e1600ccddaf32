#!/bin/sh
set -eu
. "$(dirname "$0")/helpers.sh"

# One cooperative sails from Kalpa, and everyone is home on time. Each run takes a few seconds.
one_day() {
  echo 'chart 20 30
station Kalpa 10,1'
  for i in $(seq "$1"); do
    echo "boat B$i from Kalpa speed 5 memory 3
05:00 B$i leaves for Kalpa by 16:00
10:00 B$i at $((i % 20 + 1)),$((i / 20 + 4))
15:00 B$i lands Kalpa"
  done
}

{ one_day 400; echo '18:00 bulletin'; } | expect_soon 45 'no boat is known to be overdue'
{ one_day 100; echo '18:00+7 bulletin'; } | expect_soon 45 'no boat is known to be overdue'

# It's as quick if they stay together all day, and whatever order they land in.
for step in 0 1 -1; do
  {
    echo 'chart 20 30
station Kalpa 10,1'
    for i in $(seq 250); do
      lands=$((900 + step * i))
      echo "boat B$i from Kalpa speed 5 memory $((i % 5 + 2))
05:00 B$i leaves for Kalpa by 20:00
$(printf '%02d:%02d' $((lands / 60)) $((lands % 60))) B$i lands Kalpa"
    done
    echo '21:00 bulletin'
  } | expect_soon 45 'no boat is known to be overdue'
done

# Days in harbor are still cheap while a boat is adrift and a runner keeps asking after her.
{
  one_day 200
  echo 'runner Bike from Kalpa to Kalpa minutes 7
boat Amal from Kalpa speed 5 memory 3
05:00 Amal leaves for Kalpa by 16:00
12:00 Amal at 20,30
06:00+100 lost B1 until 06:00+200
18:00+365 bulletin'
} | expect_soon 45 '0 in distress, 1 overdue'
