#!/bin/sh
set -eu
# One cooperative sails from Kalpa, and everyone is home on time. Each run takes a few seconds.
one_day() {
  echo 'chart 20 30
station Kalpa 10,1'
  for i in $(seq "$1"); do
    echo "boat B$i from Kalpa speed 5 memory 3
05:00 B$i leaves for Kalpa by 16:00
10:00 B$i at $((i % 20 + 1)),$((i / 20 + 4))
15:00 B$i lands Kalpa"
  done
}

# Standard input has the scenario.
expect_soon() {
  timeout 45 "$PROGRAM" run --rows > out
  grep -qF "$1" out
}

{ one_day 400; echo '18:00 bulletin'; } | expect_soon 'no boat is known to be overdue'
{ one_day 100; echo '18:00+7 bulletin'; } | expect_soon 'no boat is known to be overdue'
