#!/bin/sh
set -eu
. "$(dirname "$0")/helpers.sh"

# Each station has one boat, and no boats meet. Each run takes a second or so.
coast() {
  echo "chart $(($1 * 10)) 20"
  for i in $(seq "$1"); do
    echo "station S$i $((i * 10 - 5)),1
boat B$i from S$i speed 4 memory 3
05:00 B$i leaves for S$i by 16:00
08:00 B$i at $((i * 10 - 5)),9
12:00 B$i at $((i * 10 - 5)),9
15:00 B$i lands S$i"
  done
  echo '18:00 bulletin'
}

# Standard input has the scenario. All the stations share one list, which is empty.
expect_one_empty_list() {
  expect_soon 30 'no boat is known to be overdue'
  [ "$(grep -c . out)" = 1 ]
}

coast 80 | expect_one_empty_list

# A report costs about one step for each station, whichever links it has to wait for or go around.
coast 160 | expect_one_empty_list
{
  coast 160
  for i in $(seq 2 2 160); do echo "04:00 lost S$i until 14:$((i / 4 + 10))"; done
} | expect_one_empty_list
{
  coast 160
  for i in $(seq 160); do
    for j in $(seq $((i + 2)) 160); do echo "04:00 lost S$i S$j until 23:00"; done
  done
} | expect_one_empty_list
