#!/bin/sh
set -eu
. "$(dirname "$0")/helpers.sh"

# The usual fleet, with radios that have room for the whole season. This takes a second or so.
"$PROGRAM" invent --days 40 | sed -E 's/memory [0-9]+/memory 1000/' > scenario.txt
expect_soon 30 '== 16:00+39 at Kalpa' < scenario.txt
