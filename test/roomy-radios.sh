#!/bin/sh
set -eu
# The usual fleet, with radios that have room for the whole season. This takes a second or so.
"$PROGRAM" invent --days 40 | sed -E 's/memory [0-9]+/memory 1000/' > scenario.txt
timeout 30 "$PROGRAM" run scenario.txt --rows > out
grep -qF '== 16:00+39 at Kalpa' out
