#!/bin/sh
set -eu
# A large fleet, and then a long season. No boat may be outside the area that's marked for it.
for size in "--boats 100 --days 3" "--boats 3 --days 1000"; do
  "$PROGRAM" invent $size > scenario.txt
  "$PROGRAM" run scenario.txt --truth > out
  grep -q 'inside the area' out
  if grep OUTSIDE out; then exit 1; fi
done
