#!/bin/sh
set -eu
. "$(dirname "$0")/helpers.sh"

# A long season in which every other landing report of Bela's is lost. This takes a few seconds. If
# a call took longer for each trip or each gap so far, it would take many minutes.
days=5000
lost_landings $days 1 12:00 08:30 | expect_soon 120 "at Kalpa: $days in distress, 0 overdue"
