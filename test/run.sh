#!/bin/sh
# Tests the output and exit codes of the built program, $PROGRAM. It runs in an empty folder.
set -eu

# Runs a command, saves what it prints in the files out and err, and checks its exit code.
expect_exit() {
  expected_code=$1
  shift
  code=0
  "$@" > out 2> err || code=$?
  if [ "$code" != "$expected_code" ]; then
    echo "$*: expected exit code $expected_code, but got $code: $(cat err)"
    exit 1
  fi
}

expect_text() {
  grep -qF -- "$2" "$1" || { echo "expected '$2' in $1, but got: $(cat "$1")"; exit 1; }
}

cat > lost.txt <<END
chart 9 9
station Kalpa 1,1
boat Amal from Kalpa speed 4 memory 1
05:00 Amal leaves for Kalpa by 09:00
08:00 Amal at 8,8
10:00 bulletin
END
expect_exit 0 "$PROGRAM" run lost.txt
expect_text out 'OVERDUE Amal, trip 1, due at Kalpa by 09:00, 1h00m late'

expect_exit 2 "$PROGRAM" run missing
expect_text err 'no such file or folder'

expect_exit 0 "$PROGRAM" --help
expect_text out usage
