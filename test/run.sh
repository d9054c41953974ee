#!/bin/sh
# Runs the built program, $PROGRAM, on a long table and on a full disk.
set -eu

backtrack() {
  "$PROGRAM" --latitude 39.74 --longitude -105.18 --zone America/Denver --azimuth 180 \
    --slope-along 2 --slope-across 5 --spacing 5.5 --width 2.2 --min-angle -60 --max-angle 60 "$@"
}

# A year of minutes has every line, and all three marks, within the stops and with no shading.
backtrack --from 2027-01-01 --to 2027-12-31 --step 1m > year
awk '
  NR == 1 { next }
  $4 < -60 || $4 > 60 || $6 == "shading" || ($3 < 0) != ($5 == "stowed") || seen[$1]++ {
    print "wrong line: " $0
    wrong = 1
  }
  { marks[$5]++ }
  END {
    if (NR != 1 + 365 * 24 * 60) { print "wrong number of lines: " NR; wrong = 1 }
    if (!marks["stowed"] || !marks["tracking"] || !marks["backtracking"]) {
      print "a mark is missing"
      wrong = 1
    }
    exit wrong
  }
' year

# With a deadband of 2 degrees, that year's angles stay within it, still with no shading, and the
# motor starts less than a fifth as often.
backtrack --from 2027-01-01 --to 2027-12-31 --step 1m --deadband 2 | paste year - | awk '
  NR == 1 { next }
  $7 != $1 || $11 != $5 || $12 == "shading" || ($10 - $4) ^ 2 > 1.995 ^ 2 {
    print "wrong line: " $0
    wrong = 1
  }
  { usual_starts += ($4 != usual); starts += ($10 != angle); usual = $4; angle = $10 }
  END {
    if (5 * starts >= usual_starts) { print starts " starts, against " usual_starts; wrong = 1 }
    exit wrong
  }
'

# Runs it on a full disk, with 10 seconds of CPU time, and expects it to report lost output.
fails_on_full_disk() {
  code=0
  (ulimit -t 10; backtrack "$@") > /dev/full 2> err || code=$?
  [ "$code" = 101 ] || { echo "expected exit code 101, but got $code: $(cat err)"; exit 1; }

  # In some builds the runtime ends a program that has lost 64 MB, but with a message of its own.
  [ "$(cat err)" = 'backtrack: "standard output": the disk is full' ] ||
    { echo "wrong message: $(cat err)"; exit 1; }
}

if [ -w /dev/full ]; then
  # A table that couldn't be written isn't reported as a success.
  fails_on_full_disk --from 2027-01-01 --to 2027-01-01 --step 1h

  # It stops there, and doesn't first work out the rest, which here would take hours.
  fails_on_full_disk --from 2027-01-01 --to 2126-12-31 --step 1s
fi
