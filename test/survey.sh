#!/bin/sh
# Runs the built program, $PROGRAM, on a year of a large survey, and on files that it can't read.
set -eu

backtrack() {
  "$PROGRAM" --latitude 39.74 --longitude -105.18 --zone America/Denver --azimuth 180 \
    --slope-along 2 --width 2.2 --min-angle -60 --max-angle 60 \
    --from 2027-01-01 --to 2027-12-31 --step 5m "$@"
}

# 200 drives of two rows each, on ground that rolls by half a metre each way.
awk 'BEGIN {
  print "drive,position,height"
  for (row = 0; row < 400; row++) printf "D%d,%.1f,%.3f\n", row / 2, 5.5 * row, 100 + sin(row / 3) / 2
}' > rows.csv

# The whole table comes within a minute of CPU time. If it's cut off, it has too few lines.
for deadband in 0 5; do
  (ulimit -t 60; backtrack --survey rows.csv --deadband "$deadband") | awk '
    NF != 4 + 200 || (NR > 1 && ($3 < 0) != ($4 == "stowed")) { print "wrong line: " NR; wrong = 1 }
    END {
      if (NR != 1 + 365 * 24 * 12) { print "wrong number of lines: " NR; wrong = 1 }
      exit wrong
    }
  '
done

mkdir folder
for file in missing.csv folder; do
  code=0
  backtrack --survey "$file" > out 2> err || code=$?
  [ "$code" = 2 ] && [ ! -s out ] && grep -q "$file" err ||
    { echo "expected $file to be refused, but got $code: $(cat err)"; exit 1; }
done
