#!/bin/sh
# Runs the built program on 10,000 parts found dead, where each window overlaps only the next few.
# The failures are spread evenly, so half of the parts survive to the middle age.
set -e

for width in 3 5 60; do
  awk -v width="$width" 'BEGIN {
    print "status,age,last_ok"
    for (i = 0; i < 10000; i++) print "found_dead," 2 * i + width "," 2 * i
  }' > records.csv

  timeout 30 "$PROGRAM" records.csv > out || { echo "no report for windows of $width"; exit 1; }
  cat out
  awk '$1 > 9900 && $1 < 10100 && $2 ~ /^(49|50)\..%$/ { ok = 1 } END { exit !ok }' out
done
