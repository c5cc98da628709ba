#!/bin/sh
# Runs the built program on a million records of every kind, from a life with shape 2.5 and scale
# 1000. At costs of 1 and 5, that life's best replacement age is 493.
set -e

awk 'BEGIN {
  srand(1)
  print "status,age,last_ok"
  for (i = 0; i < 1000000; i++) {
    life = 1000 * (-log((0.5 + int(rand() * 1e9)) / (1e9 + 1))) ^ (1 / 2.5)
    now = 1 + 1500 * rand()
    if (life > now) print "running," now ","
    else if (i % 2) print "failed," life ","
    else print "found_dead," now ",0"
  }
}' > records.csv

"$PROGRAM" records.csv --planned 1 --emergency 5 > out
cat out
grep -q '^1,000,000 records' out
awk '/^Weibull / { ok = $2 > 2.48 && $2 < 2.52 && $3 > 995 && $3 < 1005 } END { exit !ok }' out
grep -Eq '^Recommendation: replace at age (48[89]|49[0-8])\.$' out
