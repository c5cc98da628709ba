#!/bin/sh
# Forecasts for a million parts in service, each of its own age, from lives whose scale is 1000.
set -e

# Writes records.csv for a life of this shape, and parts that were first used up to this long ago.
make_records() {
  awk -v shape="$1" -v oldest="$2" 'BEGIN {
    srand(1)
    print "status,age"
    while (running < 1000000) {
      life = 1000 * (-log((0.5 + int(rand() * 1e9)) / (1e9 + 1))) ^ (1 / shape)
      now = oldest * rand()
      if (life > now) { printf "running,%.12g\n", now; running++ }
      else printf "failed,%.12g\n", life
    }
  }' > records.csv
}

forecast() {
  timeout 50 "$PROGRAM" records.csv --planned 1 --emergency 20 --period "$@" > out
  sed -n '/^Forecast/,$p' out
  grep -q '^Parts in service: 1,000,000$' out
}

# Under constant risk the breakdowns are Poisson, with a mean of a million periods per mean life.
make_records 1 500
forecast 13000
grep -q 'so constant risk is used' out
awk '/^Constant risk / { expected = 1e6 * 13000 / $6 }
  /^Run to failure / {
    ok = ($4 / expected - 1) ^ 2 < 0.001 ^ 2 && (($6 - $4) / sqrt($4) - 1.645) ^ 2 < 0.005 ^ 2
  }
  END { exit !ok }' out

# A steep life is the slowest. Its parts are replaced at about 868, and few fail before then.
make_records 48 1000
forecast 17000
awk '/^Replace at / { ok = (($4 + $5) / (1e6 * 17000 / $3) - 1) ^ 2 < 0.02 ^ 2 && $4 < $5 / 500 }
  END { exit !ok }' out

# In so short a period, hardly any planned work is added to the parts that are due now.
forecast 0.1
awk '/^Replace at / { planned = $5 } /^Parts due now/ { gsub(",", ""); due = $4 }
  END { exit !(due > 100000 && planned >= due && planned < due + 200) }' out

# A first service this late is reached by only 1 part in e, so most replacements are breakdowns.
forecast 19000 --service-every 1000
awk '/^Replace at 1000 / { ok = ($5 / ($4 + $5) - exp(-1)) ^ 2 < 0.02 ^ 2 } END { exit !ok }' out

# One late failure only hints at wear. That fit has about one breakdown for each of its mean lives.
awk 'BEGIN {
  print "status,age\nfailed,750"
  for (i = 1; i <= 1000000; i++) print "running," i / 1000
}' > records.csv

forecast 100000
awk '/^Weibull / { expected = 1e6 * 100000 / $5 }
  /Breakdowns would be / { ok = ($10 / expected - 1) ^ 2 < 0.04 ^ 2 && $13 + 0 > $10 }
  END { exit !ok }' out
