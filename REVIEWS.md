# Reviews
Each review describes the program as it was then. Of their findings, only the first's gap 5 and the
second's bug 2 are still open.

## 2027-01-06, after `--service-every`
**No bug found.** Five gaps below are for the owner to decide.

### What was tried
- 3,000 random fleets, with and without services, against a separately written fit, costs by
  numerical integration, service ages in exact fractions, and simulated periods. All agreed,
  including 1,064 schedules at a service and 2,416 forecast rows.
- 1,000 forecasts with decimal ages and services, many with replacements at the period's very end or
  a period of just 20 replacement ages, against exact counts.
- 594 observed curves with many ties, against a plain Turnbull estimate. On 11,000 fleets drawn from
  a right model, the fit check said POOR about one time in 20 at worst.
- 20,000 odd fleets, with ties, neighboring floats and extreme units. None gave a panic, a hang, a
  NaN or a negative share.
- Eight fleets of a million records, with services and a period. They took 3 to 26 seconds, three at
  a time, counting the time to write the input.
- Byte-order marks, lone CRs, other encodings, odd numbers, stray quotes, a repeated header, a file
  cut short, a link, pipes, its own output as input, a full disk, and bad options.

### Gaps for the owner, worst first
The program does what README.md or NOTES.md says in each, but a planner could be hurt.

1. **Spares can be far too low when the records only hint at wear.** Take failures at 300, 400 and
   450, 47 parts running at 500, and `--period 500`. The evidence is 3.45, so constant risk is used,
   and the forecast is 2.9 breakdowns and 6 spares. The Weibull fit in the same report would give
   24.2 and 30. The forecast has no caution, and without costs neither has the rest of the report.
   In 2,000 simulated young fleets (50 parts in use for 200 to 600, shape 2.5, scale 1000, period
   500), constant risk was used for 808, and Spares fell short in 807 of those. Should the forecast
   warn that wear isn't ruled out, or show the Weibull figure as an "if"?
2. **A service that's too early gives up a large saving that the next one would make.** This is the
   open question in NOTES.md, and it can cost much more than its example does. Take failures at 900,
   950, 1000, 1050 and 1100, with `--planned 500 --emergency 1000 --service-every 450`. The advice
   is "run to failure", though the second service, at 900, saves 38.3%. With `--planned 400` and
   services every 440, it's "replace at age 440", as the ticket asks. That saves 9.1%, and nothing
   says that 880 would save 49.3%.
3. **The report doesn't always say that the services are why no age is named.**
   - With those five failures and `--planned 500 --emergency 1000 --service-every 1200`, it says "No
     schedule would save enough to matter." Replacing at 872 would save 38.8%, so the planner isn't
     told that an earlier service would pay.
   - Take failures at 3000, 5000 and 9000, parts running at 2000, 4000, 7000 and 8500, and
     `--planned 3000 --emergency 7500`. With services every 3100, the "If" lines offer 16.2% at
     6200. With 3200 they vanish, with no word that the service is too early. NOTES.md's "the report
     says that" holds only for a recommendation.
4. **Ditto marks in a notes column hide rows.** This file is reported as "3 records: 2 failed", with
   no warning. As CSV, the two marks enclose one note of two lines, so the failure at 300 is lost. A
   spreadsheet would quote the marks, so it takes a file that was typed or written without quoting.

       status,age,note
       failed,100,seal
       failed,200,"
       failed,300,"
       running,400,

5. **An "if" may name an age that no part has reached, with no caution about it.** The records in
   gap 1, with `--planned 1200 --emergency 7500`, give age 521, and the oldest part is 500.

The README's warning about a log that starts late is borne out. Keeping only the last quarter of one
simulated log cut Spares from 126 to 94, where 102 were needed, and the fit check passed.

## 2027-01-06, a second look
**Two bugs found.** The first gives a wrong answer with no warning. The five gaps above still stand.

### Bugs, worst first
1. **The fit check passes a model that the oldest parts flatly contradict, when most parts are
   young.** Here 100 parts failed early, 1,000 are running at 400, and all 15 that got any older
   wore out between 1000 and 1028.

       awk 'BEGIN { print "status,age"
         for (i = 1; i <= 100; i++) print "failed," i * i / 25
         for (i = 0; i < 1000; i++) print "running,400"
         for (i = 0; i < 15; i++) print "failed," 1000 + 2 * i }' > young.csv
       tmp/main young.csv --planned 1000 --emergency 10000 --period 700

   **The right answer** is "Fit check: POOR", with its caution on the advice and on the forecast.
   SPEC.md has the fit checked against the observed survival record, and this gap can't be luck. The
   fitted model gives a part at 400 a 9% chance of failing by 1028, and 15 of 15 did, which is about
   one chance in 1e16. README.md does describe a check by five bands, but it calls a pass weak only
   with few failures or few inspections. These are 115 failures, all at exact ages.

   **The program** prints these lines, and no caution anywhere:

       Fit check: passed. The records differ from the model no more than luck would explain.
       The widest gap is at age 1028: 0.0% observed, 82.1% fitted.

       Recommendation: run to failure.

   Its forecast is 121 spares, though the period takes all 1,000 parts past the longest life on
   record. It prices running to failure at 0.5708 per unit of age. By the observed curve that's
   10.69, and replacing at 990 costs 1.98.

   **It isn't a rare arrangement.** In 1,000 simulated fleets, 980 parts were first used up to 400
   ago and 20 were first used 1500 ago. Each life was the shorter of two Weibull lives: shape 0.7
   with scale 5000, and shape 20 with scale 1000. The check passed 416 of the fleets, and 326 got
   "run to failure" with no caution, where replacing at 800 really saves 61%.
2. **A million evenly staggered windows take nearly three minutes.** README.md says "up to about 20"
   seconds. This took 161, with nothing else running, and its observed curve was right:

       awk 'BEGIN { print "status,age,last_ok"
         for (i = 0; i < 1000000; i++) print "found_dead," 2 * i + 1000 "," 2 * i }' > even.csv
       tmp/main even.csv

   Real records are unlikely to be so regular, so this matters much less. A million windows placed
   at random over the same ages took 5 seconds at a width of 500, and 7 at 2000.

### What else was tried
The first review asked how often the fit check fails a right model. This one asked how often it
passes a wrong one, with 3,000 fleets that have both random failures and wear-out, and found bug 1.
Nothing else turned up in these:

- The time taken for 42 patterns of found-dead windows, at about 100,000 records: inspections at
  fixed intervals, chains, very mixed widths, and windows among exact failures. The slowest was a
  chain, at 16 seconds. Eleven other fleets of a million windows took 5 to 24.
- The time taken for 600 runs with a period, of 30,000 records each, with shapes from 0.21 to 48 and
  periods from 0.0001 to 19 median lives. Five of the slowest, at a million records, took under 5
  seconds each.
- The C library's process: killed during a run, paused for 35 seconds, and missing. The paused run
  gave the same report. The others gave a message and no report, and exited with 101 and 2.
- Starting the program through a link, from the PATH, with no environment, with standard input or
  output closed, on a folder, and 40 times at once.
