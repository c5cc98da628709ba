# Part Lifetime Estimator
Fits lifetimes to failed and still-running parts, checks the fit against what was observed, and
says whether replacing parts on a schedule would cost less than waiting for breakdowns. It can also
forecast the next period's breakdowns, spares and cost.

## Running it
Building needs a C compiler, since the program calls the GNU C library's `expm1`, `log1p` and
`tgamma`, in a sandbox. Keep the files in out/ together.

    stet release -o out/lifetime
    out/lifetime examples/pumps.csv --planned 1200 --emergency 7500

That prints:

    40 records: 14 failed, 6 found dead, 20 still running

    Model          Shape  Scale  Median life  Mean life  Log-likelihood
    Constant risk      1  10880         7540      10880         -160.29
    Weibull        2.739   8081         7068       7190         -149.46

    Risk rises with age, so the Weibull model is used.
    The evidence for a change is 21.66, and over 3.84 is taken as real.

    Share of parts surviving
      Age  Observed  Constant risk  Weibull
     3080     87.8%          75.3%    93.1%
     3420     83.2%          73.0%    90.9%
     4130     78.8%          68.4%    85.3%
     5510     69.4%          60.3%    70.4%
     6000     69.4%          57.6%    64.2%
     6180     58.5%          56.7%    61.9%
     7110     46.4%          52.0%    49.4%
     8040     31.4%          47.8%    37.3%
     9130     20.6%          43.2%    24.7%
    12000      0.0%          33.2%     5.2%

    Fit check: passed. The records differ from the model no more than luck would explain.
    The widest gap is at age 3100: 83.2% observed, 93.0% fitted.

    Recommendation: replace at age 3620.
    That costs 0.5294 per unit of age, against 1.043 for running to failure.
    It saves 49.3%, and 10.5% of parts will still fail first.

`--planned` is the cost of one planned replacement, and `--emergency` is the whole cost of one
breakdown. Leave both out to see just the fits. `--service-every` puts the replacement age on
[a routine service](#routine-services), and `--period` adds [a forecast](#the-forecast). Each option
takes a number above 0. With no file, or `-`, the program reads standard input.

It exits with 0 after a report, even one with no fit, 1 for a bad record, 2 for a bad option or an
unreadable file, and 3 if the output was lost.

## The records
The records go in a CSV file, with one row for each part's life. Ages are in any one unit. Columns
other than `status`, `age` and `last_ok` are ignored, and so are rows that have only spaces, tabs
and commas. One bad row refuses the whole file.

    pump,status,age,last_ok
    P-1,failed,4130,
    P-2,running,7200,
    P-3,found_dead,6000,4000

| status | Meaning |
|-|-|
| `failed` | It failed at `age`. |
| `running` | It's in service, and working at `age`. |
| `removed` | It was taken out at `age`, while it worked. The fits treat it just as `running`. |
| `found_dead` | It was working at `last_ok` (0 if it was never inspected), and dead by `age`. |

If a failure's age is only roughly known, such as to the year, enter it as `found_dead`.

**Don't use `"` as a ditto mark.** Two of them quote all that's between, records included. So a file
is refused if any cell has both a line break and a comma and, cut at those, has a piece that's just
a status. This may refuse an innocent note of several lines, such as one with the line `removed,
scrapped`. Reword that note, or put it on one line. Ditto marks can still hide a row whose status is
misspelled or missing, and that row is then left out with no warning.

**If you entered parts that were taken out as `running`, re-enter them as `removed`.** Otherwise the
forecast takes them to be still in service.

**The records have to go back to when the first parts were installed.** A log that starts later
misses the short lives that had already ended. Lifetimes then come out too long and Spares too low,
even when the fit check passes.

## Reading the report
- **The models** are maximum-likelihood fits. A shape above 1 means that risk rises with age. The
  scale is the age by which 63% have failed. The evidence is the likelihood-ratio statistic, and the
  Weibull model is used only if that's over 3.84.
- **Observed** survival uses no model. It's Turnbull's estimate, which is the Kaplan-Meier curve if
  no part was found dead. It's rough at ages that few parts have reached.
- **The fit check** takes 15 failures. It asks whether the model in use needs its risk adjusted in
  any of five bands of age. It also asks whether the oldest 2, 4, 8 and so on of the parts, up to
  half, failed far more or less often than the model says, once they were older than the rest. It
  calls a right model POOR at most about one time in 20, within [the limits below](#limits).
- **A pass can still miss a wrong model,** so look at the widest gap too. It's weak evidence when
  failures are few, or when parts were inspected only once or at few ages. It can also miss:
  - wear that starts at an age that no part has reached, or only a handful
  - a mild change among the oldest parts, since it takes a gap there that luck would give about one
    time in 10,000
  - old parts that were all found dead, but never seen working beyond the young parts' ages
  - a short burst of failures, at an age that many parts reached
- **The recommendation** has the lowest long-run cost, if each replacement is as good as new. That
  may no longer be so once `--service-every` has moved it. A saving of under 0.1% counts as a tie,
  and the advice is then to run to failure.
- **A caution** follows the advice if the fit is poor, if no part has been seen working at the
  recommended age, or if constant risk is used though wear isn't ruled out. That last one means that
  the Weibull fit's shape is above 1, or that no part outlived a failure.
- **There's no recommendation if no part outlived a failure** and a planned replacement is the
  cheaper kind. Such records can't measure how risk changes with age, even if they suggest sudden
  wear-out, as when 50 pumps all worked at 900 hours and were dead by 1,000. If a planned
  replacement is no cheaper, running to failure is right whatever the risk, and is recommended.
- **If the records only hint at wear,** constant risk is used, and the advice is to run to failure.
  But if the Weibull fit would have given a schedule, the report ends with both sides of that bet,
  for you to weigh with what you know of the part. These lines aren't a recommendation.

      If the Weibull fit is right, replacing at age 3880 would save 47.2%.
      If risk is constant, doing so would cost 45.3% more.

## Routine services
If planned work can only be done at a routine service, give `--service-every LENGTH` with the costs.
It's a number above 0, in the unit of age. Each part's services fall at that age, twice that age,
and so on.

    out/lifetime examples/pumps.csv --planned 1200 --emergency 7500 --service-every 500

That ends the report with:

    Recommendation: replace at age 3500.
    That costs 0.5299 per unit of age, against 1.043 for running to failure.
    It saves 49.2%, and 9.6% of parts will still fail first.

- **The age** is one of two services: the last at or before the age that you'd get without the
  option, if any, and the first at or after it. One that saves under 0.1% is dropped. If both
  remain, the earlier is used, unless the later saves at least 0.1 of a point more, before rounding.
  So 3620 becomes 3500 with 500, stays 3620 with 1810, and becomes 4000 with 1000.
- Decimals count as written, to 15 digits or more, so the third service at 1.2 is at 3.6.
- The cost, the saving, the share that fail first, the cautions and the forecast are all for the new
  age. The two "If" lines follow the same rule.
- **If neither service remains,** no age is named, even as an "if", and the advice is to run to
  failure. The report then says "A schedule would save, but not at these services", as its reason or
  in place of the two "If" lines.
- Breakdowns are still mended at once, and parts that are due now are still replaced at the
  forecast's start.
- A report that names no replacement age without the option stays as it is.

## The forecast
`--period` is how much longer each `running` part will be used, in the unit of age.

    out/lifetime examples/pumps.csv --planned 800 --emergency 5000 --period 750

That ends the report with:

    Forecast for a period of 750
    Parts in service: 20
    Policy           Breakdowns  Planned  Spares   Cost
    Run to failure          2.6      0.0       5  13200
    Replace at 3620         0.3     15.9      17  14100
    Parts due now: 13
    The schedule costs more in this period, but less in the long run.

It rests on the model in use. Each part starts from its present age, and parts fail independently. A
part that breaks down or is replaced gives way at once to a new one, which may need replacing too.

- **Breakdowns, Planned and Cost** are expected values. Without costs, there's no Cost column.
- **Spares** is the fewest that cover all replacements, of both kinds, with at least a 95% chance.
  **It takes the fit as exact.** A fit from few failures may be well off, and so may that chance.
- **The second row** appears only if a schedule is recommended. Parts at or past its age are due
  now, and are replaced at the start as planned work. A replacement at the period's very end counts.
- **If the records only hint at wear,** Spares may be far too low. So when constant risk is used and
  the Weibull fit's shape is above 1, the forecast ends with that fit's figures for running to
  failure, or with the caution if that fit is beyond the limits below on shape or period.

      If the Weibull fit is right, Breakdowns would be 24.2 and Spares 30.
      Caution: wear isn't ruled out, so Spares may be too low.

- Each figure may be off by 0.1% before it's rounded, and the 95% by 0.1 of a point. Nothing is
  random, so the same input always gives the same report.

With no fit, there's no such section. Otherwise the first of these that applies stops a forecast:

1. No part is in service.
2. No part outlived a failure, so the records can't measure how risk changes with age.
3. The shape in use is below 0.2 or above 50, or a figure is beyond a float's range.
4. The period is over 20 times the model's median life, or over 20 times the recommended age. No
   figure is worked out then, so none is found to be out of range.

## How sure it is
The proofs are about which records and which model go where, and about the decisions. None of them
says that a calculated number is right. So "worked out from" below means only that the calculation
is given those inputs.

### Proved
- **Reading.** If a file is accepted, each of its rows has become one record, of the kind that its
  status names and with the ages in its cells. Each cell is taken from the only column that has that
  name. Only a row whose cells are all blank is skipped, before the header or after it.
- **Counting.** Each record is counted once, as its own kind and with its own ages, and a running
  or removed part is never in the failure count.
- **What the statistics are given.** The fits get each failure once and each part's time at work
  once, and a running or removed part only as time at work. The fit check gets each part's time at
  work once, and the right number of failures. The observed curve gets one entry for each record,
  marked as a survivor just if that part is running or removed.
- **No fit.** If no part has failed, there's no fit and no recommendation. "No part has failed",
  "no part was ever seen working" and "no part outlived a failure" are given as reasons only
  when the records bear them out.
- **The model in use** is Weibull just when there's such a fit and its evidence is over 3.84. The
  fit check, the advice and the cost of running to failure are all worked out from that model, and
  from the costs that you gave.
- **A schedule** is recommended only if the Weibull model is in use, its shape is above 1, a planned
  replacement costs less than a breakdown, and the calculated saving is at least 0.1%. Its figures
  are worked out from the very age that it names. Without `--service-every`, if the search for the
  best age finds one that saves that much, that age is recommended.
- **With `--service-every`,** a schedule or an "if" is given only if there would be one without the
  option, and only if it still saves 0.1% at its new age. Two services are worked out from the old
  age and the time between services. If either is priced and saves 0.1%, there's a schedule, and if
  both are, the later is used just when it saves 0.1 of a point more. The services are given as the
  reason just when they took away a schedule or an "if". Finding those two services is only tested.
- **No advice.** If no part outlived a failure and a planned replacement costs less than a
  breakdown, neither a schedule nor running to failure is recommended. That's the only case in which
  the result is that the records can't measure how risk changes.
- **The "if" figures** are given only when constant risk is used and the advice is to run to
  failure. They're then given just when a Weibull fit, with a shape above 1, would have given a
  schedule. They're for that very schedule, and always include its extra cost, which is worked out
  from the same age, the constant-risk fit and your costs.
- **Each caution** is attached just when it's called for. The one about an untried age is attached
  just when no part of any kind, including a running one, is known to have reached that age.
- **The parts in a forecast** are just the running ones. Each policy's totals are made from groups
  that hold each of those parts once, and no other. The counts of parts in service and due now are
  right.
- **A forecast's table** is worked out from the model in use, your period and your costs. It has a
  schedule just when one was recommended, and for that very age. It's marked as resting on a poor
  fit just when the fit check says so.
- **A hint of wear** gives a forecast either the Weibull fit's figures or the caution, just when
  constant risk is used and that fit's shape is above 1. The figures are worked out from that fit,
  for running the same parts to failure over the same period. That the caution is given only beyond
  the limits is only tested.
- **No forecast.** There are no figures without a fit, or if the shape in use is below 0.2 or
  above 50. With a fit, the first two of [the reasons for no forecast](#the-forecast) are given just
  when they apply, in that order.
- **The output.** A run that exits with 0, other than for help, has printed just the report that was
  written from that analysis of its input, and then any forecast's section. The period is given to
  neither the analysis nor that report.

### Checked on every run
A recommended schedule's cost is no higher than that of running to failure, and its saving is the
gap between those two, to one part in a million. The saving isn't compared if a cost is beyond a
float's range. If the check ever failed, the program would stop without a report.

### Only tested
- **Opening the file, and finding its rows.** The proofs start from the rows that Stet's CSV library
  gives. That every valid file is accepted, and gets a report, is also only tested, and so is
  refusing a cell that hides a record.
- **The ages at which the fit check and the observed curve place each failure,** and that the
  statistics make the right use of what they're given.
- **All of the numbers,** so also that a fit is the likeliest, that a replacement age is the
  cheapest, and how wide each found-dead window is taken to be. The fits and the observed curve are
  compared with published results and with plain formulas, the fit check with simulated fleets and
  its bands with a plain version, the advice with a plain search, and the extra cost with a plain
  sum.
- **That the two services are the ones around the best age.** One step is proved: the division that
  picks them. The code that gives it your numbers and turns its answers into ages isn't, even if
  your numbers are whole.
- **The forecast's figures,** so also that each group is weighted by its size, and that a period
  brings a forecast at all. They're compared with Poisson's formula, a published series, simulated
  periods, a finer calculation, and following and adding up the parts one at a time.
- **The other refusals:** that ages are too far apart, that older parts were found dead no more
  often, that no schedule is worth searching for, that the best age is out of range, that a service
  is too late to be worth pricing, and a forecast's last two reasons.
- **The report's words and figures,** so also that both "if" lines are printed. The proofs stop at
  the results that it's written from.

Nothing is proved about the C library.

## Limits
- **A false POOR can come more often than one time in 20.** That figure is rough with few failures:
  with just 15, one trial gave 71 in 1,000. It also assumes true records. In a large fleet, POOR is
  far likelier if rounded ages are entered as `failed`, or if parts that have died unnoticed since
  their last inspection are entered as `running`.
- **An "If" line may name an age that no part has reached,** and no caution says so.
- **A million records usually take a few seconds,** but found-dead windows can take much longer. A
  million windows from 2i to 2i + 1000 (0 to 1000, 2 to 1002 and so on) took nearly three minutes.
  A forecast for a million parts in service adds up to about 5 seconds.
