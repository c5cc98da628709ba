# Part Lifetime Estimator
This command tells a maintenance planner whether replacing parts on a schedule would cost less than
waiting for breakdowns. You give it the ages of parts that failed, were found dead or are still
running. It fits lifetimes to them, checks the fit against what was observed, and recommends a
replacement age or running to failure. It can also forecast the next period's breakdowns, spares
and cost.

## Running it
Building needs Stet and a C compiler, since the program calls the GNU C library's `expm1`, `log1p`
and `tgamma`, in a sandbox. From the project's top folder, these commands build it and run it on the
records of 40 pumps. If you move the program, keep the files in out/ together.

    stet release -o out/lifetime
    out/lifetime examples/pumps.csv --planned 1200 --emergency 7500

That prints:

    40 records: 14 failed, 6 found dead, 20 still running

    Model          Shape  Scale  Median life  Mean life  Log-likelihood
    Constant risk      1  10880         7540      10880         -160.29
    Weibull        2.739   8081         7068       7190         -149.46

    Risk rises with age, so the Weibull model is used.
    The evidence for a change is 21.66, and over 3.84 is taken as real.

    Share of parts surviving
      Age  Observed  Constant risk  Weibull
     3080     87.8%          75.3%    93.1%
     3420     83.2%          73.0%    90.9%
     4130     78.8%          68.4%    85.3%
     5510     69.4%          60.3%    70.4%
     6000     69.4%          57.6%    64.2%
     6180     58.5%          56.7%    61.9%
     7110     46.4%          52.0%    49.4%
     8040     31.4%          47.8%    37.3%
     9130     20.6%          43.2%    24.7%
    12000      0.0%          33.2%     5.2%

    Fit check: passed. The records differ from the model no more than luck would explain.
    The widest gap is at age 3100: 83.2% observed, 93.0% fitted.

    Recommendation: replace at age 3620.
    That costs 0.5294 per unit of age, against 1.043 for running to failure.
    It saves 49.3%, and 10.5% of parts will still fail first.

`--planned` is the cost of one planned replacement, and `--emergency` is the whole cost of one
breakdown. Leave both out to see just the fits. `--service-every` puts the replacement age on
[a routine service](#routine-services), and `--period` adds [a forecast](#the-forecast). Each option
takes a number above 0. With no file, or `-`, the program reads standard input.

It exits with 0 after a report, even one with no fit, 1 for a bad record, 2 for a bad option or an
unreadable file, and 3 if the output was lost.

## The records
The records go in a CSV file, with one row for each part's life. Ages are in any one unit. Columns
other than `status`, `age` and `last_ok` are ignored, and so are rows that have only spaces, tabs
and commas. One bad row refuses the whole file.

    pump,status,age,last_ok
    P-1,failed,4130,
    P-2,running,7200,
    P-3,found_dead,6000,4000

| status | Meaning |
|-|-|
| `failed` | It failed at `age`. |
| `running` | It's in service, and working at `age`. |
| `removed` | It was taken out at `age`, while it worked. Only the counts and the forecast tell it from `running`. |
| `found_dead` | It was working at `last_ok` (0 if it was never inspected), and dead by `age`. |

If a failure's age is only roughly known, such as to the year, enter it as `found_dead`.

**Don't use `"` as a ditto mark.** Two of them quote all that's between, records included. So a file
is refused if any cell has both a line break and a comma and, cut at those, has a piece that's just
a status. This may refuse an innocent note of several lines, such as one with the line `removed,
scrapped`. Reword that note, or put it on one line. Ditto marks can still hide a row whose status is
misspelled or missing, and that row is then left out with no warning.

**If you entered parts that were taken out as `running`, re-enter them as `removed`.** Otherwise the
forecast takes them to be still in service.

**The records have to go back to when the first parts were installed.** A log that starts later
misses the short lives that had already ended. Lifetimes then come out too long and Spares too low,
even when the fit check passes.

## Reading the report
- **The models** are maximum-likelihood fits. A shape above 1 means that risk rises with age. The
  scale is the age by which 63% have failed. The evidence is the likelihood-ratio statistic, and the
  Weibull model is used only if that's over 3.84.
- **Observed** survival uses no model. It's Turnbull's estimate, which is the Kaplan-Meier curve if
  no part was found dead. It's rough at ages that few parts have reached.
- **The fit check** takes 15 failures. It asks whether the model in use needs its risk adjusted in
  any of five bands of age. It also asks whether the oldest 2, 4, 8 and so on of the parts, up to
  half, failed far more or less often than the model says, once they were older than the rest. It
  calls a right model POOR at most about one time in 20, within [the limits below](#limits).
- **A pass can still miss a wrong model,** so look at the widest gap too. It's weak evidence when
  failures are few, or when parts were inspected only once or at few ages. It can also miss:
  - wear that starts at an age that no part has reached, or only a handful
  - a mild change among the oldest parts, since it takes a gap there that luck would give about one
    time in 10,000
  - old parts that were all found dead, but never seen working beyond the young parts' ages
  - a short burst of failures, at an age that many parts reached
- **The recommendation** has the lowest long-run cost, if each replacement is as good as new. That
  may no longer be so once `--service-every` has moved it. A saving of under 0.1% counts as a tie,
  and the advice is then to run to failure.
- **A caution** follows the advice if the fit is poor, if no part has been seen working at the
  recommended age, or if constant risk is used though wear isn't ruled out. That last one means that
  the Weibull fit's shape is above 1, or that no part outlived a failure.
- **There's no recommendation if no part outlived a failure** and a planned replacement is the
  cheaper kind. Such records can't measure how risk changes with age, even if they suggest sudden
  wear-out, as when 50 pumps all worked at 900 hours and were dead by 1,000. If a planned
  replacement is no cheaper, running to failure is right whatever the risk, and is recommended.
- **If the records only hint at wear,** constant risk is used, and the advice is to run to failure.
  But if the Weibull fit would have given a schedule, the report ends with both sides of that bet,
  for you to weigh with what you know of the part. These lines aren't a recommendation.

      If the Weibull fit is right, replacing at age 3880 would save 47.2%.
      If risk is constant, doing so would cost 45.3% more.

## Routine services
If planned work can only be done at a routine service, give `--service-every LENGTH` with the costs.
It's a number above 0, in the unit of age. Each part's services fall at that age, twice that age,
and so on.

    out/lifetime examples/pumps.csv --planned 1200 --emergency 7500 --service-every 500

That ends the report with:

    Recommendation: replace at age 3500.
    That costs 0.5299 per unit of age, against 1.043 for running to failure.
    It saves 49.2%, and 9.6% of parts will still fail first.

- **The age** is one of two services: the last at or before the age that you'd get without the
  option, if any, and the first at or after it. One that saves under 0.1% is dropped. If both
  remain, the earlier is used, unless the later saves at least 0.1 of a point more, before rounding.
  So 3620 becomes 3500 with 500, stays 3620 with 1810, and becomes 4000 with 1000.
- Decimals count as written, to 15 digits or more, so the third service at 1.2 is at 3.6.
- The cost, the saving, the share that fail first, the cautions and the forecast are all for the new
  age. The two "If" lines follow the same rule.
- **If neither service remains,** no age is named, even as an "if", and the advice is to run to
  failure. The report then says "A schedule would save, but not at these services", as its reason or
  in place of the two "If" lines.
- Breakdowns are still mended at once, and parts that are due now are still replaced at the
  forecast's start.
- A report that names no replacement age without the option stays as it is.

## The forecast
`--period` is how much longer each `running` part will be used, in the unit of age.

    out/lifetime examples/pumps.csv --planned 800 --emergency 5000 --period 750

That ends the report with:

    Forecast for a period of 750
    Parts in service: 20
    Policy           Breakdowns  Planned  Spares   Cost
    Run to failure          2.6      0.0       5  13200
    Replace at 3620         0.3     15.9      17  14100
    Parts due now: 13
    The schedule costs more in this period, but less in the long run.

It rests on the model in use. Each part starts from its present age, and parts fail independently. A
part that breaks down or is replaced gives way at once to a new one, which may need replacing too.

- **Breakdowns, Planned and Cost** are expected values. Without costs, there's no Cost column.
- **Spares** is the fewest that cover all replacements, of both kinds, with at least a 95% chance.
  **It takes the fit as exact.** A fit from few failures may be well off, and so may that chance.
- **The second row** appears only if a schedule is recommended. Parts at or past its age are due
  now, and are replaced at the start as planned work. A replacement at the period's very end counts.
- **If the records only hint at wear,** Spares may be far too low. So when constant risk is used and
  the Weibull fit's shape is above 1, the forecast ends with that fit's figures for running to
  failure, or with the caution if that fit is beyond the limits below on shape or period.

      If the Weibull fit is right, Breakdowns would be 24.2 and Spares 30.
      Caution: wear isn't ruled out, so Spares may be too low.

- Each figure may be off by 0.1% before it's rounded, and the 95% by 0.1 of a point. Nothing is
  random, so the same input always gives the same report.

With no fit, there's no such section. Otherwise the first of these that applies stops a forecast:

1. No part is in service.
2. No part outlived a failure, so the records can't measure how risk changes with age.
3. The shape in use is below 0.2 or above 50, or a figure is beyond a float's range.
4. The period is over 20 times the model's median life, or over 20 times the recommended age. No
   figure is worked out then, so none is found to be out of range.

## How sure it is
The rules for counting your records and choosing the advice are proved, so they hold for every
input. **No calculated figure is proved to be right.** Those are only tested.

### Proved
- Once an accepted file has been split into rows, each row below the header that isn't blank is
  counted exactly once, with its own status and ages. A running or removed part is never counted as
  a failure.
- If no part has failed, there's no fit, no advice and no forecast.
- The Weibull model is used just when its calculated evidence passes the threshold of about 3.84.
  The fit check, the advice and the forecast's table are all given the model in use.
- A schedule is recommended only if that model's risk rises with age, a planned replacement costs
  less than a breakdown, and the saving calculated for the age that it names is at least 0.1%. Even
  an "if" age comes only from a fit whose risk rises.
- If no part outlived a failure and a planned replacement is the cheaper kind, neither a schedule
  nor running to failure is recommended.
- A forecast is given each running part once, and no other. It includes a schedule just when one was
  recommended, and for the same age. The period plays no part in the rest of the report.

### Checked on every run
A recommended schedule's calculated cost is no higher than that of running to failure. Its saving
also matches the gap between the two, unless a cost is too extreme to compare. If either check
failed, the program would stop without a report.

### Only tested
- The figures are compared with published results, simpler calculations and simulated fleets. So
  only tests show that a fit is the likeliest, that the fit check's verdict is sound, that a
  replacement age is the cheapest, and that a forecast adds up.
- Finding the two services around the best age is only tested. So is deciding that no schedule would
  save enough, that the records are too extreme, or that a period is too long.
- Opening the file, splitting it into rows and noticing ditto marks are only tested, as is printing
  the results in the report's words.

Nothing is proved about the C library. A programmer can list every claim, including the finer ones,
with `stet prove --list-claims`, and run the tests with `stet test --thorough --scripts`.

## Limits
- **A false POOR can come more often than one time in 20.** That figure is rough with few failures:
  with just 15, one trial gave 71 in 1,000. It also assumes true records. In a large fleet, POOR is
  far likelier if rounded ages are entered as `failed`, or if parts that have died unnoticed since
  their last inspection are entered as `running`.
- **An "If" line may name an age that no part has reached,** and no caution says so.
- **A million records usually take a few seconds,** but found-dead windows can take much longer. A
  million windows from 2i to 2i + 1000 (0 to 1000, 2 to 1002 and so on) took nearly three minutes.
  A forecast for a million parts in service adds up to about 5 seconds.
