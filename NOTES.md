# Notes

## Open questions about the spec
- Ditto marks can still hide a row whose status is misspelled or missing, such as `faild,300,"`. It
  isn't a record, and reads as a note of several lines, which has to be accepted. Should a cell be
  refused too if it has a line with as many commas as the header? That would refuse more notes.

## Rules that must always hold
1. A part that's still running, or was removed while it worked, is never counted as a failure.
2. Each of my records is counted exactly once.
3. If none of my parts has failed, I'm offered no fit, and no advice that rests on one.
4. I'm never told to replace on a schedule when the fitted risk stays level or falls with age.
5. I'm never told to follow a schedule that costs more than waiting for breakdowns.
6. A fit is the one that makes my records most likely. If there's no such fit, I'm told so, and
   not given a made-up number.
7. If no part outlived a failure and planned work is cheaper, I'm given no recommendation either
   way.
8. No replacement age is ever named, even as an "if", from a fit whose risk stays level or falls,
   and I'm never shown that "if" saving without its cost under constant risk.
9. A row with anything written in it is counted once or refuses the file.
10. Each part in service is in the forecast exactly once, and a failed, found-dead or removed part
    never is.
11. Asking for a forecast never changes the rest of the report, and it never shows a schedule that
    wasn't recommended.
12. With `--service-every`, every replacement age in my report falls on a service.
13. The figures that I'm shown are for the age that I'm shown.
14. Without `--service-every`, services play no part in my report.
15. A right model is called POOR at most about one time in 20.
16. I'm never denied a schedule because of my services when either neighboring service saves 0.1%.
17. A pair of ditto marks never silently loses one of my records.

## Other rules
- One bad row refuses the whole file.
- A row whose cells are all empty, or only spaces and tabs, is skipped, however many cells it has
  and even before the header. Skipped lines still count in a message's line number.
- Any other row with more or fewer cells than the header is refused.
- A row of other white space, such as no-break spaces, is skipped only if it comes after the header
  and has as many cells.
- The file has to be strict CSV with commas, even in the other columns. So a note such as `6" pump`
  has to be quoted.
- A cell that seems to hide a record is reported ahead of its row's other bad cells, or their
  number. A lone CR in it counts as a line break, and a tab as a space.
- `status`, `age` and `last_ok` may each name only one column. Other names may repeat.
- Equal rows are separate parts, even if they have the same name in another column.
- Column names and statuses ignore case, and spaces around a cell are ignored.
- A failure at age 0 is refused, since no Weibull fit is likeliest then. A part may be running at 0.
- `last_ok` has to be below `age`, and is refused on any row but `found_dead`.
- Costs, the period and the time between services have to be above 0.
- Outside the forecast and the report's first line, a `removed` part is treated just as a `running`
  one, here too. The first line counts removed parts only if there are some.
- If every record is a part found dead with `last_ok` 0, or running at 0, there's no fit.
- There's also no fit if every failure was found dead at over about 1e300 times the greatest age at
  which any part was seen working.
- There's no Weibull fit if no part was seen working beyond an age by which another had failed, or
  if the only failures are parts found dead with `last_ok` 0 and older ones were dead no more often.
  Constant risk is used then.
- If no part outlived a failure and planned work is cheaper, the report ends by saying that the
  records can't tell, with no cost or caution, however few they are and whatever the fit check says.
- The Weibull fit is used only if it beats constant risk in a likelihood-ratio test at the 5% level.
- If constant risk is used, but the Weibull fit would have given a schedule, two lines after the
  cautions say what's at stake. One has the age and the saving that its recommendation would have
  shown. The other has what replacing at that rounded age adds to the cost of running to failure,
  with both under constant risk. That may be over 100%. The advice is still "run to failure".
- In the fit check's look at the oldest parts, a single failure is never too many, and a part found
  dead is taken to have failed wherever in its window suits the model.
- A poor fit doesn't withhold the advice.
- A saving of less than 0.1% counts as a tie, and gets "run to failure".
- The replacement age is rounded down to the fewest digits, three or more, that keep its cost within
  0.01% of the best. `--service-every` starts from that age, and the service's age isn't shortened.
- The time between services is read to a float's 15 or more digits. Its multiples are exact, and
  one with more digits than a float holds is priced and shown as the nearest float. One that's
  beyond a float's range isn't tried.
- The advice has a caution if the fit is poor, if no part has been seen working at the recommended
  age, or if constant risk was used although the records hint at wear.
- A failed or running part has been seen working at its `age`, and one found dead at its `last_ok`.
- An estimate beyond a float's range is shown as "over 1e308" or "under 1e-307".
- If the best age, or the ratio of the costs, is beyond a float's range, there's no recommendation.
- The forecast's cost comes from the unrounded numbers. The line that says that the schedule costs
  more in this period goes by the costs as they're printed.
- A planned replacement at the period's very end counts, even if the ages are decimals such as 0.1,
  which a float holds only to about 15 digits.
- A forecast is "too extreme" if a cost is too large or too small for a float, or rests on a number
  of replacements that's too small for one. Without costs, such a number is shown as 0.0.
- A period that's too long gets "try a shorter period", even if its cost would be out of range too.
- The limit on the period uses the unrounded median life.
- The counts of parts in service and due now have commas, as in the first line. The table has none.
- The forecast's caution about a poor fit is given even without costs, but not after "No forecast".
- The forecast's last line about wear doesn't depend on the costs, and is given even if the Weibull
  fit's figures are lower than the table's.
