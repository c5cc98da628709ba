# Notes

## Rules that must always hold
1. A part that's still running, or was removed while it worked, is never counted as a failure.
2. Each of my records is counted exactly once. A row with anything written in it is counted or
   refuses the file, even between ditto marks, unless they hide a row that has no valid status.
3. If none of my parts has failed, I'm offered no fit, and no advice that rests on one.
4. A fit is the one that makes my records most likely. If there's no such fit, I'm told so, and
   not given a made-up number.
5. A right model is called POOR at most about one time in 20, within README.md's limits.
6. No replacement age is ever named, even as an "if", from a fit whose risk stays level or falls.
7. I'm never told to follow a schedule that costs more than waiting for breakdowns.
8. If no part outlived a failure and planned work is cheaper, I'm given no recommendation either
   way.
9. The figures that I'm shown are for the age that I'm shown, and an "if" saving always comes with
   its cost under constant risk.
10. With `--service-every`, every replacement age in my report falls on a service, and the services
    never deny me a schedule when either neighboring one saves 0.1%.
11. Each part in service is in the forecast exactly once, and no other part ever is.
12. Asking for a forecast never changes the rest of the report, and it never shows a schedule that
    wasn't recommended.

## Other rules
These are the ones that neither SPEC.md nor README.md gives.

### Reading
- The file has to be strict CSV with commas, even in the other columns. So a note such as `6" pump`
  has to be quoted.
- Column names and statuses ignore case, and spaces around a cell are ignored.
- `status`, `age` and `last_ok` may each name only one column. Other names may repeat.
- A row has to have as many cells as the header, unless it has only spaces, tabs and commas. Such a
  row may even come before the header, and still counts in a message's line number.
- A row of other white space, such as no-break spaces, is skipped only if it comes after the header
  and has as many cells.
- A cell that seems to hide a record is reported ahead of its row's other bad cells, or their
  number. A lone CR in it counts as a line break, and a tab as a space.
- Equal rows are separate parts, even if they have the same name in another column.
- A failure at age 0 is refused. A part may be running or removed at 0.
- `last_ok` has to be below `age`, and is refused on any row but `found_dead`.

### Fits
- If no part was ever seen working at an age above 0, there's no fit. A part found dead was seen
  working at its `last_ok`, and any other at its `age`.
- There's also no fit if every failure was found dead at over about 1e300 times the greatest age at
  which any part was seen working.
- There's no Weibull fit if no part was seen working beyond an age by which another had failed, or
  if the only failures are parts found dead with `last_ok` 0 and older ones were dead no more often.
  Constant risk is used then.
- In the fit check's look at the oldest parts, a single failure is never too many, and a part found
  dead is taken to have failed wherever in its window suits the model.

### Advice
- The replacement age is rounded down to the fewest digits, three or more, that keep its cost within
  0.01% of the best.
- A service's age isn't shortened. One with more digits than a float holds is priced and shown as
  the nearest float, and one that's beyond a float's range isn't tried.
- If the best age, or the ratio of the costs, is beyond a float's range, there's no recommendation.
- When the records can't measure how risk changes, "No recommendation" comes with no cost or
  caution, however few they are and whatever the fit check says.
- The second "If" line compares replacing at the age shown with running to failure, both under
  constant risk. It may be over 100%.

### The forecast
- Its cost comes from the unrounded numbers, and its limit on the period from the unrounded median
  life. The line that says that the schedule costs more goes by the costs as they're printed.
- A planned replacement falls at the period's very end if it does so in the decimals as written.
- It's "too extreme" if a cost rests on a number of replacements that's too small for a float.
  Without costs, such a number is shown as 0.0.
- Its caution about a poor fit and its last line about wear don't depend on the costs, and never
  follow "No forecast". That line is given even if its figures are lower than the table's.

### Printing
- The first line counts removed parts only if there are some.
- The first line's counts have commas, as do the parts in service and due now. No other figure does.
- An estimate beyond a float's range is shown as "over 1e308" or "under 1e-307".
