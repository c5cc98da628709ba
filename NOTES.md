# Notes

## Open questions about the spec
- **Which of the two fits is the advice based on?** The spec doesn't say. The Weibull fit is used
  only if it beats constant risk in a likelihood-ratio test at the 5% level. So a few failures that
  merely hint at wear get "run to failure", and the report says why.
- **Should a poor fit withhold the advice?** Here it doesn't. The advice comes with a warning.
- **Is the emergency cost a total or a surcharge?** It's taken as the whole cost of one breakdown,
  including the new part.

## Rules that must always hold
1. A part that's still running is never counted as a failure.
2. Each of my records is counted exactly once.
3. If none of my parts has failed, I'm offered no fit, and no advice that rests on one.
4. I'm never told to replace on a schedule when the fitted risk stays level or falls with age.
5. I'm never told to follow a schedule that costs more than waiting for breakdowns.
6. A fit is the one that makes my records most likely. If there's no such fit, I'm told so, and
   not given a made-up number.
