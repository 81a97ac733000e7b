# Notes

## Rules that must always hold
1. Every value that I expect is counted exactly once: as present if it arrived, as excused if it
   didn't and I excused or voided it, and otherwise as missing, in a gap.
2. Every stretch is as wide as it can be, gaps included. Only a change of status ends one.
3. None of my items goes unnoticed. Each one makes its value present or is reported as a stray, and
   an expected value that came more than once is reported once, with all of its items.
4. Every excused value is in exactly one explanation, with the kind and reason that govern it, and
   no other value is in any. So the totals add up to the count of excused values.
5. An expected value that I voided and that arrives is always a breach, whatever other excuses I
   give, and nothing else is.
6. A report is clean exactly when nothing is missing, repeated or stray, and no voided value came.
7. If a gap of at least the size that I want exists, I get one, and none is earlier (or tighter).
8. The missing values that I'm given are exactly those in the report's gaps, each once, in series
   order. Going through them changes neither the series nor the report.
9. A series refuses a report exactly when its stretches don't begin at the first expected value and
   end at the last, in place and in value, or it has a gap that's outside the bounds or whose ends
   aren't the series' own values. It does so before it gives any value, and excuses play no part. So
   it never refuses its own report, and a report with no stretches is only for a series that expects
   nothing.
10. My `value_at` is only asked about places within the bounds, and the ends of my ranges.
11. No call crashes or hangs, unless my own stepping functions do.
12. The work depends on how many items and excuses I give, about as sorting them would, however wide
    the gaps and excuses are and however the excuses overlap. Starting on the missing values may
    take work in step with the report's stretches, and after that the work is only for the values
    that I take.
13. All of these rules hold for each series among mixed items, and each adds only its own work,
    however many items the others have. An item that names no series is reported.
14. The package never stops my program from being released, whichever calls it makes, whatever its
    values and names are, and whether or not it has claims of its own on those calls.

## Other rules
- Reasons are compared exactly, so "ill" and "Ill" are two reasons.
- An excuse isn't idle just because it's outranked.
- A stray that comes twice is two strays, and not a repeat.
- An item whose `place_of` is `:after` or `:nowhere` is off the step, wherever it is. One that's
  `:at` a place outside the bounds is out of bounds, however it's spelled.
- If neither end of a range has a place, the error is `:first_has_no_place`.
- Every gap is wide enough for a wanted size of 0 or less.
