# Notes

## Open questions about the spec
- Should a series accept its own report if `value_at` gives a value that isn't equal to itself, such
  as a NaN? Rule 15 says so, but such an end can't be told from another series', and a gap with one
  has always been refused. I took it that those aren't values of a series, since they can never be
  present or be a bound. The report is refused, and README.md gives that limit.

## Rules that must always hold
1. Every value that I expect is counted exactly once, as present, excused or missing.
2. A value that never arrived, and that I didn't excuse, is always in a gap. A value that arrived,
   or that I excused, never is.
3. A gap is as wide as it can be, and so is an unbroken stretch.
4. None of my items goes unnoticed. Each one makes its value present or is reported as a stray, and
   a value that came more than once is reported once, with all of its items.
5. If a gap of the size that I want exists, I get one, and none is earlier (or tighter).
6. The work depends on how many items and excuses I give, about as sorting them would, however wide
   the gaps and excuses are and however the excuses overlap. With several series, each one adds only
   its own work, however many items the others have. Starting to go through the missing values may
   take work in step with the report's stretches, and after that the work is only for the values
   that I take. Neither depends on how wide the gaps are.
7. A report is clean exactly when nothing is lost, repeated or stray, and no voided value came.
8. All of these rules hold for each series among mixed items, and an item that names no series is
   reported.
9. My `value_at` is only asked about places within the bounds, and the ends of my ranges.
10. No call crashes or hangs, unless my own stepping functions do.
11. Every excused value is in exactly one explanation, with the kind and reason that govern it, and
    no other value is in any. So the totals add up to the count of excused values.
12. An expected value that I voided and that arrives is always a breach, whatever other excuses I
    give, and nothing else is.
13. The missing values that I'm given are exactly the missing ones, each once, in series order.
14. The package never stops my program from being released, whichever calls it makes, whatever its
    values and names are, and whether or not it has claims of its own on those calls.
15. A series never refuses its own report, and never accepts one whose first or last expected value
    differs from its own.

## Other rules
- An excused value that arrives is present, even if it was voided. A voided one that stays away is
  excused.
- An excused value breaks an unbroken stretch. A change of kind or reason doesn't split a stretch.
- A gap of a wanted size is that size or larger.
- Stepping functions that disagree aren't refused, and README.md has to give that limit.
- An excuse is plain or a void. Its reason is any text, compared exactly, and is empty if none is
  given.
- Accepted excuses are numbered from 0 in the order given, both kinds together, even if they take in
  nothing. A refused one gets no number.
- Of the excuses that cover a value, a void outranks a plain one, and within a kind the last wins.
- Consecutive excused values with the same kind and reason are one explanation.
- There's one total for each reason in the explanations, whatever its kind, in the order that they
  first appear there. A reason that governs no excused value has no total.
- A breach is listed once, with all of its items and the void that governs it. A stray is never one.
- A plain excuse is idle if it covers no absent expected value, and a void if it covers no expected
  value. Being outranked doesn't make one idle, and an idle one doesn't spoil a clean report.
- A stray that comes twice is two strays, and not a repeat.
- An item whose `place_of` is `:after` or `:nowhere` is off the step, wherever it is. One that's
  `:at` a place outside the bounds is out of bounds, however it's spelled.
- A range whose ends fall between the same two steps, in either order, is the only way to expect
  nothing, since bounds such as 1 to 0 are refused as backward.
- A bound or an end of an excuse that's `:at` a place, but isn't the value there, has no place.
- If neither end of a range has a place, the error is `:first_has_no_place`.
- Every gap is wide enough for a wanted size of 0 or less.
- `audit_each` reports on every expected series, in the order given, even if it has no items. Its
  indexes are positions in the mixed items.
- The missing values are those in the gaps of the report that's given, even if the series has had
  more excuses since. Going through them changes neither, so it can be done again.
- A series refuses a report unless the first stretch begins at its first expected value and the last
  stretch ends at its last, in place and in value. One that expects nothing accepts only a report
  with no stretches, and no other series accepts that. It also refuses a report that has a gap
  outside its bounds, or a gap whose ends aren't its own values at those places. It does so before
  it gives any value, and accepts any other report. Excuses play no part.
- Series that are numbered alike and have the same bounds accept each other's reports, and README.md
  has to give that limit.
- Each series has its own copy of a table that its stepping functions hold, unless that's `Frozen`.
  README.md has to give that cost, and show how to share one.
