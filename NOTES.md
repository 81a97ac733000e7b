# Notes

## Open questions about the spec
- **An item arrives for an excused value. Is that value present or excused?** It can only be counted
  once. It is present: an excuse says that a value needn't come, not that it mustn't.
- **Does an excused value break an unbroken stretch?** It does. A stretch of present values holds
  nothing but values that arrived.
- **Is a gap "of a wanted size" exactly that size?** It is that size or larger, since otherwise no
  gap could be tighter than another.
- **Should stepping functions that disagree be refused?** They aren't. If `place_of` only knows the
  31st as a month's end, a report dated February 28 is both missing and a stray. Worse, with
  February 28 as the last bound, February isn't expected at all, and its loss goes unreported.
  The package could refuse an end that's `:after(n)` but equals `value_at(n)` or `value_at(n + 1)`.
  That would ask `value_at` about places outside the bounds, against rule 9, and would still miss
  other disagreements.

## Rules that must always hold
1. Every value that I expect is counted exactly once, as present, excused or missing.
2. A value that never arrived, and that I didn't excuse, is always in a gap. A value that arrived,
   or that I excused, never is.
3. A gap is as wide as it can be, and so is an unbroken stretch.
4. None of my items goes unnoticed. Each one makes its value present or is reported as a stray, and
   a value that came more than once is reported once, with all of its items.
5. If a gap of the size that I want exists, I get one, and none is earlier (or tighter).
6. The work depends on how many items and excuses I give, however wide the gaps are. With
   several series, each one adds only its own work, however many items the others have.
7. A report is clean exactly when nothing is lost, repeated or stray.
8. All of these hold for each series among mixed items, and an item that names no series is reported.
9. My `value_at` is only asked about places within the bounds, and the ends of my ranges.
10. No call crashes or hangs, unless my own stepping functions do.

## Other rules
- A stray that comes twice is two strays, and not a repeat.
- An item whose `place_of` is `:after` or `:nowhere` is off the step, wherever it is. One that's
  `:at` a place outside the bounds is out of bounds, however it's spelled.
- A range whose ends fall between the same two steps, in either order, is the only way to expect
  nothing, since bounds such as 1 to 0 are refused as backward.
- A bound or an end of an excuse that's `:at` a place, but isn't the value there, has no place.
- If neither end of a range has a place, the error is `:first_has_no_place`.
- Every gap is wide enough for a wanted size of 0 or less.
- `audit_each` reports on every expected series, in the order given, even if it has no items. Its
  indexes are positions in the mixed items.
