# series
This package finds the gaps, repeats and strays in items that should follow a regular series, such
as invoice numbers, daily reports or numbered photographs. You say which values you expect and which
may be absent, and an *audit* compares your items with that. An audit never lists the absent values,
so a gap of a billion costs no more than a gap of one. If you want to chase them, you can go through
them one at a time afterward.

## Running an audit
Add the package to your program with `stet add PATH/TO/THIS/FOLDER you/series`. Then write the two
functions that number your values, make a `Series` with the first and last values that you expect,
and call its `audit`. This program expects invoices 1 to 999, of which two were spoiled, and prints
what's shown below it.

```stet
import you/series { Place, Series, Stepping }

fn invoice_place(name: Text) -> Place {
  if name.strip_prefix("INV-")?.to_int() is some(number) { :at(number) } else { :nowhere }
}

fn invoice_at(place: Int) -> Text { "INV-{place.zero_pad(3)}" }

fn main() {
  invoices = Stepping { place_of: invoice_place, value_at: invoice_at }
  var expected = Series(invoices, "INV-001", "INV-999")
  expected.void("INV-005", "INV-006", "spoiled")

  report = expected.audit(["INV-002", "INV-001", "INV-009", "INV-002", "INV-7"])
  for gap in report.gaps() { Console.print("missing {gap.first} to {gap.last}") }
  for explanation in report.explanations {
    Console.print("{explanation.first} to {explanation.last}: {explanation.reason}")
  }

  for breach in report.breaches { Console.print("{breach.value} was voided, but came") }
  for repeat in report.repeats { Console.print("{repeat.value} came {repeat.indexes.size} times") }
  for stray in report.strays { Console.print("{stray.value} is {stray.reason}") }
}
```
```text
missing INV-003 to INV-004
missing INV-007 to INV-008
missing INV-010 to INV-999
INV-005 to INV-006: spoiled
INV-002 came 2 times
INV-7 is off_step
```

[demo/main.stet](demo/main.stet) also audits weekdays with a holiday, with a reminder for each
missing day, and several cameras at once.

## Your stepping functions
The values of a series are numbered by consecutive Ints, which are called their *places*. A
`Stepping` holds your two functions between them. `value_at(n)` returns the value at place `n`, and
`place_of(value)` returns one of these:

| Place | Means |
|-|-|
| `:at(n)` | It's the value at `n`. If `value_at(n)` gives something else, it's off the step, as INV-7 is above. |
| `:after(n)` | It's between `n` and `n + 1`, as a Saturday is among weekdays. As an item it's off the step, but it can be a bound or an end of an excuse. |
| `:nowhere` | It has nothing to do with the series. |

`place_of(value_at(n))` has to be `:at(n)`. `value_at` is only asked about places within the bounds,
and the ends of the ranges that you give.

## Saying what you expect
| Call | What it does |
|-|-|
| `Series(stepping, first, last)` | It expects every value from `first` to `last`. Those are its *bounds*, and both are included. |
| `expected.excuse(first, last, reason)` | It gives a `:plain` excuse, which says that those values needn't come. |
| `expected.void(first, last, reason)` | It gives a `:void`, which is an excuse that says that those values mustn't come. |

Each of these fails with a `RangeError` if the ends are backward, as 1 to 0 is, or if one has no
place. Two ends that fall between the same two steps take in nothing, and that's the only way to
expect nothing.

A reason is any text, and is empty if you leave it out. Excuses may overlap, or reach outside the
bounds. Of the excuses that cover a value, one *governs* it: a void outranks a plain one, and within
a kind the last one given wins.

A series numbers its accepted excuses from 0, both kinds together, even if they take in nothing.
`expected.ledger` lists them in that order. `expected.excuses` lists just the places of those that
take anything in.

## Reading a report
`expected.audit(items)` takes the items in any order, and returns a report. It gives each expected
value one status. A value is `:present` if it arrived, even if it was excused or voided. It's
`:excused` if it didn't arrive and an excuse of either kind covers it, and otherwise it's
`:missing`. A *stretch* is as many consecutive values as have the same status, and a *gap* is a
stretch of missing values.

| Field or call | What it gives |
|-|-|
| `report.is_clean()` | It's true if there's no gap, repeat, stray or breach. Idle excuses don't count. |
| `report.stretches` | These hold all the expected values, in order. Each has a `status`, `first`, `last`, `places` and `size()`. |
| `report.present()`, `excused()`, `gaps()` | Each returns the stretches of one status. |
| `report.count(status)` | It counts the values that have that status. Counts and sizes are i128s, since a series can span every Int. |
| `report.first_gap(size)`, `tightest_gap(size)` | They return the earliest or the smallest gap of at least that many values, if there is one. A tie goes to the earlier gap. |
| `report.repeats` | A *repeat* is an expected `value` that came more than once. It has the `indexes` of its items. |
| `report.strays` | A *stray* is an item that isn't an expected value. It has a `value`, an `index` and a `reason`, which is `:off_step` or `:out_of_bounds`. |
| `report.breaches` | A *breach* is an expected `value` that came though it was voided. It has the `indexes` of its items, and the governing void's `number` and `reason`. They're in series order. |
| `report.explanations` | These hold the excused values, in order. An *explanation* is as many consecutive ones as have the same governing `kind` and `reason`. It also has a `first`, `last`, `places` and `size()`. |
| `report.totals` | Each has the `count` of excused values for one `reason`, of either kind. They're in the order that the reasons first appear in the explanations. |
| `report.idle_excuses` | A plain excuse is *idle* if it covers no absent expected value, and a void is if it covers no expected value. Each has its `number`, `kind` and `reason`. |

## Going through the missing values
`expected.missing_values(report)` returns an iterator over the values in the report's gaps, in
order, for a `for` loop or `.list()`. Call it again to start over. The values are the report's, even
if the series has had more excuses since.

It fails with `WrongSeries` if the report's first or last expected value isn't this series', or if a
gap is outside this series' bounds or its ends aren't this series' values.

**Series that are numbered alike and have the same bounds can't be told apart,** as with two
cameras' rolls. If you give one the other's report, you get the other's missing values, and no
error.

## Auditing several series at once
`audit_each(series_by_name, items)` audits mixed items, each of which is a `(name, value)`. Its
`reports` has one for each series, by name, even if none of its items came. Its `unknown` has the
indexes of the items that name no series. Every index is a position in the mixed items. To go
through the missing values, ask each series about its own report:

```stet
audits = series.audit_each(series_by_name, items)
for name, expected in series_by_name {
  for value in expected.missing_values(audits.reports[name]) { Console.print("{name}: {value}") }
}
```

## What it costs
An audit costs about as much as sorting the items and the excuses. A million of each take about half
a second and 360 MB, or a second and 430 MB if they all overlap and have reasons. Each explanation
and breach holds its own copy of its reason. `audit_each` passes over the mixed items once to group
them, and takes under a second for 2,000,000 items in 200,000 series.

Each call of `missing_values` first checks the report's bounds, and both ends of every gap, which
takes work in step with its stretches. After that, a missing value is only made when you reach it,
so you can leave the loop early however wide the gaps are. `.list()` holds them all, so look at
`report.count(:missing)` first if there may be many.

### Sharing a table
If your stepping functions hold a table, such as a calendar, each series gets its own copy of it,
and so does each call of `missing_values`. With a table of 10,000 names, 2,000 series take 2.3 GB,
or twice that if both functions hold all of it. Put the table in a `Frozen`, and they all share one.
This takes under 15 MB:

```stet
import you/series { Place, Series, Stepping }

data Calendar { days: List<Text>, places: Map<Text, Int> }

fn day_place(calendar: Frozen<Calendar>, day: Text) -> Place {
  if calendar.places.get(day) is some(place) { :at(place) } else { :nowhere }
}

fn day_at(calendar: Frozen<Calendar>, place: Int) -> Text { calendar.days[place] }

fn main() {
  days = List.filled_by(10_000, place => "day {place}")
  var places = Map<Text, Int>()
  for place, day in days { places[day] = place }

  // Every series shares this one calendar. The _ is the argument that the package supplies.
  calendar = Frozen.of(Calendar { days, places })
  daily = Stepping { place_of: day_place(calendar, _), value_at: day_at(calendar, _) }

  var shops = Map<Int, Series<Text>>(), items = List<(Int, Text)>()
  for shop in 0..2000 {
    shops[shop] = Series(daily, "day 0", "day 30")
    items.push((shop, "day 3"))
  }

  reports = series.audit_each(shops, items).reports
  alike = reports.count((_, report) => report.count(:present) == 1 and report.count(:missing) == 30)
  Console.print("{alike} of {reports.size} shops have 1 day present and 30 missing")
}
```
```text
2000 of 2000 shops have 1 day present and 30 missing
```

## What's proved
Stet proves the rules below for every input, where the values and names are Ints and your stepping
functions are right. [Where the proofs stop](#where-the-proofs-stop) covers other types, and
functions that are wrong.

These hold of one audit:
- Every expected value is in exactly one stretch, and the three counts add up to the number expected.
- A value is present if it arrived, excused if it didn't and an excuse covers it, and otherwise
  missing. So no gap holds an excused value or one that arrived, and a lost value is always in a gap.
- Every stretch is as wide as possible, its `first` and `last` are the values at its ends, and its
  `size()` is the number of its values.
- `present()`, `excused()` and `gaps()` give all the stretches of their status, in order.
- The strays are exactly the items that aren't expected values, each once, in order and with the
  right reason.
- Each expected value that came more than once has exactly one repeat, which names all of its items
  and no others. There are no other repeats, and they're in the order of the series.
- Every excused value is in exactly one explanation, with the kind and reason that govern it, and no
  other value is in any. They're in order and as wide as possible, with the right ends and size.
- There's one total for each reason in the explanations, in the order that they first appear. Each
  counts that reason's values, and together they add up to the count of excused values.
- The breaches are exactly the expected values that arrived and that some void covers, each once and
  in order. Each names the governing void, and all of its own items, in order, and no others.
- The idle excuses are exactly the plain ones that cover no absent expected value, and the voids that
  cover no expected value. Each is listed once, in order, with its own kind and reason.
- `is_clean()` is true exactly when every item is an expected value that wasn't voided, no two items
  are equal, and every expected value arrived or was excused.
- `first_gap` and `tightest_gap` find a gap whenever one is wide enough, and no such gap is earlier
  or smaller, respectively. A tie goes to the earlier gap.
- There are at most two stretches for each item and excuse, plus one, however wide the gaps are.

These hold of `audit_each`:
- There's a report for each expected series, in the order given, and for no other. It's the report
  that `audit` gives for that series' own items, apart from its indexes. So all of the above holds
  for each series, and one series' item never fills another's gap.
- Each index in a stray, a repeat or a breach is the position, among the mixed items, of the item
  that's meant.
- `unknown` lists exactly the items that name no expected series, in order.

These hold of `missing_values`:
- A series never refuses a report from its own `audit`. A loop then meets exactly the expected
  values that didn't arrive and weren't excused or voided, each once and in series order, as
  `value_at` writes them.
- It still accepts that report after it has had more excuses.
- It never accepts the audit of a series whose first or last expected value differs from its own, in
  place or in value. A series that expects nothing differs from every one that expects something.
- Any report is refused exactly when its stretches don't begin and end at this series' first and
  last expected values, or it has a gap that's outside the bounds, or whose ends aren't this series'
  values. Otherwise you get the values in that report's gaps, in order.

These hold of bounds, excuses and the calls in general:
- Bounds and excuses take in exactly the values from one end to the other. Two ends between the same
  two steps, such as a Saturday and the next day, are accepted in either order and take in nothing.
- They're refused exactly when their ends are backward or one has no place, with the `RangeError`
  that says so. An end that's spelled another way, such as INV-7 for INV-007, has no place.
- A refused excuse changes nothing. An accepted one gets the next number, with the kind and reason
  that it was given.
- `Series(…)`, `excuse` and `void` only ask `value_at` about a place that one of their ends is `:at`.
  `audit` only asks about places within the bounds, and so does a loop over `missing_values`,
  whatever report it's given. `audit_each` only asks each series' `value_at` within that series'
  bounds.
- No item, bound or excuse makes a call panic or run forever, even at the ends of Int, unless your
  own stepping functions do. Nor does reading a report, or going through its missing values.

### Where the proofs stop
- Other types run the same code, but the proofs don't carry over. The demo's calls repeat some of
  them for its own texts and dates, though not those on panics, running forever or what `value_at`
  is asked. To prove a rule for your own types, put a claim on the function of yours that calls the
  package, and run `stet prove`.
- Your stepping functions may still panic or run forever, and an audit may run out of memory. The
  proofs say nothing of such a call's answer.
- Nothing checks that your `place_of` undoes your `value_at`. If it doesn't, a value that came can
  be reported as missing or excused, and is then no breach even if it was voided. Its item is a
  stray, unless it's also the value at another place. And if `value_at` gives one value for two
  places, `missing_values` can give it twice.
- A value that isn't equal to itself, such as a NaN, can't be one of a series' values. If `value_at`
  gives one, it's never present, and the series can refuse its own report.
- An `:after` is taken on trust. If your `place_of` gives a wrong one for a bound or an end of an
  excuse, a lost value can go unreported, and the report can be clean.
- The rule on what `value_at` is asked is proved for one sample `value_at`, with any `place_of`.
- A `Report` is plain data, so nothing holds of one that you've built or changed yourself, except
  that its methods read it rightly.

## What's only tested
- It's only tested that a program that uses the package can be released, and then gives the right
  answers. The scripts in test/ and slow/ add it to fresh programs, and release them. They include
  both whole examples above, and one that makes every call, for five kinds of values and names, with
  and without claims of its own. For texts, it's also released under `must not panic` and
  `must terminate`.
- The running time is only tested. The scripts in test/ audit a million items and excuses in six
  shapes, call each of a report's methods on two million stretches, audit 2,000,000 items in 200,000
  series in three shapes, and try gaps, excuses and voids of every power of two up to 2^60. Five
  more shapes have reasons or voids, up to a million of them. Three go through missing values: all
  those of two million gaps, all of one gap of a hundred million, and the first of gaps as wide as
  2^60. Each has 20 s of CPU time, which catches work that grows with the square of the input, or
  with widths of millions, but not a slowdown of a few times.
- The wording of the errors' messages is only tested.

The figures for memory were measured by hand, and no test checks them.

To change the package, start with [AGENTS.md](AGENTS.md), which says where the code, the laws and
the tests are.
