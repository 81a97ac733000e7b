# series
Finds gaps, repeats and strays in items that should follow a regular series, such as invoice
numbers, daily reports or numbered photographs. You give it the functions between your values and
their places in the series. It never lists the absent values, so a gap of a billion costs no more
than a gap of one.

Add it with `stet add PATH/TO/THIS/FOLDER you/series`, and then:

```stet
import you/series { Place, Series, Stepping }

fn invoice_place(name: Text) -> Place {
  if name.strip_prefix("INV-")?.to_int() is some(number) { :at(number) } else { :nowhere }
}

fn invoice_at(place: Int) -> Text { "INV-{place.zero_pad(3)}" }

fn main() {
  invoices = Stepping { place_of: invoice_place, value_at: invoice_at }
  var expected = Series(invoices, "INV-001", "INV-999")
  expected.excuse("INV-005", "INV-006")  // These were voided.

  report = expected.audit(["INV-002", "INV-001", "INV-009", "INV-002", "INV-7"])
  for gap in report.gaps() { Console.print("missing {gap.first} to {gap.last}") }
  for repeat in report.repeats { Console.print("{repeat.value} came {repeat.indexes.size} times") }
  for stray in report.strays { Console.print("{stray.value} is {stray.reason}") }
}
```
```text
missing INV-003 to INV-004
missing INV-007 to INV-008
missing INV-010 to INV-999
INV-002 came 2 times
INV-7 is off_step
```

[demo/main.stet](demo/main.stet) also audits weekdays with a holiday, and several cameras at once.

## Your stepping functions
The values of a series have consecutive Ints as their places. `value_at(n)` returns the value at
place `n`, and `place_of(value)` returns one of these:

| Place | Means |
|-|-|
| `:at(n)` | It's the value at `n`. If `value_at(n)` gives something else, it's off the step, as INV-7 is above. |
| `:after(n)` | It's between `n` and `n + 1`, as a Saturday is among weekdays. As an item it's off the step, but it can be a bound or an end of an excuse. |
| `:nowhere` | It has nothing to do with the series. |

`place_of(value_at(n))` has to be `:at(n)`. `value_at` is only asked about places within the bounds,
and the ends of the ranges that you give.

## Calls
| Call | What it does |
|-|-|
| `Series(stepping, first, last)` | Expects every value from `first` to `last`, both included. It fails with a `RangeError` if they're backward or one has no place. |
| `expected.excuse(first, last)` | Lets those values be absent, and fails in the same way. Excuses may overlap, or reach outside the bounds. |
| `expected.audit(items)` | Returns a report on items in any order. |
| `audit_each(series_by_name, items)` | Audits `(name, value)` items. It returns `reports` by name, and the indexes of the items whose name is `unknown`. |
| `report.stretches` | All the expected values, in order, as stretches with a `status`, `first`, `last`, `places` and `size()`. |
| `report.present()`, `excused()`, `gaps()` | The stretches of one status. An excused value that arrives anyway is present. |
| `report.count(status)` | How many values are `:present`, `:excused` or `:missing`. Counts and sizes are i128s, since a series can span every Int. |
| `report.repeats` | Each expected `value` that came more than once, with the `indexes` of its items. |
| `report.strays` | Each item that's `:off_step` or `:out_of_bounds`, with its `value`, `index` and `reason`. |
| `report.is_clean()` | Whether there's no gap, repeat or stray. |
| `report.first_gap(size)`, `tightest_gap(size)` | The earliest or the smallest gap of at least that many values, if there is one. A tie goes to the earlier gap. |

An audit sorts the items and the excuses, and passes over them once. A million of each take under
half a second, and about 300 MB.

## What's proved
The proofs are checked for Int values with any stepping functions that return, and for the demo's
texts and dates. That a value which arrived counts as present relies on your `place_of` undoing your
`value_at`.
- Every expected value is in exactly one stretch, and the three counts add up to the number expected.
- A value is present if it arrived, excused if it didn't and an excuse covers it, and otherwise
  missing. So no gap holds an excused value or one that arrived, and a lost value is always in a gap.
- Every stretch is as wide as possible, and its `first` and `last` are the values at its ends.
- Bounds and excuses take in exactly the values between their ends. They're refused exactly when
  they're backward or an end has no place, and a refused excuse excuses nothing.
- The strays are exactly the items that aren't expected values. Any two items with the same expected
  value are named by a repeat, and a repeat names only such items.
- `first_gap` and `tightest_gap` find a gap whenever one is wide enough, and no such gap is earlier
  or smaller, respectively.
- There are at most two stretches for each item and excuse, plus one, however wide the gaps are.
- No item, bound or excuse makes the package's own indexing or arithmetic fail, even at the ends of
  Int. Your stepping functions are up to you.

## What's only tested
- A stray's reason, the order of the repeats and that each is listed once, and how `tightest_gap`
  breaks a tie. These are compared with a model that visits every value.
- `audit_each`'s grouping and indexes, `present()`, `excused()`, which `RangeError` you get, and
  `is_clean()` apart from that a lost value makes it false.
- The running time, by auditing a million items and excuses scattered over the whole range of Int.
