import series { Place, RangeError, Repeat, Series, Stepping, Stray }
import ./helpers { ends, invoices, multiples_of, rounded_multiples_of }
import ./whole_numbers { integers }

test "items in any order give unbroken stretches and gaps, out to the bounds" {
  report = Series(integers(), 1, 12).audit([8, 3, 4, 2, 9])
  expect ends(report.present()) == [(2, 4), (8, 9)]
  expect ends(report.gaps()) == [(1, 1), (5, 7), (10, 12)]
  expect report.count(:present) == 5 and report.count(:missing) == 7
}

test "a stretch is given in the user's values, and measured in steps" {
  report = Series(multiples_of(10), -20, 50).audit([-20, 50])
  expect ends(report.gaps()) == [(-10, 40)]
  expect report.gaps()[0].size() == 6
}

test "strays are reported in the order of the items, and fill no gap" {
  report = Series(invoices(), "INV-001", "INV-003")
    .audit(["INV-004", "INV-001", "receipt", "INV-2", "INV-000"])

  expect ends(report.gaps()) == [("INV-002", "INV-003")]
  expect report.strays == [
    Stray { value: "INV-004", index: 0, reason: :out_of_bounds },
    Stray { value: "receipt", index: 2, reason: :off_step },
    Stray { value: "INV-2", index: 3, reason: :off_step },
    Stray { value: "INV-000", index: 4, reason: :out_of_bounds },
  ]
}

test "an item between two steps is a stray, even if place_of rounds it" {
  stepping = each(multiples_of(5), rounded_multiples_of(5))
  report = Series(stepping, 0, 10).audit([7])
  expect report.strays == [Stray { value: 7, index: 0, reason: :off_step }]
  expect report.count(:missing) == 3
}

test "value_at isn't asked for a wild item's place, where it would overflow" {
  report = Series(rounded_multiples_of(5), 0, 10).audit([Int.min_value()])
  expect report.strays.map(stray => stray.reason) == [:out_of_bounds]
}

test "a repeated value is present once, and is reported with all of its items" {
  report = Series(integers(), 1, 5).audit([4, 2, 4, 3, 2, 4])
  expect report.count(:present) == 3
  expect report.repeats
    == [Repeat { value: 2, indexes: [1, 4] }, Repeat { value: 4, indexes: [0, 2, 5] }]
}

test "a stray that comes twice is two strays, and not a repeat" {
  report = Series(integers(), 1, 5).audit([9, 9])
  expect report.strays.size == 2 and report.repeats.is_empty()
}

test "a report is clean only if it has no gap, repeat or stray" {
  var expected = Series(integers(), 1, 3)
  expected.excuse(2, 2)
  expect expected.audit([3, 1]).is_clean()
  expect not expected.audit([1]).is_clean()
  expect not expected.audit([1, 3, 3]).is_clean()
  expect not expected.audit([1, 3, 4]).is_clean()
}

test "an item that's off the step spoils a report that's otherwise clean" {
  expected = Series(multiples_of(5), 0, 5)
  expect expected.audit([0, 5]).is_clean()
  expect not expected.audit([0, 3, 5]).is_clean()
}

test "a report is clean if nothing came, and nothing had to" {
  var excused = Series(integers(), 1, 3)
  excused.excuse(1, 3)
  expect excused.audit([]).is_clean()
  expect Series(multiples_of(5), 6, 9).audit([]).is_clean()
}

test "bounds between two steps take in only the values between them" {
  expect ends(Series(multiples_of(5), -7, 13).audit([]).gaps()) == [(-5, 10)]
}

test "bounds with no value between them expect nothing" {
  report = Series(multiples_of(5), 6, 9).audit([5])
  expect report.stretches.is_empty()
  expect report.strays == [Stray { value: 5, index: 0, reason: :out_of_bounds }]
}

test "bounds that are backward or have no place are refused" {
  expect Series(integers(), 2, 1) fails :backward
  expect Series(multiples_of(5), 6, 5) fails :backward
  expect Series(invoices(), "first", "INV-009") fails :first_has_no_place
  expect Series(invoices(), "INV-001", "last") fails :last_has_no_place
  expect Series(invoices(), "first", "last") fails :first_has_no_place
  expect Series(rounded_multiples_of(5), 7, 20) fails :first_has_no_place
}

test "two ends between the same two steps take in nothing, in either order" {
  (first, last) = each((6, 9), (9, 6))
  expect Series(multiples_of(5), first, last).audit([]).stretches.is_empty()

  var expected = Series(multiples_of(5), 0, 20)
  expected.excuse(first, last)
  expect ends(expected.audit([]).gaps()) == [(0, 20)]
}

test "a refusal's message says which end is at fault" {
  expect RangeError.all.map(error => "{error}") == [
    "the range's first value has no place in the series",
    "the range's last value has no place in the series",
    "the range's first value comes after its last",
  ]
}

test "a gap may hold more values than an Int can count" {
  report = Series(integers(), Int.min_value(), Int.max_value()).audit([])
  expect report.count(:missing) == i128(1) << 64
}

test "a long stretch is listed whole, whatever its status" {
  var expected = Series(integers(), Int.min_value(), Int.max_value())
  expected.excuse(Int.min_value(), -1)

  report = expected.audit(List.filled_by(5000, index => index))
  expect ends(report.excused()) == [(Int.min_value(), -1)]
  expect ends(report.present()) == [(0, 4999)]
  expect ends(report.gaps()) == [(5000, Int.max_value())]
}

// Reports that are due on the last day of each month, as (month, day). This `place_of` forgets that
// February is short, so it doesn't undo `month_end`.
fn day_31_place(date: (Int, Int)) -> Place {
  if date.1 == 31 { :at(date.0) } else { :after(date.0 - 1) }
}

fn month_end(month: Int) -> (Int, Int) {
  (month, if month == 2 { 28 } else { 31 })
}

test "a value that place_of doesn't recognize is both missing and a stray" {
  stepping = Stepping { place_of: day_31_place, value_at: month_end }
  report = Series(stepping, (1, 31), (3, 31)).audit([(1, 31), (2, 28), (3, 31)])
  expect ends(report.gaps()) == [((2, 28), (2, 28))]
  expect report.strays == [Stray { value: (2, 28), index: 1, reason: :off_step }]
}

test "a bound that place_of puts between two steps is taken on trust" {
  stepping = Stepping { place_of: day_31_place, value_at: month_end }
  report = Series(stepping, (1, 31), (2, 28)).audit([(1, 31)])
  expect ends(report.stretches) == [((1, 31), (1, 31))] and report.is_clean()
}

test "a misspelled item is out of bounds if its place is, and otherwise off the step" {
  report = Series(invoices(), "INV-001", "INV-003").audit(["INV-7", "INV-3"])
  expect report.strays == [
    Stray { value: "INV-7", index: 0, reason: :out_of_bounds },
    Stray { value: "INV-3", index: 1, reason: :off_step },
  ]

  expect report.count(:missing) == 3
}
