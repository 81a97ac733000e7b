import series { Breach, IdleExcuse, Repeat, Series, Stray, audit_each }
import ./helpers { ends, explained, multiples_of, totals }
import ./whole_numbers { integers }

fn holiday_and_spoiled_pad() -> Series<Int> {
  var expected = Series(integers(), 1, 10)
  expected.excuse(3, 4, "holiday")
  expected.void(5, 6, "spoiled")
  expected
}

test "a voided value that stays away is excused, in one stretch with its neighbors" {
  report = holiday_and_spoiled_pad().audit([1, 2, 7, 8, 9, 10])
  expect ends(report.excused()) == [(3, 6)]
  expect explained(report) == [(3, 4, :plain, "holiday"), (5, 6, :void, "spoiled")]
  expect totals(report) == [("holiday", 2), ("spoiled", 2)]
  expect report.breaches.is_empty() and report.idle_excuses.is_empty() and report.is_clean()
}

test "a voided value that arrives is present, and is a breach" {
  report = holiday_and_spoiled_pad().audit([1, 2, 7, 8, 9, 10, 6])
  expect ends(report.present()) == [(1, 2), (6, 10)]
  expect report.breaches == [Breach { value: 6, indexes: [6], number: 1, reason: "spoiled" }]
  expect totals(report) == [("holiday", 2), ("spoiled", 1)]
  expect not report.is_clean()
}

test "a value that arrives under a plain excuse is no breach" {
  report = holiday_and_spoiled_pad().audit([1, 2, 7, 8, 9, 10, 3])
  expect report.breaches.is_empty() and report.is_clean()
}

test "a void outranks a plain excuse, the last of a kind wins, and like neighbors join" {
  var expected = Series(integers(), 1, 12)
  expected.void(5, 6, "spoiled")
  expected.excuse(2, 10, "strike")
  expected.excuse(4, 8, "flood")
  expected.excuse(11, 11, "strike")
  expected.void(12, 12, "strike")

  report = expected.audit([3])
  expect explained(report) == [
    (2, 2, :plain, "strike"),
    (4, 4, :plain, "flood"),
    (5, 6, :void, "spoiled"),
    (7, 8, :plain, "flood"),
    (9, 11, :plain, "strike"),
    (12, 12, :void, "strike"),
  ]

  expect totals(report) == [("strike", 5), ("flood", 3), ("spoiled", 2)]
  expect ends(report.excused()) == [(2, 2), (4, 12)] and ends(report.gaps()) == [(1, 1)]
}

test "reasons are compared exactly" {
  var expected = Series(integers(), 0, 2)
  for value, reason in ["ill", "Ill", "ill "] { expected.excuse(value, value, reason) }
  expect totals(expected.audit([])) == [("ill", 1), ("Ill", 1), ("ill ", 1)]
}

test "a breach is listed once, under the last void, and a stray is never one" {
  var expected = Series(multiples_of(5), 0, 30)
  expected.void(8, 40, "cancelled")
  expected.void(20, 20, "torn")
  expected.excuse(10, 10, "late")

  report = expected.audit([20, 12, 35, 10, 20])
  expect report.breaches == [
    Breach { value: 10, indexes: [3], number: 0, reason: "cancelled" },
    Breach { value: 20, indexes: [0, 4], number: 1, reason: "torn" },
  ]

  expect report.repeats == [Repeat { value: 20, indexes: [0, 4] }]
  expect report.strays == [
    Stray { value: 12, index: 1, reason: :off_step },
    Stray { value: 35, index: 2, reason: :out_of_bounds },
  ]

  expect explained(report) == [(15, 15, :void, "cancelled"), (25, 30, :void, "cancelled")]
  expect totals(report) == [("cancelled", 3)]
  expect report.idle_excuses == [IdleExcuse { number: 2, kind: :plain, reason: "late" }]
}

test "a void needs no reason to be breached" {
  var expected = Series(integers(), 1, 1)
  expected.void(1, 1)
  expected.excuse(1, 1)
  expect expected.audit([1]).breaches == [Breach { value: 1, indexes: [0], number: 0, reason: "" }]
}

test "excuses that take in nothing are numbered, and refused ones aren't" {
  var expected = Series(multiples_of(5), 0, 30)
  expected.excuse(5, 5, "ill")
  expect expected.void(20, 10, "slip") fails :backward
  expected.excuse(11, 14, "weekend")
  expected.void(40, 50, "typo")
  expected.excuse(20, 25, "leave")
  expected.excuse(20, 25)
  expected.void(30, 30, "torn")

  report = expected.audit([5, 30])
  expect report.idle_excuses == [
    IdleExcuse { number: 0, kind: :plain, reason: "ill" },
    IdleExcuse { number: 1, kind: :plain, reason: "weekend" },
    IdleExcuse { number: 2, kind: :void, reason: "typo" },
  ]

  expect explained(report) == [(20, 25, :plain, "")] and totals(report) == [("", 2)]
  expect report.breaches == [Breach { value: 30, indexes: [1], number: 5, reason: "torn" }]
}

test "among mixed items, a breach is its own series', and its indexes are the mixed ones" {
  south = Series(integers(), 1, 3)
  var north = south
  north.void(2, 2, "spoiled")

  audits = audit_each(Map<Text, Series<Int>>.of_pairs([("north", north), ("south", south)]), [
    ("south", 2),
    ("north", 1),
    ("west", 2),
    ("north", 2),
    ("south", 1),
    ("north", 3),
    ("south", 3),
  ])

  expect audits.reports["north"].breaches
    == [Breach { value: 2, indexes: [3], number: 0, reason: "spoiled" }]
  expect audits.unknown == [2]

  other = audits.reports["south"]
  expect other.is_clean() and other.breaches.is_empty() and other.idle_excuses.is_empty()
  expect other.explanations.is_empty() and other.totals.is_empty()
}

test "a total may hold more values than an Int can count" {
  var expected = Series(integers(), Int.min_value(), Int.max_value())
  expected.void(0, 0, "test")
  expected.excuse(Int.min_value(), Int.max_value(), "archive")

  report = expected.audit([])
  expect explained(report) == [
    (Int.min_value(), -1, :plain, "archive"),
    (0, 0, :void, "test"),
    (1, Int.max_value(), :plain, "archive"),
  ]

  expect totals(report) == [("archive", 18_446_744_073_709_551_615), ("test", 1)]
}
