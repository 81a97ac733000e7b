import series { Breach, IdleExcuse, Repeat, Series, Stray, audit_each }
import ./helpers { ends, integers, multiples_of }

fn holiday_and_spoiled_pad() -> Series<Int> {
  var expected = Series(integers(), 1, 10)
  expected.excuse(3, 4, "holiday")
  expected.void(5, 6, "spoiled")
  expected
}

test "a voided value that stays away is excused, in one stretch with its neighbors" {
  report = holiday_and_spoiled_pad().audit([1, 2, 7, 8, 9, 10])
  expect ends(report.excused()) == [(3, 6)]
  expect report.breaches.is_empty() and report.idle_excuses.is_empty() and report.is_clean()
}

test "a voided value that arrives is present, and is a breach" {
  report = holiday_and_spoiled_pad().audit([1, 2, 7, 8, 9, 10, 6])
  expect ends(report.present()) == [(1, 2), (6, 10)]
  expect report.breaches == [Breach { value: 6, indexes: [6], number: 1, reason: "spoiled" }]
  expect not report.is_clean()
}

test "a value that arrives under a plain excuse is no breach" {
  report = holiday_and_spoiled_pad().audit([1, 2, 7, 8, 9, 10, 3])
  expect report.breaches.is_empty() and report.is_clean()
}

test "a breach is listed once, under the last void, and a stray is never one" {
  var expected = Series(multiples_of(5), 0, 30)
  expected.void(8, 40, "cancelled")
  expected.void(20, 20, "torn")
  expected.excuse(10, 10, "late")

  report = expected.audit([20, 12, 35, 10, 20])
  expect report.breaches == [
    Breach { value: 10, indexes: [3], number: 0, reason: "cancelled" },
    Breach { value: 20, indexes: [0, 4], number: 1, reason: "torn" },
  ]

  expect report.repeats == [Repeat { value: 20, indexes: [0, 4] }]
  expect report.strays == [
    Stray { value: 12, index: 1, reason: :off_step },
    Stray { value: 35, index: 2, reason: :out_of_bounds },
  ]

  expect report.idle_excuses == [IdleExcuse { number: 2, kind: :plain, reason: "late" }]
}

test "a void needs no reason to be breached" {
  var expected = Series(integers(), 1, 1)
  expected.void(1, 1)
  expected.excuse(1, 1)
  expect expected.audit([1]).breaches == [Breach { value: 1, indexes: [0], number: 0, reason: "" }]
}

test "excuses that take in nothing are numbered, and refused ones aren't" {
  var expected = Series(multiples_of(5), 0, 30)
  expected.excuse(5, 5, "ill")
  expect expected.void(20, 10, "slip") fails :backward
  expected.excuse(11, 14, "weekend")
  expected.void(40, 50, "typo")
  expected.excuse(20, 25, "leave")
  expected.excuse(20, 25)
  expected.void(30, 30, "torn")

  report = expected.audit([5, 30])
  expect report.idle_excuses == [
    IdleExcuse { number: 0, kind: :plain, reason: "ill" },
    IdleExcuse { number: 1, kind: :plain, reason: "weekend" },
    IdleExcuse { number: 2, kind: :void, reason: "typo" },
  ]

  expect report.breaches == [Breach { value: 30, indexes: [1], number: 5, reason: "torn" }]
}

test "among mixed items, a breach is its own series', and its indexes are the mixed ones" {
  south = Series(integers(), 1, 3)
  var north = south
  north.void(2, 2, "spoiled")

  audits = audit_each(Map<Text, Series<Int>>.of_pairs([("north", north), ("south", south)]), [
    ("south", 2),
    ("north", 1),
    ("west", 2),
    ("north", 2),
    ("south", 1),
    ("north", 3),
    ("south", 3),
  ])

  expect audits.reports["north"].breaches
    == [Breach { value: 2, indexes: [3], number: 0, reason: "spoiled" }]
  expect audits.unknown == [2]

  other = audits.reports["south"]
  expect other.is_clean() and other.breaches.is_empty() and other.idle_excuses.is_empty()
}
