import series { IdleExcuse, Report, Series, Span }
import ./helpers { ends, explained, invoices, multiples_of, rounded_multiples_of, totals }
import ./whole_numbers { integers }

test "excuses in any order are cut out of the gaps" {
  var expected = Series(integers(), 1, 20)
  for (first, last) in [(18, 99), (6, 8), (-3, 1), (4, 6), (40, 50)] {
    expected.excuse(first, last)
  }

  report = expected.audit([])
  expect ends(report.excused()) == [(1, 1), (4, 8), (18, 20)]
  expect ends(report.gaps()) == [(2, 3), (9, 17)]
}

test "an excused value that arrives is counted once, as present" {
  var expected = Series(integers(), 1, 5)
  expected.excuse(1, 5)

  report = expected.audit([3])
  expect report.count(:present) == 1 and report.count(:excused) == 4
  expect report.strays.is_empty()
}

test "an excuse whose ends are between steps covers only the values between them" {
  var expected = Series(multiples_of(10), 0, 60)
  expected.excuse(11, 39)
  expected.excuse(51, 59)
  expect ends(expected.audit([]).excused()) == [(20, 30)]
}

test "an excuse that's backward or has no place is refused, and excuses nothing" {
  var expected = Series(invoices(), "INV-001", "INV-009")
  expect expected.excuse("INV-005", "INV-003") fails :backward
  expect expected.excuse("INV-003", "the rest") fails :last_has_no_place
  expect expected.audit([]).count(:missing) == 9
}

test "an end that place_of rounded can't excuse a value outside the range" {
  var expected = Series(rounded_multiples_of(10), 0, 60)
  expect expected.excuse(11, 30) fails :first_has_no_place
}

test "a void is refused as a plain excuse is, and then takes no number" {
  var expected = Series(invoices(), "INV-001", "INV-009")
  expect expected.void("INV-005", "INV-003", "torn") fails :backward
  expect expected.void("INV-3", "INV-005", "torn") fails :first_has_no_place
  expect expected.void("INV-003", "the rest", "torn") fails :last_has_no_place
  expected.void("INV-030", "INV-050")

  report = expected.audit([])
  expect report.count(:missing) == 9
  expect report.idle_excuses == [IdleExcuse { number: 0, kind: :void, reason: "" }]
}

test "an outranked excuse isn't idle, and an idle one leaves the report clean" {
  var expected = Series(integers(), 1, 3)
  expected.excuse(2, 3, "strike")
  expected.void(2, 3, "torn")
  expected.excuse(1, 1, "ill")

  report = expected.audit([1])
  expect report.idle_excuses == [IdleExcuse { number: 2, kind: :plain, reason: "ill" }]
  expect report.is_clean()
}

test "every excuse is idle if nothing is expected" {
  var expected = Series(multiples_of(5), 6, 9)
  expected.excuse(0, 20, "strike")
  expected.void(0, 20, "torn")
  expect expected.audit([]).idle_excuses.map(idle => idle.number) == [0, 1]
}

test "a program from before reasons can still read the excuses, and build a report" {
  var expected = Series(multiples_of(5), 0, 20)
  expected.excuse(6, 9)
  expected.excuse(5, 10)
  expect expected.excuses == [Span { first: 1, last: 2 }]
  expect Report<Int> { stretches: [], repeats: [], strays: [] }.is_clean()
}

test "a void outside the bounds changes nothing but the idle excuses" {
  var expected = Series(integers(), 1, 10)
  expected.excuse(2, 4)
  expected.excuse(4, 7)
  bare = expected.audit([5])

  expected.void(20, 30, "typo")
  ranked = expected.audit([5])

  for report in [bare, ranked] {
    expect ends(report.gaps()) == [(1, 1), (8, 10)]
    expect explained(report) == [(2, 4, :plain, ""), (6, 7, :plain, "")]
    expect totals(report) == [("", 5)]
  }

  expect bare.idle_excuses.is_empty()
  expect ranked.idle_excuses == [IdleExcuse { number: 2, kind: :void, reason: "typo" }]
  expect bare != ranked
}
