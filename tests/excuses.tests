import series { Series }
import ./helpers { ends, integers, invoices, multiples_of, rounded_multiples_of }

test "excuses in any order are cut out of the gaps" {
  var expected = Series(integers(), 1, 20)
  for (first, last) in [(18, 99), (6, 8), (-3, 1), (4, 6), (40, 50)] {
    expected.excuse(first, last)
  }

  report = expected.audit([])
  expect ends(report.excused()) == [(1, 1), (4, 8), (18, 20)]
  expect ends(report.gaps()) == [(2, 3), (9, 17)]
}

test "an excused value that arrives is counted once, as present" {
  var expected = Series(integers(), 1, 5)
  expected.excuse(1, 5)

  report = expected.audit([3])
  expect report.count(:present) == 1 and report.count(:excused) == 4
  expect report.strays.is_empty()
}

test "an excuse whose ends are between steps covers only the values between them" {
  var expected = Series(multiples_of(10), 0, 60)
  expected.excuse(11, 39)
  expected.excuse(51, 59)
  expect ends(expected.audit([]).excused()) == [(20, 30)]
}

test "an excuse that's backward or has no place is refused, and excuses nothing" {
  var expected = Series(invoices(), "INV-001", "INV-009")
  expect expected.excuse("INV-005", "INV-003") fails :backward
  expect expected.excuse("INV-003", "the rest") fails :last_has_no_place
  expect expected.audit([]).count(:missing) == 9
}

test "an end that place_of rounded can't excuse a value outside the range" {
  var expected = Series(rounded_multiples_of(10), 0, 60)
  expect expected.excuse(11, 30) fails :first_has_no_place
}
