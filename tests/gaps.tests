import series { Report, Series }
import ./whole_numbers { integers }

// Its gaps are 1, 3 to 7, 9 to 11 and 13 to 15. The widest stretch is excused.
fn sample() -> Report<Int> {
  var expected = Series(integers(), 1, 30)
  expected.excuse(16, 30)
  expected.audit([2, 8, 12])
}

test "the first gap is the earliest that's wide enough, and is given whole" {
  expect sample().first_gap(1)?.first == 1
  expect sample().first_gap(2) is some(gap) and (gap.first, gap.last) == (3, 7)
}

test "the tightest gap is the smallest that's wide enough, and the earlier of two that tie" {
  expect sample().tightest_gap(each(2, 3))?.first == 9
  expect sample().tightest_gap(each(4, 5))?.first == 3
}

test "there's no gap to find if only an excused stretch is wide enough" {
  expect sample().first_gap(6) is none and sample().tightest_gap(6) is none
}

test "any gap has room for nothing" {
  size = each(0, -1)
  expect sample().first_gap(size)?.first == 1 and sample().tightest_gap(size)?.first == 1
}
