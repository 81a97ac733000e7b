// The other laws are about calls that return, so a call that panicked or hung would keep them all.
// These say that none does, unless a user's stepping function does.
import ../series { Report, Series, Status, Stepping, audit_each }

pub fn new_finishes(take stepping: Stepping<Int>, first: Int, last: Int) -> Series<Int> {
  claim never panics
  claim terminates

  Series(stepping, first, last)
}

pub fn excuse_finishes(edit expected: Series<Int>, first: Int, last: Int, reason: Str) {
  claim never panics
  claim terminates

  expected.excuse(first, last, reason)
}

pub fn void_finishes(edit expected: Series<Int>, first: Int, last: Int, reason: Str) {
  claim never panics
  claim terminates

  expected.void(first, last, reason)
}

pub fn audit_finishes(expected: Series<Int>, items: [Int]) {
  claim never panics
  claim terminates

  _ = expected.audit(items)
}

pub fn audit_each_finishes(expected: Map<Int, Series<Int>>, items: [(Int, Int)]) {
  claim never panics
  claim terminates

  _ = audit_each(expected, items)
}

pub fn reading_a_report_finishes(report: Report<Int>, status: Status, size: i128) {
  claim never panics
  claim terminates

  _ = (report.present(), report.excused(), report.gaps())
  _ = (report.is_clean(), report.count(status))
  _ = (report.first_gap(size), report.tightest_gap(size))
  if report.stretches.first() is some(stretch) { _ = stretch.size() }
  if report.explanations.first() is some(explanation) { _ = explanation.size() }
}

pub fn a_loop_over_missing_values_finishes(expected: Series<Int>, report: Report<Int>) {
  claim never panics
  claim terminates

  for _ in expected.missing_values(report) {
    decreases _rest.places_left().size
  }
}
