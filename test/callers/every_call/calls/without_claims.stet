// Wraps the same calls as with_claims.stet, and claims nothing.

part of main

fn new_series(take stepping: Stepping<Value>, first: Value, last: Value) -> Series<Value> {
  Series(stepping, first, last)
}

fn excuse(edit expected: Series<Value>, value: Value) { expected.excuse(value, value, "late") }

fn void(edit expected: Series<Value>, value: Value) { expected.void(value, value, "spoiled") }

fn audit(expected: Series<Value>, items: [Value]) -> Report<Value> { expected.audit(items) }

fn audit_each(expected: Map<Name, Series<Value>>, items: [(Name, Value)]) -> Audits<Name, Value> {
  series.audit_each(expected, items)
}

fn missing_values(expected: Series<Value>, report: Report<Value>) -> MissingValues<Value> {
  expected.missing_values(report)
}

fn has_room(report: Report<Value>, size: i128) -> Bool {
  report.first_gap(size) is not none and report.tightest_gap(size) is not none
}
