// Wraps each of the package's calls, with claims on it.

part of main

fn new_series(take stepping: Stepping<Value>, first: Value, last: Value) -> Series<Value> {
  claim succeeds == (old stepping).is_range(first, last)
  claim if succeeds { (old stepping).is_span_between(first, last, result.bounds) }

  Series(stepping, first, last)
}

fn excuse(edit expected: Series<Value>, value: Value) {
  claim if succeeds {
    expected.has_added(old expected, :plain, value, value, "late")
  }

  expected.excuse(value, value, "late")
}

fn void(edit expected: Series<Value>, value: Value) {
  claim if succeeds {
    expected.has_added(old expected, :void, value, value, "spoiled")
  }

  expected.void(value, value, "spoiled")
}

fn audit(expected: Series<Value>, items: [Value]) -> Report<Value> {
  claim expected.is_covered_by(result.stretches)
  claim every stretch in result.stretches { expected.names_its_ends(stretch) }
  claim expected.are_strays_of(items, result.strays)
  claim every repeat in result.repeats { expected.is_repeat_in(items, repeat) }
  claim every explanation in result.explanations { expected.is_true(explanation) }
  claim every breach in result.breaches { expected.is_breach_in(items, breach) }
  claim expected.are_the_idle(result.idle_excuses, result.stretches)
  claim terminates

  expected.audit(items)
}

fn audit_each(expected: Map<Name, Series<Value>>, items: [(Name, Value)]) -> Audits<Name, Value> {
  claim result.reports.keys() == expected.keys()
  claim result.unknown == series.unknown_indexes(expected, items, items.size)

  series.audit_each(expected, items)
}

fn missing_values(expected: Series<Value>, report: Report<Value>) -> MissingValues<Value> {
  claim if succeeds { result.places_left() == series.places_of(report.gaps()) }

  expected.missing_values(report)
}

fn has_room(report: Report<Value>, size: i128) -> Bool {
  claim if result { not report.is_clean() }

  report.first_gap(size) is not none and report.tightest_gap(size) is not none
}
