// Makes every call of the package. every_call.sh adds the types Value and Name, with `place_of`,
// `value_at`, `steppings` and `name`, and may leave out the claims, each of which is one line.
import you/series { Audits, MissingValues, Place, Report, Series, Stepping }

fn new_series(take stepping: Stepping<Value>, first: Value, last: Value) -> Series<Value> {
  claim succeeds == (old stepping).is_range(first, last)
  claim if succeeds { (old stepping).is_span_between(first, last, result.bounds) }

  Series(stepping, first, last)
}

fn excuse(edit expected: Series<Value>, value: Value) {
  claim if succeeds { expected.has_added(old expected, :plain, value, value, "late") }

  expected.excuse(value, value, "late")
}

fn void(edit expected: Series<Value>, value: Value) {
  claim if succeeds { expected.has_added(old expected, :void, value, value, "spoiled") }

  expected.void(value, value, "spoiled")
}

fn audit(expected: Series<Value>, items: [Value]) -> Report<Value> {
  claim expected.is_covered_by(result.stretches)
  claim every stretch in result.stretches { expected.names_its_ends(stretch) }
  claim expected.are_strays_of(items, result.strays)
  claim every repeat in result.repeats { expected.is_repeat_in(items, repeat) }
  claim every explanation in result.explanations { expected.is_true(explanation) }
  claim every breach in result.breaches { expected.is_breach_in(items, breach) }
  claim expected.are_the_idle(result.idle_excuses, result.stretches)
  claim never panics
  claim terminates

  expected.audit(items)
}

fn audit_each(expected: Map<Name, Series<Value>>, items: [(Name, Value)]) -> Audits<Name, Value> {
  claim result.reports.keys() == expected.keys()
  claim result.unknown == series.unknown_indexes(expected, items, items.size)

  series.audit_each(expected, items)
}

fn missing_values(expected: Series<Value>, report: Report<Value>) -> MissingValues<Value> {
  claim if succeeds { result.places_left() == series.places_of(report.gaps()) }

  expected.missing_values(report)
}

fn has_room(report: Report<Value>, size: i128) -> Bool {
  claim if result { not report.is_clean() }

  report.first_gap(size) is some(_) and report.tightest_gap(size) is some(_)
}

fn main() {
  stepping = steppings().last() else return
  var expected = new_series(stepping, value_at(1), value_at(9))
  excuse(edit expected, value_at(2))
  void(edit expected, value_at(4))

  report = audit(expected, [4, 7, 4, 20].map(value_at))
  Console.print("{report.present().size} present, {report.excused().size} excused")
  Console.print("{report.count(:missing)} missing, in {report.gaps().map(gap => gap.size())}")
  Console.print("explained: {report.explanations.map(explanation => explanation.size())}")
  Console.print("clean: {report.is_clean()}, room for 2: {has_room(report, 2)}")
  Console.print("{missing_values(expected, report).list().map(place_of)}")

  audits = audit_each(Map.of_pairs([(name(), expected)]), [(name(), value_at(1))])
  for _, own in audits.reports { Console.print("{own.count(:missing)} missing among mixed items") }
}
