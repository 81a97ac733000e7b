// Audits with a `value_at` that panics if it's asked about a place that the README rules out.
import series { Place, Series, Stepping, WrongSeries, audit_each }

// With so few numbers, items and ends are often just outside the bounds.
type Number = Int where -20 <= it <= 20
type Range = (Number, Number)

// The even numbers are the series. Of the others, half are rounded, and half are between steps.
fn place_of(number: Int) -> Place {
  if number.floor_mod(4) == 3 { :after(number.floor_div(2)) } else { :at(number.floor_div(2)) }
}

fn strict_value_at(place: Int, bounds: Range, ends: [Int]) -> Int {
  is_allowed = bounds.0 <= 2 * place <= bounds.1 or ends.any(end => place_of(end) == :at(place))
  if not is_allowed { panic("value_at was asked about {place}") }
  2 * place
}

// Returns none if the bounds are refused.
fn strict_series(bounds: Range, excuses: [Range], has_voids: Bool) -> Series<Int>? {
  var ends: List<Int> = [bounds.0, bounds.1]
  for (first, last) in excuses { ends.append([first, last]) }

  stepping = Stepping { place_of, value_at: strict_value_at(_, bounds, ends) }
  var expected = Series(stepping, bounds.0, bounds.1) catch _ { return none }
  for (first, last) in excuses {
    expected.excuse(first, last) catch _ {}  // A refusal has to keep the promise too.
    if has_voids {
      expected.void(first, last, "from {first}") catch _ {}
    }
  }

  expected
}

test "value_at is only asked about its own series' bounds, and the ends of its ranges" (
  drawn: [(Range, List<Range>)],
) {
  has_voids = each(false, true)
  var expected = Map<Int, Series<Int>>(), items = List<(Int, Int)>()
  for name, (bounds, excuses) in drawn {
    if strict_series(bounds, excuses, has_voids) is some(series) { expected[name] = series }
    for number in -24..=24 { items.push((name, number)) }
  }

  expect audit_each(expected, items).reports.size == expected.size
}

test "value_at is only asked about its bounds for missing values, whoever's report it's given" (
  own: Range,
  other: Range,
  items: [Number],
) {
  expected = strict_series(own, [], false) else return
  audited = strict_series(each(own, other), [], false) else return
  report = audited.audit(items.map(item => Int(item)))

  if audited.bounds == expected.bounds {
    expect expected.missing_values(report).count() == report.count(:missing)
  } else {
    expect expected.missing_values(report) fails WrongSeries {}
  }
}
