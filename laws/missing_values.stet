// Laws about the harm that going through the missing values must never do.

part of proved

// A loop over the missing values meets exactly the lost ones, each once, in series order. A series
// never refuses its own report.
pub fn a_loop_meets_exactly_what_was_lost(expected: Series<Int>, items: [Int]) -> List<Int> {
  spec lost = lost_places(expected, items)
  claim succeeds and result.size == lost.size
  claim succeeds and every i, value in result { value == expected.stepping.value_at(lost[i]) }

  report = expected.audit(items)
  proof gaps_are_the_series_own(expected, items)
  proof gaps_hold_what_was_lost(expected, items)

  var met = List<Int>()
  for value in expected.missing_values(report) { met.push(value) }

  met
}

// Nobody is chased for a value that came, or that any excuse or void covers, or twice for one
// value.
pub fn nobody_is_chased_in_vain(expected: Series<Int>, items: [Int]) -> List<Int> {
  claim if succeeds and steps_agree(expected) {
    all_differ(result) and every value in result {
      belongs(expected, value) and not items.has(value) and not was_let_off(expected, value)
    }
  }

  // The lost places are all different, so their values are too.
  proof lost_places_rise(expected, items)
  a_loop_meets_exactly_what_was_lost(expected, items)
}

// Nobody is chased, or let off, on the strength of an audit that expected another first or last
// value, even if it was clean.
pub proof fn a_report_of_other_bounds_is_refused(
  expected: Series<Int>,
  other: Series<Int>,
  items: [Int],
) {
  claim if other.audit(items) returns report and expected.missing_values(report) returns _ {
    expected.bounds == other.bounds
      and if expected.bounds is some(bounds) {
        expected.stepping.value_at(bounds.first) == other.stepping.value_at(bounds.first)
          and expected.stepping.value_at(bounds.last) == other.stepping.value_at(bounds.last)
      }
  }
}

// Whoever writes some values off can still go through the report that they had before.
pub proof fn excuses_never_get_a_report_refused(
  expected: Series<Int>,
  earlier: Series<Int>,
  items: [Int],
) {
  require expected.bounds == earlier.bounds and identical(expected.stepping, earlier.stepping)
  claim if earlier.audit(items) returns report { expected.missing_values(report) succeeds }

  gaps_are_the_series_own(earlier, items)
}
