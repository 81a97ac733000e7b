// Laws about which places a user's `value_at` is asked about, so that it can safely overflow or
// panic at any other. A claim can't name the calls of a stored function, so these watch a stand-in,
// beside any `place_of`.
import ../series { Place, Report, Series, Stepping, audit_each }

fn watched_value_at(place: Int) -> Int { place }

pub fn new_asks_only_about_its_ends(
  take place_of: fn(Int) -> Place,
  first: Int,
  last: Int,
) -> Series<Int> {
  claim before watched_value_at(place) {
    place_of(first) == :at(place) or place_of(last) == :at(place)
  }

  Series(Stepping { place_of, value_at: watched_value_at }, first, last)
}

pub fn excuse_asks_only_about_its_ends(
  edit expected: Series<Int>,
  first: Int,
  last: Int,
  reason: Str,
) {
  claim before watched_value_at(place) {
    (old expected).stepping.place_of(first) == :at(place)
      or (old expected).stepping.place_of(last) == :at(place)
  }

  expected.excuse(first, last, reason)
}

pub fn void_asks_only_about_its_ends(
  edit expected: Series<Int>,
  first: Int,
  last: Int,
  reason: Str,
) {
  claim before watched_value_at(place) {
    (old expected).stepping.place_of(first) == :at(place)
      or (old expected).stepping.place_of(last) == :at(place)
  }

  expected.void(first, last, reason)
}

pub fn audit_asks_only_within_the_bounds(expected: Series<Int>, items: [Int]) {
  claim before watched_value_at(place) { expected.bounds is some(bounds) and bounds.has(place) }

  _ = expected.audit(items)
}

// The report may be of any series, or made up.
pub fn missing_values_asks_only_within_the_bounds(expected: Series<Int>, report: Report<Int>) {
  claim before watched_value_at(place) { expected.bounds is some(bounds) and bounds.has(place) }

  for _ in expected.missing_values(report) {
    invariant every place in _rest.places_left() {
      expected.bounds is some(bounds) and bounds.has(place)
    }
  }
}

// The other series may have any `value_at`, so the one whose bounds allow the question has to be
// one that gives the stand-in's answer.
pub fn audit_each_asks_only_within_own_bounds(
  expected: Map<Int, Series<Int>>,
  items: [(Int, Int)],
) {
  claim before watched_value_at(place) {
    any _, series in expected {
      series.bounds is some(bounds)
        and bounds.has(place)
        and series.stepping.value_at(place) == watched_value_at(place)
    }
  }

  _ = audit_each(expected, items)
}
