// Goes through the missing values of large reports. Work that grew with the values that aren't
// taken, or with the square of the number of gaps, would run out of time.
import series { Series }
import /tests/whole_numbers { integers }
import ./timed { count, exit_code, passes }

// Whether the missing values are just the first `size` multiples of `step`, starting with 0.
fn are_multiples(expected: Series<Int>, items: [Int], step: Int, size: Int) -> Bool {
  var taken = 0
  for value in expected.missing_values(expected.audit(items)) {
    if value != taken * step { return false }
    taken += 1
  }

  taken == size
}

fn many_gaps() -> Bool {
  var expected = Series(integers(), 0, 4 * count - 1)
  for index in 0..count { expected.excuse(4 * index + 3, 4 * index + 3) }
  are_multiples(expected, List.filled_by(count, index => 4 * index + 1), 2, 2 * count)
}

fn one_wide_gap() -> Bool {
  are_multiples(Series(integers(), 0, 100 * count - 1), [], 1, 100 * count)
}

// An excuse of `width` values has to be stepped over, and a gap as wide is left after one value.
fn starts_right_at(start: Int, width: Int) -> Bool {
  var expected = Series(integers(), start, start + 2 * width)
  expected.excuse(start + 1, start + width)
  expected.missing_values(expected.audit([])).get(1) == start + width + 1
}

fn every_width() -> Bool {
  for bits in 0..=60 {
    for start in 0..5000 {
      if not starts_right_at(start, 1 << bits) { return false }
    }
  }

  true
}

fn main() -> u8 {
  exit_code([
    passes("two million gaps of one value", many_gaps),
    passes("one gap of a hundred million values", one_wide_gap),
    passes("the start of gaps of every width", every_width),
  ])
}
