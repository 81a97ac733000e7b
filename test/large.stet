// Audits a million items and a million excuses, in the shapes that each part of an audit finds
// hardest. Work that grew with the width of the gaps, or with the square of the input, would run
// out of time.
import series { Series }
import /tests/whole_numbers { integers }
import ./timed { count, exit_code, passes, shuffled }

const spacing = 9_000_000_000_000

fn scattered(index: Int) -> Int { shuffled(index) * spacing }

fn every_int() -> Series<Int> { Series(integers(), Int.min_value(), Int.max_value()) }

fn far_apart() -> Bool {
  var expected = every_int()
  for index in 0..count {
    expected.excuse(scattered(index) + 10, scattered(index) + 19)
  }

  // The first thousand items come again at the end.
  report = expected.audit(List.filled_by(count + 1000, scattered))
  report.count(:present) == count
    and report.count(:excused) == 10 * count
    and report.count(:missing) == (i128(1) << 64) - 11 * count
    and report.gaps().size == 2 * count + 1
    and report.repeats.size == 1000
    and report.tightest_gap(10)?.first == 20
}

// Each excuse is inside the next, and they all cover the items.
fn nested_excuses() -> Bool {
  var expected = every_int()
  for index in 0..count {
    expected.excuse(-1 - scattered(index), count + scattered(index))
  }

  report = expected.audit(List.filled_by(count, shuffled))
  widest = (count - 1) * spacing
  report.present().map(stretch => (stretch.first, stretch.last)) == [(0, count - 1)]
    and report.excused().map(stretch => (stretch.first, stretch.last))
      == [(-1 - widest, -1), (count, count + widest)]
}

fn one_value() -> Bool {
  report = every_int().audit(List.filled(count, 7))
  report.repeats.map(repeat => repeat.indexes) == [List.filled_by(count, index => Size(index))]
}

fn each_value_twice() -> Bool {
  report = every_int().audit(List.filled_by(count, index => shuffled(index) / 2))
  report.repeats.size == count / 2 and report.repeats.all(repeat => repeat.indexes.size == 2)
}

fn only_strays() -> Bool {
  report = Series(integers(), Int.min_value(), -1).audit(List.filled_by(count, scattered))
  report.strays.size == count and report.gaps().size == 1
}

// The only gap comes after two million other stretches, so no method of the report can stop early.
fn one_late_gap() -> Bool {
  var expected = Series(integers(), 0, 2 * count)
  expected.excuse(0, 2 * count - 1)

  report = expected.audit(List.filled_by(count, index => 2 * shuffled(index)))
  report.present().size == count
    and report.excused().size == count
    and report.gaps().size == 1
    and report.count(:missing) == 1
    and not report.is_clean()
    and report.first_gap(1)?.first == 2 * count
    and report.tightest_gap(1)?.first == 2 * count
}

fn main() -> u8 {
  exit_code([
    passes("items and excuses far apart", far_apart),
    passes("nested excuses over unbroken items", nested_excuses),
    passes("one value a million times", one_value),
    passes("each value twice", each_value_twice),
    passes("only strays", only_strays),
    passes("one gap after all the other stretches", one_late_gap),
  ])
}
