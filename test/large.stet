// Audits a million items and a million excuses, scattered over the whole range of Int. If the work
// grew with the width of the gaps, or with the square of the input, this would never finish.
import series { Place, Series, Stepping }

const count = 1_000_000
const spacing = 9_000_000_000_000

fn at(number: Int) -> Place { :at(number) }
fn itself(place: Int) -> Int { place }

// Visits each multiple of the spacing once, out of order, as 611_953 shares no factor with count.
fn scattered(index: Int) -> Int { index * 611_953 % count * spacing }

fn main() -> u8 {
  stepping = Stepping { place_of: at, value_at: itself }
  var expected = Series(stepping, Int.min_value(), Int.max_value())
  for index in 0..count {
    expected.excuse(scattered(index) + 10, scattered(index) + 19)
  }

  // The first thousand items come again at the end.
  items = List.filled_by(count + 1000, scattered)
  started = Clock.monotonic()
  report = expected.audit(items)
  Console.print("audited in {Clock.monotonic() - started}")

  is_right = report.count(:present) == count
    and report.count(:excused) == 10 * count
    and report.count(:missing) == (i128(1) << 64) - 11 * count
    and report.gaps().size == 2 * count + 1
    and report.repeats.size == 1000
    and report.tightest_gap(10)?.first == 20

  if is_right { 0 } else { 1 }
}
