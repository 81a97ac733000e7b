// Audits whole numbers, and makes no other call.
import you/series { Place, Series, Stepping }

fn at(number: Int) -> Place { :at(number) }
fn itself(place: Int) -> Int { place }

fn main() {
  report = Series(Stepping { place_of: at, value_at: itself }, 1, 10).audit([9, 1, 5, 2])
  Console.print("{report.gaps().map(gap => (gap.first, gap.last))}")
}
