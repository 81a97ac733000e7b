// Words its claims in terms of `excuses`, though the package's own are in terms of `ledger`.
import you/series { Place, Report, Series, Stepping }

fn at(number: Int) -> Place { :at(number) }
fn itself(place: Int) -> Int { place }

spec fn is_excused(expected: Series<Int>, place: Int) -> Bool {
  any span in expected.excuses { span.first <= place <= span.last }
}

fn new_series(first: Int, last: Int) -> Series<Int> {
  claim if succeeds { result.excuses.size == 0 }

  Series(Stepping { place_of: at, value_at: itself }, first, last)
}

fn excuse(edit expected: Series<Int>, first: Int, last: Int) {
  claim expected.excuses.size <= (old expected).excuses.size + 1
  claim every place: Int {
    is_excused(expected, place)
      == (is_excused(old expected, place)
        or (succeeds and expected.stepping.is_between(first, last, place)))
  }

  expected.excuse(first, last)
}

fn audit(expected: Series<Int>, items: [Int]) -> Report<Int> {
  claim result.stretches.size <= 2 * (items.size + expected.excuses.size) + 1
  claim every stretch in result.stretches {
    every place in stretch.places.first..=stretch.places.last {
      stretch.status == :present or (stretch.status == :excused) == is_excused(expected, place)
    }
  }

  claim every place: Int {
    if expected.status_at(place, items) == :excused { is_excused(expected, place) }
  }

  expected.audit(items)
}

fn main() {
  var expected = new_series(1, 5)
  excuse(edit expected, 2, 3)
  Console.print("{expected.excuses.size} excuse, {audit(expected, [1]).count(:missing)} missing")
}
