// Series whose stepping functions are unusual, or break the rules that README.md gives for them.
import series { Breach, Place, Repeat, Series, Stepping, WrongSeries }
import ./helpers { ends, explained }
import ./whole_numbers { integers }

fn place_counting_down(number: Int) -> Place { :at(-number) }
fn number_counting_down(place: Int) -> Int { -place }

test "a series that counts down is reported in its own order" {
  countdown = Stepping { place_of: place_counting_down, value_at: number_counting_down }
  var expected = Series(countdown, 10, 1)
  expected.void(6, 5, "held")

  report = expected.audit([3, 9, 5, 3, 9])
  expect ends(report.gaps()) == [(10, 10), (8, 7), (4, 4), (2, 1)]
  expect expected.missing_values(report).list() == [10, 8, 7, 4, 2, 1]
  expect report.repeats
    == [Repeat { value: 9, indexes: [1, 4] }, Repeat { value: 3, indexes: [0, 3] }]
  expect report.breaches == [Breach { value: 5, indexes: [2], number: 0, reason: "held" }]
  expect explained(report) == [(6, 6, :void, "held")]
  expect Series(countdown, 1, 10) fails :backward
}

fn float_place(value: F64) -> Place {
  if value.is_nan() { return :at(2) }
  if value.to_int() is some(place) { :at(place) } else { :nowhere }
}

fn float_at(place: Int) -> F64 {
  if place == 2 { 0.0 / 0.0 } else { F64(place) }
}

test "a NaN is never present, and its series refuses its own report" {
  expected = Series(Stepping { place_of: float_place, value_at: float_at }, 1.0, 3.0)
  report = expected.audit([1.0, float_at(2), 3.0])
  expect report.count(:present) == 2 and report.count(:missing) == 1
  expect report.strays.map(stray => (stray.index, stray.reason)) == [(1, :off_step)]
  expect expected.missing_values(report) fails WrongSeries {}
  expect "{WrongSeries {}}" == "the report is of another series"
}

fn two_for_three(place: Int) -> Int {
  if place == 3 { 2 } else { place }
}

test "a value that value_at gives for two places is missing twice" {
  expected = Series(Stepping { ..integers(), value_at: two_for_three }, 1, 4)
  expect expected.missing_values(expected.audit([])).list() == [1, 2, 2, 4]
}
