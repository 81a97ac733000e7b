import series { Place, Series, Stepping, WrongSeries, audit_each }
import time { Date }
import ./helpers { invoices, multiples_of }
import ./whole_numbers { integers }

fn missing<Value: Owned + Copy + Equal>(expected: Series<Value>, items: [Value]) -> List<Value> {
  expected.missing_values(expected.audit(items)).list()
}

test "the missing values come in order, and again, and nothing is changed" {
  expected = Series(integers(), 1, 10)
  report = expected.audit([9, 1, 5, 2])
  for _ in 0..2 {
    var seen = List<Int>()
    for value in expected.missing_values(report) { seen.push(value) }
    expect seen == [3, 4, 6, 7, 8, 10]
  }

  expect report == expected.audit([9, 1, 5, 2])
}

test "a value that was excused or voided isn't missing" {
  var expected = Series(integers(), 1, 12)
  expected.excuse(3, 4, "holiday")
  expected.void(8, 9, "spoiled")
  expect missing(expected, [1, 6, 9, 12]) == [2, 5, 7, 10, 11]
}

test "a missing value is written as the series writes it, and no stray stands in for it" {
  expected = Series(invoices(), "INV-001", "INV-006")
  expect missing(expected, ["INV-002", "INV-002", "INV-4", "INV-005", "INV-009"])
    == ["INV-001", "INV-003", "INV-004", "INV-006"]
}

fn december(day: Int) -> Date { Date { year: 2026, month: 12, day } }

// Weekdays are counted from Monday, December 7.
fn weekday_place(date: Date) -> Place {
  monday = (date.day - 7).floor_div(7) * 5
  day = date.day % 7
  if day < 5 { :at(monday + day) } else { :after(monday + 4) }
}

fn weekday_at(place: Int) -> Date { december(7 + place / 5 * 7 + place % 5) }

test "nothing between two steps is missing" {
  weekdays = Stepping { place_of: weekday_place, value_at: weekday_at }
  var expected = Series(weekdays, december(12), december(31))
  expected.excuse(december(24), december(27))
  expect missing(expected, [14, 15, 16, 17, 19, 22, 23, 28, 29, 30, 31].map(december))
    == [december(18), december(21)]
}

test "if nothing is missing, there are no values and no error" {
  var expected = Series(integers(), 1, 3)
  expected.excuse(2, 2)
  expect missing(expected, [1, 3]).is_empty()
  expect missing(Series(multiples_of(5), 11, 14), []).is_empty()
}

test "each series among mixed items has its own missing values" {
  north = Series(integers(), 1, 4)
  south = Series(multiples_of(5), 0, 15)
  audits = audit_each(Map<Text, Series<Int>>.of_pairs([("north", north), ("south", south)]), [
    ("south", 5),
    ("north", 1),
    ("west", 3),
    ("north", 4),
    ("south", 0),
    ("south", 2),
  ])

  expect north.missing_values(audits.reports["north"]).list() == [2, 3]
  expect south.missing_values(audits.reports["south"]).list() == [10, 15]

  // Both gaps have the same places, but the reports begin and end at different ones.
  expect south.missing_values(audits.reports["north"]) fails WrongSeries {}
}

test "a report is refused if its first or last value isn't the series' own" {
  // With 1 and 9 present, no gap is changed, so only the report's ends can give it away.
  expected = Series(integers(), 1, 9)
  var report = expected.audit(each([5], [1, 9]))
  if each(true, false) { report.stretches[0].first += 1 } else { report.stretches[2].last -= 1 }
  expect expected.missing_values(report) fails WrongSeries {}
}

test "a report is refused if it goes past either bound, or the series has none" {
  report = Series(multiples_of(5), 5, 20).audit([])
  (first, last) = each((10, 20), (5, 15), (11, 14))
  expect Series(multiples_of(5), first, last).missing_values(report) fails WrongSeries {}
}

test "a gap is refused if either end isn't the series' own, though the report's ends are" {
  expected = Series(integers(), 1, 9)
  var report = expected.audit([1, 5, 9])
  edit gap = report.stretches[each(1, 3)]
  if each(true, false) { gap.first += 1 } else { gap.last -= 1 }
  expect expected.missing_values(report) fails WrongSeries {}
}

test "a gap at the edge of a report is refused if its inner end isn't the series' own" {
  expected = Series(integers(), 1, 9)
  var report = expected.audit([5])
  if each(true, false) { report.stretches[0].last -= 1 } else { report.stretches[2].first += 1 }
  expect expected.missing_values(report) fails WrongSeries {}
}

fn square_place(number: Int) -> Place {
  if [0, 1, 4, 9].find(number) is some(place) { :at(place) } else { :nowhere }
}

fn square(place: Int) -> Int { place * place }

test "a gap is refused if only its values tell it from the series' own" {
  // Both have 0 at place 0 and 9 at place 3, so they accept each other's reports that have no gap.
  squares = Series(Stepping { place_of: square_place, value_at: square }, 0, 9)
  triples = Series(multiples_of(3), 0, 9)
  expect triples.missing_values(squares.audit([0, 1, 4, 9])).list().is_empty()
  expect triples.missing_values(squares.audit([0, 9])) fails WrongSeries {}
}

test "a gap outside the bounds is refused, even in a report that begins and ends rightly" {
  expected = Series(integers(), 1, 9)
  var report = expected.audit([1, 9])
  (first, last) = each((0, 8), (2, 10))
  report.stretches[1] = Series(integers(), first, last).audit([]).stretches[0]
  expect expected.missing_values(report) fails WrongSeries {}
}

test "another series' report doesn't have voided values chased" {
  var expected = Series(integers(), 1, 100)
  expected.void(1, 4)
  expect expected.missing_values(Series(integers(), 1, 6).audit([2, 5])) fails WrongSeries {}
}

test "a report with other bounds is refused, even if its gaps would fit" {
  expected = Series(integers(), 1, 3)
  expect expected.missing_values(Series(integers(), 50, 51).audit([50, 51])) fails WrongSeries {}
  expect expected.missing_values(Series(integers(), 2, 3).audit([3])) fails WrongSeries {}
  expect expected.missing_values(Series(integers(), 1, 5).audit([1, 3, 4, 5])) fails WrongSeries {}
}

test "a clean report is refused if it has the same places, but other values" {
  report = Series(integers(), 0, 3).audit([0, 1, 2, 3])
  expect Series(multiples_of(5), 0, 15).missing_values(report) fails WrongSeries {}
}

test "a report with no stretches is just for a series that expects nothing" {
  nothing = Series(multiples_of(5), 11, 14)
  three = Series(integers(), 1, 3)
  expect nothing.missing_values(nothing.audit([])).list().is_empty()
  expect nothing.missing_values(three.audit([1, 2, 3])) fails WrongSeries {}
  expect three.missing_values(nothing.audit([])) fails WrongSeries {}
}

test "bounds that take in the same values are the same, however they were given" {
  report = Series(multiples_of(5), 5, 15).audit([10])
  expect Series(multiples_of(5), 3, 17).missing_values(report).list() == [5, 15]
}

test "a report is still accepted after a value in one of its gaps is excused" {
  var expected = Series(integers(), 1, 4)
  report = expected.audit([2])
  expected.excuse(3, 3)
  expect expected.missing_values(report).list() == [1, 3, 4]
}

test "the values are the report's, even if more are excused along the way" {
  var expected = Series(integers(), 1, 4)
  report = expected.audit([2])
  for value in expected.missing_values(report) { expected.excuse(value, value, "written off") }
  expect expected.audit([2]).is_clean()
  expect expected.missing_values(report).list() == [1, 3, 4]
}

test "the first values of the widest gap come without the rest" {
  expected = Series(integers(), Int.min_value(), Int.max_value())
  var values = expected.missing_values(expected.audit([]))
  expect values.next() == Int.min_value()
  expect values.next() == Int.min_value() + 1
}

test "the values end at the largest Int, and stay ended" {
  expected = Series(integers(), Int.max_value(), Int.max_value())
  var values = expected.missing_values(expected.audit([]))
  expect values.next() == Int.max_value()
  expect values.next() is none
  expect values.next() is none
}

test "a copy of the values goes on from where it was made, by itself" {
  expected = Series(integers(), 1, 6)
  var original = expected.missing_values(expected.audit([3]))
  expect original.next() == 1

  var duplicate = copy original
  for value in [2, 4, 5, 6] { expect original.next() == value }
  expect original.next() is none
  for value in [2, 4, 5, 6] { expect duplicate.next() == value }
  expect duplicate.next() is none
}
