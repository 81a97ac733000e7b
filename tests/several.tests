import series { Repeat, Series, Stray, audit_each }
import ./helpers { ends, multiples_of }
import ./whole_numbers { integers }

fn shops() -> Map<Text, Series<Int>> {
  Map.of_pairs([("north", Series(integers(), 1, 4)), ("south", Series(multiples_of(2), 2, 8))])
}

test "each series has its own step and bounds, and indexes refer to the mixed items" {
  audits =
    audit_each(shops(), [("south", 2), ("north", 2), ("south", 3), ("north", 3), ("south", 2)])
  north = audits.reports["north"]
  south = audits.reports["south"]

  expect ends(north.gaps()) == [(1, 1), (4, 4)]
  expect north.repeats.is_empty() and north.strays.is_empty()
  expect ends(south.gaps()) == [(4, 8)]
  expect south.repeats == [Repeat { value: 2, indexes: [0, 4] }]
  expect south.strays == [Stray { value: 3, index: 2, reason: :off_step }]
}

test "a series with no items is wholly missing, and an item with no series is unknown" {
  audits = audit_each(shops(), [("south", 2), ("east", 1)])
  expect audits.reports.keys() == ["north", "south"]
  expect ends(audits.reports["north"].gaps()) == [(1, 4)]
  expect audits.unknown == [1]
}

type Shop = north | south | east
type Number = Int where 0 <= it <= 9

test "every mixed item is accounted for exactly once, by its own series" (drawn: [(Shop, Number)]) {
  items: List<(Text, Int)> = drawn.map(((shop, number)) => ("{shop.name}", Int(number)))
  audits = audit_each(shops(), items)
  expect audits.unknown.all(index => items[index].0 == "east")

  var accounted: i128 = audits.unknown.size
  for name, report in audits.reports {
    expect report.strays.all(stray => items[stray.index] == (name, stray.value))
    expect report.repeats.all(
      repeat => repeat.indexes.all(index => items[index] == (name, repeat.value))
    )
    accounted += report.count(:present) + report.strays.size
    accounted += report.repeats.sum(repeat => repeat.indexes.size - 1)
  }

  expect accounted == items.size
}

test "if no series is expected, every item is unknown" {
  audits = audit_each(Map<Int, Series<Int>>(), [(1, 1), (2, 1)])
  expect audits.reports.is_empty() and audits.unknown == [0, 1]
}
