// Auditing several series from one list of mixed items.

part of series

// The result of auditing several series at once. Every index is a position in the mixed items.
pub data Audits<Name: Key + Owned + Copy, Value: Owned + Copy> {
  // A report for each expected series, in the same order, even if none of its items came.
  reports: Map<Name, Report<Value>>,
  // The indexes of the items that name no expected series, in order.
  unknown: List<Size>,
}

// Audits mixed items, each of which names the series that it belongs to.
pub fn audit_each<Name: Key + Owned + Copy, Value: Owned + Copy + Equal>(
  expected: Map<Name, Series<Value>>,
  items: [(Name, Value)],
) -> Audits<Name, Value> {
  claim result.reports.keys() == expected.keys()
  claim result.unknown == unknown_indexes(expected, items, items.size)

  // Each report is the one that its series gives for its own items, apart from the indexes.
  claim every name, series in expected {
    series.audit(values_of(name, items)) returns _
      and result.reports.get(name) is some(report)
      and report.is_renumbered(
        series.audit(values_of(name, items)),
        indexes_of(name, items, items.size),
      )
  }

  var (members, unknown) = group(expected, items)
  var reports = Map<Name, Report<Value>>()
  for name, series in expected {
    invariant reports.keys() == expected.keys()[..expected.size - _rest.size()]
    invariant every other, _ in expected {
      if _rest.has(other) {
        (members.get(other) else []) == indexes_of(other, items, items.size)
      }
    }

    invariant every other, done in expected {
      if not _rest.has(other) {
        done.audit(values_of(other, items)) returns _
          and reports.get(other) is some(report)
          and report.is_renumbered(
            done.audit(values_of(other, items)),
            indexes_of(other, items, items.size),
          )
      }
    }

    indexes = members.swap_remove(name) else []
    values = indexes.map(index => items[index].1)
    prove identical(values, values_of(name, items))

    var report = series.audit(values)
    report.renumber(indexes)

    // This keeps the search short for names such as dates.
    prove name == expected.keys()[reports.size] and not reports.has(name)
    reports[name] = report
  }

  Audits { reports, unknown }
}

// Returns the indexes of each series' items, and those of the items that name no expected series.
fn group<Name: Key + Owned + Copy, Value: Owned + Copy + Equal>(
  expected: Map<Name, Series<Value>>,
  items: [(Name, Value)],
) -> (Map<Name, List<Size>>, List<Size>) {
  claim every name, _ in expected {
    (result.0.get(name) else []) == indexes_of(name, items, items.size)
  }

  claim result.1 == unknown_indexes(expected, items, items.size)

  var members = Map<Name, List<Size>>(), unknown = List<Size>()
  for index, (name, _) in items {
    invariant every other, _ in expected {
      (members.get(other) else []) == indexes_of(other, items, index)
    }

    invariant unknown == unknown_indexes(expected, items, index)

    if expected.has(name) {
      members.get_or_insert(name, []).push(index)
    } else {
      unknown.push(index)
    }
  }

  (members, unknown)
}

// Turns positions among one series' items into the positions that those items were taken from.
fn Report.renumber(edit self, indexes: [Size]) {
  proved require every stray in @strays { stray.index < indexes.size }
  proved require every repeat in @repeats {
    every index in repeat.indexes { index < indexes.size }
  }

  proved require every breach in @breaches {
    every index in breach.indexes { index < indexes.size }
  }

  claim @is_renumbered(old self, indexes)

  for edit stray in @strays { stray.index = indexes[stray.index] }
  for edit repeat in @repeats { repeat.indexes = repeat.indexes.map(index => indexes[index]) }
  for edit breach in @breaches { breach.indexes = breach.indexes.map(index => indexes[index]) }
}

// The claims above are written in terms of these definitions, which are never compiled.

// The indexes of the items that have this name, among the first `count`.
pub spec fn indexes_of<Name: Key, Value>(name: Name, items: [(Name, Value)], count: Int) -> [Int] {
  claim every index in result { 0 <= index < items.size }

  range_list(0, count).filter(index => items.get(index) is some(item) and item.0 == name)
}

pub spec fn unknown_indexes<Name: Key + Owned + Copy, Value: Owned + Copy + Equal>(
  expected: Map<Name, Series<Value>>,
  items: [(Name, Value)],
  count: Int,
) -> [Int] {
  range_list(0, count).filter(index => items.get(index) is some(item) and not expected.has(item.0))
}

pub spec fn values_of<Name: Key, Value: Copy>(name: Name, items: [(Name, Value)]) -> [Value] {
  indexes_of(name, items, items.size).map(index => items[index].1)
}

// Whether this is the report `alone`, with each index `i` changed to `indexes[i]`.
pub spec fn Report.is_renumbered(self, alone: Report<Value>, indexes: [Int]) -> Bool {
  identical(@stretches, alone.stretches)
    and identical(@explanations, alone.explanations)
    and identical(@totals, alone.totals)
    and identical(@idle_excuses, alone.idle_excuses)
    and @breaches.size == alone.breaches.size
    and (every i, breach in @breaches { breach.is_renumbered(alone.breaches[i], indexes) })
    and @strays.size == alone.strays.size
    and (every i, stray in @strays {
      identical(stray.value, alone.strays[i].value)
        and stray.reason == alone.strays[i].reason
        and indexes.get(alone.strays[i].index) == stray.index
    })
    and @repeats.size == alone.repeats.size
    and every i, repeat in @repeats {
      identical(repeat.value, alone.repeats[i].value)
        and repeat.indexes.size == alone.repeats[i].indexes.size
        and every k, index in repeat.indexes { indexes.get(alone.repeats[i].indexes[k]) == index }
    }
}

pub spec fn Breach.is_renumbered(self, alone: Breach<Value>, indexes: [Int]) -> Bool {
  identical(@value, alone.value)
    and @number == alone.number
    and @reason == alone.reason
    and @indexes.size == alone.indexes.size
    and every k, index in @indexes { indexes.get(alone.indexes[k]) == index }
}
