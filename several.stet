// Auditing several series from one list of mixed items.

part of series

// The result of auditing several series at once. Every index is a position in the mixed items.
pub data Audits<Name: Key + Owned + Copy, Value: Owned + Copy> {
  // A report for each expected series, in the same order, even if none of its items came.
  reports: Map<Name, Report<Value>>,
  // The indexes of the items that name no expected series, in order.
  unknown: List<Size>,
}

// Audits mixed items, each of which names the series that it belongs to.
pub fn audit_each<Name: Key + Owned + Copy, Value: Owned + Copy + Equal>(
  expected: Map<Name, Series<Value>>,
  items: [(Name, Value)],
) -> Audits<Name, Value> {
  var (members, unknown) = group(expected, items)
  var reports = Map<Name, Report<Value>>()
  for name, series in expected {
    invariant every _, indexes in members { indexes.all(member => member < items.size) }

    indexes = members.swap_remove(name) else []
    var report = series.audit(indexes.map(index => items[index].1))
    report.renumber(indexes)
    reports[name] = report
  }

  Audits { reports, unknown }
}

// Returns the indexes of each series' items, and those of the items that name no expected series.
fn group<Name: Key + Owned + Copy, Value: Owned + Copy + Equal>(
  expected: Map<Name, Series<Value>>,
  items: [(Name, Value)],
) -> (Map<Name, List<Size>>, List<Size>) {
  var members = Map<Name, List<Size>>(), unknown = List<Size>()
  for index, (name, _) in items {
    if expected.has(name) {
      members.get_or_insert(name, []).push(index)
    } else {
      unknown.push(index)
    }
  }

  (members, unknown)
}

// Turns positions among one series' items into the positions that those items were taken from.
fn Report.renumber(edit self, indexes: [Size]) {
  proved require every stray in @strays { stray.index < indexes.size }
  proved require every repeat in @repeats {
    every index in repeat.indexes { index < indexes.size }
  }

  for edit stray in @strays { stray.index = indexes[stray.index] }
  for edit repeat in @repeats { repeat.indexes = repeat.indexes.map(index => indexes[index]) }
}
