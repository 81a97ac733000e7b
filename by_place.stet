// Going through the arrivals one place at a time, which is how repeats and breaches are found.

part of series

// Calls `visit` once for each place, in order, with all of the arrivals there.
inline fn for_each_place(arrivals: [Arrival], visit: fn([Arrival])) {
  var start = 0
  while start < arrivals.size {
    decreases arrivals.size - start
    invariant start == 0
      or start == arrivals.size
      or arrivals[start - 1].place != arrivals[start].place

    end = end_of_place(arrivals, start)
    visit(arrivals[start..end])
    start = end
  }
}

// Returns the position just after the arrivals that have the same place as the one at `start`.
fn end_of_place(arrivals: [Arrival], start: Int) -> Int {
  proved require 0 <= start < arrivals.size
  claim start < result <= arrivals.size
  claim every i in start..result { arrivals[i].place == arrivals[start].place }
  claim result == arrivals.size or arrivals[result].place != arrivals[start].place

  var end = start + 1
  while end < arrivals.size and arrivals[end].place == arrivals[start].place { end += 1 }

  end
}

// The claims above are written in terms of these definitions, which are never compiled.

// Whether the first of the indexes `a` arrived at an earlier place than the first of `b`.
spec fn comes_before(arrivals: [Arrival], a: [Size], b: [Size]) -> Bool {
  any i in 0..arrivals.size {
    a.first() == arrivals[i].index and any j in 0..arrivals.size {
      b.first() == arrivals[j].index and arrivals[i].place < arrivals[j].place
    }
  }
}

// Whether the indexes are those of one or more arrivals from `start` on, which are all that have
// their place, and the value is the first one's item.
spec fn are_all_at<Value: Equal>(
  items: [Value],
  arrivals: [Arrival],
  value: Value,
  indexes: [Size],
  start: Int,
) -> Bool {
  indexes.size > 0
    and 0 <= start
    and start + indexes.size <= arrivals.size
    and indexes[0] < items.size
    and identical(value, items[indexes[0]])
    and (every arrival in arrivals {
      if arrival.place == arrivals[start].place { indexes.has(arrival.index) }
    })
    and every k, index in indexes {
      index == arrivals[start + k].index and arrivals[start + k].place == arrivals[start].place
    }
}
