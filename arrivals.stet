// Sorting the items out into strays and arrivals.

part of series

// An item that is an expected value.
type Arrival { place: Int, index: Size }

type Verdict = expected(Int) | stray(StrayReason)

fn Series.judge(self, value: Value) -> Verdict {
  claim match result {
    :expected(place) => @is_value_at(place, value) and @is_in_bounds(place)
    :stray(reason) =>
      @expected_place(value) is none and (reason == :out_of_bounds) == @is_outside(value)
  }

  :at(place) = @stepping.place_of(value) else return :stray(:off_step)

  // The bounds are tested first, so that a wild item can't make `value_at` overflow.
  if not (@bounds is some(bounds) and bounds.has(place)) { return :stray(:out_of_bounds) }
  if @stepping.value_at(place) == value { :expected(place) } else { :stray(:off_step) }
}

// Separates the items that are expected values, which it sorts by place, from the strays.
fn Series.sort_out(self, items: [Value]) -> (List<Arrival>, List<Stray<Value>>) {
  claim result.0.size + result.1.size == items.size
  claim @are_strays_of(items, result.1)
  claim are_in_order(result.0)
  claim @are_arrivals_of(items, result.0)
  claim every arrival in result.0 { @is_in_bounds(arrival.place) }

  var arrivals = List<Arrival>(), strays = List<Stray<Value>>()
  for index, value in items {
    // So the next arrival's index is the highest yet.
    invariant every arrival in arrivals { arrival.index < index and @is_in_bounds(arrival.place) }
    invariant every j in 0..arrivals.size {
      every i in 0..j { arrivals[i].index < arrivals[j].index }
    }

    // No expected item has been left out so far.
    invariant every i in 0..index {
      if @expected_place(items[i]) is some(place) {
        any arrival in arrivals { arrival.place == place and arrival.index == i }
      }
    }

    match @judge(value) {
      :expected(place) => arrivals.push(Arrival { place, index })
      :stray(reason) => strays.push(Stray { value, index, reason })
    }
  }

  arrivals.sort_by_int(arrival => arrival.place)
  (arrivals, strays)
}

// The claims above are written in terms of these definitions, which are never compiled.

spec fn Series.are_arrivals_of(self, items: [Value], arrivals: [Arrival]) -> Bool {
  (every arrival in arrivals {
    arrival.index < items.size and @is_value_at(arrival.place, items[arrival.index])
  })
    and every index, value in items {
      if @expected_place(value) is some(place) {
        any arrival in arrivals { arrival.place == place and arrival.index == index }
      }
    }
}

// By place, and then by index.
spec fn are_in_order(arrivals: [Arrival]) -> Bool {
  every j in 0..arrivals.size {
    every i in 0..j {
      arrivals[i].place < arrivals[j].place
        or (arrivals[i].place == arrivals[j].place and arrivals[i].index < arrivals[j].index)
    }
  }
}
