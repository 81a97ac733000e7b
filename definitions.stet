// What a right report is. The claims of `Series.audit` are written in these terms, which are never
// compiled, and share no code with the audit.

part of series

// The value's place, if it's on the step and within the bounds.
pub spec fn Series.expected_place(self, value: Value) -> Int? {
  bounds = try @bounds
  :at(place) = @stepping.place_of(value) else return none
  if bounds.first <= place <= bounds.last and @stepping.value_at(place) == value {
    place
  } else {
    none
  }
}

pub spec fn Series.is_value_at(self, place: Int, value: Value) -> Bool {
  @expected_place(value) == place
}

pub spec fn Series.expected_count(self) -> Int {
  if @bounds is some(bounds) { bounds.last - bounds.first + 1 } else { 0 }
}

pub spec fn Series.status_at(self, place: Int, items: [Value]) -> Status {
  if any value in items { @is_value_at(place, value) } { return :present }
  if places.is_excused(place, @excuses) { :excused } else { :missing }
}

// Whether the stretches run from one bound to the other, with no hole and no overlap, and each is
// as wide as possible.
pub spec fn Series.is_covered_by(self, stretches: [Stretch<Value>]) -> Bool {
  bounds = @bounds else return stretches.size == 0
  stretches.size > 0
    and stretches[0].places.first == bounds.first
    and stretches[stretches.size - 1].places.last == bounds.last
    and every i in 1..stretches.size {
      stretches[i].places.first == stretches[i - 1].places.last + 1
        and stretches[i].status != stretches[i - 1].status
    }
}

pub spec fn Series.names_its_ends(self, stretch: Stretch<Value>) -> Bool {
  stretch.first == @stepping.value_at(stretch.places.first)
    and stretch.last == @stepping.value_at(stretch.places.last)
}

// Whether `place_of` puts the value at a place that isn't within the bounds.
pub spec fn Series.is_outside(self, value: Value) -> Bool {
  @stepping.place_of(value) is :at(place)
    and not (@bounds is some(bounds) and bounds.first <= place <= bounds.last)
}

// Whether the strays are exactly the items that aren't expected values, each once, in order and
// with the right reason.
pub spec fn Series.are_strays_of(self, items: [Value], strays: [Stray<Value>]) -> Bool {
  (every stray in strays {
    stray.index < items.size
      and identical(stray.value, items[stray.index])
      and @expected_place(stray.value) is none
      and (stray.reason == :out_of_bounds) == @is_outside(stray.value)
  })
    and (every i in 1..strays.size { strays[i - 1].index < strays[i].index })
    and every index, value in items {
      if @expected_place(value) is none {
        any stray in strays { stray.index == index }
      }
    }
}

// Whether the repeat names two or more different items, which are all the same expected value.
pub spec fn Series.is_repeat_in(self, items: [Value], repeat: Repeat<Value>) -> Bool {
  place = @expected_place(repeat.value) else return false
  repeat.indexes.size > 1
    and (every i in 1..repeat.indexes.size { repeat.indexes[i - 1] < repeat.indexes[i] })
    and every index in repeat.indexes { index < items.size and @is_value_at(place, items[index]) }
}

// Whether the repeat leaves out no item that is its value.
pub spec fn Series.names_all_its_items(self, items: [Value], repeat: Repeat<Value>) -> Bool {
  place = @expected_place(repeat.value) else return false
  every index, value in items {
    if @is_value_at(place, value) { repeat.indexes.has(index) }
  }
}

// Whether each repeat's value comes later in the series than those before it, so that none is
// listed twice.
pub spec fn Series.are_in_series_order(self, repeats: [Repeat<Value>]) -> Bool {
  every j in 0..repeats.size {
    every i in 0..j {
      @expected_place(repeats[i].value) is some(earlier)
        and @expected_place(repeats[j].value) is some(later)
        and earlier < later
    }
  }
}

// Whether one repeat names both of these items.
pub spec fn are_reported<Value>(repeats: [Repeat<Value>], a: Int, b: Int) -> Bool {
  any repeat in repeats {
    (any index in repeat.indexes { index == a }) and any index in repeat.indexes { index == b }
  }
}
