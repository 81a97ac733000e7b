// The laws are written in these terms. Some say again what the code or definitions.stet does. Keep
// them apart, so that one slip can't change both a law and what it checks.

part of proved

pub spec fn all_belong(expected: Series<Int>, items: [Int]) -> Bool {
  every value in items { belongs(expected, value) }
}

// Whether the value is on the step, and within the bounds.
pub spec fn belongs(expected: Series<Int>, value: Int) -> Bool {
  expected.stepping.place_of(value) is :at(place)
    and is_expected(expected, place)
    and expected.stepping.value_at(place) == value
}

pub spec fn all_differ(items: [Int]) -> Bool {
  every j in 0..items.size {
    every i in 0..j { items[i] != items[j] }
  }
}

pub spec fn none_is_lost(expected: Series<Int>, items: [Int]) -> Bool {
  every place: Int { not is_lost(expected, items, place) }
}

// Whether the value at this place is expected, isn't excused, and didn't arrive.
pub spec fn is_lost(expected: Series<Int>, items: [Int], place: Int) -> Bool {
  is_expected(expected, place) and not has_excuse(expected, place) and every value in items {
    not (belongs(expected, value) and expected.stepping.place_of(value) == :at(place))
  }
}

pub spec fn none_is_voided(expected: Series<Int>, items: [Int]) -> Bool {
  every value in items { not was_voided(expected, value) }
}

// Whether the value is expected, and some void covers it.
pub spec fn was_voided(expected: Series<Int>, value: Int) -> Bool {
  belongs(expected, value)
    and expected.stepping.place_of(value) is :at(place)
    and any excuse in expected.ledger {
      excuse.kind == :void and excuse.places is some(span) and span.has(place)
    }
}

pub spec fn is_expected(expected: Series<Int>, place: Int) -> Bool {
  expected.bounds is some(bounds) and bounds.first <= place <= bounds.last
}

pub spec fn holds(stretches: [Stretch<Int>], place: Int) -> Bool {
  any stretch in stretches { stretch.places.first <= place <= stretch.places.last }
}

pub spec fn takes_in(excuse: Excuse, place: Int) -> Bool {
  excuse.places is some(span) and span.first <= place <= span.last
}

// Whether an excuse of either kind takes in this place.
pub spec fn has_excuse(expected: Series<Int>, place: Int) -> Bool {
  any excuse in expected.ledger { takes_in(excuse, place) }
}

// Whether the excuse voids the expected value at this place, or lets off its absence.
pub spec fn is_useful_at(expected: Series<Int>, items: [Int], excuse: Excuse, place: Int) -> Bool {
  is_expected(expected, place)
    and takes_in(excuse, place)
    and (excuse.kind == :void or every value in items { not expected.is_value_at(place, value) })
}

// Tries each expected place in turn, and knows nothing of gaps.
pub spec fn lost_places(expected: Series<Int>, items: [Int]) -> [Int] {
  bounds = expected.bounds else return []
  range_list(bounds.first, bounds.last + 1).filter(place => is_lost(expected, items, place))
}

// Whether `place_of` undoes `value_at` within the bounds.
pub spec fn steps_agree(expected: Series<Int>) -> Bool {
  every place: Int {
    if is_expected(expected, place) {
      expected.stepping.place_of(expected.stepping.value_at(place)) == :at(place)
    }
  }
}

pub spec fn was_let_off(expected: Series<Int>, value: Int) -> Bool {
  expected.stepping.place_of(value) is :at(place) and has_excuse(expected, place)
}
