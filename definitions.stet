// What a right report is. The claims of `Series.audit` are written in these terms, which are never
// compiled, and share no code with the audit.

part of series

// The value's place, if it's on the step and within the bounds.
pub spec fn Series.expected_place(self, value: Value) -> Int? {
  // Otherwise each proof would look inside all of a user's stepping functions, and might give up.
  opaque

  bounds = try @bounds
  :at(place) = @stepping.place_of(value) else return none
  if bounds.first <= place <= bounds.last and @stepping.value_at(place) == value {
    place
  } else {
    none
  }
}

pub spec fn Series.is_value_at(self, place: Int, value: Value) -> Bool {
  @expected_place(value) == place
}

pub spec fn Series.expected_count(self) -> Int {
  if @bounds is some(bounds) { bounds.last - bounds.first + 1 } else { 0 }
}

pub spec fn Series.status_at(self, place: Int, items: [Value]) -> Status {
  if any value in items { @is_value_at(place, value) } { return :present }
  if is_covered(@ledger, place) { :excused } else { :missing }
}

// Whether the stretches run from one bound to the other, with no hole and no overlap, and each is
// as wide as possible.
pub spec fn Series.is_covered_by(self, stretches: [Stretch<Value>]) -> Bool {
  bounds = @bounds else return stretches.size == 0
  stretches.size > 0
    and stretches[0].places.first == bounds.first
    and stretches[stretches.size - 1].places.last == bounds.last
    and every i in 1..stretches.size {
      stretches[i].places.first == stretches[i - 1].places.last + 1
        and stretches[i].status != stretches[i - 1].status
    }
}

// With `==`, this couldn't be proved of a user's values that hold a float, which may be a NaN.
pub spec fn Series.names_its_ends(self, stretch: Stretch<Value>) -> Bool {
  identical(stretch.first, @stepping.value_at(stretch.places.first))
    and identical(stretch.last, @stepping.value_at(stretch.places.last))
}

// Whether `place_of` puts the value at a place that isn't within the bounds.
pub spec fn Series.is_outside(self, value: Value) -> Bool {
  @stepping.place_of(value) is :at(place)
    and not (@bounds is some(bounds) and bounds.first <= place <= bounds.last)
}

// Whether the strays are exactly the items that aren't expected values, each once, in order and
// with the right reason.
pub spec fn Series.are_strays_of(self, items: [Value], strays: [Stray<Value>]) -> Bool {
  (every stray in strays {
    stray.index < items.size
      and identical(stray.value, items[stray.index])
      and @expected_place(stray.value) is none
      and (stray.reason == :out_of_bounds) == @is_outside(stray.value)
  })
    and (every i in 1..strays.size { strays[i - 1].index < strays[i].index })
    and every index, value in items {
      if @expected_place(value) is none {
        any stray in strays { stray.index == index }
      }
    }
}

// Whether the repeat names two or more different items, which are all the same expected value.
pub spec fn Series.is_repeat_in(self, items: [Value], repeat: Repeat<Value>) -> Bool {
  place = @expected_place(repeat.value) else return false
  repeat.indexes.size > 1
    and (every i in 1..repeat.indexes.size { repeat.indexes[i - 1] < repeat.indexes[i] })
    and every index in repeat.indexes { index < items.size and @is_value_at(place, items[index]) }
}

// Whether the repeat leaves out no item that is its value.
pub spec fn Series.names_all_its_items(self, items: [Value], repeat: Repeat<Value>) -> Bool {
  place = @expected_place(repeat.value) else return false
  every index, value in items {
    if @is_value_at(place, value) { repeat.indexes.has(index) }
  }
}

// Whether each repeat's value comes later in the series than those before it, so that none is
// listed twice.
pub spec fn Series.are_in_series_order(self, repeats: [Repeat<Value>]) -> Bool {
  every j in 0..repeats.size {
    every i in 0..j {
      @expected_place(repeats[i].value) is some(earlier)
        and @expected_place(repeats[j].value) is some(later)
        and earlier < later
    }
  }
}

// Whether one repeat names both of these items.
pub spec fn are_reported<Value>(repeats: [Repeat<Value>], a: Int, b: Int) -> Bool {
  any repeat in repeats {
    (any index in repeat.indexes { index == a }) and any index in repeat.indexes { index == b }
  }
}

pub spec fn Excuse.covers(self, place: Int) -> Bool {
  @places is some(span) and span.first <= place <= span.last
}

pub spec fn is_covered(ledger: [Excuse], place: Int) -> Bool {
  any excuse in ledger { excuse.covers(place) }
}

// How many of the excuses take anything in.
pub spec fn span_count(ledger: [Excuse]) -> Int {
  ledger.count(excuse => excuse.places is not none)
}

// The number of the last void that covers the place, or else of the last plain excuse that does.
pub spec fn governor(ledger: [Excuse], place: Int) -> Int? {
  opaque

  claim (result is not none) == is_covered(ledger, place)
  claim if result is some(number) { 0 <= number < ledger.size and ledger[number].covers(place) }
  claim if result is some(number) {
    every other, excuse in ledger {
      if excuse.covers(place) {
        if excuse.kind == ledger[number].kind { other <= number } else { excuse.kind == :plain }
      }
    }
  }

  ledger.find_last_where(excuse => excuse.kind == :void and excuse.covers(place))
    else ledger.find_last_where(excuse => excuse.covers(place))
}

// Whether this is the series `before`, with one more excuse, which has the next number.
pub spec fn Series.has_added(
  self,
  before: Series<Value>,
  kind: ExcuseKind,
  first: Value,
  last: Value,
  reason: Str,
) -> Bool {
  number = before.ledger.size
  @ledger.size == number + 1
    and @ledger[..number] == before.ledger
    and @ledger[number].kind == kind
    and @ledger[number].reason == reason
    and @stepping.is_span_between(first, last, @ledger[number].places)
}

pub spec fn is_governed_by(ledger: [Excuse], place: Int, kind: ExcuseKind, reason: Str) -> Bool {
  governor(ledger, place) is some(number)
    and ledger[number].kind == kind
    and ledger[number].reason == reason
}

// Whether the explanation names its ends, and its kind and reason govern all of its places.
pub spec fn Series.is_true(self, explanation: Explanation<Value>) -> Bool {
  identical(explanation.first, @stepping.value_at(explanation.places.first))
    and identical(explanation.last, @stepping.value_at(explanation.places.last))
    and every place in explanation.places.first..=explanation.places.last {
      is_governed_by(@ledger, place, explanation.kind, explanation.reason)
    }
}

pub spec fn is_excused_in<Value>(stretches: [Stretch<Value>], place: Int) -> Bool {
  any stretch in stretches {
    stretch.status == :excused and stretch.places.first <= place <= stretch.places.last
  }
}

pub spec fn is_explained<Value>(explanations: [Explanation<Value>], place: Int) -> Bool {
  any explanation in explanations { explanation.places.first <= place <= explanation.places.last }
}

// Whether the explanations are in order, with no overlap, and no two of them could be one.
pub spec fn are_widest<Value>(explanations: [Explanation<Value>]) -> Bool {
  every j, later in explanations {
    every i in 0..j {
      explanations[i].places.last < later.places.first
        and (explanations[i].places.last + 1 < later.places.first
          or explanations[i].kind != later.kind
          or explanations[i].reason != later.reason)
    }
  }
}

// Each reason once, in the order that they first appear.
pub spec fn reasons_in<Value>(explanations: [Explanation<Value>]) -> [Text] {
  last = explanations.last() else return []
  earlier = reasons_in(explanations[..explanations.size - 1])
  if earlier.has(last.reason) { earlier } else { earlier + [last.reason] }
}

pub spec fn count_for<Value>(explanations: [Explanation<Value>], reason: Str) -> Int {
  explanations.sum(explanation => if explanation.reason == reason {
    length(explanation.places)
  } else {
    0
  })
}

pub spec fn length(span: Span) -> Int { span.last - span.first + 1 }

pub spec fn is_voided(ledger: [Excuse], place: Int) -> Bool {
  any excuse in ledger { excuse.kind == :void and excuse.covers(place) }
}

pub spec fn names_its_void<Value>(ledger: [Excuse], breach: Breach<Value>, place: Int) -> Bool {
  governor(ledger, place) == breach.number
    and ledger[breach.number].kind == :void
    and ledger[breach.number].reason == breach.reason
}

// Whether the breach is of an expected value, names the void that governs it, and lists exactly its
// items, in order.
pub spec fn Series.is_breach_in(self, items: [Value], breach: Breach<Value>) -> Bool {
  place = @expected_place(breach.value) else return false
  names_its_void(@ledger, breach, place)
    and breach.indexes.size > 0
    and (every i in 1..breach.indexes.size { breach.indexes[i - 1] < breach.indexes[i] })
    and (every index in breach.indexes { index < items.size and @is_value_at(place, items[index]) })
    and every index, value in items {
      if @is_value_at(place, value) { breach.indexes.has(index) }
    }
}

pub spec fn Series.has_breach_at(self, breaches: [Breach<Value>], place: Int) -> Bool {
  any breach in breaches { @is_value_at(place, breach.value) }
}

pub spec fn Series.are_breaches_in_order(self, breaches: [Breach<Value>]) -> Bool {
  every j in 0..breaches.size {
    every i in 0..j {
      @expected_place(breaches[i].value) is some(earlier)
        and @expected_place(breaches[j].value) is some(later)
        and earlier < later
    }
  }
}

// Whether the excuse has a place in common with the span.
pub spec fn Excuse.reaches(self, span: Span) -> Bool {
  @places is some(own) and max(own.first, span.first) <= min(own.last, span.last)
}

pub spec fn Excuse.is_needed<Value>(self, stretches: [Stretch<Value>]) -> Bool {
  any stretch in stretches { stretch.status == :excused and @reaches(stretch.places) }
}

pub spec fn Series.is_idle(self, excuse: Excuse, stretches: [Stretch<Value>]) -> Bool {
  match excuse.kind {
    :plain => not excuse.is_needed(stretches)
    :void => not (@bounds is some(bounds) and excuse.reaches(bounds))
  }
}

// Whether these are exactly the idle excuses, in order, each with its own kind and reason.
pub spec fn Series.are_the_idle(self, listed: [IdleExcuse], stretches: [Stretch<Value>]) -> Bool {
  (every idle in listed {
    idle.number < @ledger.size
      and idle.kind == @ledger[idle.number].kind
      and idle.reason == @ledger[idle.number].reason
      and @is_idle(@ledger[idle.number], stretches)
  })
    and (every i in 1..listed.size { listed[i - 1].number < listed[i].number })
    and every number, excuse in @ledger {
      if @is_idle(excuse, stretches) {
        any idle in listed { idle.number == number }
      }
    }
}

// The rest are private. They're here because the claims of several steps use them.

spec fn Series.is_in_bounds(self, place: Int) -> Bool {
  @bounds is some(bounds) and bounds.first <= place <= bounds.last
}

spec fn is_within(span: Span, bounds: Span) -> Bool {
  bounds.first <= span.first and span.last <= bounds.last
}

spec fn are_ascending<Value>(stretches: [Stretch<Value>]) -> Bool {
  every j in 0..stretches.size {
    every i in 0..j { stretches[i].places.last < stretches[j].places.first }
  }
}
