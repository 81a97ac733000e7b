// What an audit returns, and what can be asked of it.

part of series

// Consecutive values that have the same status. Both ends are included.
pub data Stretch<Value> { status: Status, first: Value, last: Value, places: Span }

// The number of values in the stretch.
pub fn Stretch.size(self) -> i128 {
  claim result == width(self)

  @places.size()
}

pub type StrayReason = off_step | out_of_bounds

// An item that isn't an expected value. The index is its position in the items.
pub data Stray<Value> { value: Value, index: Size, reason: StrayReason }

// An expected value that came more than once. The indexes are those of all its items, in order.
pub data Repeat<Value> { value: Value, indexes: List<Size> }

// Consecutive excused values that are governed by the same kind and reason. Both ends are included.
pub data Explanation<Value> {
  kind: ExcuseKind,
  reason: Text,
  first: Value,
  last: Value,
  places: Span,
}

// The number of values that are explained.
pub fn Explanation.size(self) -> i128 {
  claim result == @places.last - @places.first + 1

  @places.size()
}

// How many excused values have this reason, of either kind.
pub data Total { reason: Text, count: i128 }

// An expected value that came though it was voided. The indexes are those of all its items, in
// order. The number and the reason are those of the void that governs it.
pub data Breach<Value> { value: Value, indexes: List<Size>, number: Size, reason: Text }

// A plain excuse that covers no absent expected value, or a void that covers no expected value.
pub data IdleExcuse { number: Size, kind: ExcuseKind, reason: Text }

pub data Report<Value: Owned + Copy> {
  // Every expected value is in exactly one of these. They're in the order of the series.
  stretches: List<Stretch<Value>>,
  // In the order of the series.
  repeats: List<Repeat<Value>>,
  // In the order of the items.
  strays: List<Stray<Value>>,
  // Every excused value is in exactly one of these. They're in the order of the series.
  explanations: List<Explanation<Value>> = [],
  // In the order that the reasons first appear in the explanations.
  totals: List<Total> = [],
  // In the order of the series.
  breaches: List<Breach<Value>> = [],
  // In the order that they were given.
  idle_excuses: List<IdleExcuse> = [],
}

// The unbroken stretches of values that arrived.
pub fn Report.present(self) -> List<Stretch<Value>> {
  claim identical(result, @stretches.filter(stretch => stretch.status == :present))

  @with_status(:present)
}

// The stretches of values that didn't arrive, and were excused.
pub fn Report.excused(self) -> List<Stretch<Value>> {
  claim identical(result, @stretches.filter(stretch => stretch.status == :excused))

  @with_status(:excused)
}

// The stretches of values that didn't arrive, and weren't excused.
pub fn Report.gaps(self) -> List<Stretch<Value>> {
  claim identical(result, @stretches.filter(stretch => stretch.status == :missing))

  @with_status(:missing)
}

fn Report.with_status(self, status: Status) -> List<Stretch<Value>> {
  @stretches.filter(stretch => stretch.status == status)
}

// Whether nothing is missing, repeated or stray, and no voided value came.
pub fn Report.is_clean(self) -> Bool {
  claim result
    == (@gaps().size == 0 and @repeats.size == 0 and @strays.size == 0 and @breaches.size == 0)

  @stretches.all(stretch => stretch.status != :missing)
    and @repeats.is_empty()
    and @strays.is_empty()
    and @breaches.is_empty()
}

// The number of expected values that have this status.
pub fn Report.count(self, status: Status) -> i128 {
  claim result == @stretches.sum(stretch => size_if(status, stretch))

  var total: i128 = 0
  for stretch in @stretches {
    if stretch.status == status { total += stretch.size() }
  }

  total
}

// Returns the earliest gap that has at least `size` values.
pub fn Report.first_gap(self, size: i128) -> Stretch<Value>? {
  claim (result is none) == every stretch in @stretches { not is_gap_of(size, stretch) }
  claim if result is some(gap) {
    any i in 0..@stretches.size {
      identical(gap, @stretches[i])
        and is_gap_of(size, gap)
        and every j in 0..i { not is_gap_of(size, @stretches[j]) }
    }
  }

  @stretches.first_where(stretch => stretch.has_room_for(size))
}

// Returns the smallest gap that has at least `size` values, or the earliest of those that tie.
pub fn Report.tightest_gap(self, size: i128) -> Stretch<Value>? {
  claim (result is none) == every stretch in @stretches { not is_gap_of(size, stretch) }
  claim if result is some(gap) {
    is_gap_of(size, gap) and any stretch in @stretches { identical(gap, stretch) }
  }

  claim if result is some(gap) {
    every other in @stretches {
      if is_gap_of(size, other) { width(gap) <= width(other) }
    }
  }

  // A tie goes to the earlier gap.
  claim if result is some(gap) {
    any i in 0..@stretches.size {
      identical(gap, @stretches[i]) and every j in 0..i {
        if is_gap_of(size, @stretches[j]) { width(gap) < width(@stretches[j]) }
      }
    }
  }

  @stretches.filter(stretch => stretch.has_room_for(size)).min_by(stretch => stretch.size())
}

fn Stretch.has_room_for(self, size: i128) -> Bool { @status == :missing and @size() >= size }

// The claims above are written in terms of these definitions, which are never compiled.

pub spec fn width<Value>(stretch: Stretch<Value>) -> Int {
  stretch.places.last - stretch.places.first + 1
}

pub spec fn size_if<Value>(status: Status, stretch: Stretch<Value>) -> Int {
  if stretch.status == status { width(stretch) } else { 0 }
}

pub spec fn is_gap_of<Value>(size: Int, stretch: Stretch<Value>) -> Bool {
  stretch.status == :missing and width(stretch) >= size
}
