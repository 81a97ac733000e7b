// Finds gaps, repeats and strays in items that should follow a regular series, such as invoice
// numbers or daily reports. Describe what you expect with a Series, and then audit your items.

pub module

import ./places

pub type Span = places.Span
pub type Status = places.Status

// Where a value falls in a series, whose values have consecutive places.
pub type Place =
  | at(Int)     // It's the value that has this place.
  | after(Int)  // It's between this place and the next, as a Saturday is among weekdays.
  | nowhere     // It has nothing to do with the series.

// The functions between values and their places. `place_of(value_at(n))` has to be `:at(n)`.
//
// A value is only on the step if `value_at` gives it back, so `place_of` may be lenient about
// spelling. `value_at` is only asked for places within the bounds, and for those that `place_of`
// gave to a bound or to an end of an excuse.
pub data Stepping<Value: Owned + Copy + Equal> {
  place_of: fn(Value) -> Place,
  value_at: fn(Int) -> Value,
}

// Why bounds or an excuse were refused.
pub type RangeError = first_has_no_place | last_has_no_place | backward

RangeError is Shown {
  fn text(self) -> Text {
    match self {
      :first_has_no_place => "the range's first value has no place in the series"
      :last_has_no_place => "the range's last value has no place in the series"
      :backward => "the range's first value comes after its last"
    }
  }
}

// The values that are expected.
pub type Series<Value: Owned + Copy + Equal> {
  pub readonly stepping: Stepping<Value>,
  // The places of the expected values, or none if both bounds fall between the same two steps.
  pub readonly bounds: Span?,
  // The places of each excuse, in the order that they were given.
  pub readonly excuses: List<Span> = [],
}

// Consecutive values that have the same status. Both ends are included.
pub data Stretch<Value> { status: Status, first: Value, last: Value, places: Span }

// The number of values in the stretch.
pub fn Stretch.size(self) -> i128 { @places.size() }

pub type StrayReason = off_step | out_of_bounds

// An item that isn't an expected value. The index is its position in the items.
pub data Stray<Value> { value: Value, index: Size, reason: StrayReason }

// An expected value that came more than once. The indexes are those of all its items, in order.
pub data Repeat<Value> { value: Value, indexes: List<Size> }

pub data Report<Value: Owned + Copy> {
  // Every expected value is in exactly one of these. They're in the order of the series.
  stretches: List<Stretch<Value>>,
  // In the order of the series.
  repeats: List<Repeat<Value>>,
  // In the order of the items.
  strays: List<Stray<Value>>,
}

// Expects every value from `first` to `last`, both included. Either may fall between two steps.
pub fn Series.new(take stepping: Stepping<Value>, first: Value, last: Value) -> Series<Value>
    fails RangeError {
  claim succeeds == (old stepping).is_range(first, last)
  claim if succeeds { (old stepping).is_span_between(first, last, result.bounds) }
  claim if succeeds {
    identical(result.stepping, old stepping) and result.excuses.size == 0
  }

  bounds = stepping.span_between(first, last)
  Series { stepping, bounds }
}

// Lets the values from `first` to `last` be absent. Either may fall between two steps. Excuses may
// overlap, and may reach outside the bounds.
pub fn Series.excuse(edit self, first: Value, last: Value) fails RangeError {
  claim succeeds == @stepping.is_range(first, last)
  claim every place: Int {
    places.is_excused(place, @excuses)
      == (places.is_excused(place, old @excuses)
        or (succeeds and @stepping.is_between(first, last, place)))
  }

  claim @bounds == old @bounds and identical(@stepping, old @stepping)

  if @stepping.span_between(first, last) is some(span) { @excuses.push(span) }
}

// Compares the items, which may be in any order, with what's expected.
pub fn Series.audit(self, items: [Value]) -> Report<Value> {
  // Every expected value is counted exactly once, with the status that it should have.
  claim @is_covered_by(result.stretches)
  claim every stretch in result.stretches {
    every place in stretch.places.first..=stretch.places.last {
      stretch.status == @status_at(place, items)
    }
  }

  claim result.stretches.sum(stretch => width(stretch)) == @expected_count()
  claim every stretch in result.stretches { @names_its_ends(stretch) }
  claim result.stretches.size <= 2 * (items.size + @excuses.size) + 1

  claim @are_strays_of(items, result.strays)
  claim every repeat in result.repeats { @is_repeat_in(items, repeat) }
  claim every j in 0..items.size {
    every i in 0..j {
      if @expected_place(items[i]) is some(place) and @is_value_at(place, items[j]) {
        are_reported(result.repeats, i, j)
      }
    }
  }

  (arrivals, strays) = @sort_out(items)
  arrived = arrivals.map(arrival => arrival.place)
  prove every place: Int {
    arrived.has(place) == any value in items { @is_value_at(place, value) }
  }

  Report { stretches: @stretches(arrived), repeats: find_repeats(items, arrivals), strays }
}

// Separates the items that are expected values, which it sorts by place, from the strays.
fn Series.sort_out(self, items: [Value]) -> (List<Arrival>, List<Stray<Value>>) {
  claim result.0.size + result.1.size == items.size
  claim @are_strays_of(items, result.1)
  claim are_in_order(result.0)
  claim every arrival in result.0 {
    arrival.index < items.size and @is_value_at(arrival.place, items[arrival.index])
  }

  claim every index, value in items {
    if @expected_place(value) is some(place) { result.0.has(Arrival { place, index }) }
  }

  var arrivals = List<Arrival>(), strays = List<Stray<Value>>()
  for index, value in items {
    invariant arrivals.size + strays.size == index
    invariant every j in 0..arrivals.size {
      every i in 0..j { arrivals[i].index < arrivals[j].index }
    }

    invariant every arrival in arrivals {
      arrival.index < index and @is_value_at(arrival.place, items[arrival.index])
    }

    invariant every i in 0..index {
      if @expected_place(items[i]) is some(place) { arrivals.has(Arrival { place, index: i }) }
    }

    match @judge(value) {
      :expected(place) => arrivals.push(Arrival { place, index })
      :stray(reason) => strays.push(Stray { value, index, reason })
    }
  }

  arrivals.sort_by_int(arrival => arrival.place)
  (arrivals, strays)
}

// The result of auditing several series at once. Every index is a position in the mixed items.
pub data Audits<Name: Key + Owned + Copy, Value: Owned + Copy> {
  // A report for each expected series, in the same order, even if none of its items came.
  reports: Map<Name, Report<Value>>,
  // The indexes of the items that name no expected series, in order.
  unknown: List<Size>,
}

// Audits mixed items, each of which names the series that it belongs to.
pub fn audit_each<Name: Key + Owned + Copy, Value: Owned + Copy + Equal>(
  expected: Map<Name, Series<Value>>,
  items: [(Name, Value)],
) -> Audits<Name, Value> {
  var members = Map<Name, List<Size>>(), unknown = List<Size>()
  for index, (name, _) in items {
    if expected.has(name) {
      members.get_or_insert(name, []).push(index)
    } else {
      unknown.push(index)
    }
  }

  var reports = Map<Name, Report<Value>>()
  for name, series in expected {
    indexes = members.swap_remove(name) else []
    var report = series.audit(indexes.map(index => items[index].1))
    report.renumber(indexes)
    reports[name] = report
  }

  Audits { reports, unknown }
}

// Turns positions among one series' items into the positions that those items were taken from.
fn Report.renumber(edit self, indexes: [Size]) {
  for edit stray in @strays { stray.index = indexes[stray.index] }
  for edit repeat in @repeats {
    for edit index in repeat.indexes { index = indexes[index] }
  }
}

// An item that is an expected value.
type Arrival { place: Int, index: Size }

type Verdict = expected(Int) | stray(StrayReason)

fn Series.judge(self, value: Value) -> Verdict {
  :at(place) = @stepping.place_of(value) else return :stray(:off_step)

  // The bounds are tested first, so that a wild item can't make `value_at` overflow.
  if not (@bounds is some(bounds) and bounds.has(place)) { return :stray(:out_of_bounds) }
  if @stepping.value_at(place) == value { :expected(place) } else { :stray(:off_step) }
}

fn Series.stretches(self, arrived: [Int]) -> List<Stretch<Value>> {
  proved require arrived.sorted((a, b) => a < b)
  claim @is_covered_by(result)
  claim result.sum(stretch => width(stretch)) == @expected_count()
  claim every stretch in result { @names_its_ends(stretch) }
  claim result.size <= 2 * (arrived.size + @excuses.size) + 1
  claim every stretch in result {
    every place in stretch.places.first..=stretch.places.last {
      stretch.status == places.status_at(place, arrived, @excuses)
    }
  }

  bounds = @bounds else return []
  excuses = @excuses.sorted_by(span => span.first)
  prove every place: Int {
    places.is_excused(place, excuses) == places.is_excused(place, @excuses)
  }

  places.divide(bounds, arrived, excuses).map(run => Stretch {
    status: run.status,
    first: @stepping.value_at(run.span.first),
    last: @stepping.value_at(run.span.last),
    places: run.span,
  })
}

fn find_repeats<Value: Owned + Copy + Equal>(
  items: [Value],
  arrivals: [Arrival],
) -> List<Repeat<Value>> {
  proved require are_in_order(arrivals)
  proved require every arrival in arrivals { arrival.index < items.size }
  claim every repeat in result { is_repeat_among(items, arrivals, repeat) }
  claim every j in 0..arrivals.size {
    every i in 0..j {
      if arrivals[i].place == arrivals[j].place {
        are_reported(result, arrivals[i].index, arrivals[j].index)
      }
    }
  }

  var repeats = List<Repeat<Value>>(), start = 0
  while start < arrivals.size {
    invariant start == 0
      or start == arrivals.size
      or arrivals[start - 1].place < arrivals[start].place

    var end = start + 1
    while end < arrivals.size and arrivals[end].place == arrivals[start].place {
      invariant start < end <= arrivals.size
        and every i in start..end { arrivals[i].place == arrivals[start].place }

      end += 1
    }

    if end - start > 1 {
      indexes = arrivals[start..end].map(arrival => arrival.index)
      repeat = Repeat { value: items[indexes[0]], indexes }
      repeats.push(repeat)
    }

    start = end
  }

  repeats
}

// By place, and then by index.
spec fn are_in_order(arrivals: [Arrival]) -> Bool {
  every j in 0..arrivals.size {
    every i in 0..j {
      arrivals[i].place < arrivals[j].place
        or (arrivals[i].place == arrivals[j].place and arrivals[i].index < arrivals[j].index)
    }
  }
}

spec fn is_repeat_among<Value: Equal>(
  items: [Value],
  arrivals: [Arrival],
  repeat: Repeat<Value>,
) -> Bool {
  any start in 0..arrivals.size { is_repeat_at(items, arrivals, repeat, start) }
}

spec fn is_repeat_at<Value: Equal>(
  items: [Value],
  arrivals: [Arrival],
  repeat: Repeat<Value>,
  start: Int,
) -> Bool {
  repeat.indexes.size > 1
    and 0 <= start
    and start + repeat.indexes.size <= arrivals.size
    and repeat.indexes[0] < items.size
    and identical(repeat.value, items[repeat.indexes[0]])
    and every k, index in repeat.indexes {
      index == arrivals[start + k].index and arrivals[start + k].place == arrivals[start].place
    }
}

pub spec fn are_reported<Value>(repeats: [Repeat<Value>], a: Int, b: Int) -> Bool {
  any repeat in repeats {
    (any index in repeat.indexes { index == a }) and any index in repeat.indexes { index == b }
  }
}

// Returns the places of the series' values from `first` to `last`, or none if there aren't any.
fn Stepping.span_between(self, first: Value, last: Value) -> Span? fails RangeError {
  claim succeeds == @is_range(first, last)
  claim if succeeds { @is_span_between(first, last, result) }

  low = @half_steps(first) else fail :first_has_no_place
  high = @half_steps(last) else fail :last_has_no_place
  if low > high { fail :backward }

  // An end that's between two steps is rounded inward.
  first_place = (low + 1) >> 1
  last_place = high >> 1
  if first_place > last_place { return none }
  Span { first: Int(first_place), last: Int(last_place) }
}

// Returns twice a value's place, plus one if it's between that place and the next.
fn Stepping.half_steps(self, value: Value) -> i128? {
  match @place_of(value) {
    // If `place_of` rounded the value, its place could be on either side, and an excuse that took
    // it on trust could hide a missing value.
    :at(place) => if @value_at(place) == value { 2 * i128(place) } else { none }
    :after(place) => 2 * i128(place) + 1
    :nowhere => none
  }
}

// The unbroken stretches of values that arrived.
pub fn Report.present(self) -> List<Stretch<Value>> { @with_status(:present) }

// The stretches of values that didn't arrive, and were excused.
pub fn Report.excused(self) -> List<Stretch<Value>> { @with_status(:excused) }

// The stretches of values that didn't arrive, and weren't excused.
pub fn Report.gaps(self) -> List<Stretch<Value>> { @with_status(:missing) }

fn Report.with_status(self, status: Status) -> List<Stretch<Value>> {
  @stretches.filter(stretch => stretch.status == status)
}

// Whether nothing is missing, repeated or stray.
pub fn Report.is_clean(self) -> Bool {
  @stretches.all(stretch => stretch.status != :missing)
    and @repeats.is_empty()
    and @strays.is_empty()
}

// The number of expected values that have this status.
pub fn Report.count(self, status: Status) -> i128 {
  claim result == @stretches.sum(stretch => size_if(status, stretch))

  var total: i128 = 0
  for stretch in @stretches {
    if stretch.status == status { total += stretch.size() }
  }

  total
}

// Returns the earliest gap that has at least `size` values.
pub fn Report.first_gap(self, size: i128) -> Stretch<Value>? {
  claim (result is none) == every stretch in @stretches { not is_gap_of(size, stretch) }
  claim if result is some(gap) {
    any i in 0..@stretches.size {
      identical(gap, @stretches[i])
        and is_gap_of(size, gap)
        and every j in 0..i { not is_gap_of(size, @stretches[j]) }
    }
  }

  @stretches.first_where(stretch => stretch.has_room_for(size))
}

// Returns the smallest gap that has at least `size` values, or the earliest of those that tie.
pub fn Report.tightest_gap(self, size: i128) -> Stretch<Value>? {
  claim (result is none) == every stretch in @stretches { not is_gap_of(size, stretch) }
  claim if result is some(gap) {
    is_gap_of(size, gap) and any stretch in @stretches { identical(gap, stretch) }
  }

  claim if result is some(gap) {
    every other in @stretches {
      if is_gap_of(size, other) { width(gap) <= width(other) }
    }
  }

  @stretches.filter(stretch => stretch.has_room_for(size)).min_by(stretch => stretch.size())
}

fn Stretch.has_room_for(self, size: i128) -> Bool { @status == :missing and @size() >= size }

// The claims above are written in terms of these definitions, which are never compiled.

// Whether both values have a place, and `first` isn't after `last`.
pub spec fn Stepping.is_range(self, first: Value, last: Value) -> Bool {
  @has_place(first) and @has_place(last) and match (@place_of(first), @place_of(last)) {
    (:after(low), :at(high)) => low < high
    (:at(low) | :after(low), :at(high) | :after(high)) => low <= high
    else => false
  }
}

pub spec fn Stepping.has_place(self, value: Value) -> Bool {
  match @place_of(value) {
    :at(place) => @value_at(place) == value
    :after(_) => true
    :nowhere => false
  }
}

// Whether the value at this place is neither before `first` nor after `last`.
pub spec fn Stepping.is_between(self, first: Value, last: Value, place: Int) -> Bool {
  match (@place_of(first), @place_of(last)) {
    (:at(low), :at(high) | :after(high)) => low <= place <= high
    (:after(low), :at(high) | :after(high)) => low < place <= high
    else => false
  }
}

pub spec fn Stepping.is_span_between(self, first: Value, last: Value, between: Span?) -> Bool {
  every place: Int {
    (between is some(span) and span.has(place)) == @is_between(first, last, place)
  }
}

// The value's place, if it's on the step and within the bounds.
pub spec fn Series.expected_place(self, value: Value) -> Int? {
  bounds = try @bounds
  :at(place) = @stepping.place_of(value) else return none
  if bounds.first <= place <= bounds.last and @stepping.value_at(place) == value {
    place
  } else {
    none
  }
}

pub spec fn Series.is_value_at(self, place: Int, value: Value) -> Bool {
  @expected_place(value) == place
}

pub spec fn Series.status_at(self, place: Int, items: [Value]) -> Status {
  if any value in items { @is_value_at(place, value) } { return :present }
  if places.is_excused(place, @excuses) { :excused } else { :missing }
}

// Whether the strays are exactly the items that aren't expected values, each once and in order.
pub spec fn Series.are_strays_of(self, items: [Value], strays: [Stray<Value>]) -> Bool {
  (every stray in strays {
    stray.index < items.size
      and identical(stray.value, items[stray.index])
      and @expected_place(stray.value) is none
  })
    and (every i in 1..strays.size { strays[i - 1].index < strays[i].index })
    and every index, value in items {
      if @expected_place(value) is none {
        any stray in strays { stray.index == index }
      }
    }
}

// Whether the repeat names two or more different items, which are all the same expected value.
pub spec fn Series.is_repeat_in(self, items: [Value], repeat: Repeat<Value>) -> Bool {
  place = @expected_place(repeat.value) else return false
  repeat.indexes.size > 1
    and (every i in 1..repeat.indexes.size { repeat.indexes[i - 1] < repeat.indexes[i] })
    and every index in repeat.indexes { index < items.size and @is_value_at(place, items[index]) }
}

pub spec fn Series.names_its_ends(self, stretch: Stretch<Value>) -> Bool {
  stretch.first == @stepping.value_at(stretch.places.first)
    and stretch.last == @stepping.value_at(stretch.places.last)
}

// Whether the stretches run from one bound to the other, with no hole and no overlap, and each is
// as wide as possible.
pub spec fn Series.is_covered_by(self, stretches: [Stretch<Value>]) -> Bool {
  bounds = @bounds else return stretches.size == 0
  stretches.size > 0
    and stretches[0].places.first == bounds.first
    and stretches[stretches.size - 1].places.last == bounds.last
    and every i in 1..stretches.size {
      stretches[i].places.first == stretches[i - 1].places.last + 1
        and stretches[i].status != stretches[i - 1].status
    }
}

pub spec fn Series.expected_count(self) -> Int {
  if @bounds is some(bounds) { bounds.last - bounds.first + 1 } else { 0 }
}

pub spec fn width<Value>(stretch: Stretch<Value>) -> Int {
  stretch.places.last - stretch.places.first + 1
}

pub spec fn size_if<Value>(status: Status, stretch: Stretch<Value>) -> Int {
  if stretch.status == status { width(stretch) } else { 0 }
}

pub spec fn is_gap_of<Value>(size: Int, stretch: Stretch<Value>) -> Bool {
  stretch.status == :missing and width(stretch) >= size
}
