// How values relate to places, and which places lie between two values.

part of series

// Where a value falls in a series, whose values have consecutive places.
pub type Place =
  | at(Int)     // It's the value that has this place.
  | after(Int)  // It's between this place and the next, as a Saturday is among weekdays.
  | nowhere     // It has nothing to do with the series.

// The functions between values and their places. `place_of(value_at(n))` has to be `:at(n)`.
//
// A value is only on the step if `value_at` gives it back, so `place_of` may be lenient about
// spelling. `value_at` is only asked for places within the bounds, and for those that `place_of`
// gave to a bound or to an end of an excuse.
//
// Each series copies whatever these functions hold, so put a large table in a `Frozen`.
pub data Stepping<Value: Owned + Copy + Equal> {
  place_of: fn(Value) -> Place,
  value_at: fn(Int) -> Value,
}

// Why bounds or an excuse were refused.
pub type RangeError = first_has_no_place | last_has_no_place | backward

RangeError is Shown {
  fn text(self) -> Text {
    match self {
      :first_has_no_place => "the range's first value has no place in the series"
      :last_has_no_place => "the range's last value has no place in the series"
      :backward => "the range's first value comes after its last"
    }
  }
}

// Returns the places of the series' values from `first` to `last`, or none if there aren't any.
fn Stepping.span_between(self, first: Value, last: Value) -> Span? fails RangeError {
  claim succeeds == @is_range(first, last)
  claim if fails error { error == @why_refused(first, last) }
  claim if succeeds { @is_span_between(first, last, result) }

  low = @half_steps(first) else fail :first_has_no_place
  high = @half_steps(last) else fail :last_has_no_place
  if low > high { fail :backward }

  // An end that's between two steps is rounded inward.
  first_place = (low + 1) >> 1
  last_place = high >> 1
  if first_place > last_place { return none }
  Span { first: Int(first_place), last: Int(last_place) }
}

// Returns twice a value's place, plus one if it's between that place and the next.
fn Stepping.half_steps(self, value: Value) -> i128? {
  // So rounding one up can't overflow.
  claim if result is some(count) { -(1 << 64) <= count < 1 << 64 }

  match @place_of(value) {
    // If `place_of` rounded the value, its place could be on either side, and an excuse that took
    // it on trust could hide a missing value.
    :at(place) => if @value_at(place) == value { 2 * i128(place) } else { none }
    :after(place) => 2 * i128(place) + 1
    :nowhere => none
  }
}

// The claims above are written in terms of these definitions, which are never compiled.

// Whether both values have a place, and `first`'s isn't after `last`'s. Values have no order of
// their own, so two that are between the same two steps are a range either way round.
pub spec fn Stepping.is_range(self, first: Value, last: Value) -> Bool {
  @has_place(first) and @has_place(last) and match (@place_of(first), @place_of(last)) {
    (:after(low), :at(high)) => low < high
    (:at(low) | :after(low), :at(high) | :after(high)) => low <= high
    else => false
  }
}

// What's wrong with two values that aren't a range.
pub spec fn Stepping.why_refused(self, first: Value, last: Value) -> RangeError {
  if not @has_place(first) { return :first_has_no_place }
  if @has_place(last) { :backward } else { :last_has_no_place }
}

pub spec fn Stepping.has_place(self, value: Value) -> Bool {
  match @place_of(value) {
    :at(place) => @value_at(place) == value
    :after(_) => true
    :nowhere => false
  }
}

// Whether the value at this place is neither before `first` nor after `last`.
pub spec fn Stepping.is_between(self, first: Value, last: Value, place: Int) -> Bool {
  match (@place_of(first), @place_of(last)) {
    (:at(low), :at(high) | :after(high)) => low <= place <= high
    (:after(low), :at(high) | :after(high)) => low < place <= high
    else => false
  }
}

pub spec fn Stepping.is_span_between(self, first: Value, last: Value, between: Span?) -> Bool {
  every place: Int {
    (between is some(span) and span.has(place)) == @is_between(first, last, place)
  }
}
