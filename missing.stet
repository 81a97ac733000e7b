// Going through a report's missing values, one at a time.

part of series

// The missing values that are still to come. Each is only made when it's asked for.
pub type MissingValues<Value: Owned + Copy + Equal> {
  value_at: fn(Int) -> Value,
  // What's left of the gaps. The earliest is last, so that it's cheap to remove.
  gaps: List<Span>,
}

// A report has a gap that the series it was given to couldn't have.
pub data WrongSeries {}

WrongSeries is Shown {
  fn text(self) -> Text { "the report is of another series" }
}

// Gives each value in the gaps of a report on this series, in order.
pub fn Series.missing_values(self, report: Report<Value>) -> MissingValues<Value>
    fails WrongSeries {
  claim succeeds == every gap in report.gaps() { @is_own(gap) }
  claim if succeeds {
    identical(
      result.remaining(),
      report.gaps().flat_map(gap => values_in(gap.places, @stepping.value_at)),
    )
  }

  gaps = report.gaps()

  // Another series' places would turn into the wrong values, or ones that `value_at` can't make.
  if not gaps.all(gap => @could_have(gap)) { fail WrongSeries {} }

  spans = gaps.map(gap => gap.places)
  proof reversed_twice(spans)
  proof flat_map_same(
    spans,
    span => values_in(span, @stepping.value_at),
    gaps,
    gap => values_in(gap.places, @stepping.value_at),
  )
  MissingValues { value_at: @stepping.value_at, gaps: spans.reversed() }
}

fn Series.could_have(self, gap: Stretch<Value>) -> Bool {
  bounds = @bounds else return false
  bounds.has(gap.places.first)
    and bounds.has(gap.places.last)
    and @stepping.value_at(gap.places.first) == gap.first
    and @stepping.value_at(gap.places.last) == gap.last
}

pub MissingValues<Value> is Iterator {
  fn next(edit self) -> Value? {
    claim if result is some(value) {
      identical((old self).remaining(), [value] + @remaining())
    } else {
      (old self).remaining().size == 0 and @remaining().size == 0
    }

    gap = try @gaps.pop()
    if gap.first < gap.last { @gaps.push(Span { first: gap.first + 1, last: gap.last }) }
    @value_at(gap.first)
  }
}

// The claims above are written in terms of these definitions, which are never compiled.

pub spec fn MissingValues.remaining(self) -> [Value] {
  @gaps.reversed().flat_map(gap => values_in(gap, @value_at))
}

pub spec fn values_in<Value>(span: Span, value_at: fn(Int) -> Value) -> [Value] {
  decreases span.last - span.first

  if span.first == span.last { return [value_at(span.first)] }
  [value_at(span.first)] + values_in(Span { first: span.first + 1, last: span.last }, value_at)
}

// Whether the stretch is within the bounds, and its ends are this series' values at its places.
pub spec fn Series.is_own(self, stretch: Stretch<Value>) -> Bool {
  @bounds is some(bounds)
    and bounds.first <= stretch.places.first
    and stretch.places.last <= bounds.last
    and @names_its_ends(stretch)
}
