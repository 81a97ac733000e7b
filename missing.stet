// Going through a report's missing values, one at a time.

part of series

// The missing values that are still to come. Each is only made when it's asked for.
pub type MissingValues<Value: Owned + Copy + Equal> {
  pub readonly value_at: fn(Int) -> Value,
  // What's left of the gaps. The earliest is last, so that it's cheap to remove.
  gaps: List<Span>,
}

// A report doesn't begin and end as the series does, or has a gap that isn't the series' own.
pub data WrongSeries {}

WrongSeries is Shown {
  fn text(self) -> Text { "the report is of another series" }
}

// Gives each value in the gaps of a report on this series, in order.
pub fn Series.missing_values(self, report: Report<Value>) -> MissingValues<Value>
    fails WrongSeries {
  claim succeeds == (@ends_as(report.stretches) and every gap in report.gaps() { @is_own(gap) })
  claim if succeeds { result.places_left() == places_of(report.gaps()) }
  claim if succeeds { identical(result.value_at, @stepping.value_at) }

  // A report on other bounds could leave out values that are missing, or chase ones that aren't.
  if not @check_ends_as(report.stretches) { fail WrongSeries {} }

  gaps = report.gaps()

  // Another series' places would turn into the wrong values, or ones that `value_at` can't make.
  if not gaps.all(gap => @check_is_own(gap)) { fail WrongSeries {} }

  spans = gaps.map(gap => gap.places)
  proof reversed_twice(spans)
  proof flat_map_same(spans, span => places_in(span), gaps, gap => places_in(gap.places))
  MissingValues { value_at: @stepping.value_at, gaps: spans.reversed() }
}

// Each of these two checks runs the definition that it's named after. They're written apart from
// those, so that one slip can't change both.

fn Series.check_ends_as(self, stretches: [Stretch<Value>]) -> Bool {
  claim result == @ends_as(stretches)

  bounds = @bounds else return stretches.is_empty()
  earliest = stretches.first() else return false
  latest = stretches[stretches.size - 1]
  earliest.places.first == bounds.first
    and latest.places.last == bounds.last
    and earliest.first == @stepping.value_at(bounds.first)
    and latest.last == @stepping.value_at(bounds.last)
}

fn Series.check_is_own(self, gap: Stretch<Value>) -> Bool {
  claim result == @is_own(gap)

  bounds = @bounds else return false
  bounds.has(gap.places.first)
    and bounds.has(gap.places.last)
    and @stepping.value_at(gap.places.first) == gap.first
    and @stepping.value_at(gap.places.last) == gap.last
}

pub MissingValues<Value> is Iterator {
  fn next(edit self) -> Value? {
    spec before = (old self).places_left()
    claim if result is some(value) {
      before.size > 0 and identical(value, @value_at(before[0])) and @places_left() == before[1..]
    } else {
      before.size == 0 and @places_left().size == 0
    }

    claim identical(@value_at, old @value_at)

    proof earliest_gap_comes_first(@gaps)
    gap = try @gaps.pop()
    if gap.first < gap.last { @gaps.push(Span { first: gap.first + 1, last: gap.last }) }

    @value_at(gap.first)
  }
}

// The claims above are written in terms of these definitions, which are never compiled.

// The places of the values that are still to come. A claim can't list the values themselves, since
// `value_at` may panic at a place that the loop never reaches.
pub spec fn MissingValues.places_left(self) -> [Int] { places_from_last(@gaps) }

spec fn places_from_last(gaps: [Span]) -> [Int] {
  gaps.reversed().flat_map(span => places_in(span))
}

pub spec fn places_in(span: Span) -> [Int] { range_list(span.first, span.last + 1) }

pub spec fn places_of<Value>(stretches: [Stretch<Value>]) -> [Int] {
  stretches.flat_map(stretch => places_in(stretch.places))
}

// Whether the stretches begin at the first expected value and end at the last, in place and in
// value. If nothing is expected, there mustn't be any.
pub spec fn Series.ends_as(self, stretches: [Stretch<Value>]) -> Bool {
  match (@bounds, stretches.first(), stretches.last()) {
    (some(bounds), some(start), some(end)) => (start.places.first, start.first)
        == (bounds.first, @stepping.value_at(bounds.first))
      and (end.places.last, end.last) == (bounds.last, @stepping.value_at(bounds.last))
    (none, none, none) => true
    else => false
  }
}

// Whether the stretch is within the bounds, and its ends are this series' values at its places.
//
// This and `ends_as` use `==`, since they describe checks that run, and running code has no other
// way to compare a user's values. `names_its_ends` uses `identical`, since it describes what an
// audit stores. The two differ for a NaN, so a series that gives one can refuse its own report.
pub spec fn Series.is_own(self, stretch: Stretch<Value>) -> Bool {
  @bounds is some(bounds)
    and bounds.first <= stretch.places.first
    and stretch.places.last <= bounds.last
    and stretch.first == @stepping.value_at(stretch.places.first)
    and stretch.last == @stepping.value_at(stretch.places.last)
}

// The places that are left are those of the gap at the end of the list, and then the others'.
proof fn earliest_gap_comes_first(gaps: [Span]) {
  claim places_from_last(gaps)
    == if gaps.last() is some(gap) {
      places_in(gap) + places_from_last(gaps[..gaps.size - 1])
    } else {
      []
    }
}
