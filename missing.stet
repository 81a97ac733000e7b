// Going through a report's missing values, one at a time.

part of series

// The missing values that are still to come. Each is only made when it's asked for.
pub type MissingValues<Value: Owned + Copy + Equal> {
  value_at: fn(Int) -> Value,
  // What's left of the gaps. The earliest is last, so that it's cheap to remove.
  gaps: List<Span>,
}

// A report has a gap that the series it was given to couldn't have.
pub data WrongSeries {}

WrongSeries is Shown {
  fn text(self) -> Text { "the report is of another series" }
}

// Gives each value in the gaps of a report on this series, in order.
pub fn Series.missing_values(self, report: Report<Value>) -> MissingValues<Value>
    fails WrongSeries {
  gaps = report.gaps()

  // Another series' places would turn into the wrong values, or ones that `value_at` can't make.
  if not gaps.all(gap => @could_have(gap)) { fail WrongSeries {} }
  MissingValues { value_at: @stepping.value_at, gaps: gaps.map(gap => gap.places).reversed() }
}

fn Series.could_have(self, gap: Stretch<Value>) -> Bool {
  bounds = @bounds else return false
  bounds.has(gap.places.first)
    and bounds.has(gap.places.last)
    and @stepping.value_at(gap.places.first) == gap.first
    and @stepping.value_at(gap.places.last) == gap.last
}

pub MissingValues<Value> is Iterator {
  fn next(edit self) -> Value? {
    gap = try @gaps.pop()
    if gap.first < gap.last { @gaps.push(Span { first: gap.first + 1, last: gap.last }) }
    @value_at(gap.first)
  }
}
