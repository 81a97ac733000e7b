// Works out which places of a series are present, excused or missing. A place is a value's number
// in its series, so nothing here depends on the user's values or stepping functions.

// Some consecutive places. Both ends are included, so that a span can reach the largest Int.
pub data Span { first: Int, last: Int } where first <= last

pub fn Span.has(self, place: Int) -> Bool {
  // Other claims call this, and would share a slip in it.
  claim result == not (place < @first or place > @last)

  @first <= place <= @last
}

// Whether the two spans have a place in common.
pub fn Span.meets(self, other: Span) -> Bool { @first <= other.last and other.first <= @last }

// The widest span has 2^64 places, which an Int can't count.
pub fn Span.size(self) -> i128 { i128(@last) - @first + 1 }

pub type Status = present | excused | missing

// Consecutive places that have the same status. An audit adds the values at its ends to make a
// Stretch.
pub data Run { status: Status, span: Span }

// Whether each run starts just after the one before it, and has another status.
pub spec fn are_joined(runs: [Run]) -> Bool {
  every i in 1..runs.size {
    runs[i].span.first == runs[i - 1].span.last + 1 and runs[i].status != runs[i - 1].status
  }
}

pub spec fn is_excused(place: Int, excuses: [Span]) -> Bool {
  any span in excuses { span.first <= place <= span.last }
}

pub spec fn status_at(place: Int, arrived: [Int], excuses: [Span]) -> Status {
  if arrived.has(place) {
    :present
  } else if is_excused(place, excuses) {
    :excused
  } else {
    :missing
  }
}

// Whether every place in the run has the run's status.
pub spec fn is_right(run: Run, arrived: [Int], excuses: [Span]) -> Bool {
  every place in run.span.first..=run.span.last { status_at(place, arrived, excuses) == run.status }
}

// Divides the bounds into runs, in order, each as wide as possible. `arrived` has to be sorted, and
// so do the excuses, by their first place. Both may repeat, overlap or reach outside the bounds.
// If this were `pub`, every user's release would have to prove that again, and so most of an audit.
internal fn divide(bounds: Span, arrived: [Int], excuses: [Span]) -> List<Run> {
  proved require arrived.sorted((a, b) => a < b)
  proved require excuses.sorted((a, b) => a.first < b.first)

  // The runs cover the bounds exactly once, and each place has the status that it should.
  claim result.size > 0 and are_joined(result)
  claim result[0].span.first == bounds.first and result[result.size - 1].span.last == bounds.last
  claim every run in result { bounds.has(run.span.first) and bounds.has(run.span.last) }
  claim every j in 0..result.size {
    every i in 0..j { result[i].span.last < result[j].span.first }
  }

  claim every run in result { is_right(run, arrived, excuses) }
  claim result.sum(run => run.span.last - run.span.first + 1) == bounds.last - bounds.first + 1

  // The answer doesn't grow with the width of anything.
  claim result.size <= 2 * (arrived.size + excuses.size) + 1
  claim terminates

  var runs = List<Run>(), start = bounds.first, next_arrival = 0, next_excuse = 0
  spec var passes = 0
  loop {
    // A user's `must terminate` needs a measure that `stet check` can prove without the claims.
    decreases bounds.last - start

    // This limits the passes by the size of the input, where that measure doesn't.
    invariant runs.size <= passes <= 2 * (arrived.size + excuses.size)
    invariant passes
      <= arrival_edges(arrived, next_arrival, start) + excuse_edges(excuses, next_excuse, start)

    // The runs so far go from the first bound to just before `start`.
    invariant bounds.has(start) and are_joined(runs)
    invariant if runs.size == 0 {
      start == bounds.first
    } else {
      runs[0].span.first == bounds.first and runs[runs.size - 1].span.last == start - 1
    }

    invariant runs.sum(run => run.span.last - run.span.first + 1) == start - bounds.first
    invariant every j in 0..runs.size {
      every i in 0..j { runs[i].span.last < runs[j].span.first }
    }

    // They have the right statuses, and only what's wholly before `start` has been passed over.
    invariant every run in runs { is_right(run, arrived, excuses) }
    invariant every i in 0..next_arrival { arrived[i] < start }
    invariant every i in 0..next_excuse { excuses[i].last < start }

    while next_arrival < arrived.size and arrived[next_arrival] < start { next_arrival += 1 }

    while next_excuse < excuses.size and excuses[next_excuse].last < start {
      // An excuse that reaches `start` is never passed over, even if later ones end sooner.
      invariant every i in 0..next_excuse { excuses[i].last < start }

      next_excuse += 1
    }

    run = run_from(start, bounds.last, arrived.get(next_arrival), excuses.get(next_excuse))
    append(edit runs, run)
    if run.span.last == bounds.last { return runs }
    start = run.span.last + 1
    spec passes += 1
  }
}

// Each arrival and each excuse has two edges, and each pass of `divide` crosses at least one. These
// count the edges that are known to be behind `start`.
spec fn arrival_edges(arrived: [Int], next: Int, start: Int) -> Int {
  place = arrived.get(next) else return 2 * next
  2 * next + if place < start { 2 } else if place == start { 1 } else { 0 }
}

spec fn excuse_edges(excuses: [Span], next: Int, start: Int) -> Int {
  span = excuses.get(next) else return 2 * next
  2 * next + if span.last < start { 2 } else if span.first <= start { 1 } else { 0 }
}

// Returns the run from `start` up to where the status could next change, given the first arrival
// and the first excuse that aren't wholly before `start`.
fn run_from(start: Int, limit: Int, arrival: Int?, excuse: Span?) -> Run {
  proved require start <= limit
  proved require if arrival is some(place) { start <= place }
  proved require if excuse is some(span) { start <= span.last }

  if arrival == start {
    return Run { status: :present, span: Span { first: start, last: start } }
  }

  var status = Status.missing, last = limit
  if arrival is some(place) { last = min(last, place - 1) }
  if excuse is some(span) {
    if span.has(start) {
      status = :excused
      last = min(last, span.last)
    } else {
      last = min(last, span.first - 1)
    }
  }

  Run { status, span: Span { first: start, last } }
}

// Adds a run that starts just after the last one, and joins the two if they have the same status.
fn append(edit runs: List<Run>, run: Run) {
  proved require if runs.last() is some(previous) { previous.span.last < run.span.first }

  if edit runs.last() is some(previous) and previous.status == run.status {
    previous.span.last = run.span.last
  } else {
    runs.push(run)
  }
}
