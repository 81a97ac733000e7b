// Works out which places of a series are present, excused or missing. A place is a value's number
// in its series, so nothing here depends on the user's values or stepping functions.

// Some consecutive places. Both ends are included, so that a span can reach the largest Int.
pub data Span { first: Int, last: Int } where first <= last

pub fn Span.has(self, place: Int) -> Bool { @first <= place <= @last }

// The widest span has 2^64 places, which an Int can't count.
pub fn Span.size(self) -> i128 { i128(@last) - @first + 1 }

pub type Status = present | excused | missing

// Consecutive places that have the same status.
pub data Run { status: Status, span: Span }

// Divides the bounds into runs, in order, each as wide as possible. `arrived` has to be sorted, and
// so do the excuses, by their first place. Both may repeat, overlap or reach outside the bounds.
pub fn divide(bounds: Span, arrived: [Int], excuses: [Span]) -> List<Run> {
  var runs = List<Run>(), start = bounds.first, next_arrival = 0, next_excuse = 0
  loop {
    while next_arrival < arrived.size and arrived[next_arrival] < start { next_arrival += 1 }
    while next_excuse < excuses.size and excuses[next_excuse].last < start { next_excuse += 1 }

    run = run_from(start, bounds.last, arrived.get(next_arrival), excuses.get(next_excuse))
    append(edit runs, run)
    if run.span.last == bounds.last { return runs }
    start = run.span.last + 1
  }
}

// Returns the run from `start` up to where the status could next change, given the first arrival
// and the first excuse that aren't wholly before `start`.
fn run_from(start: Int, limit: Int, arrival: Int?, excuse: Span?) -> Run {
  if arrival == start {
    return Run { status: :present, span: Span { first: start, last: start } }
  }

  var status = Status.missing, last = limit
  if arrival is some(place) { last = min(last, place - 1) }
  if excuse is some(span) {
    if span.has(start) {
      status = :excused
      last = min(last, span.last)
    } else {
      last = min(last, span.first - 1)
    }
  }

  Run { status, span: Span { first: start, last } }
}

// Adds a run that starts just after the last one, and joins the two if they have the same status.
fn append(edit runs: List<Run>, run: Run) {
  if edit runs.last() is some(previous) and previous.status == run.status {
    previous.span.last = run.span.last
  } else {
    runs.push(run)
  }
}
