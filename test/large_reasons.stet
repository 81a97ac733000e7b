// Audits a million excuses that have reasons, in the shapes that overlap the most. Comparing each
// excuse with the others, or with each item or stretch that it covers, would run out of time.
import series { Series, Total, audit_each }
import /tests/whole_numbers { integers }
import ./timed { count, exit_code, passes, shuffled }

const spacing = 4_000_000_000_000

fn nested(order: fn(Int) -> Int) -> Series<Int> {
  var expected = Series(integers(), 0, 2 * count)
  for index in 0..count {
    depth = order(index)
    expected.excuse(depth, 2 * count - depth, "{depth}")
  }

  expected
}

fn narrowest_last() -> Bool {
  report = nested(index => index).audit([])
  totals = List.filled_by(count, depth => Total {
    reason: "{depth}",
    count: if depth == count - 1 { 3 } else { 2 },
  })

  report.excused().size == 1
    and report.explanations.size == 2 * count - 1
    and report.totals == totals
    and report.idle_excuses.is_empty()
}

fn widest_last() -> Bool {
  report = nested(index => count - 1 - index).audit([])
  report.explanations.map(explanation => explanation.size()) == [2 * count + 1]
    and report.explanations[0].reason == "0"
    and report.idle_excuses.is_empty()
}

// Each void overlaps all the others, and covers half of the items on average.
fn staggered_voids() -> Bool {
  var expected = Series(integers(), Int.min_value(), Int.max_value())
  for index in 0..count {
    expected.void(shuffled(index) * spacing, (shuffled(index) + count) * spacing, "torn")
  }

  report = expected.audit(List.filled_by(count, index => shuffled(index) * spacing))
  report.breaches.size == count
    and report.breaches[count - 1].number == count - 1
    and report.explanations.size == count
    and report.totals == [Total { reason: "torn", count: (2 * count - 1) * spacing + 1 - count }]
}

// Each excuse covers many items, and nothing else.
fn all_idle() -> Bool {
  var expected = Series(integers(), 0, count)
  for index in 0..count { expected.excuse(0, shuffled(index), "ill") }

  report = expected.audit(List.filled_by(count, shuffled))
  report.idle_excuses.size == count and report.explanations.is_empty()
}

fn breaches_in_each_series() -> Bool {
  var pad = Series(integers(), 0, Int.max_value())
  pad.void(3, Int.max_value(), "spoiled")

  pads = count / 5
  expected = Map.of_pairs(List.filled_by(pads, name => (name, pad)))
  audits = audit_each(expected, List.filled_by(count, index => (index % pads, index / pads)))
  audits.reports.size == pads and audits.reports.all((name, report) => {
    report.breaches.map(breach => Int(breach.indexes[0])) == [3 * pads + name, 4 * pads + name]
  })
}

fn main() -> u8 {
  exit_code([
    passes("nested reasons, the narrowest last", narrowest_last),
    passes("nested reasons, the widest last", widest_last),
    passes("staggered voids that are all breached", staggered_voids),
    passes("wide excuses that are all idle", all_idle),
    passes("breaches in each of many series", breaches_in_each_series),
  ])
}
