// Audits a few items many times over, with gaps and excuses of every width from 1 to 2^60. A
// shortcut that visited each place of a series that's merely large, such as a bitmap, would be
// skipped by the other scripts' enormous bounds, and would run out of time here.
import series { ExcuseKind, Report, Series, audit_each }
import /tests/whole_numbers { integers }
import ./timed { exit_code, passes }

const rounds = 5000

// Three items, with a gap of `width` values after the first and an excuse as wide after the second.
fn is_right_at(start: Int, width: Int, kind: ExcuseKind) -> Bool {
  middle = start + width + 1
  end = middle + width + 1
  var expected = Series(integers(), start, end)
  match kind {
    :plain => expected.excuse(middle + 1, end - 1)
    :void => expected.void(middle + 1, end - 1, "spoiled")
  }

  alone = expected.audit([end, start, middle])
  mixed = audit_each(Map.of_pairs([(0, expected)]), [(0, end), (0, start), (0, middle)])
  is_report_of(width, alone) and is_report_of(width, mixed.reports[0])
}

fn is_report_of(width: Int, report: Report<Int>) -> Bool {
  report.stretches.map(stretch => stretch.size()) == [1, width, 1, width, 1]
    and report.count(:missing) == width
    and report.count(:excused) == width
    and report.totals.map(total => total.count) == [width]
}

fn every_width() -> Bool {
  for bits in 0..=60 {
    for start in 0..rounds {
      if not ExcuseKind.all.all(kind => is_right_at(start, 1 << bits, kind)) { return false }
    }
  }

  true
}

fn main() -> u8 {
  exit_code([passes("gaps and excuses of every width", every_width)])
}
