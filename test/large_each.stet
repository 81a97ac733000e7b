// Audits 200,000 series from 2,000,000 mixed items. Looking through the items for each series, or
// through the series for each item, would run out of time.
import series { Repeat, Report, Series, Stray, audit_each }
import /tests/whole_numbers { integers }
import ./timed { exit_code, passes }

const series_count = 200_000
const item_count = 2_000_000

// Each series expects every Int from 0 up, and excuses 10 to 19.
fn cameras() -> Map<Text, Series<Int>> {
  var roll = Series(integers(), 0, Int.max_value())
  roll.excuse(10, 19)
  Map.of_pairs(List.filled_by(series_count, camera => ("camera {camera}", roll)))
}

// The cameras take turns, and each sends these values in this order.
const sent = [7, 3, -1, 2, 1_000_000_000_000, 3, 1, 0, 15, 4]

fn is_report_of(camera: Size, report: Report<Int>) -> Bool {
  index_in = List.filled_by(sent.size, turn => Size(turn * series_count + camera))
  report.present().map(stretch => stretch.last) == [4, 7, 15, 1_000_000_000_000]
    and report.count(:excused) == 9
    and report.gaps().size == 4
    and report.repeats == [Repeat { value: 3, indexes: [index_in[1], index_in[5]] }]
    and report.strays == [Stray { value: -1, index: index_in[2], reason: :out_of_bounds }]
}

fn spread_evenly() -> Bool {
  items = List.filled_by(
    item_count,
    index => ("camera {index % series_count}", sent[index / series_count]),
  )

  audits = audit_each(cameras(), items)
  for camera in 0..series_count {
    if not is_report_of(camera, audits.reports["camera {camera}"]) { return false }
  }

  audits.unknown.is_empty() and audits.reports.size == series_count
}

fn all_in_one_series() -> Bool {
  busy: Text = "camera 7"
  audits = audit_each(cameras(), List.filled_by(item_count, index => (busy, index / 2)))
  audits.unknown.is_empty()
    and audits.reports[busy].repeats.size == item_count / 2
    and audits.reports.count((_, report) => report.count(:present) == 0) == series_count - 1
}

fn all_unknown() -> Bool {
  audits = audit_each(cameras(), List.filled_by(item_count, index => ("phone {index}", 0)))
  audits.unknown == List.filled_by(item_count, index => Size(index))
    and audits.reports.count((_, report) => report.count(:present) == 0) == series_count
}

fn main() -> u8 {
  exit_code([
    passes("items spread evenly", spread_evenly),
    passes("items all in one series", all_in_one_series),
    passes("items all unknown", all_unknown),
  ])
}
