// Audits three series: invoice numbers, reports that are due each weekday, and photographs from
// several cameras.
import series { Place, Report, Series, Stepping, Stretch }
import time { Date }

fn number_after(prefix: Str, name: Text) -> Place {
  if name.strip_prefix(prefix)?.to_int() is some(number) { :at(number) } else { :nowhere }
}

fn numbered(prefix: Str, place: Int) -> Text { "{prefix}{place.zero_pad(4)}" }

// Names such as INV-0042. The _ is the argument that the package supplies.
fn names_like(prefix: Str) -> Stepping<Text> {
  Stepping { place_of: number_after(prefix, _), value_at: numbered(prefix, _) }
}

// Weekdays are counted from Monday, January 5, 1970, which has this day number.
const first_monday = 4

fn weekday_place(date: Date) -> Place {
  days = date.day_number() - first_monday
  monday = days.floor_div(7) * 5
  day = days.floor_mod(7)
  if day < 5 { :at(monday + day) } else { :after(monday + 4) }
}

fn weekday_at(place: Int) -> Date {
  Date.from_day_number(first_monday + place.floor_div(5) * 7 + place.floor_mod(5))
}

fn audit_invoices() {
  var expected = Series(names_like("INV-"), "INV-0001", "INV-9999999999")
  expected.void("INV-0007", "INV-0009", "spoiled")
  expected.excuse("INV-0012", "INV-0012", "held back")

  report = expected.audit(["INV-0001", "INV-0007", "INV-0002", "INV-0012", "INV-0002", "INV-3"])
  print_report("Invoices", report)
  if report.first_gap(2) is some(gap) { Console.print("  first room for 2: {describe(gap)}") }
  if report.tightest_gap(2) is some(gap) { Console.print("  tightest room for 2: {describe(gap)}") }
}

fn december(day: Int) -> Date { Date { year: 2026, month: 12, day } }

fn audit_daily_reports() {
  // The 12th is a Saturday, and the 27th is a Sunday.
  weekdays = Stepping { place_of: weekday_place, value_at: weekday_at }
  var expected = Series(weekdays, december(12), december(31))
  expected.excuse(december(24), december(27), "holiday")

  received = [14, 15, 16, 17, 19, 22, 23, 28, 29, 30, 31].map(december)
  report = expected.audit(received)
  print_report("Daily reports", report)
  for day in expected.missing_values(report) {
    Console.print("  reminder: please send the report for {day}")
  }
}

fn audit_photographs() {
  roll = Series(names_like("IMG_"), "IMG_0001", "IMG_0003")
  cameras = Map<Text, Series<Text>>.of_pairs([("Ann", roll), ("Bo", roll)])
  photos: List<(Text, Text)> = [("Ann", "IMG_0001"), ("Cy", "IMG_0002"), ("Ann", "IMG_0003")]

  audits = series.audit_each(cameras, photos)
  for owner, report in audits.reports { print_report("{owner}'s photographs", report) }
  for index in audits.unknown { Console.print("No camera is known for {photos[index].0}") }
}

fn describe<Value: Shown>(stretch: Stretch<Value>) -> Text {
  if stretch.size() == 1 { return "{stretch.first}" }
  "{stretch.first} to {stretch.last} ({stretch.size()})"
}

fn print_report<Value: Owned + Copy + Shown>(title: Str, report: Report<Value>) {
  Console.print(title)
  for stretch in report.stretches { Console.print("  {stretch.status}: {describe(stretch)}") }
  for repeat in report.repeats {
    Console.print("  repeated: {repeat.value}, as items {repeat.indexes}")
  }

  for stray in report.strays { Console.print("  stray: {stray.value}, {stray.reason}") }
  for total in report.totals { Console.print("  excused as {total.reason}: {total.count}") }
  for breach in report.breaches {
    Console.print("  came though {breach.reason}: {breach.value}")
  }

  for idle in report.idle_excuses { Console.print("  idle: excuse {idle.number}, {idle.reason}") }
}

fn main() {
  audit_invoices()
  audit_daily_reports()
  audit_photographs()
}
