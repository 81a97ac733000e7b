// The steppings and shorthands that the tests share.
import series { ExcuseKind, Place, Report, Stepping, Stretch }

fn place_among_multiples(number: Int, step: Int) -> Place {
  place = number.floor_div(step)
  if number % step == 0 { :at(place) } else { :after(place) }
}

fn rounded_place(number: Int, step: Int) -> Place { :at(number.floor_div(step)) }
fn multiple(place: Int, step: Int) -> Int { place * step }

pub fn multiples_of(step: Int) -> Stepping<Int> {
  Stepping { place_of: place_among_multiples(_, step), value_at: multiple(_, step) }
}

// The same series, from a user whose `place_of` just rounds.
pub fn rounded_multiples_of(step: Int) -> Stepping<Int> {
  Stepping { place_of: rounded_place(_, step), value_at: multiple(_, step) }
}

fn invoice_place(name: Text) -> Place {
  if name.strip_prefix("INV-")?.to_int() is some(number) { :at(number) } else { :nowhere }
}

fn invoice_at(place: Int) -> Text { "INV-{place.zero_pad(3)}" }

pub fn invoices() -> Stepping<Text> { Stepping { place_of: invoice_place, value_at: invoice_at } }

pub fn ends<Value: Owned + Copy>(stretches: [Stretch<Value>]) -> List<(Value, Value)> {
  stretches.map(stretch => (stretch.first, stretch.last))
}

pub fn explained(report: Report<Int>) -> List<(Int, Int, ExcuseKind, Text)> {
  report.explanations.map(
    explanation => (explanation.first, explanation.last, explanation.kind, explanation.reason)
  )
}

pub fn totals(report: Report<Int>) -> List<(Text, i128)> {
  report.totals.map(total => (total.reason, total.count))
}
