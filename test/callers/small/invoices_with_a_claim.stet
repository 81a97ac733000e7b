// Audits invoices, with a claim of the caller's own.
import you/series { Place, Report, Series, Stepping }

fn invoice_place(name: Text) -> Place {
  if name.strip_prefix("INV-")?.to_int() is some(number) { :at(number) } else { :nowhere }
}

fn invoice_at(place: Int) -> Text { "INV-{place.zero_pad(3)}" }

fn audit_invoices(expected: Series<Text>, items: [Text]) -> Report<Text> {
  claim result.stretches.size <= 2 * (items.size + expected.ledger.size) + 1

  expected.audit(items)
}

fn main() {
  invoices = Stepping { place_of: invoice_place, value_at: invoice_at }
  report = audit_invoices(Series(invoices, "INV-001", "INV-004"), ["INV-002"])
  Console.print("{report.count(:missing)}")
}
