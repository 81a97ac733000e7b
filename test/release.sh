#!/bin/bash
# Releases programs that add the package, as its users do. A release checks the package again for
# the caller's own types, so it can fail though all of the package's own checks pass.
. test/callers/shared.sh

# Prints the code block of README.md that's in this language, and has this number among those.
readme_block() {
  awk -v start="\`\`\`$1" -v wanted="$2" '/^```/ { inside = $0 == start && ++seen == wanted; next }
    inside' README.md
}

releases "README.md's first example" "$(readme_block text 1)" < <(readme_block stet 1)
releases "README.md's shared table" "$(readme_block text 2)" < <(readme_block stet 2)

releases "whole numbers" "[(3, 4), (6, 8), (10, 10)]" <<'END'
import you/series { Place, Series, Stepping }

fn at(number: Int) -> Place { :at(number) }
fn itself(place: Int) -> Int { place }

fn main() {
  report = Series(Stepping { place_of: at, value_at: itself }, 1, 10).audit([9, 1, 5, 2])
  Console.print("{report.gaps().map(gap => (gap.first, gap.last))}")
}
END

releases "mixed items" "Ann lacks [2, 3, 5]
Ann's 4 is a breach, at [2]
Bo lacks [1, 3, 5]
Bo's 2 is a repeat, at [3, 4]
unknown: [1]" <<'END'
import you/series { Place, Series, Stepping }

fn at(number: Int) -> Place { :at(number) }
fn itself(place: Int) -> Int { place }

fn main() {
  var roll = Series(Stepping { place_of: at, value_at: itself }, 1, 5)
  roll.void(4, 4)
  rolls = Map<Text, Series<Int>>.of_pairs([("Ann", roll), ("Bo", roll)])
  audits = series.audit_each(rolls, [("Ann", 1), ("Cy", 2), ("Ann", 4), ("Bo", 2), ("Bo", 2)])
  for name, report in audits.reports {
    Console.print("{name} lacks {rolls[name].missing_values(report).list()}")
    for breach in report.breaches {
      Console.print("{name}'s {breach.value} is a breach, at {breach.indexes}")
    }

    for repeat in report.repeats {
      Console.print("{name}'s {repeat.value} is a repeat, at {repeat.indexes}")
    }
  }

  Console.print("unknown: {audits.unknown}")
}
END

releases "invoices, with a claim of the caller's" "3" <<'END'
import you/series { Place, Report, Series, Stepping }

fn invoice_place(name: Text) -> Place {
  if name.strip_prefix("INV-")?.to_int() is some(number) { :at(number) } else { :nowhere }
}

fn invoice_at(place: Int) -> Text { "INV-{place.zero_pad(3)}" }

fn audit_invoices(expected: Series<Text>, items: [Text]) -> Report<Text> {
  claim result.stretches.size <= 2 * (items.size + expected.ledger.size) + 1

  expected.audit(items)
}

fn main() {
  invoices = Stepping { place_of: invoice_place, value_at: invoice_at }
  report = audit_invoices(Series(invoices, "INV-001", "INV-004"), ["INV-002"])
  Console.print("{report.count(:missing)}")
}
END

exit $status
