// Audits mixed items, and goes through what each series lacks.
import you/series { Place, Series, Stepping }

fn at(number: Int) -> Place { :at(number) }
fn itself(place: Int) -> Int { place }

fn main() {
  var roll = Series(Stepping { place_of: at, value_at: itself }, 1, 5)
  roll.void(4, 4)
  rolls = Map<Text, Series<Int>>.of_pairs([("Ann", roll), ("Bo", roll)])
  audits = series.audit_each(rolls, [("Ann", 1), ("Cy", 2), ("Ann", 4), ("Bo", 2), ("Bo", 2)])
  for name, report in audits.reports {
    Console.print("{name} lacks {rolls[name].missing_values(report).list()}")
    for breach in report.breaches {
      Console.print("{name}'s {breach.value} is a breach, at {breach.indexes}")
    }

    for repeat in report.repeats {
      Console.print("{name}'s {repeat.value} is a repeat, at {repeat.indexes}")
    }
  }

  Console.print("unknown: {audits.unknown}")
}
