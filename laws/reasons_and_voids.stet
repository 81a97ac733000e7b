// Laws about the harm that reasons and voids must never do.

part of proved

// An auditor who asks why an excused value is absent gets one answer. No other value is explained
// away.
pub proof fn each_excused_value_is_explained_once(expected: Series<Int>, items: [Int], place: Int) {
  claim if expected.audit(items) returns report {
    (any explanation in report.explanations { explanation.places.has(place) })
      == holds(report.excused(), place)
  }

  claim if expected.audit(items) returns report {
    every j, explanation in report.explanations {
      every i in 0..j {
        not (explanation.places.has(place) and report.explanations[i].places.has(place))
      }
    }
  }

  if expected.audit(items) returns report { excused_lists_the_excused(report, place) }
}

// The totals account for every excused value.
pub proof fn totals_add_up(expected: Series<Int>, items: [Int]) {
  claim if expected.audit(items) returns report {
    report.totals.sum(total => total.count) == report.count(:excused)
  }
}

// No reason is made up or taken from a neighbor, and a voided value never looks free to use.
pub proof fn an_explanation_was_really_given(expected: Series<Int>, items: [Int], place: Int) {
  claim if expected.audit(items) returns report {
    every explanation in report.explanations {
      if explanation.places.has(place) {
        (explanation.kind == :void)
            == (any excuse in expected.ledger { excuse.kind == :void and takes_in(excuse, place) })
          and any excuse in expected.ledger {
            takes_in(excuse, place)
              and excuse.kind == explanation.kind
              and excuse.reason == explanation.reason
          }
      }
    }
  }

  if expected.audit(items) returns report {
    prove every explanation in report.explanations {
      if explanation.places.has(place) {
        series.is_governed_by(expected.ledger, place, explanation.kind, explanation.reason)
      }
    }
  }
}

// No other excuse can hide a voided value that came, and no other item is accused.
pub proof fn exactly_the_voided_are_caught(expected: Series<Int>, items: [Int], value: Int) {
  claim if expected.audit(items) returns report {
    (any breach in report.breaches { breach.value == value })
      == (items.has(value) and was_voided(expected, value))
  }

  if expected.audit(items) returns report {
    prove every breach in report.breaches { items[breach.indexes[0]] == breach.value }
  }
}

// Whoever recalls the items that a breach names has found them all, and has touched nothing else.
pub proof fn a_breach_names_exactly_its_items(expected: Series<Int>, items: [Int]) {
  claim if expected.audit(items) returns report {
    every breach in report.breaches {
      every index, value in items { breach.indexes.has(index) == (value == breach.value) }
    }
  }
}

// The same goes among mixed items, even if another series received that value.
pub proof fn a_breach_leads_to_the_right_items(
  expected: Map<Int, Series<Int>>,
  items: [(Int, Int)],
  name: Int,
) {
  require expected.has(name)
  claim if audit_each(expected, items) returns audits {
    every breach in audits.reports[name].breaches {
      every index: Size {
        breach.indexes.has(index) == (items.get(index) == (name, breach.value))
      }
    }
  }

  a_breach_names_exactly_its_items(expected[name], values_of(name, items))
  if audit_each(expected, items) returns audits {
    alone = expected[name].audit(values_of(name, items))
    prove every i, breach in audits.reports[name].breaches {
      every index: Size {
        breach.indexes.has(index) == (items.get(index) == (name, breach.value))
      }
    } by {
      renumbering_keeps_the_copies(
        items,
        name,
        breach.value,
        alone.breaches[i].indexes,
        breach.indexes,
      )
    }
  }
}

// Whoever deletes the idle excuses opens no gap, and lifts no void from an expected value.
pub proof fn a_useful_excuse_is_never_idle(expected: Series<Int>, items: [Int], place: Int) {
  claim if expected.audit(items) returns report {
    every idle in report.idle_excuses {
      not is_useful_at(expected, items, expected.ledger[idle.number], place)
    }
  }

  each_list_holds_its_status(expected, items, place)
  if expected.audit(items) returns report {
    excused_lists_the_excused(report, place)
    prove every excuse in expected.ledger {
      if is_useful_at(expected, items, excuse, place) {
        not expected.is_idle(excuse, report.stretches)
      }
    } by {
      prove excuse.kind == :void or series.is_excused_in(report.stretches, place)
    }
  }
}

// And an excuse that does nothing never goes unremarked.
pub proof fn a_useless_excuse_is_idle(expected: Series<Int>, items: [Int], number: Size) {
  require number < expected.ledger.size
  require every place: Int {
    not is_useful_at(expected, items, expected.ledger[number], place)
  }

  claim if expected.audit(items) returns report {
    any idle in report.idle_excuses { idle.number == number }
  }

  excuse = expected.ledger[number]
  if expected.audit(items) returns report {
    if excuse.places is some(span) and expected.bounds is some(bounds) {
      prove not is_useful_at(expected, items, excuse, max(span.first, bounds.first))
      prove every stretch in report.stretches {
        not (stretch.status == :excused and excuse.reaches(stretch.places))
      } by {
        place = max(span.first, stretch.places.first)
        each_place_is_in_one_stretch(expected, items, place)
        prove not is_useful_at(expected, items, excuse, place)
      }
    }
  }
}
