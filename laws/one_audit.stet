// Laws about the harm that an audit of one series must never do.

part of proved

// No value is counted twice or left out, and nothing outside the bounds is counted.
pub proof fn each_place_is_in_one_stretch(expected: Series<Int>, items: [Int], place: Int) {
  claim if expected.audit(items) returns report {
    report.stretches.count(stretch => stretch.places.has(place))
      == if expected.bounds is some(bounds) and bounds.has(place) { 1 } else { 0 }
  }

  if expected.audit(items) returns report { joined_stretches_hold_once(report.stretches, place) }
}

// The three counts add up to the number of expected values.
pub proof fn counts_add_up(expected: Series<Int>, items: [Int]) {
  claim if expected.audit(items) returns report {
    report.count(:present) + report.count(:excused) + report.count(:missing)
      == if expected.bounds is some(bounds) { bounds.last - bounds.first + 1 } else { 0 }
  }
}

// Nobody is sent looking for a value that they already have.
pub proof fn no_gap_holds_an_item(expected: Series<Int>, items: [Int], place: Int) {
  require items.has(expected.stepping.value_at(place))
  require expected.stepping.place_of(expected.stepping.value_at(place)) == :at(place)
  claim if expected.audit(items) returns report {
    every gap in report.gaps() { not gap.places.has(place) }
  }

  prove if expected.bounds is some(bounds) and bounds.has(place) {
    expected.is_value_at(place, expected.stepping.value_at(place))
  }

  each_list_holds_its_status(expected, items, place)
}

// Nor for one that they excused.
pub proof fn no_gap_holds_an_excused_value(expected: Series<Int>, items: [Int], place: Int) {
  require has_excuse(expected, place)
  claim if expected.audit(items) returns report {
    every gap in report.gaps() { not gap.places.has(place) }
  }

  each_list_holds_its_status(expected, items, place)
}

// A lost value can't go unnoticed, whatever else arrived, and whatever `place_of` makes of it.
pub proof fn a_lost_value_is_in_a_gap(expected: Series<Int>, items: [Int], place: Int) {
  require expected.bounds is some(bounds) and bounds.has(place)
  require not items.has(expected.stepping.value_at(place))
  require not has_excuse(expected, place)
  claim if expected.audit(items) returns report {
    not report.is_clean() and any gap in report.gaps() { gap.places.has(place) }
  }

  each_list_holds_its_status(expected, items, place)
}

// `present()` shows every expected value that arrived, however long its stretch, and no other.
pub proof fn present_holds_what_arrived(expected: Series<Int>, items: [Int], place: Int) {
  require expected.stepping.place_of(expected.stepping.value_at(place)) == :at(place)
  claim if expected.audit(items) returns report {
    holds(report.present(), place)
      == (is_expected(expected, place) and items.has(expected.stepping.value_at(place)))
  }

  each_list_holds_its_status(expected, items, place)
}

// `excused()` shows every expected value that was excused and didn't arrive, and no other.
pub proof fn excused_holds_what_was_let_off(expected: Series<Int>, items: [Int], place: Int) {
  require expected.stepping.place_of(expected.stepping.value_at(place)) == :at(place)
  claim if expected.audit(items) returns report {
    holds(report.excused(), place)
      == (is_expected(expected, place)
        and not items.has(expected.stepping.value_at(place))
        and has_excuse(expected, place))
  }

  each_list_holds_its_status(expected, items, place)
}

// These laws read the ledger. Whoever reads `excuses` instead finds the same places excused.
pub proof fn excuses_agree_with_the_ledger(expected: Series<Int>, place: Int) {
  claim (any span in expected.excuses { span.has(place) }) == has_excuse(expected, place)

  // The claim on the type is in these terms.
  prove series.is_covered(expected.ledger, place) == has_excuse(expected, place)
}

// Whoever removes the copies that a repeat names has found them all, and has touched nothing else.
pub proof fn a_repeat_names_exactly_its_copies(expected: Series<Int>, items: [Int]) {
  claim if expected.audit(items) returns report {
    every repeat in report.repeats {
      every index, value in items { repeat.indexes.has(index) == (value == repeat.value) }
    }
  }
}

// They aren't told to do it twice.
pub proof fn no_value_has_two_repeats(expected: Series<Int>, items: [Int]) {
  claim if expected.audit(items) returns report {
    every j in 0..report.repeats.size {
      every i in 0..j { report.repeats[i].value != report.repeats[j].value }
    }
  }
}

// The one yes or no can be trusted both ways: it misses no fault, and raises no false alarm.
pub proof fn clean_means_nothing_is_wrong(expected: Series<Int>, items: [Int]) {
  claim if expected.audit(items) returns report {
    report.is_clean()
      == (all_belong(expected, items)
        and all_differ(items)
        and none_is_lost(expected, items)
        and none_is_voided(expected, items))
  }

  if expected.audit(items) returns report {
    prove (report.strays.size == 0) == all_belong(expected, items) by {
      if report.strays.first() is some(stray) { prove not belongs(expected, items[stray.index]) }
    }

    prove if all_belong(expected, items) { (report.repeats.size == 0) == all_differ(items) } by {
      if report.repeats.first() is some(repeat) {
        prove items[repeat.indexes[0]] == items[repeat.indexes[1]]
      }
    }

    prove (report.breaches.size == 0) == none_is_voided(expected, items) by {
      if report.breaches.first() is some(breach) {
        prove was_voided(expected, items[breach.indexes[0]])
      }
    }

    prove every place: Int {
      holds(report.gaps(), place) == is_lost(expected, items, place)
    } by {
      each_list_holds_its_status(expected, items, place)
    }

    if report.gaps().first() is some(gap) { prove holds(report.gaps(), gap.places.first) }
  }
}
