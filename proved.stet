// Laws about the harm that an audit must never do, worded from the user's side. The package's users
// can't import this file.

part accounted, chased, proofs/lemmas

import ./series {
  Excuse, Repeat, Report, Series, Span, Status, Stretch, audit_each, indexes_of, places_in,
  places_of, values_of,
}

// No value is counted twice or left out, and nothing outside the bounds is counted.
pub proof fn each_place_is_in_one_stretch(expected: Series<Int>, items: [Int], place: Int) {
  claim if expected.audit(items) returns report {
    report.stretches.count(stretch => stretch.places.has(place))
      == if expected.bounds is some(bounds) and bounds.has(place) { 1 } else { 0 }
  }

  if expected.audit(items) returns report { joined_stretches_hold_once(report.stretches, place) }
}

// The three counts add up to the number of expected values.
pub proof fn counts_add_up(expected: Series<Int>, items: [Int]) {
  claim if expected.audit(items) returns report {
    report.count(:present) + report.count(:excused) + report.count(:missing)
      == if expected.bounds is some(bounds) { bounds.last - bounds.first + 1 } else { 0 }
  }
}

// Nobody is sent looking for a value that they already have.
pub proof fn no_gap_holds_an_item(expected: Series<Int>, items: [Int], place: Int) {
  require items.has(expected.stepping.value_at(place))
  require expected.stepping.place_of(expected.stepping.value_at(place)) == :at(place)
  claim if expected.audit(items) returns report {
    every gap in report.gaps() { not gap.places.has(place) }
  }

  prove if expected.bounds is some(bounds) and bounds.has(place) {
    expected.is_value_at(place, expected.stepping.value_at(place))
  }

  each_list_holds_its_status(expected, items, place)
}

// Nor for one that they excused.
pub proof fn no_gap_holds_an_excused_value(expected: Series<Int>, items: [Int], place: Int) {
  require any span in expected.excuses { span.has(place) }
  claim if expected.audit(items) returns report {
    every gap in report.gaps() { not gap.places.has(place) }
  }

  each_list_holds_its_status(expected, items, place)
}

// A lost value can't go unnoticed, whatever else arrived, and whatever `place_of` makes of it.
pub proof fn a_lost_value_is_in_a_gap(expected: Series<Int>, items: [Int], place: Int) {
  require expected.bounds is some(bounds) and bounds.has(place)
  require not items.has(expected.stepping.value_at(place))
  require every span in expected.excuses { not span.has(place) }
  claim if expected.audit(items) returns report {
    not report.is_clean() and any gap in report.gaps() { gap.places.has(place) }
  }

  each_list_holds_its_status(expected, items, place)
}

// `present()` shows every expected value that arrived, however long its stretch, and no other.
pub proof fn present_holds_what_arrived(expected: Series<Int>, items: [Int], place: Int) {
  require expected.stepping.place_of(expected.stepping.value_at(place)) == :at(place)
  claim if expected.audit(items) returns report {
    holds(report.present(), place)
      == (is_expected(expected, place) and items.has(expected.stepping.value_at(place)))
  }

  each_list_holds_its_status(expected, items, place)
}

// `excused()` shows every expected value that was excused and didn't arrive, and no other.
pub proof fn excused_holds_what_was_let_off(expected: Series<Int>, items: [Int], place: Int) {
  require expected.stepping.place_of(expected.stepping.value_at(place)) == :at(place)
  claim if expected.audit(items) returns report {
    holds(report.excused(), place)
      == (is_expected(expected, place)
        and not items.has(expected.stepping.value_at(place))
        and any span in expected.excuses { span.has(place) })
  }

  each_list_holds_its_status(expected, items, place)
}

// Whoever removes the copies that a repeat names has found them all, and has touched nothing else.
pub proof fn a_repeat_names_exactly_its_copies(expected: Series<Int>, items: [Int]) {
  claim if expected.audit(items) returns report {
    every repeat in report.repeats {
      every index, value in items { repeat.indexes.has(index) == (value == repeat.value) }
    }
  }
}

// They aren't told to do it twice.
pub proof fn no_value_has_two_repeats(expected: Series<Int>, items: [Int]) {
  claim if expected.audit(items) returns report {
    every j in 0..report.repeats.size {
      every i in 0..j { report.repeats[i].value != report.repeats[j].value }
    }
  }
}

// The one yes or no can be trusted both ways: it misses no fault, and raises no false alarm.
pub proof fn clean_means_nothing_is_wrong(expected: Series<Int>, items: [Int]) {
  claim if expected.audit(items) returns report {
    report.is_clean()
      == (all_belong(expected, items)
        and all_differ(items)
        and none_is_lost(expected, items)
        and none_is_voided(expected, items))
  }

  if expected.audit(items) returns report {
    prove (report.strays.size == 0) == all_belong(expected, items) by {
      if report.strays.first() is some(stray) { prove not belongs(expected, items[stray.index]) }
    }

    prove if all_belong(expected, items) { (report.repeats.size == 0) == all_differ(items) } by {
      if report.repeats.first() is some(repeat) {
        prove items[repeat.indexes[0]] == items[repeat.indexes[1]]
      }
    }

    prove (report.breaches.size == 0) == none_is_voided(expected, items) by {
      if report.breaches.first() is some(breach) {
        prove was_voided(expected, items[breach.indexes[0]])
      }
    }

    prove every place: Int {
      holds(report.gaps(), place) == is_lost(expected, items, place)
    } by {
      each_list_holds_its_status(expected, items, place)
    }

    if report.gaps().first() is some(gap) { prove holds(report.gaps(), gap.places.first) }
  }
}

// Among mixed items, a lost value is still in a gap, even if another series received that value.
pub proof fn only_its_own_item_fills_a_gap(
  expected: Map<Int, Series<Int>>,
  items: [(Int, Int)],
  name: Int,
  place: Int,
) {
  require expected.has(name) and is_expected(expected[name], place)
  require not items.has((name, expected[name].stepping.value_at(place)))
  require every span in expected[name].excuses { not span.has(place) }
  claim if audit_each(expected, items) returns audits {
    not audits.reports[name].is_clean() and holds(audits.reports[name].gaps(), place)
  }

  a_lost_value_is_in_a_gap(expected[name], values_of(name, items), place)
}

// Whoever follows an index into the mixed items finds the item that was meant, and never another
// series' item. A repeat still names every copy.
pub proof fn indexes_lead_to_the_right_items(
  expected: Map<Int, Series<Int>>,
  items: [(Int, Int)],
  name: Int,
) {
  require expected.has(name)
  claim if audit_each(expected, items) returns audits {
    every stray in audits.reports[name].strays { items.get(stray.index) == (name, stray.value) }
  }

  claim if audit_each(expected, items) returns audits {
    every repeat in audits.reports[name].repeats {
      every index: Size {
        repeat.indexes.has(index) == (items.get(index) == (name, repeat.value))
      }
    }
  }

  a_repeat_names_exactly_its_copies(expected[name], values_of(name, items))
  if audit_each(expected, items) returns audits {
    alone = expected[name].audit(values_of(name, items))
    prove every i, repeat in audits.reports[name].repeats {
      every index: Size {
        repeat.indexes.has(index) == (items.get(index) == (name, repeat.value))
      }
    } by {
      renumbering_keeps_the_copies(
        items,
        name,
        repeat.value,
        alone.repeats[i].indexes,
        repeat.indexes,
      )
    }
  }
}

// No mixed item goes unnoticed. It's unknown, or else its own series shows it as present or a
// stray.
pub proof fn every_mixed_item_is_noticed(
  expected: Map<Int, Series<Int>>,
  items: [(Int, Int)],
  index: Size,
  name: Int,
  value: Int,
) {
  require items.get(index) == (name, value)
  claim if audit_each(expected, items) returns audits {
    audits.unknown.has(index) == not expected.has(name)
  }

  claim if audit_each(expected, items) returns audits {
    if expected.get(name) is some(own) {
      if own.expected_place(value) is some(place) {
        holds(audits.reports[name].present(), place)
      } else {
        any stray in audits.reports[name].strays { stray.index == index }
      }
    }
  }

  own_items_are_all_taken(items, name)
  values = values_of(name, items)
  if expected.get(name) is some(own)
      and indexes_of(name, items, items.size).find(index) is some(k) {
    prove values[k] == value
    if audit_each(expected, items) returns audits {
      if own.audit(values) returns alone {
        if own.expected_place(value) is some(place) {
          each_list_holds_its_status(own, values, place)
        } else if alone.strays.find_where(stray => stray.index == k) is some(i) {
          prove audits.reports[name].strays[i].index == index
        }
      }
    }
  }
}

// The laws above are written in terms of these definitions, which are never compiled.

pub spec fn all_belong(expected: Series<Int>, items: [Int]) -> Bool {
  every value in items { belongs(expected, value) }
}

// Whether the value is on the step, and within the bounds.
pub spec fn belongs(expected: Series<Int>, value: Int) -> Bool {
  expected.stepping.place_of(value) is :at(place)
    and is_expected(expected, place)
    and expected.stepping.value_at(place) == value
}

pub spec fn all_differ(items: [Int]) -> Bool {
  every j in 0..items.size {
    every i in 0..j { items[i] != items[j] }
  }
}

pub spec fn none_is_lost(expected: Series<Int>, items: [Int]) -> Bool {
  every place: Int { not is_lost(expected, items, place) }
}

// Whether the value at this place is expected, isn't excused, and didn't arrive.
pub spec fn is_lost(expected: Series<Int>, items: [Int], place: Int) -> Bool {
  is_expected(expected, place)
    and (every span in expected.excuses { not span.has(place) })
    and every value in items {
      not (belongs(expected, value) and expected.stepping.place_of(value) == :at(place))
    }
}

pub spec fn none_is_voided(expected: Series<Int>, items: [Int]) -> Bool {
  every value in items { not was_voided(expected, value) }
}

// Whether the value is expected, and some void covers it.
pub spec fn was_voided(expected: Series<Int>, value: Int) -> Bool {
  belongs(expected, value)
    and expected.stepping.place_of(value) is :at(place)
    and any excuse in expected.ledger {
      excuse.kind == :void and excuse.places is some(span) and span.has(place)
    }
}

pub spec fn is_expected(expected: Series<Int>, place: Int) -> Bool {
  expected.bounds is some(bounds) and bounds.first <= place <= bounds.last
}

pub spec fn holds(stretches: [Stretch<Int>], place: Int) -> Bool {
  any stretch in stretches { stretch.places.first <= place <= stretch.places.last }
}
