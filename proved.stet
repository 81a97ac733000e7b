// Laws about the harm that an audit must never do, worded without the audit's own definitions. The
// package's users can't import this file.
import ./series { Series, Stretch }

// No value is counted twice or left out, and nothing outside the bounds is counted.
pub proof fn each_place_is_in_one_stretch(expected: Series<Int>, items: [Int], place: Int) {
  claim if expected.audit(items) returns report {
    report.stretches.count(stretch => stretch.places.has(place))
      == if expected.bounds is some(bounds) and bounds.has(place) { 1 } else { 0 }
  }

  if expected.audit(items) returns report { joined_stretches_hold_once(report.stretches, place) }
}

// The three counts add up to the number of expected values.
pub proof fn counts_add_up(expected: Series<Int>, items: [Int]) {
  claim if expected.audit(items) returns report {
    report.count(:present) + report.count(:excused) + report.count(:missing)
      == if expected.bounds is some(bounds) { bounds.last - bounds.first + 1 } else { 0 }
  }
}

// Nobody is sent looking for a value that they already have.
pub proof fn no_gap_holds_an_item(expected: Series<Int>, items: [Int], place: Int) {
  require items.has(expected.stepping.value_at(place))
  require expected.stepping.place_of(expected.stepping.value_at(place)) == :at(place)
  claim if expected.audit(items) returns report {
    every gap in report.gaps() { not gap.places.has(place) }
  }

  prove if expected.bounds is some(bounds) and bounds.has(place) {
    expected.is_value_at(place, expected.stepping.value_at(place))
  }

  gaps_hold_only_missing_values(expected, items, place)
}

// Nor for one that they excused.
pub proof fn no_gap_holds_an_excused_value(expected: Series<Int>, items: [Int], place: Int) {
  require any span in expected.excuses { span.has(place) }
  claim if expected.audit(items) returns report {
    every gap in report.gaps() { not gap.places.has(place) }
  }

  gaps_hold_only_missing_values(expected, items, place)
}

// A lost value can't go unnoticed, whatever else arrived, and whatever `place_of` makes of it.
pub proof fn a_lost_value_is_in_a_gap(expected: Series<Int>, items: [Int], place: Int) {
  require expected.bounds is some(bounds) and bounds.has(place)
  require not items.has(expected.stepping.value_at(place))
  require every span in expected.excuses { not span.has(place) }
  claim if expected.audit(items) returns report {
    not report.is_clean() and any gap in report.gaps() { gap.places.has(place) }
  }

  each_place_is_in_one_stretch(expected, items, place)
  if expected.audit(items) returns report {
    prove expected.status_at(place, items) == :missing
    if report.stretches.first_where(stretch => stretch.places.has(place)) is some(stretch) {
      prove stretch.status == expected.status_at(place, items)
      prove report.gaps().has(stretch)
    }
  }
}

proof fn joined_stretches_hold_once(stretches: [Stretch<Int>], place: Int) {
  require every i in 1..stretches.size {
    stretches[i].places.first == stretches[i - 1].places.last + 1
  }

  claim if stretches.size > 0 {
    stretches[0].places.first <= stretches[stretches.size - 1].places.last
  }

  claim stretches.count(stretch => stretch.places.has(place))
    == if stretches.size > 0
        and stretches[0].places.first <= place <= stretches[stretches.size - 1].places.last {
          1
        } else {
          0
        }

  if stretches.size > 0 {
    joined_stretches_hold_once(stretches[..stretches.size - 1], place)
  }
}

proof fn gaps_hold_only_missing_values(expected: Series<Int>, items: [Int], place: Int) {
  claim if expected.audit(items) returns report {
    every gap in report.gaps() {
      if gap.places.has(place) {
        expected.status_at(place, items) == :missing
          and expected.bounds is some(bounds)
          and bounds.has(place)
      }
    }
  }

  each_place_is_in_one_stretch(expected, items, place)
  if expected.audit(items) returns report {
    prove every stretch in report.stretches {
      if stretch.places.has(place) { stretch.status == expected.status_at(place, items) }
    }
  }
}
