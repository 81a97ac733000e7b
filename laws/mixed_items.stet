// Laws about the harm that an audit of mixed items must never do.

part of proved

// Among mixed items, a lost value is still in a gap, even if another series received that value.
pub proof fn only_its_own_item_fills_a_gap(
  expected: Map<Int, Series<Int>>,
  items: [(Int, Int)],
  name: Int,
  place: Int,
) {
  require expected.has(name) and is_expected(expected[name], place)
  require not items.has((name, expected[name].stepping.value_at(place)))
  require not has_excuse(expected[name], place)
  claim if audit_each(expected, items) returns audits {
    not audits.reports[name].is_clean() and holds(audits.reports[name].gaps(), place)
  }

  a_lost_value_is_in_a_gap(expected[name], values_of(name, items), place)
}

// Whoever follows an index into the mixed items finds the item that was meant, and never another
// series' item. A repeat still names every copy.
pub proof fn indexes_lead_to_the_right_items(
  expected: Map<Int, Series<Int>>,
  items: [(Int, Int)],
  name: Int,
) {
  require expected.has(name)
  claim if audit_each(expected, items) returns audits {
    every stray in audits.reports[name].strays { items.get(stray.index) == (name, stray.value) }
  }

  claim if audit_each(expected, items) returns audits {
    every repeat in audits.reports[name].repeats {
      every index: Size {
        repeat.indexes.has(index) == (items.get(index) == (name, repeat.value))
      }
    }
  }

  a_repeat_names_exactly_its_copies(expected[name], values_of(name, items))
  if audit_each(expected, items) returns audits {
    alone = expected[name].audit(values_of(name, items))
    prove every i, repeat in audits.reports[name].repeats {
      every index: Size {
        repeat.indexes.has(index) == (items.get(index) == (name, repeat.value))
      }
    } by {
      renumbering_keeps_the_copies(
        items,
        name,
        repeat.value,
        alone.repeats[i].indexes,
        repeat.indexes,
      )
    }
  }
}

// No mixed item goes unnoticed. It's unknown, or else its own series shows it as present or a
// stray.
pub proof fn every_mixed_item_is_noticed(
  expected: Map<Int, Series<Int>>,
  items: [(Int, Int)],
  index: Size,
  name: Int,
  value: Int,
) {
  require items.get(index) == (name, value)
  claim if audit_each(expected, items) returns audits {
    audits.unknown.has(index) == not expected.has(name)
  }

  claim if audit_each(expected, items) returns audits {
    if expected.get(name) is some(own) {
      if own.expected_place(value) is some(place) {
        holds(audits.reports[name].present(), place)
      } else {
        any stray in audits.reports[name].strays { stray.index == index }
      }
    }
  }

  own_items_are_all_taken(items, name)
  values = values_of(name, items)
  if expected.get(name) is some(own)
      and indexes_of(name, items, items.size).find(index) is some(k) {
    prove values[k] == value
    if audit_each(expected, items) returns audits {
      if own.audit(values) returns alone {
        if own.expected_place(value) is some(place) {
          each_list_holds_its_status(own, values, place)
        } else if alone.strays.find_where(stray => stray.index == k) is some(i) {
          prove audits.reports[name].strays[i].index == index
        }
      }
    }
  }
}
