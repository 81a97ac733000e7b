// The lemmas that the laws rest on.

part of proved

// An expected place is in the list for its status, and no other. Any other place is in none.
proof fn each_list_holds_its_status(expected: Series<Int>, items: [Int], place: Int) {
  spec is_in = is_expected(expected, place)
  spec status = expected.status_at(place, items)
  claim if expected.audit(items) returns report {
    holds(report.present(), place) == (is_in and status == :present)
      and holds(report.excused(), place) == (is_in and status == :excused)
      and holds(report.gaps(), place) == (is_in and status == :missing)
  }

  each_place_is_in_one_stretch(expected, items, place)
  if expected.audit(items) returns report {
    prove holds(report.stretches, place) == is_in
    lists_split_the_stretches(report, place, status)
  }
}

proof fn lists_split_the_stretches(report: Report<Int>, place: Int, status: Status) {
  require every stretch in report.stretches {
    if stretch.places.has(place) { stretch.status == status }
  }

  spec is_in = holds(report.stretches, place)
  claim holds(report.present(), place) == (is_in and status == :present)
  claim holds(report.excused(), place) == (is_in and status == :excused)
  claim holds(report.gaps(), place) == (is_in and status == :missing)
}

proof fn excused_lists_the_excused(report: Report<Int>, place: Int) {
  claim holds(report.excused(), place) == series.is_excused_in(report.stretches, place)
}

// Stretches that each start just after the last hold each place between their ends once.
proof fn joined_stretches_hold_once(stretches: [Stretch<Int>], place: Int) {
  require every i in 1..stretches.size {
    stretches[i].places.first == stretches[i - 1].places.last + 1
  }

  claim if stretches.size > 0 {
    stretches[0].places.first <= stretches[stretches.size - 1].places.last
  }

  claim stretches.count(stretch => stretch.places.has(place))
    == if stretches.size > 0
        and stretches[0].places.first <= place <= stretches[stretches.size - 1].places.last {
          1
        } else {
          0
        }

  if stretches.size > 0 {
    joined_stretches_hold_once(stretches[..stretches.size - 1], place)
  }
}

// A series' values come from exactly the mixed items that have its name.
proof fn own_items_are_all_taken(items: [(Int, Int)], name: Int) {
  spec indexes = indexes_of(name, items, items.size)
  claim values_of(name, items).size == indexes.size
  claim every k, index in indexes { items[index] == (name, values_of(name, items)[k]) }
  claim every index, item in items {
    if item.0 == name { indexes.has(index) }
  }
}

// Indexes that name every copy among one series' values still do among the mixed items.
proof fn renumbering_keeps_the_copies(
  items: [(Int, Int)],
  name: Int,
  copied: Int,
  alone: [Size],
  mixed: [Size],
) {
  spec indexes = indexes_of(name, items, items.size)
  spec values = values_of(name, items)

  require every k, value in values {
    (any named in alone { named == k }) == (value == copied)
  }

  require mixed.size == alone.size
  require every i, index in mixed { indexes.get(alone[i]) == index }

  claim every index: Size { mixed.has(index) == (items.get(index) == (name, copied)) }

  // The k-th of the series' values is the mixed item at `indexes[k]`.
  own_items_are_all_taken(items, name)

  // So each index that's named leads to a copy.
  prove every i, index in mixed { items.get(index) == (name, copied) } by {
    prove values[alone[i]] == copied
  }

  // And each copy is one of those values, so it was named before, and still is.
  prove every index, item in items {
    if item == (name, copied) { mixed.has(index) }
  } by {
    // It's the k-th of those values, and the i-th that's named.
    if indexes.find(index) is some(k) {
      prove values[k] == copied
      if alone.find_where(named => named == k) is some(i) { prove mixed[i] == index }
    }
  }
}

proof fn gaps_are_the_series_own(expected: Series<Int>, items: [Int]) {
  claim if expected.audit(items) returns report {
    every gap in report.gaps() { expected.is_own(gap) }
  }

  if expected.audit(items) returns report {
    prove every stretch in report.stretches { expected.is_own(stretch) } by {
      each_place_is_in_one_stretch(expected, items, stretch.places.last)
    }
  }
}

// The places in an audit's gaps, taken in order, are the lost ones.
proof fn gaps_hold_what_was_lost(expected: Series<Int>, items: [Int]) {
  claim if expected.audit(items) returns report {
    places_of(report.gaps()) == lost_places(expected, items)
  }

  gaps_are_the_series_own(expected, items)
  if expected.audit(items) returns report {
    if expected.bounds is some(bounds) {
      prove every stretch in report.stretches {
        every place in stretch.places.first..=stretch.places.last {
          is_lost(expected, items, place) == (stretch.status == :missing)
        }
      }

      joined_gaps_are_a_filter(report.stretches, place => is_lost(expected, items, place))
    }
  }
}

// If stretches each start just after the last, their gaps hold the wanted places between their
// ends.
proof fn joined_gaps_are_a_filter(stretches: [Stretch<Int>], is_wanted: fn(Int) -> Bool) {
  require stretches.size > 0
  require every i in 1..stretches.size {
    stretches[i].places.first == stretches[i - 1].places.last + 1
  }

  require every stretch in stretches {
    every place in stretch.places.first..=stretch.places.last {
      is_wanted(place) == (stretch.status == :missing)
    }
  }

  spec start = stretches[0].places.first
  spec final = stretches[stretches.size - 1]
  claim places_of(stretches.filter(stretch => stretch.status == :missing))
    == range_list(start, final.places.last + 1).filter(is_wanted)

  earlier = stretches[..stretches.size - 1]
  joined_stretches_hold_once(earlier, 0)
  prove range_list(start, final.places.last + 1)
    == range_list(start, final.places.first) + places_in(final.places)
  prove places_in(final.places).filter(is_wanted)
    == if final.status == :missing { places_in(final.places) } else { [] }
  if earlier.size > 0 { joined_gaps_are_a_filter(earlier, is_wanted) }
}

proof fn lost_places_rise(expected: Series<Int>, items: [Int]) {
  spec lost = lost_places(expected, items)
  claim every place in lost { is_lost(expected, items, place) }
  claim every j in 0..lost.size {
    every i in 0..j { lost[i] < lost[j] }
  }
}
