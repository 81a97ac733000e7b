// Finding the voided values that came.

part of series

fn Series.find_breaches(
  self,
  reigns: [Reign],
  items: [Value],
  arrivals: [Arrival],
) -> List<Breach<Value>> {
  proved require @bounds is some(bounds) and are_reigns_of(bounds, @ledger, reigns)
  proved require are_in_order(arrivals)
  proved require every arrival in arrivals {
    arrival.index < items.size
      and @bounds is some(bounds)
      and bounds.first <= arrival.place <= bounds.last
  }

  claim every breach in result { is_breach_among(@ledger, items, arrivals, breach) }
  claim every j in 0..result.size {
    every i in 0..j { comes_before(arrivals, result[i].indexes, result[j].indexes) }
  }

  claim every arrival in arrivals {
    if is_voided(@ledger, arrival.place) { is_named(result, arrival.index) }
  }

  var breaches = List<Breach<Value>>(), start = 0
  while start < arrivals.size {
    decreases arrivals.size - start
    invariant 0 <= start <= arrivals.size
    invariant start == 0
      or start == arrivals.size
      or arrivals[start - 1].place < arrivals[start].place
    invariant every breach in breaches { is_breach_among(@ledger, items, arrivals, breach) }
    invariant every breach in breaches {
      any i in 0..start { breach.indexes.first() == arrivals[i].index }
    }

    invariant every j in 0..breaches.size {
      every i in 0..j {
        comes_before(arrivals, breaches[i].indexes, breaches[j].indexes)
      }
    }

    invariant every i in 0..start {
      if is_voided(@ledger, arrivals[i].place) { is_named(breaches, arrivals[i].index) }
    }

    end = end_of_place(arrivals, start)
    reign = reign_at(reigns, arrivals[start].place)
    prove governor(@ledger, arrivals[start].place) == reign.governor

    if reign.governor is some(number) and @ledger[number].kind == :void {
      indexes = arrivals[start..end].map(arrival => arrival.index)
      breach = Breach { value: items[indexes[0]], indexes, number, reason: @ledger[number].reason }
      prove every arrival in arrivals {
        if arrival.place == arrivals[start].place { breach.indexes.has(arrival.index) }
      }

      prove are_all_at(items, arrivals, breach.value, breach.indexes, start)
      breaches.push(breach)
    }

    start = end
  }

  breaches
}

// The claims above are written in terms of these definitions, which are never compiled.

spec fn Series.are_arrivals_of(self, items: [Value], arrivals: [Arrival]) -> Bool {
  (every arrival in arrivals {
    arrival.index < items.size and @is_value_at(arrival.place, items[arrival.index])
  })
    and every index, value in items {
      if @expected_place(value) is some(place) {
        any arrival in arrivals { arrival.place == place and arrival.index == index }
      }
    }
}

spec fn is_breach_among<Value: Equal>(
  ledger: [Excuse],
  items: [Value],
  arrivals: [Arrival],
  breach: Breach<Value>,
) -> Bool {
  any start in 0..arrivals.size {
    are_all_at(items, arrivals, breach.value, breach.indexes, start)
      and names_its_void(ledger, breach, arrivals[start].place)
  }
}

spec fn is_named<Value>(breaches: [Breach<Value>], index: Int) -> Bool {
  any breach in breaches {
    any named in breach.indexes { named == index }
  }
}

// What `find_breaches` claims of the arrivals holds of the user's values too.
proof fn breaches_are_right<Value: Owned + Copy + Equal>(
  expected: Series<Value>,
  items: [Value],
  arrivals: [Arrival],
  breaches: [Breach<Value>],
) {
  require are_in_order(arrivals) and expected.are_arrivals_of(items, arrivals)
  require every breach in breaches { is_breach_among(expected.ledger, items, arrivals, breach) }
  require every arrival in arrivals {
    if is_voided(expected.ledger, arrival.place) { is_named(breaches, arrival.index) }
  }

  claim every breach in breaches { expected.is_breach_in(items, breach) }
  claim every value in items {
    if expected.expected_place(value) is some(place) and is_voided(expected.ledger, place) {
      expected.has_breach_at(breaches, place)
    }
  }

  prove every breach in breaches { expected.is_breach_in(items, breach) } by {
    prove every start in 0..arrivals.size {
      if are_all_at(items, arrivals, breach.value, breach.indexes, start) {
        expected.is_value_at(arrivals[start].place, breach.value)
      }
    }
  }

  prove every arrival in arrivals {
    if is_voided(expected.ledger, arrival.place) { expected.has_breach_at(breaches, arrival.place) }
  }
}
