// Finding the voided values that came.

part of series

fn Series.find_breaches(
  self,
  reigns: [Reign],
  items: [Value],
  arrivals: [Arrival],
) -> List<Breach<Value>> {
  proved require @bounds is some(bounds) and are_reigns_of(bounds, @ledger, reigns)
  proved require are_in_order(arrivals)
  proved require every arrival in arrivals {
    arrival.index < items.size and @is_in_bounds(arrival.place)
  }

  claim are_breaches_among(@ledger, items, arrivals, result)

  var breaches = List<Breach<Value>>()
  spec var done = 0  // How many of the arrivals have been visited.
  for_each_place(arrivals, here => {
    // Each breach so far is a real one, and began among the arrivals that are done.
    invariant every breach in breaches { is_breach_among(@ledger, items, arrivals, breach) }
    invariant every breach in breaches {
      any i in 0..done { breach.indexes.first() == arrivals[i].index }
    }

    invariant every i in 0..done {
      if is_voided(@ledger, arrivals[i].place) { is_named(breaches, arrivals[i].index) }
    }

    reign = reign_at(reigns, here[0].place)
    prove governor(@ledger, here[0].place) == reign.governor

    if reign.governor is some(number) and @ledger[number].kind == :void {
      indexes = here.map(arrival => arrival.index)
      breach = Breach { value: items[indexes[0]], indexes, number, reason: @ledger[number].reason }

      // These arrivals are the ones that `is_breach_among` asks for.
      prove are_all_at(items, arrivals, breach.value, breach.indexes, done)
      breaches.push(breach)
    }

    spec done += here.size
  })

  breaches
}

// The claims above are written in terms of these definitions, which are never compiled.

// Whether each breach is a real one, they're in order, and no voided arrival is left out.
spec fn are_breaches_among<Value: Equal>(
  ledger: [Excuse],
  items: [Value],
  arrivals: [Arrival],
  breaches: [Breach<Value>],
) -> Bool {
  (every breach in breaches { is_breach_among(ledger, items, arrivals, breach) })
    and (every j in 0..breaches.size {
      every i in 0..j {
        comes_before(arrivals, breaches[i].indexes, breaches[j].indexes)
      }
    })
    and every arrival in arrivals {
      if is_voided(ledger, arrival.place) { is_named(breaches, arrival.index) }
    }
}

spec fn is_breach_among<Value: Equal>(
  ledger: [Excuse],
  items: [Value],
  arrivals: [Arrival],
  breach: Breach<Value>,
) -> Bool {
  any start in 0..arrivals.size {
    are_all_at(items, arrivals, breach.value, breach.indexes, start)
      and names_its_void(ledger, breach, arrivals[start].place)
  }
}

spec fn is_named<Value>(breaches: [Breach<Value>], index: Int) -> Bool {
  any breach in breaches {
    any named in breach.indexes { named == index }
  }
}

// What `find_breaches` claims of the arrivals holds of the user's values too. A user's release may
// have to prove this for its own types, which takes more of these steps than Int does.
proof fn breaches_are_right<Value: Owned + Copy + Equal>(
  expected: Series<Value>,
  items: [Value],
  arrivals: [Arrival],
  breaches: [Breach<Value>],
) {
  require are_in_order(arrivals) and expected.are_arrivals_of(items, arrivals)
  require are_breaches_among(expected.ledger, items, arrivals, breaches)
  claim every breach in breaches { expected.is_breach_in(items, breach) }
  claim expected.are_breaches_in_order(breaches)
  claim every value in items {
    if expected.expected_place(value) is some(place) and is_voided(expected.ledger, place) {
      expected.has_breach_at(breaches, place)
    }
  }

  prove every breach in breaches { expected.is_breach_in(items, breach) } by {
    // A breach's value is the one at its arrivals' place.
    prove every start in 0..arrivals.size {
      if are_all_at(items, arrivals, breach.value, breach.indexes, start) {
        expected.is_value_at(arrivals[start].place, breach.value)
      }
    }
  }

  // A breach's first index gives its value's place, so their order is that of their values.
  prove every breach in breaches {
    every arrival in arrivals {
      if breach.indexes.first() == arrival.index {
        expected.is_value_at(arrival.place, breach.value)
      }
    }
  }

  // And the breach that names a voided arrival is at that arrival's place.
  prove every arrival in arrivals {
    if is_voided(expected.ledger, arrival.place) { expected.has_breach_at(breaches, arrival.place) }
  }
}
