// Finding the voided values that came.

part of series

fn Series.find_breaches(
  self,
  reigns: [Reign],
  items: [Value],
  arrivals: [Arrival],
) -> List<Breach<Value>> {
  proved require @bounds is some(bounds) and are_reigns_of(bounds, @ledger, reigns)
  proved require are_in_order(arrivals)
  proved require every arrival in arrivals {
    arrival.index < items.size
      and @bounds is some(bounds)
      and bounds.first <= arrival.place <= bounds.last
  }

  spec are_right = @are_arrivals_of(items, arrivals)
  claim every breach in result {
    if are_right { @is_breach_in(items, breach) }
  }

  claim if are_right { @are_breaches_in_order(result) }
  claim every arrival in arrivals {
    if are_right and is_voided(@ledger, arrival.place) { @has_breach_at(result, arrival.place) }
  }

  var breaches = List<Breach<Value>>(), start = 0
  while start < arrivals.size {
    decreases arrivals.size - start
    invariant 0 <= start <= arrivals.size
    invariant start == 0
      or start == arrivals.size
      or arrivals[start - 1].place < arrivals[start].place
    invariant every breach in breaches {
      if are_right { @is_breach_in(items, breach) }
    }

    invariant every breach in breaches {
      if are_right {
        start > 0
          and @expected_place(breach.value) is some(place)
          and place <= arrivals[start - 1].place
      }
    }

    invariant if are_right { @are_breaches_in_order(breaches) }
    invariant every i in 0..start {
      if are_right and is_voided(@ledger, arrivals[i].place) {
        @has_breach_at(breaches, arrivals[i].place)
      }
    }

    end = end_of_place(arrivals, start)
    reign = reign_at(reigns, arrivals[start].place)
    prove governor(@ledger, arrivals[start].place) == reign.governor

    if reign.governor is some(number) and @ledger[number].kind == :void {
      indexes = arrivals[start..end].map(arrival => arrival.index)
      breach = Breach { value: items[indexes[0]], indexes, number, reason: @ledger[number].reason }
      prove if are_right { @is_value_at(arrivals[start].place, breach.value) }
      prove every arrival in arrivals {
        if arrival.place == arrivals[start].place { breach.indexes.has(arrival.index) }
      }

      prove if are_right { @is_breach_in(items, breach) }
      breaches.push(breach)
    }

    start = end
  }

  breaches
}

// The claims above are written in terms of these definitions, which are never compiled.

spec fn Series.are_arrivals_of(self, items: [Value], arrivals: [Arrival]) -> Bool {
  (every arrival in arrivals {
    arrival.index < items.size and @is_value_at(arrival.place, items[arrival.index])
  })
    and every index, value in items {
      if @expected_place(value) is some(place) {
        any arrival in arrivals { arrival.place == place and arrival.index == index }
      }
    }
}
