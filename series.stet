// Finds gaps, repeats and strays in items that should follow a regular series, such as invoice
// numbers or daily reports. Describe what you expect with a Series, and then audit your items.

pub module

part arrivals
part breaches
part by_place
part definitions
part excuses
part explanations
part missing
part reigns
part repeats
part report
part several
part stepping
part stretches

// There's no `must` line here, since every user's release would then have to prove these guards
// again for the user's own types, and would fail if it couldn't. A law in laws/ rules out panics.
//
// A user's own `must not panic` or `must terminate` does cover this code. Those can't be proved if
// a `proved require` in the package leads to one of its ordinary functions, or a stepping function.
// So require such a thing in a lemma, as breaches.stet does, or claim the rest under an `if`.

import ./places

pub type Span = places.Span
pub type Status = places.Status

// The values that are expected.
pub type Series<Value: Owned + Copy + Equal> {
  pub readonly stepping: Stepping<Value>,
  // The places of the expected values, or none if both bounds fall between the same two steps.
  pub readonly bounds: Span?,
  // Every accepted excuse, in the order given, so that its position is its number. The audit, its
  // definitions and the laws all reason from this.
  pub readonly ledger: List<Excuse> = [],
  // A copy of the ledger's places, for users to read. It leaves out excuses that take in nothing.
  // The package only keeps it up to date, and never reads it.
  pub readonly excuses: List<Span> = [],
}
  // So a user's claim about `excuses` follows from the package's claims about `ledger`.
  claim @excuses.size == span_count(@ledger)
  claim every place: Int {
    places.is_excused(place, @excuses) == is_covered(@ledger, place)
  }

// Expects every value from `first` to `last`, both included. Either may fall between two steps.
pub fn Series.new(take stepping: Stepping<Value>, first: Value, last: Value) -> Series<Value>
    fails RangeError {
  claim succeeds == (old stepping).is_range(first, last)
  claim if fails error { error == (old stepping).why_refused(first, last) }
  claim if succeeds { (old stepping).is_span_between(first, last, result.bounds) }
  claim if succeeds {
    identical(result.stepping, old stepping) and result.ledger.size == 0
  }

  bounds = stepping.span_between(first, last)
  Series { stepping, bounds }
}

// Lets the values from `first` to `last` be absent. Either may fall between two steps. Excuses may
// overlap, and may reach outside the bounds.
pub fn Series.excuse(edit self, first: Value, last: Value, reason: Str = "") fails RangeError {
  claim succeeds == @stepping.is_range(first, last)
  claim if fails error { error == @stepping.why_refused(first, last) }
  claim if succeeds { @has_added(old self, :plain, first, last, reason) }
  claim if fails { identical(self, old self) }
  claim every place: Int {
    is_covered(@ledger, place)
      == (is_covered(old @ledger, place) or (succeeds and @stepping.is_between(first, last, place)))
  }

  claim @bounds == old @bounds and identical(@stepping, old @stepping)

  // However wide an excuse is, it adds no more to an audit's work than a narrow one.
  claim span_count(@ledger) <= span_count(old @ledger) + 1

  @add_excuse(:plain, first, last, reason)
}

// Excuses the values from `first` to `last`, as `excuse` does, and says that they mustn't come.
pub fn Series.void(edit self, first: Value, last: Value, reason: Str = "") fails RangeError {
  claim succeeds == @stepping.is_range(first, last)
  claim if fails error { error == @stepping.why_refused(first, last) }
  claim if succeeds { @has_added(old self, :void, first, last, reason) }
  claim if fails { identical(self, old self) }
  claim @bounds == old @bounds and identical(@stepping, old @stepping)
  claim span_count(@ledger) <= span_count(old @ledger) + 1

  @add_excuse(:void, first, last, reason)
}

// Compares the items, which may be in any order, with what's expected.
pub fn Series.audit(self, items: [Value]) -> Report<Value> {
  // Every expected value is counted exactly once, with the status that it should have.
  claim @is_covered_by(result.stretches)
  claim every stretch in result.stretches {
    every place in stretch.places.first..=stretch.places.last {
      stretch.status == @status_at(place, items)
    }
  }

  claim result.stretches.sum(stretch => width(stretch)) == @expected_count()
  claim every stretch in result.stretches { @names_its_ends(stretch) }
  claim result.stretches.size <= 2 * (items.size + span_count(@ledger)) + 1

  // No stray or repeat is overlooked, and none is made up.
  claim @are_strays_of(items, result.strays)
  claim every repeat in result.repeats { @is_repeat_in(items, repeat) }
  claim every repeat in result.repeats { @names_all_its_items(items, repeat) }
  claim @are_in_series_order(result.repeats)
  claim every j in 0..items.size {
    every i in 0..j {
      if @expected_place(items[i]) is some(place) and @is_value_at(place, items[j]) {
        are_reported(result.repeats, i, j)
      }
    }
  }

  // Every excused value is explained once, by what governs it, and is in its reason's total.
  claim every place: Int {
    is_explained(result.explanations, place) == is_excused_in(result.stretches, place)
  }

  claim every explanation in result.explanations { @is_true(explanation) }
  claim are_widest(result.explanations)
  claim result.totals.map(total => total.reason) == reasons_in(result.explanations)
  claim every total in result.totals { total.count == count_for(result.explanations, total.reason) }
  claim result.totals.sum(total => total.count)
    == result.stretches.sum(stretch => size_if(:excused, stretch))

  // No breach or idle excuse is overlooked, and none is made up.
  claim every breach in result.breaches { @is_breach_in(items, breach) }
  claim @are_breaches_in_order(result.breaches)
  claim every value in items {
    if @expected_place(value) is some(place) and is_voided(@ledger, place) {
      @has_breach_at(result.breaches, place)
    }
  }

  claim @are_the_idle(result.idle_excuses, result.stretches)

  (arrivals, strays) = @sort_out(items)
  covers = sorted_covers(@ledger)
  stretches = @find_stretches(arrivals, covers)
  (explanations, breaches) = @explain_and_find_breaches(items, arrivals, covers, stretches)
  proof breaches_are_right(self, items, arrivals, breaches)

  repeats = find_repeats(items, arrivals)
  idle_excuses = @idle_excuses(covers, stretches)
  totals = add_up(explanations)
  Report { stretches, repeats, strays, explanations, totals, breaches, idle_excuses }
}

// Returns the parts of a report that depend on which excuse governs each place.
fn Series.explain_and_find_breaches(
  self,
  items: [Value],
  arrivals: [Arrival],
  covers: [Cover],
  stretches: [Stretch<Value>],
) -> (List<Explanation<Value>>, List<Breach<Value>>) {
  proved require are_covers_of(@ledger, covers) and @can_explain(stretches)
  proved require are_in_order(arrivals)
  proved require every arrival in arrivals {
    arrival.index < items.size and @is_in_bounds(arrival.place)
  }

  claim are_explanations_of(stretches, result.0)
  claim if every stretch in stretches { @names_its_ends(stretch) } {
    every explanation in result.0 { @is_true(explanation) }
  }

  claim are_breaches_among(@ledger, items, arrivals, result.1)

  // If nothing is expected, nothing is excused or arrives.
  bounds = @bounds else return ([], [])

  // Ranking can take several times as long as the rest of an audit, and bare excuses are all alike.
  if @ledger.all(is_bare) { return (@explain_bare(stretches), []) }

  reigns = find_reigns(bounds, @ledger, covers)
  (@explain(reigns, stretches), @find_breaches(reigns, items, arrivals))
}
