// Saying why each excused value is absent, and adding those values up by reason.

part of series

// An explanation that has no values yet. It takes its kind and reason from the excuse with this
// number, which governs its first place.
type Draft { span: Span, number: Size }

// Divides the excused stretches wherever the governing kind or reason changes.
fn Series.explain(self, reigns: [Reign], stretches: [Stretch<Value>]) -> List<Explanation<Value>> {
  proved require @bounds is some(bounds) and are_reigns_of(bounds, @ledger, reigns)
  proved require @can_explain(stretches)
  claim are_explanations_of(stretches, result)
  claim every explanation in result { @is_true(explanation) }

  var drafts = List<Draft>()
  for at, stretch in stretches {
    invariant every draft in drafts { @bounds is some(bounds) and is_within(draft.span, bounds) }
    invariant every draft in drafts {
      at > 0
        and draft.span.last <= stretches[at - 1].places.last
        and (draft.span.last < stretches[at - 1].places.last
          or stretches[at - 1].status == :excused)
    }

    invariant every place: Int {
      is_drafted(drafts, place) == is_excused_in(stretches[..at], place)
    }

    invariant drafts.sum(draft => length(draft.span))
      == stretches[..at].sum(done => size_if(:excused, done))

    if stretch.status == :excused { add_drafts(edit drafts, @ledger, reigns, stretch.places) }
  }

  drafts.map(draft => Explanation {
    kind: @ledger[draft.number].kind,
    reason: @ledger[draft.number].reason,
    first: @stepping.value_at(draft.span.first),
    last: @stepping.value_at(draft.span.last),
    places: draft.span,
  })
}

// Gives what `explain` would if every excuse is bare, with no need to rank them.
fn Series.explain_bare(self, stretches: [Stretch<Value>]) -> List<Explanation<Value>> {
  proved require @can_explain(stretches) and are_all_bare(@ledger)
  claim are_explanations_of(stretches, result)
  claim every explanation in result { is_bare_copy(@ledger, stretches, explanation) }

  var explanations = List<Explanation<Value>>()
  explanations.reserve(stretches.count(stretch => stretch.status == :excused))
  for at, stretch in stretches {
    invariant every explanation in explanations {
      at > 0
        and explanation.places.last <= stretches[at - 1].places.last
        and (explanation.places.last < stretches[at - 1].places.last
          or stretches[at - 1].status == :excused)
    }

    if stretch.status == :excused {
      explanations.push(Explanation {
        kind: :plain,
        reason: "",
        first: stretch.first,
        last: stretch.last,
        places: stretch.places,
      })
    }
  }

  explanations
}

// Adds the drafts of one excused stretch.
fn add_drafts(edit drafts: List<Draft>, ledger: [Excuse], reigns: [Reign], excused: Span) {
  proved require are_consecutive(reigns) and every reign in reigns { is_rightful(reign, ledger) }
  proved require reigns[0].span.first <= excused.first
    and excused.last <= reigns[reigns.size - 1].span.last
  proved require every place in excused.first..=excused.last { is_covered(ledger, place) }
  proved require are_drafts(ledger, drafts)
    and every draft in drafts { draft.span.last + 1 < excused.first }
  claim are_drafts(ledger, drafts)
  claim every draft in drafts { (old drafts).has(draft) or is_within(draft.span, excused) }
  claim every place: Int {
    is_drafted(drafts, place)
      == (is_drafted(old drafts, place) or excused.first <= place <= excused.last)
  }

  claim drafts.sum(draft => length(draft.span))
    == (old drafts).sum(draft => length(draft.span)) + length(excused)
  claim never panics
  claim terminates

  var start = excused.first
  loop {
    decreases excused.last - start
    invariant excused.has(start) and are_drafts(ledger, drafts)
    invariant every draft in drafts { draft.span.last < start }
    invariant every draft in drafts { (old drafts).has(draft) or is_within(draft.span, excused) }
    invariant if start == excused.first {
      drafts == old drafts
    } else {
      drafts.size > 0
        and drafts[drafts.size - 1].span.last == start - 1
        and drafts[drafts.size - 1].span.first >= excused.first
    }

    invariant every place: Int {
      is_drafted(drafts, place) == (is_drafted(old drafts, place) or excused.first <= place < start)
    }

    invariant drafts.sum(draft => length(draft.span))
      == (old drafts).sum(draft => length(draft.span)) + start - excused.first

    reign = reign_at(reigns, start)
    prove governor(ledger, start) == reign.governor
    number = reign.governor else panic("an excuse governs every excused place")
    last = min(reign.span.last, excused.last)
    if start > excused.first and are_alike(ledger[drafts[drafts.size - 1].number], ledger[number]) {
      drafts[drafts.size - 1].span.last = last
    } else {
      drafts.push(Draft { span: Span { first: start, last }, number })
    }

    if last == excused.last { return }
    start = last + 1
  }
}

fn are_alike(a: Excuse, b: Excuse) -> Bool { a.kind == b.kind and a.reason == b.reason }

fn add_up<Value>(explanations: [Explanation<Value>]) -> List<Total> {
  claim result.map(total => total.reason) == reasons_in(explanations)
  claim every total in result { total.count == count_for(explanations, total.reason) }
  claim result.sum(total => total.count)
    == explanations.sum(explanation => length(explanation.places))

  var counts = Map<Text, i128>()
  for at, explanation in explanations {
    invariant counts.keys() == reasons_in(explanations[..at])
    invariant every _, count in counts { 0 <= count <= at * (1 << 64) }
    invariant every reason: Text {
      (counts.get(reason) else 0) == count_for(explanations[..at], reason)
    }

    invariant counts.values().sum()
      == explanations[..at].sum(explanation => length(explanation.places))

    counts.get_or_insert(explanation.reason, 0) += explanation.size()
  }

  counts.map((reason, count) => Total { reason, count })
}

// The claims above are written in terms of these definitions, which are never compiled.

spec fn Series.can_explain(self, stretches: [Stretch<Value>]) -> Bool {
  @is_covered_by(stretches) and every stretch in stretches {
    @bounds is some(bounds)
      and is_within(stretch.places, bounds)
      and every place in stretch.places.first..=stretch.places.last {
        if stretch.status == :excused { is_covered(@ledger, place) }
      }
  }
}

// This spells out `is_bare` on purpose. A `proved require` mustn't call code that runs, for the
// reason that series.stet gives.
spec fn are_all_bare(ledger: [Excuse]) -> Bool {
  every excuse in ledger { excuse.kind == :plain and excuse.reason == "" }
}

// Whether the explanation has the ends of one of the stretches, and its kind and reason govern all
// of its places.
spec fn is_bare_copy<Value>(
  ledger: [Excuse],
  stretches: [Stretch<Value>],
  explanation: Explanation<Value>,
) -> Bool {
  (any stretch in stretches {
    explanation.places == stretch.places
      and identical(explanation.first, stretch.first)
      and identical(explanation.last, stretch.last)
  })
    and every place in explanation.places.first..=explanation.places.last {
      is_governed_by(ledger, place, explanation.kind, explanation.reason)
    }
}

spec fn are_explanations_of<Value>(
  stretches: [Stretch<Value>],
  explanations: [Explanation<Value>],
) -> Bool {
  are_widest(explanations)
    and (every place: Int {
      is_explained(explanations, place) == is_excused_in(stretches, place)
    })
    and explanations.sum(explanation => length(explanation.places))
      == stretches.sum(stretch => size_if(:excused, stretch))
}

spec fn is_drafted(drafts: [Draft], place: Int) -> Bool {
  any draft in drafts { draft.span.first <= place <= draft.span.last }
}

// Whether each draft is governed throughout by excuses like its own, and they're in order and as
// wide as possible. This spells out `are_alike` on purpose. It checks the code that calls that, and
// would otherwise share a slip in it.
spec fn are_drafts(ledger: [Excuse], drafts: [Draft]) -> Bool {
  (every draft in drafts {
    draft.number < ledger.size and every place in draft.span.first..=draft.span.last {
      is_governed_by(ledger, place, ledger[draft.number].kind, ledger[draft.number].reason)
    }
  })
    and every j, later in drafts {
      every i in 0..j {
        drafts[i].span.last < later.span.first
          and (drafts[i].span.last + 1 < later.span.first
            or ledger[drafts[i].number].kind != ledger[later.number].kind
            or ledger[drafts[i].number].reason != ledger[later.number].reason)
      }
    }
}
