// Saying why each excused value is absent, and adding those values up by reason.

part of series

// Divides the excused stretches wherever the governing kind or reason changes.
fn Series.explain(self, reigns: [Reign], stretches: [Stretch<Value>]) -> List<Explanation<Value>> {
  proved require @bounds is some(bounds) and are_reigns_of(bounds, @ledger, reigns)
  proved require @can_explain(stretches)
  claim are_runs_of(stretches, result)
  claim every run in result { @is_true(run) }

  var runs = List<Cover>()
  for at, stretch in stretches {
    invariant every run in runs { @bounds is some(bounds) and is_within(run.span, bounds) }
    invariant every run in runs {
      at > 0
        and run.span.last <= stretches[at - 1].places.last
        and (run.span.last < stretches[at - 1].places.last or stretches[at - 1].status == :excused)
    }

    invariant every place: Int {
      is_in_a_run(runs, place) == is_excused_in(stretches[..at], place)
    }

    invariant runs.sum(run => length(run.span))
      == stretches[..at].sum(done => size_if(:excused, done))

    if stretch.status == :excused { add_runs(edit runs, @ledger, reigns, stretch.places) }
  }

  runs.map(run => Explanation {
    kind: @ledger[run.number].kind,
    reason: @ledger[run.number].reason,
    first: @stepping.value_at(run.span.first),
    last: @stepping.value_at(run.span.last),
    places: run.span,
  })
}

// Gives what `explain` would if every excuse is bare.
fn Series.explain_bare(self, stretches: [Stretch<Value>]) -> List<Explanation<Value>> {
  proved require @can_explain(stretches)
  proved require stretches.size == 0
    or every excuse in @ledger { excuse.kind == :plain and excuse.reason == "" }

  claim are_runs_of(stretches, result)
  claim every run in result { is_bare_copy(@ledger, stretches, run) }

  var explanations = List<Explanation<Value>>()
  explanations.reserve(stretches.count(stretch => stretch.status == :excused))
  for at, stretch in stretches {
    invariant every run in explanations {
      at > 0
        and run.places.last <= stretches[at - 1].places.last
        and (run.places.last < stretches[at - 1].places.last
          or stretches[at - 1].status == :excused)
    }

    if stretch.status == :excused {
      explanations.push(Explanation {
        kind: :plain,
        reason: "",
        first: stretch.first,
        last: stretch.last,
        places: stretch.places,
      })
    }
  }

  explanations
}

// Adds the runs of one excused stretch. Each has the number of its first place's governor.
fn add_runs(edit runs: List<Cover>, ledger: [Excuse], reigns: [Reign], excused: Span) {
  proved require are_consecutive(reigns) and every reign in reigns { is_rightful(reign, ledger) }
  proved require reigns[0].span.first <= excused.first
    and excused.last <= reigns[reigns.size - 1].span.last
  proved require every place in excused.first..=excused.last { is_covered(ledger, place) }
  proved require are_runs(ledger, runs) and every run in runs { run.span.last + 1 < excused.first }
  claim are_runs(ledger, runs)
  claim every run in runs { (old runs).has(run) or is_within(run.span, excused) }
  claim every place: Int {
    is_in_a_run(runs, place)
      == (is_in_a_run(old runs, place) or excused.first <= place <= excused.last)
  }

  claim runs.sum(run => length(run.span))
    == (old runs).sum(run => length(run.span)) + length(excused)
  claim never panics
  claim terminates

  var start = excused.first
  loop {
    decreases excused.last - start
    invariant excused.has(start) and are_runs(ledger, runs)
    invariant every run in runs { run.span.last < start }
    invariant every run in runs { (old runs).has(run) or is_within(run.span, excused) }
    invariant if start == excused.first {
      runs == old runs
    } else {
      runs.size > 0
        and runs[runs.size - 1].span.last == start - 1
        and runs[runs.size - 1].span.first >= excused.first
    }

    invariant every place: Int {
      is_in_a_run(runs, place) == (is_in_a_run(old runs, place) or excused.first <= place < start)
    }

    invariant runs.sum(run => length(run.span))
      == (old runs).sum(run => length(run.span)) + start - excused.first

    reign = reign_at(reigns, start)
    prove governor(ledger, start) == reign.governor
    number = reign.governor else panic("an excuse governs every excused place")
    last = min(reign.span.last, excused.last)
    if start > excused.first and are_alike(ledger[runs[runs.size - 1].number], ledger[number]) {
      runs[runs.size - 1].span.last = last
    } else {
      runs.push(Cover { span: Span { first: start, last }, number })
    }

    if last == excused.last { return }
    start = last + 1
  }
}

fn are_alike(a: Excuse, b: Excuse) -> Bool { a.kind == b.kind and a.reason == b.reason }

fn add_up<Value>(explanations: [Explanation<Value>]) -> List<Total> {
  claim result.map(total => total.reason) == reasons_in(explanations)
  claim every total in result { total.count == count_for(explanations, total.reason) }
  claim result.sum(total => total.count) == explanations.sum(run => length(run.places))

  var counts = Map<Text, i128>()
  for at, explanation in explanations {
    invariant counts.keys() == reasons_in(explanations[..at])
    invariant every _, count in counts { 0 <= count <= at * (1 << 64) }
    invariant every reason: Text {
      (counts.get(reason) else 0) == count_for(explanations[..at], reason)
    }

    invariant counts.values().sum() == explanations[..at].sum(run => length(run.places))

    counts.get_or_insert(explanation.reason, 0) += explanation.size()
  }

  counts.map((reason, count) => Total { reason, count })
}

// The claims above are written in terms of these definitions, which are never compiled.

spec fn Series.can_explain(self, stretches: [Stretch<Value>]) -> Bool {
  @is_covered_by(stretches) and every stretch in stretches {
    @bounds is some(bounds)
      and is_within(stretch.places, bounds)
      and every place in stretch.places.first..=stretch.places.last {
        if stretch.status == :excused { is_covered(@ledger, place) }
      }
  }
}

// Whether the explanation has the ends of one of the stretches, and its kind and reason govern all
// of its places.
spec fn is_bare_copy<Value>(
  ledger: [Excuse],
  stretches: [Stretch<Value>],
  run: Explanation<Value>,
) -> Bool {
  (any stretch in stretches {
    run.places == stretch.places
      and identical(run.first, stretch.first)
      and identical(run.last, stretch.last)
  })
    and every place in run.places.first..=run.places.last {
      is_governed_by(ledger, place, run.kind, run.reason)
    }
}

spec fn are_runs_of<Value>(
  stretches: [Stretch<Value>],
  explanations: [Explanation<Value>],
) -> Bool {
  are_widest(explanations)
    and (every place: Int {
      is_explained(explanations, place) == is_excused_in(stretches, place)
    })
    and explanations.sum(run => length(run.places))
      == stretches.sum(stretch => size_if(:excused, stretch))
}

spec fn is_in_a_run(runs: [Cover], place: Int) -> Bool {
  any run in runs { run.span.first <= place <= run.span.last }
}

// Whether each run is governed throughout by excuses like its own, and they're in order and as wide
// as possible.
spec fn are_runs(ledger: [Excuse], runs: [Cover]) -> Bool {
  (every run in runs {
    run.number < ledger.size and every place in run.span.first..=run.span.last {
      is_governed_by(ledger, place, ledger[run.number].kind, ledger[run.number].reason)
    }
  })
    and every j, later in runs {
      every i in 0..j {
        runs[i].span.last < later.span.first
          and (runs[i].span.last + 1 < later.span.first
            or ledger[runs[i].number].kind != ledger[later.number].kind
            or ledger[runs[i].number].reason != ledger[later.number].reason)
      }
    }
}
