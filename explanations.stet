// Saying why each excused value is absent, and adding those values up by reason.

part of series

// Divides the excused stretches wherever the governing kind or reason changes.
fn Series.explain(self, reigns: [Reign], stretches: [Stretch<Value>]) -> List<Explanation<Value>> {
  var runs = List<Cover>()
  for stretch in stretches {
    if stretch.status == :excused { add_runs(edit runs, @ledger, reigns, stretch.places) }
  }

  runs.map(run => Explanation {
    kind: @ledger[run.number].kind,
    reason: @ledger[run.number].reason,
    first: @stepping.value_at(run.span.first),
    last: @stepping.value_at(run.span.last),
    places: run.span,
  })
}

// Gives what `explain` would if every excuse is bare.
fn explain_bare<Value: Owned + Copy>(stretches: [Stretch<Value>]) -> List<Explanation<Value>> {
  var explanations = List<Explanation<Value>>()
  explanations.reserve(stretches.count(stretch => stretch.status == :excused))
  for stretch in stretches {
    if stretch.status == :excused {
      explanations.push(Explanation {
        kind: :plain,
        reason: "",
        first: stretch.first,
        last: stretch.last,
        places: stretch.places,
      })
    }
  }

  explanations
}

// Adds the runs of one excused stretch. Each has the number of its first place's governor.
fn add_runs(edit runs: List<Cover>, ledger: [Excuse], reigns: [Reign], excused: Span) {
  var start = excused.first
  loop {
    reign = reign_at(reigns, start)
    number = reign.governor else panic("an excuse governs every excused place")
    last = min(reign.span.last, excused.last)
    if start > excused.first and are_alike(ledger[runs[runs.size - 1].number], ledger[number]) {
      runs[runs.size - 1].span.last = last
    } else {
      runs.push(Cover { span: Span { first: start, last }, number })
    }

    if last == excused.last { return }
    start = last + 1
  }
}

fn are_alike(a: Excuse, b: Excuse) -> Bool { a.kind == b.kind and a.reason == b.reason }

fn add_up<Value>(explanations: [Explanation<Value>]) -> List<Total> {
  var counts = Map<Text, i128>()
  for explanation in explanations {
    counts.get_or_insert(explanation.reason, 0) += explanation.size()
  }

  counts.map((reason, count) => Total { reason, count })
}
