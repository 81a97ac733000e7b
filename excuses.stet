// The excuses that a series was given, and which of them did nothing.

part of series

// A plain excuse says that its values needn't come, and a void that they mustn't.
pub type ExcuseKind = plain | void

// An excuse that was accepted. It has no places if both ends fall between the same two steps.
pub data Excuse { kind: ExcuseKind, reason: Text, places: Span? }

// Whether the excuse is plain, and has no reason.
fn is_bare(excuse: Excuse) -> Bool { excuse.kind == :plain and excuse.reason == "" }

// All the places that one excuse takes in, and that excuse's number.
type Cover { span: Span, number: Size }

fn Series.add_excuse(edit self, kind: ExcuseKind, first: Value, last: Value, reason: Str)
    fails RangeError {
  claim succeeds == @stepping.is_range(first, last)
  claim if fails error { error == @stepping.why_refused(first, last) }
  claim if succeeds { @has_added(old self, kind, first, last, reason) }
  claim if fails { identical(self, old self) }
  claim @bounds == old @bounds and identical(@stepping, old @stepping)
  claim span_count(@ledger) <= span_count(old @ledger) + 1

  between = @stepping.span_between(first, last)
  @ledger.push(Excuse { kind, reason, places: between })
  if between is some(span) { @excuses.push(span) }
}

// Returns a cover for each excuse that takes anything in, sorted by their first places.
fn sorted_covers(ledger: [Excuse]) -> List<Cover> {
  claim are_covers_of(ledger, result)
  claim result.size == span_count(ledger)

  var covers = List<Cover>()
  for number, excuse in ledger {
    if excuse.places is some(span) { covers.push(Cover { span, number }) }
  }

  covers.sort_by_int(cover => cover.span.first)
  covers
}

fn Series.idle_excuses(self, covers: [Cover], stretches: [Stretch<Value>]) -> List<IdleExcuse> {
  proved require are_covers_of(@ledger, covers) and are_ascending(stretches)
  claim @are_the_idle(result, stretches)

  is_needed = find_needed(@ledger, covers, stretches)
  var idle = List<IdleExcuse>()
  for number, excuse in @ledger {
    is_idle = match excuse.kind {
      :plain => not is_needed[number]
      :void => not (excuse.places is some(span) and @bounds is some(bounds) and span.meets(bounds))
    }

    if is_idle {
      idle.push(IdleExcuse { number, kind: excuse.kind, reason: excuse.reason })
    }
  }

  idle
}

// Returns whether each excuse, by number, meets an excused stretch.
fn find_needed<Value>(
  ledger: [Excuse],
  covers: [Cover],
  stretches: [Stretch<Value>],
) -> List<Bool> {
  proved require are_covers_of(ledger, covers) and are_ascending(stretches)
  claim result.size == ledger.size
  claim every number, excuse in ledger { result[number] == excuse.is_needed(stretches) }

  var is_needed = List.filled(ledger.size, false), next = 0
  for at, cover in covers {
    invariant every i in 0..next {
      stretches[i].status != :excused
        or (at > 0 and stretches[i].places.last < covers[at - 1].span.first)
    }

    invariant every i in 0..at {
      if ledger[covers[i].number].is_needed(stretches) { is_needed[covers[i].number] }
    }

    while next < stretches.size
        and (stretches[next].status != :excused or stretches[next].places.last < cover.span.first) {
      next += 1
    }

    if next < stretches.size and stretches[next].places.meets(cover.span) {
      is_needed[cover.number] = true
    }
  }

  is_needed
}

// The claims above are written in terms of these definitions, which are never compiled.

spec fn are_covers_of(ledger: [Excuse], covers: [Cover]) -> Bool {
  covers.sorted((a, b) => a.span.first < b.span.first)
    and (every cover in covers {
      cover.number < ledger.size and ledger[cover.number].places == cover.span
    })
    and every number, excuse in ledger {
      if excuse.places is not none {
        any cover in covers { cover.number == number }
      }
    }
}
