// The excuses that a series was given, and which of them did nothing.

part of series

// A plain excuse says that its values needn't come, and a void that they mustn't.
pub type ExcuseKind = plain | void

// An excuse that was accepted. It has no places if both ends fall between the same two steps.
pub data Excuse { kind: ExcuseKind, reason: Text, places: Span? }

// Whether the excuse is plain, and has no reason.
fn is_bare(excuse: Excuse) -> Bool { excuse.kind == :plain and excuse.reason == "" }

// Consecutive places, and the number of an excuse for them.
type Cover { span: Span, number: Size }

fn Series.add_excuse(edit self, kind: ExcuseKind, first: Value, last: Value, reason: Str)
    fails RangeError {
  between = @stepping.span_between(first, last)
  @ledger.push(Excuse { kind, reason, places: between })
  if between is some(span) { @excuses.push(span) }
}

// Returns a cover for each excuse that takes anything in, sorted by their first places.
fn sorted_covers(ledger: [Excuse]) -> List<Cover> {
  var covers = List<Cover>()
  for number, excuse in ledger {
    if excuse.places is some(span) { covers.push(Cover { span, number }) }
  }

  covers.sort_by_int(cover => cover.span.first)
  covers
}

fn Series.idle_excuses(self, covers: [Cover], stretches: [Stretch<Value>]) -> List<IdleExcuse> {
  is_needed = find_needed(@ledger.size, covers, stretches)
  var idle = List<IdleExcuse>()
  for number, excuse in @ledger {
    is_idle = match excuse.kind {
      :plain => not is_needed[number]
      :void => not (excuse.places is some(span) and @bounds is some(bounds) and span.meets(bounds))
    }

    if is_idle {
      idle.push(IdleExcuse { number, kind: excuse.kind, reason: excuse.reason })
    }
  }

  idle
}

// Returns whether each of `count` excuses, by number, meets an excused stretch.
fn find_needed<Value>(count: Size, covers: [Cover], stretches: [Stretch<Value>]) -> List<Bool> {
  var is_needed = List.filled(count, false), next = 0
  for cover in covers {
    while next < stretches.size
        and (stretches[next].status != :excused or stretches[next].places.last < cover.span.first) {
      next += 1
    }

    if next < stretches.size and stretches[next].places.meets(cover.span) {
      is_needed[cover.number] = true
    }
  }

  is_needed
}
