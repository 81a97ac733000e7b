// Which excuse governs each place.

part of series

// Consecutive places, and the number of the excuse that governs them, if any covers them.
type Reign { span: Span, governor: Size? }

// An excuse that has begun, and that goes on until `last`.
type Contender { kind: ExcuseKind, number: Size, last: Int }

fn outranks(a: Contender, b: Contender) -> Bool {
  if a.kind == b.kind { a.number > b.number } else { a.kind == :void }
}

// Divides the bounds into reigns, in order. One ends wherever an excuse begins or its governor
// ends.
fn find_reigns(bounds: Span, ledger: [Excuse], covers: [Cover]) -> List<Reign> {
  proved require are_covers_of(ledger, covers)
  claim are_reigns_of(bounds, ledger, result)
  claim terminates

  var reigns = List<Reign>(), contenders = Heap<Contender>(), start = bounds.first, next = 0
  loop {
    decreases bounds.last - start
    invariant if reigns.size == 0 {
      start == bounds.first
    } else {
      reigns[0].span.first == bounds.first and reigns[reigns.size - 1].span.last == start - 1
    }

    invariant every i in 1..reigns.size { reigns[i].span.first == reigns[i - 1].span.last + 1 }
    invariant is_heap(contenders.items(), outranks)
    invariant have_begun(contenders.items(), ledger, start)
    invariant are_contending(covers, next, contenders.items(), start)

    while next < covers.size and covers[next].span.first <= start {
      invariant is_heap(contenders.items(), outranks)
      invariant have_begun(contenders.items(), ledger, start)
      invariant are_contending(covers, next, contenders.items(), start)

      Cover { span, number } = covers[next]
      contenders.push(Contender { kind: ledger[number].kind, number, last: span.last }, outranks)
      next += 1
    }

    leader = leader_at(edit contenders, start)
    var last = bounds.last
    if leader is some(contender) { last = min(last, contender.last) }
    if next < covers.size { last = min(last, covers[next].span.first - 1) }

    reign = Reign { span: Span { first: start, last }, governor: leader?.number }
    prove every place in start..=last { governor(ledger, place) == reign.governor } by {
      // No excuse begins inside the reign, so none can outrank the leader there.
      the_leader_governs(ledger, covers, next, contenders.items(), leader, start, place)
    }

    reigns.push(reign)
    if last == bounds.last { return reigns }
    start = last + 1
  }
}

// Returns the highest contender that hasn't ended before `place`. One that has ended is only
// dropped once it comes to the top, so none is ever searched for.
fn leader_at(edit contenders: Heap<Contender>, place: Int) -> Contender? {
  claim if is_heap((old contenders).items(), outranks) {
    is_heap(contenders.items(), outranks) and is_leader(result, contenders.items(), place)
  }

  claim only_lost_the_ended(contenders.items(), (old contenders).items(), place)
  claim terminates

  loop {
    decreases contenders.size

    top = try contenders.peek()
    if top.last >= place { return top }
    contenders.pop(outranks)
  }
}

fn reign_at(reigns: [Reign], place: Int) -> Reign {
  proved require are_consecutive(reigns)
  proved require reigns[0].span.first <= place <= reigns[reigns.size - 1].span.last
  claim reigns.has(result) and result.span.first <= place <= result.span.last

  reigns[reigns.partition_point(reign => reign.span.last < place)]
}

// The claims above are written in terms of these definitions, which are never compiled.

spec fn are_consecutive(reigns: [Reign]) -> Bool {
  reigns.size > 0
    and every i in 1..reigns.size { reigns[i].span.first == reigns[i - 1].span.last + 1 }
}

spec fn is_rightful(reign: Reign, ledger: [Excuse]) -> Bool {
  every place in reign.span.first..=reign.span.last { governor(ledger, place) == reign.governor }
}

spec fn are_reigns_of(bounds: Span, ledger: [Excuse], reigns: [Reign]) -> Bool {
  are_consecutive(reigns)
    and reigns[0].span.first == bounds.first
    and reigns[reigns.size - 1].span.last == bounds.last
    and every reign in reigns { is_rightful(reign, ledger) }
}

// Whether each contender is an excuse that begins no later than `place`.
spec fn have_begun(contenders: [Contender], ledger: [Excuse], place: Int) -> Bool {
  every contender in contenders {
    contender.number < ledger.size
      and ledger[contender.number].kind == contender.kind
      and ledger[contender.number].places is some(span)
      and span.first <= place
      and span.last == contender.last
  }
}

// Whether each of the first `count` covers is a contender, unless it ends before `place`.
spec fn are_contending(covers: [Cover], count: Int, contenders: [Contender], place: Int) -> Bool {
  every i, cover in covers {
    if i < count and cover.span.last >= place {
      any contender in contenders { contender.number == cover.number }
    }
  }
}

spec fn only_lost_the_ended(now: [Contender], before: [Contender], place: Int) -> Bool {
  (every contender in now { before.has(contender) })
    and every contender in before { contender.last < place or now.has(contender) }
}

spec fn is_leader(leader: Contender?, contenders: [Contender], place: Int) -> Bool {
  top = leader else return contenders.size == 0
  contenders.has(top)
    and top.last >= place
    and every other in contenders { not outranks(other, top) }
}

// The leader at `start` governs until it ends, or the next excuse begins.
proof fn the_leader_governs(
  ledger: [Excuse],
  covers: [Cover],
  next: Int,
  contenders: [Contender],
  leader: Contender?,
  start: Int,
  place: Int,
) {
  require are_covers_of(ledger, covers) and 0 <= next <= covers.size
  require have_begun(contenders, ledger, start) and are_contending(covers, next, contenders, start)
  require is_leader(leader, contenders, place)
  require start <= place and (next == covers.size or place < covers[next].span.first)
  claim governor(ledger, place) == leader?.number

  // Every excuse that covers the place has begun and hasn't ended, so the leader was ranked with
  // it.
  prove every number, excuse in ledger {
    if excuse.covers(place) {
      any contender in contenders { contender.number == number }
    }
  }
}
