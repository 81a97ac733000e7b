// Which excuse governs each place.

part of series

// Consecutive places, and the number of the excuse that governs them, if any covers them.
type Reign { span: Span, governor: Size? }

// An excuse that has begun, and that goes on until `last`.
type Contender { kind: ExcuseKind, number: Size, last: Int }

fn outranks(a: Contender, b: Contender) -> Bool {
  if a.kind == b.kind { a.number > b.number } else { a.kind == :void }
}

// Divides the bounds into reigns, in order. One ends wherever an excuse begins or its governor
// ends.
fn find_reigns(bounds: Span, ledger: [Excuse], covers: [Cover]) -> List<Reign> {
  var reigns = List<Reign>(), contenders = Heap<Contender>(), start = bounds.first, next = 0
  loop {
    while next < covers.size and covers[next].span.first <= start {
      Cover { span, number } = covers[next]
      contenders.push(Contender { kind: ledger[number].kind, number, last: span.last }, outranks)
      next += 1
    }

    leader = leader_at(edit contenders, start)
    var last = bounds.last
    if leader is some(contender) { last = min(last, contender.last) }
    if next < covers.size { last = min(last, covers[next].span.first - 1) }

    reigns.push(Reign { span: Span { first: start, last }, governor: leader?.number })
    if last == bounds.last { return reigns }
    start = last + 1
  }
}

// Returns the highest contender that hasn't ended before `place`. One that has ended is only
// dropped once it comes to the top, so none is ever searched for.
fn leader_at(edit contenders: Heap<Contender>, place: Int) -> Contender? {
  loop {
    top = try contenders.peek()
    if top.last >= place { return top }
    contenders.pop(outranks)
  }
}

// The place has to be within the bounds that the reigns divide.
fn reign_at(reigns: [Reign], place: Int) -> Reign {
  reigns[reigns.partition_point(reign => reign.span.last < place)]
}
