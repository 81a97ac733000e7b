fn span(first: Int, last: Int) -> Span { Span { first, last } }

fn run(status: Status, first: Int, last: Int) -> Run { Run { status, span: span(first, last) } }

const everything = Span { first: Int.min_value(), last: Int.max_value() }

test "with no arrivals or excuses, the bounds are one gap" {
  expect divide(span(1, 9), [], []) == [run(:missing, 1, 9)]
}

test "neighboring arrivals make one run, however often each came" {
  expect divide(span(1, 6), [0, 2, 3, 3, 4, 7], [])
    == [run(:missing, 1, 1), run(:present, 2, 4), run(:missing, 5, 6)]
}

test "excuses that overlap, nest or touch make one run" {
  expect divide(span(1, 20), [], [span(3, 9), span(4, 5), span(8, 12), span(13, 14)])
    == [run(:missing, 1, 2), run(:excused, 3, 14), run(:missing, 15, 20)]
}

test "an arrival inside an excuse is present" {
  expect divide(span(1, 5), [3], [span(-5, 50)])
    == [run(:excused, 1, 2), run(:present, 3, 3), run(:excused, 4, 5)]
}

test "the bounds can hold every Int" {
  Span { first, last } = everything
  expect everything.size() == i128(1) << 64
  expect divide(everything, [], [everything]) == [run(:excused, first, last)]
  expect divide(everything, [first, last], [])
    == [run(:present, first, first), run(:missing, first + 1, last - 1), run(:present, last, last)]
}
