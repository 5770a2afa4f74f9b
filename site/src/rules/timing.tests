test "a span has to lie inside the plan" {
  expect Span.lasting(4300, 20) == Span { start: 4300, end: 4320 }
  expect Span.lasting(4300, 21) is none
  expect Span.lasting(-1, 20) is none
  expect Span.lasting(10, -1) is none
  expect Span.lasting(10, Int.max_value()) is none
}

test "spans that only touch don't overlap" {
  early = Span { start: 0, end: 10 }
  expect not early.overlaps(Span { start: 10, end: 20 })
  expect early.overlaps(Span { start: 9, end: 20 })
}

test "runs are found at both ends of a span and in its middle" {
  runs = Span { start: 2, end: 10 }.runs_where(minute => minute is 1 | 2 | 5 | 6 | 9 | 10)
  expect runs.map(run => (run.start, run.end)) == [(2, 3), (5, 7), (9, 10)]
  expect whole_plan.runs_where(_ => false).is_empty()
}
