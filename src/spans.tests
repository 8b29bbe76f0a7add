// With so few seconds, generated spans often touch and overlap.
type Tick = Int where 0 <= it <= 20

fn span(from: Int, to: Int) -> Span { Span { from, to } }

test "spans that touch or overlap become one run" {
  set = Spans.of([span(8, 9), span(3, 5), span(1, 3), span(2, 4), span(7, 7)])
  expect set.runs == [span(1, 5), span(8, 9)]
  expect set.gaps_in(span(2, 12)).runs == [span(5, 8), span(9, 12)]
  expect set.seconds_in(span(2, 12)) == 4
}

test "a set agrees with counting each second" (pairs: List<(Tick, Tick)>, from: Tick, to: Tick) {
  var inside = 0, outside = 0
  for second in from..max(from, to) {
    if pairs.any(((start, end)) => start <= second < end) { inside += 1 } else { outside += 1 }
  }

  set = Spans.of(pairs.map(((start, end)) => span(start, end)))
  expect set.seconds_in(span(from, to)) == inside
  expect set.gaps_in(span(from, to)).runs.sum(run => run.seconds()) == outside
}
