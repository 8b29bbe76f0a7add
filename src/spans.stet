// Stretches of time, in whole seconds since the start of 1970.

// The seconds from `from` up to, but not including, `to`. It's empty unless `to` is later.
pub data Span { from: Int, to: Int }

pub fn Span.seconds(self) -> Int { max(@to - @from, 0) }

pub spec fn covers(spans: [Span], second: Int) -> Bool {
  any span in spans { span.from <= second < span.to }
}

// A set of seconds, kept as runs that are in order and don't overlap.
pub type Spans { pub readonly runs: List<Span> }
  claim every run in @runs { run.from < run.to }
  claim every i in 0..@runs.size {
    every j in 0..i { @runs[j].to <= @runs[i].from }
  }

pub spec fn Spans.has(self, second: Int) -> Bool { covers(@runs, second) }

// Returns the seconds that are in at least one of `spans`.
pub fn Spans.of(spans: [Span]) -> Spans {
  claim every second: Int { result.has(second) == covers(spans, second) }

  in_order = spans.sorted_by(span => span.from)
  var runs = List<Span>()
  for done, span in in_order {
    invariant every run in runs {
      every later in in_order[done..] { run.from <= later.from }
    }

    invariant every second: Int { covers(runs, second) == covers(in_order[..done], second) }

    if span.to <= span.from { continue }
    if not runs.is_empty() and span.from <= runs[runs.size - 1].to {
      edit last = runs[runs.size - 1]
      last.to = max(last.to, span.to)
    } else {
      runs.push(span)
    }
  }

  Spans { runs }
}

// Returns the parts of `window` that are outside this set.
fn Spans.gaps_in(self, window: Span) -> Spans {
  claim every second: Int {
    result.has(second) == (window.from <= second < window.to and not @has(second))
  }

  var gaps = List<Span>(), from = window.from
  for done, run in @runs {
    invariant from == if done == 0 { window.from } else { max(window.from, @runs[done - 1].to) }
    invariant every second: Int {
      covers(gaps, second) == (window.from <= second < min(from, window.to) and not @has(second))
    }

    gaps.push(Span { from, to: min(run.from, window.to) })
    from = max(from, run.to)
  }

  gaps.push(Span { from, to: window.to })
  Spans.of(gaps)
}

// Returns the seconds that are in this set and not in `other`.
pub fn Spans.without(self, other: Spans) -> Spans {
  claim every second: Int {
    result.has(second) == (@has(second) and not other.has(second))
  }

  var kept = List<Span>()
  for done, run in @runs {
    invariant every second: Int {
      covers(kept, second) == (covers(@runs[..done], second) and not other.has(second))
    }

    kept.extend(other.gaps_in(run).runs)
  }

  Spans.of(kept)
}

// Counts the seconds from `from` to `to` that are in this set, one at a time.
pub spec fn Spans.count(self, from: Int, to: Int) -> Int {
  decreases to - from
  claim result == range_list(from, to).count(second => @has(second))
  claim 0 <= result <= max(to - from, 0)

  if to <= from { 0 } else { @count(from, to - 1) + Int(@has(to - 1)) }
}

// Returns how many of `window`'s seconds are in this set.
pub fn Spans.seconds_in(self, window: Span) -> Int {
  claim result == @count(window.from, window.to)

  proof count_by_runs(self, window.from, window.to)
  @runs.sum(run => max(min(run.to, window.to) - max(run.from, window.from), 0))
}

// Returns how many of `window`'s seconds aren't in this set.
pub fn Spans.seconds_outside(self, window: Span) -> Int { window.seconds() - @seconds_in(window) }

pub fn Spans.seconds(self) -> Int {
  @seconds_in(Span { from: Int.min_value(), to: Int.max_value() })
}

pub spec fn overlap(runs: [Span], from: Int, to: Int) -> Int {
  runs.sum(run => max(min(run.to, to) - max(run.from, from), 0))
}

// A second is in one run at most, so adding up the runs counts it only once.
pub proof fn count_by_runs(set: Spans, from: Int, to: Int) {
  decreases to - from
  claim set.count(from, to) == overlap(set.runs, from, to)

  if from < to { count_by_runs(set, from, to - 1) }
}

// A test that only passes on the set's seconds in a window has the same count over any longer time.
pub proof fn count_within(set: Spans, window: Span, from: Int, to: Int, test: fn(Int) -> Bool) {
  require from <= window.from
  require every second in from..to {
    test(second) == (window.from <= second < window.to and set.has(second))
  }

  decreases to - from
  claim range_list(from, to).count(test) == set.count(window.from, min(window.to, to))

  if from < to { count_within(set, window, from, to - 1, test) }
}

pub proof fn count_in_two(set: Spans, from: Int, middle: Int, to: Int) {
  require from <= middle <= to
  decreases to - middle
  claim set.count(from, to) == set.count(from, middle) + set.count(middle, to)

  if middle < to { count_in_two(set, from, middle, to - 1) }
}

pub proof fn count_is_full(set: Spans, from: Int, to: Int) {
  decreases to - from
  claim (set.count(from, to) >= to - from) == every second in from..to { set.has(second) }

  if from < to { count_is_full(set, from, to - 1) }
}
