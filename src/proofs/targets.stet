// Why putting a dish off by one hold at a time finds the second in which it's first overdue.
part of targets

// Whether the dish would be due at `due` if these were its only holds.
spec fn Target.is_due_after(self, holds: [spans.Span], due: Int) -> Bool {
  due > @since and every second: Int {
    used = second - @since - overlap(holds, @since, second)
    if second < due { used < @seconds } else { used == @seconds + second - due }
  }
}

proof fn later_holds_change_nothing(target: Target, held: Spans, done: Int, due: Int) {
  require 0 <= done <= held.runs.size, target.is_due_after(held.runs[..done], due)
  require every hold in held.runs[done..] { hold.from >= due }
  claim every second: Int { (due <= second) == target.has_passed(held, second) } by {
    count_in_parts(held, done, target.since, second)
    count_in_parts(held, done, target.since, due)
    if due <= second { count_in_two(held, target.since, due, second) }
  }
}

proof fn count_in_parts(held: Spans, done: Int, from: Int, to: Int) {
  require 0 <= done <= held.runs.size
  claim held.count(from, to)
    == overlap(held.runs[..done], from, to) + overlap(held.runs[done..], from, to)
  claim overlap(held.runs[done..], from, to) >= 0

  count_by_runs(held, from, to)
}
