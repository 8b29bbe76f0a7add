// The part of the log that a report covers, such as one evening's service.
import ./rounds { Round }

// From `from` up to, but not including, `to`. Either end may be left open.
pub data Period { from: Int? = none, to: Int? = none }

pub const whole_log = Period {}

pub spec fn Period.covers(self, second: Int) -> Bool {
  (if @from is some(from) { from <= second }) and (if @to is some(to) { second < to })
}

// A round goes by when its first plate was ordered, however late it ends.
pub fn Period.has(self, round: Round) -> Bool {
  claim result == @covers(round.span.from)

  if @from is some(from) and round.span.from < from { return false }
  if @to is some(to) { round.span.from < to } else { true }
}

// When one period ends where the next begins, no round is in both, and none falls between them.
pub proof fn no_overlap_or_gap(earlier: Period, later: Period, seam: Int, round: Round) {
  require earlier.to == seam, later.from == seam
  require (earlier.from else seam) <= seam <= (later.to else seam)
  claim not (earlier.has(round) and later.has(round))
  claim (earlier.has(round) or later.has(round))
    == Period { from: earlier.from, to: later.to }.has(round)
}

claim every round: Round { whole_log.has(round) }
