// The part of the log that a report covers, such as one evening's service.
import ./rounds { Round }

// From `from` up to, but not including, `to`. Either end may be left open.
pub data Period { from: Int? = none, to: Int? = none }

pub const whole_log = Period {}

// A round goes by when its first plate was ordered, however late it ends.
pub fn Period.has(self, round: Round) -> Bool {
  if @from is some(from) and round.span.from < from { return false }
  if @to is some(to) { round.span.from < to } else { true }
}
