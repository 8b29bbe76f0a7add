// Finds the dish that held a table up, and by how long.
import ./attempts { Attempt }
import ./charges { Charges }
import ./spans { Span, Spans }

// Each case holds the position of the attempt that it's about.
pub type Verdict =
  | last(Size)     // it's known to have been the last
  | unknown(Size)  // it may have been, but its time can't be trusted

pub fn judge(attempts: [Attempt]) -> Verdict {
  require not attempts.is_empty()

  // No plate can have been finished after the one that's named.
  claim if result is :last(at) {
    every other in attempts { other.end() <= attempts[at].end() }
  }

  // Nobody is blamed for a plate that was bulk-cleared, or that went out before it was marked.
  claim if result is :last(at) { not attempts[at].is_bulk_cleared }
  claim if result is :last(at)
      and attempts[at].plate.left is some(left)
      and left.way is :picked_up {
    attempts[at].plate.marked is some(done) and done <= left.at
  }

  // The answer is only withheld when a doubtful plate could have outlasted all the trusted ones.
  claim if result is :unknown(at) {
    every other in attempts {
      if other.outcome().is_trusted { other.end() < attempts[at].end() }
    }
  }

  at = attempts.find_max_by(attempt => (attempt.end(), attempt.outcome().is_trusted))
    else panic("there's at least one attempt")
  if attempts[at].outcome().is_trusted { :last(at) } else { :unknown(at) }
}

// Returns the kitchen time in which `last`'s station alone kept the table waiting. That begins once
// every other station has finished, and either another dish is ready or a remake is ordered.
pub fn delay(attempts: [Attempt], last: Attempt, held: Spans) -> Int {
  var from = last.end()
  for other in attempts {
    is_companion = other.plate.dish != last.plate.dish and not other.was_abandoned()
    if is_companion { from = min(from, other.end()) }
    if other.plate.is_remake { from = min(from, other.plate.ordered) }
  }

  for other in attempts {
    if other.station != last.station { from = max(from, other.end()) }
  }

  own = attempts.filter(other => other.station == last.station and other.outcome().is_trusted)
  Charges(own.map(other => other.on_screen()), held).split(Span { from, to: last.end() }).kitchen
}
