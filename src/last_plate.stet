// Judges a round without targets: which plate was last, and what its station cost the table.
import ./attempts { Attempt, could_be, is_sure_time, sure_seconds, surely_cooking }
import ./blame { Blame, Delay, Verdict, chargeable_time }
import ./events { Station }
import ./history { forever }
import ./spans { Span, Spans, count_is_full, count_within }

// A plate that's voided this soon after its order was a slip at the till.
const slip_seconds = 60

// Whether the verdict and each figure follow from the round's plates and the course's holds.
pub spec fn is_judged(judged: Blame, attempts: [Attempt], held: Spans) -> Bool {
  opaque
  if not is_right(judged.verdict, attempts, held) { return false }
  :last(at) = judged.verdict else return judged.delays.is_empty()
  last = attempts[at]
  seconds = delay_seconds(attempts, last, held)
  judged.delays.size == Int(seconds > 0) and every delay in judged.delays {
    delay.station == last.station
      and delay.named == at
      and delay.seconds == seconds
      and delay.others_sat == sat_seconds(attempts, held, last.station)
  }
}

// `cooking` is the time in which any of the plates was surely cooking.
pub fn judge(attempts: [Attempt], held: Spans, cooking: Spans) -> Blame {
  proved require is_sure_time(cooking, attempts, held)
  claim is_judged(result, attempts, held)

  verdict = find_last(attempts, held)
  :last(at) = verdict else return Blame { verdict, delays: [] }
  last = attempts[at]
  seconds = measure_delay(attempts, last, held)
  if seconds == 0 { return Blame { verdict, delays: [] } }

  others_sat = blame.others_sat(attempts, last.station, during: cooking)
  Blame { verdict, delays: [Delay { station: last.station, named: at, seconds, others_sat }] }
}

// Whether the plate can't be taken as the last, and no other station's delay waits for it.
spec fn is_passed_over(attempt: Attempt, held: Spans) -> Bool {
  is_slip = attempt.voided is some(at) and at <= attempt.plate.ordered + slip_seconds
  attempt.is_trusted() and (is_slip or attempt.was_only_on_hold(held))
}

fn can_be_last(attempt: Attempt, held: Spans) -> Bool {
  claim result == not is_passed_over(attempt, held)

  if attempt.doubt() is not none { return true }
  if attempt.voided is some(at) and at - attempt.plate.ordered <= slip_seconds { return false }

  proof count_is_full(held, attempt.plate.ordered, attempt.end())
  held.seconds_outside(attempt.on_screen()) > 0
}

spec fn is_right(verdict: Verdict, attempts: [Attempt], held: Spans) -> Bool {
  match verdict {
    // Only a plate that's passed over can have been finished after the one that's named.
    :last(at) => attempts.get(at) is some(last)
      and last.is_trusted()
      and not is_passed_over(last, held)
      and every other in attempts { is_passed_over(other, held) or other.end() <= last.end() }

    // The answer is only withheld when a doubtful plate could have outlasted all the trusted ones
    // that aren't passed over.
    :unknown(at, _) => attempts.get(at) is some(doubtful)
      and not doubtful.is_trusted()
      and every other in attempts {
        not other.is_trusted() or is_passed_over(other, held) or other.end() < doubtful.end()
      }

    :nobody(_) => every attempt in attempts { is_passed_over(attempt, held) }
    :late_by(_) => false
  }
}

fn find_last(attempts: [Attempt], held: Spans) -> Verdict {
  require not attempts.is_empty()
  claim is_right(result, attempts, held)

  at = attempts.find_max_by(
    attempt => (can_be_last(attempt, held), attempt.end(), attempt.doubt() is none)
  ) else panic("there's at least one attempt")
  if not can_be_last(attempts[at], held) { return :nobody(at) }
  if attempts[at].doubt() is some(doubt) { :unknown(at, doubt) } else { :last(at) }
}

// Whether `last`'s station alone kept the table waiting in this second.
spec fn is_holding_up(attempts: [Attempt], last: Attempt, held: Spans, second: Int) -> Bool {
  is_cooking = any own in attempts {
    own.station == last.station and own.is_trusted() and own.is_on_screen(second)
  }

  is_cooking
    and is_alone(attempts, last, held, second)
    and is_awaited(attempts, last, second)
    and not last.is_over(second)
    and not held.has(second)
}

// Every other station has finished, even if its doubtful plates took as long as they could have.
spec fn is_alone(attempts: [Attempt], last: Attempt, held: Spans, second: Int) -> Bool {
  every other in attempts {
    other.station == last.station or other.is_over(second) or is_passed_over(other, held)
  }
}

// Either another dish is ready, or a remake has been ordered.
spec fn is_awaited(attempts: [Attempt], last: Attempt, second: Int) -> Bool {
  any other in attempts {
    (other.plate.dish != last.plate.dish and other.is_over(second) and not other.is_scrapped())
      or (other.plate.is_remake and other.plate.ordered <= second)
  }
}

spec fn delay_seconds(attempts: [Attempt], last: Attempt, held: Spans) -> Int {
  range_list(Int.min_value(), forever).count(second => is_holding_up(attempts, last, held, second))
}

// Returns the kitchen time in which `last`'s station alone kept the table waiting.
fn measure_delay(attempts: [Attempt], last: Attempt, held: Spans) -> Int {
  claim result == delay_seconds(attempts, last, held)

  window = Span { from: start_of_delay(attempts, last, held), to: last.end() }
  cooking = surely_cooking(attempts.filter(other => other.station == last.station), held)

  proof count_within(
    cooking,
    window,
    Int.min_value(),
    forever,
    second => is_holding_up(attempts, last, held, second),
  )
  cooking.seconds_in(window)
}

fn start_of_delay(attempts: [Attempt], last: Attempt, held: Spans) -> Int {
  claim every second in Int.min_value()..last.end() {
    (result <= second)
      == (is_alone(attempts, last, held, second) and is_awaited(attempts, last, second))
  }

  var from = last.end()
  for other in attempts {
    is_companion = other.plate.dish != last.plate.dish and not other.was_scrapped()
    if is_companion { from = min(from, other.end()) }
    if other.plate.is_remake { from = min(from, other.plate.ordered) }
  }

  for other in attempts {
    if other.station != last.station and can_be_last(other, held) { from = max(from, other.end()) }
  }

  from
}

// The time that the round's finished plates are known to have waited on the kitchen, added up.
spec fn sat_seconds(attempts: [Attempt], held: Spans, blamed: Station) -> Int {
  attempts.sum(plate => sat_for(blamed, plate, attempts, held))
}

spec fn sat_for(blamed: Station, plate: Attempt, attempts: [Attempt], held: Spans) -> Int {
  sat = chargeable_time(plate, blamed) else return 0
  sure_seconds(attempts, held, sat.from, sat.to)
}

// Whenever the doubtful plates were really done, a station is never charged more than it cost.
pub proof fn never_overstated(logged: [Attempt], real: [Attempt], last: Attempt, held: Spans) {
  require logged.size == real.size, every i in 0..logged.size { could_be(logged[i], real[i]) }
  claim delay_seconds(logged, last, held) <= delay_seconds(real, last, held)
  claim sat_seconds(logged, held, last.station) <= sat_seconds(real, held, last.station)
}
