// Judges a round by its dishes' targets: how late it was, and which stations are to blame.
part proofs/lateness

import ./attempts { Attempt, could_be, surely_cooking }
import ./blame { Blame, Delay, chargeable_time }
import ./events { Station }
import ./history { forever }
import ./spans { Span, Spans, count_in_two, count_within }

spec fn is_overdue(attempt: Attempt, held: Spans, second: Int) -> Bool {
  attempt.target is some(target) and target.has_passed(held, second)
}

// Whether the round is on hold, or has a plate on a screen that isn't overdue.
spec fn is_excused(attempts: [Attempt], held: Spans, second: Int) -> Bool {
  held.has(second) or any attempt in attempts {
    attempt.is_on_screen(second) and not is_overdue(attempt, held, second)
  }
}

// Whether the round is late, with a trusted one of `plates` on a screen.
spec fn is_late(plates: [Attempt], attempts: [Attempt], held: Spans, second: Int) -> Bool {
  not is_excused(attempts, held, second)
    and any plate in plates { plate.is_trusted() and plate.is_on_screen(second) }
}

spec fn late_between(
  plates: [Attempt],
  attempts: [Attempt],
  held: Spans,
  from: Int,
  to: Int,
) -> Int {
  range_list(from, to).count(second => is_late(plates, attempts, held, second))
}

spec fn late_seconds(plates: [Attempt], attempts: [Attempt], held: Spans) -> Int {
  late_between(plates, attempts, held, Int.min_value(), forever)
}

spec fn plates_at(station: Station, attempts: [Attempt]) -> List<Attempt> {
  attempts.filter(attempt => attempt.station == station)
}

spec fn delay_of(station: Station, attempts: [Attempt], held: Spans) -> Int {
  late_seconds(plates_at(station, attempts), attempts, held)
}

// How long a plate sat during the station's delay, unless it's the station's own and was remade.
spec fn sat_for(station: Station, plate: Attempt, attempts: [Attempt], held: Spans) -> Int {
  sat = chargeable_time(plate, station) else return 0
  late_between(plates_at(station, attempts), attempts, held, sat.from, sat.to)
}

spec fn is_measured(delay: Delay, attempts: [Attempt], held: Spans) -> Bool {
  station = delay.station
  named = attempts.get(delay.named) else return false
  named.station == station
    and named.is_trusted()
    and late_seconds([named], attempts, held) > 0
    and delay.seconds == delay_of(station, attempts, held)
    and delay.others_sat == attempts.sum(plate => sat_for(station, plate, attempts, held))
    and every other in plates_at(station, attempts) {
      late_seconds([other], attempts, held) <= late_seconds([named], attempts, held)
    }
}

// Whether each figure follows from the round's plates and the course's holds.
pub spec fn is_judged(judged: Blame, attempts: [Attempt], held: Spans) -> Bool {
  opaque
  judged.verdict is :late_by(seconds)
    and seconds == late_seconds(attempts, attempts, held)
    and (every delay in judged.delays { is_measured(delay, attempts, held) })
    and every station: Station {
      judged.delays.count(delay => delay.station == station)
        == Int(delay_of(station, attempts, held) > 0)
    }
}

// Every plate has to have a target.
pub fn judge(attempts: [Attempt], held: Spans) -> Blame {
  claim is_judged(result, attempts, held)

  seconds = late_for(attempts, attempts, held).seconds()
  var delays = List<Delay>()
  for station in Station.all {
    if delay_at(station, attempts, held) is some(delay) { delays.push(delay) }
  }

  Blame { verdict: :late_by(seconds), delays }
}

fn delay_at(station: Station, attempts: [Attempt], held: Spans) -> Delay? {
  claim (result is not none) == (delay_of(station, attempts, held) > 0)
  claim if result is some(delay) {
    delay.station == station and is_measured(delay, attempts, held)
  }

  own = attempts.filter(attempt => attempt.station == station)
  late = late_for(own, attempts, held)
  seconds = late.seconds()
  if seconds == 0 { return none }

  named = attempts.find_max_by(attempt => {
    can_be_named = attempt.station == station and attempt.doubt() is none
    (can_be_named, if can_be_named { late.seconds_in(attempt.on_screen()) } else { 0 })
  }) else panic("a late second has a plate")

  proof is_latest(attempts[named], own, late, attempts, held)

  Delay { station, named, seconds, others_sat: blame.others_sat(attempts, station, during: late) }
}

// Returns the round's late seconds in which a trusted one of `plates` is on a screen.
fn late_for(plates: [Attempt], attempts: [Attempt], held: Spans) -> Spans {
  claim every second: Int {
    result.has(second) == is_late(plates, attempts, held, second)
  }

  claim every from: Int {
    every to: Int {
      result.count(from, to) == late_between(plates, attempts, held, from, to)
    }
  }

  cooking = surely_cooking(plates, held)
  cooking.without(Spans.of(attempts.map(attempt => within_target(attempt, held))))
}

// The time in which the plate is on its screen and isn't overdue yet.
fn within_target(attempt: Attempt, held: Spans) -> Span {
  claim every second: Int {
    (result.from <= second < result.to)
      == (attempt.is_on_screen(second) and not is_overdue(attempt, held, second))
  }

  target = attempt.target else panic("every plate has a target")
  Span { from: attempt.plate.ordered, to: min(attempt.end(), target.due(held)) }
}

// A plate that was its dish's first, and left its screen within its target, is never named.
pub proof fn within_target_is_never_blamed(
  delay: Delay,
  named: Attempt,
  attempts: [Attempt],
  held: Spans,
) {
  require is_measured(delay, attempts, held), attempts.get(delay.named) == named

  spec ordered = named.plate.ordered
  spec end = named.end()
  claim if named.target is some(target) and target.since == ordered {
    end - ordered - held.count(ordered, end) > target.seconds
  }

  // Its target had passed before one of its late seconds, and it cooked through that second too.
  second = a_late_second([named], attempts, held)
  prove is_overdue(named, held, second)
  count_in_two(held, ordered, second + 1, end)
}

// Whenever the doubtful plates were really done, the round and each station were at least as late.
pub proof fn never_overstated(logged: [Attempt], real: [Attempt], held: Spans, station: Station) {
  require logged.size == real.size
  require every i, attempt in logged {
    could_be(attempt, real[i]) and real[i].target == attempt.target
  }

  claim late_seconds(logged, logged, held) <= late_seconds(real, real, held)
  claim delay_of(station, logged, held) <= delay_of(station, real, held)

  prove every second: Int {
    if is_excused(real, held, second) { is_excused(logged, held, second) }
  }

  prove every second: Int {
    if is_late(plates_at(station, logged), logged, held, second) {
      is_late(plates_at(station, real), real, held, second)
    }
  }
}
