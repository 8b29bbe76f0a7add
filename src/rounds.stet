// Works out how long each course waited, and why. A course usually goes out in one round. A dish
// that's added or sent back after all the others have left the kitchen starts another.
part fairness, proofs/rounds

import ./attempts { Attempt, as_logged, could_be, sure_seconds, surely_cooking, time_on_pass }
import ./charges { Charges, Wait }
import ./clears { Clear, Rule }
import ./events { Station }
import ./history { CourseId, History, PlateId, forever }
import ./last_plate { Verdict }
import ./lateness { Lateness }
import ./spans { Span, Spans }
import ./targets { Targets }

pub data Round {
  course: CourseId,
  number: Int,
  span: Span,  // from the first order until the last plate left, which may be forever
  attempts: List<Attempt>,
  wait: Wait?,  // none if the log doesn't show when it ended
  verdict: Verdict,
  delay: Int,  // what the last plate's station cost the table, or 0 if the last isn't known
  lateness: Lateness?,  // with targets, this is reported in place of `verdict` and `delay`
  cooling: List<Cooling>,
}

// A finished plate's time on the pass. `surely_kitchen` leaves out of `wait.kitchen` the seconds
// when only doubtful plates were on a screen, since those may have been done already.
pub data Cooling { attempt: Attempt, wait: Wait, surely_kitchen: Int }

pub fn Cooling.was_remade(self) -> Bool { @attempt.plate.left?.way == :replaced }

// What this adds to the blamed station's Others sat. Its own remade plate isn't one of the others.
pub fn Cooling.charged_to(self, blamed: Station) -> Int {
  if @attempt.was_remade_by(blamed) { 0 } else { @surely_kitchen }
}

// The seconds in which at least one of the plates was on a screen, and the course wasn't on hold.
spec fn kitchen_seconds(attempts: [Attempt], held: Spans, from: Int, to: Int) -> Int {
  range_list(from, to).count(second => is_kitchens(attempts, held, second))
}

spec fn is_kitchens(attempts: [Attempt], held: Spans, second: Int) -> Bool {
  not held.has(second) and any attempt in attempts { attempt.is_on_screen(second) }
}

// Whether `wait` gives each second to the kitchen, the hold or the pickup, and to just one.
spec fn divides(wait: Wait, attempts: [Attempt], held: Spans, from: Int, to: Int) -> Bool {
  wait.kitchen == kitchen_seconds(attempts, held, from, to)
    and wait.held == held.count(from, to)
    and wait.pickup == max(to - from, 0) - wait.kitchen - wait.held
    and wait.pickup >= 0
}

spec fn lists_all_that_sat(plates: [Cooling], attempts: [Attempt]) -> Bool {
  plates.map(plate => plate.attempt)
    == attempts.filter(attempt => time_on_pass(attempt) is not none)
}

spec fn Cooling.is_measured(self, attempts: [Attempt], held: Spans) -> Bool {
  time_on_pass(@attempt) is some(sat)
    and divides(@wait, attempts, held, sat.from, sat.to)
    and @surely_kitchen == sure_seconds(attempts, held, sat.from, sat.to)
}

// The time that the round's finished plates are known to have waited on the kitchen, added up. It
// leaves out the blamed station's own plates that sat until they were remade.
pub spec fn Round.others_sat(self, held: Spans, blamed: Station) -> Int {
  @attempts.sum(attempt => sat_for_kitchen(attempt, @attempts, held, blamed))
}

spec fn sat_for_kitchen(
  attempt: Attempt,
  attempts: [Attempt],
  held: Spans,
  blamed: Station,
) -> Int {
  if attempt.station == blamed and attempt.plate.left?.way != :picked_up { return 0 }
  sat = time_on_pass(attempt) else return 0
  sure_seconds(attempts, held, sat.from, sat.to)
}

// Whenever the doubtful plates were really done, the others sat at least as long as is charged.
pub proof fn others_sat_is_never_overstated(
  logged: Round,
  real: Round,
  held: Spans,
  blamed: Station,
) {
  require logged.attempts.size == real.attempts.size
  require every i, attempt in logged.attempts { could_be(attempt, real.attempts[i]) }
  claim logged.others_sat(held, blamed) <= real.others_sat(held, blamed)
}

// Whether each of the round's figures follows from its plates and the course's holds.
pub spec fn Round.is_measured(self, held: Spans) -> Bool {
  opaque
  is_wait_right = if @wait is some(wait) {
    divides(wait, @attempts, held, @span.from, @span.from + wait.kitchen + wait.held + wait.pickup)
  }

  is_delay_right = if @verdict is :last(at) {
    @attempts.get(at) is some(last) and @delay == last_plate.delay_seconds(@attempts, last, held)
  } else {
    @delay == 0
  }

  is_wait_right
    and last_plate.is_right(@verdict, @attempts, held)
    and is_delay_right
    and lateness.is_judged(@lateness, @attempts, held)
    and (every plate in @cooling { plate.is_measured(@attempts, held) })
    and lists_all_that_sat(@cooling, @attempts)
    and every blamed: Station {
      @cooling.sum(plate => plate.charged_to(blamed)) == @others_sat(held, blamed)
    }
}

pub spec fn Round.is_measured_in(self, past: History) -> Bool {
  past.courses.get(Int(@course)) is some(course) and @is_measured(course.held())
}

pub spec fn plates_in(rounds: [Round]) -> List<PlateId> {
  rounds.flat_map(round => round.attempts.map(attempt => attempt.id))
}

pub spec fn Round.is_drawn_from(
  self,
  past: History,
  found: [Clear],
  rule: Rule,
  menu: Targets?,
) -> Bool {
  every attempt in @attempts {
    attempt.is_in(past, @course)
      and attempt == as_logged(past, rule, menu, attempt.id, clears.includes(found, attempt.id))
  }
}

pub spec fn Round.first_order(self) -> Int? { @attempts.first()?.plate.ordered }

// Returns every course's rounds, in the order that they began.
pub fn analyze(past: History, found: [Clear], rule: Rule, menu: Targets? = none) -> List<Round> {
  claim every round in result {
    round.is_measured_in(past) and round.is_drawn_from(past, found, rule, menu)
  }

  claim every round in result { round.first_order() == round.span.from }

  // Each plate is in just one round.
  claim is_permutation(plates_in(result), past.all_plates())

  var cleared = Set<PlateId>()
  for done, clear in found {
    invariant every id: PlateId { cleared.has(id) == clears.includes(found[..done], id) }

    cleared.extend(clear.plates)
  }

  var rounds = List<Round>()
  for id: CourseId, course in past.courses {
    invariant every round in rounds {
      round.is_measured_in(past) and round.is_drawn_from(past, found, rule, menu)
    }

    invariant every round in rounds { round.first_order() == round.span.from }

    held = course.held()
    attempts =
      course.plates.map(plate => Attempt(past, rule, menu, plate, cleared.has(plate), held))
    prove attempts.map(attempt => attempt.id) == course.plates

    rounds.append(measure_course(id, attempts, held))
  }

  spec unsorted = rounds
  rounds.sort_by_int(round => round.span.from)
  proof same_plates(rounds, unsorted)
  rounds
}

fn measure_course(course: CourseId, attempts: [Attempt], held: Spans) -> List<Round> {
  claim every round in result {
    round.course == course
      and round.first_order() == round.span.from
      and round.is_measured(held)
      and every attempt in round.attempts { attempts.has(attempt) }
  }

  claim plates_in(result) == attempts.map(attempt => attempt.id)

  groups = split_into_rounds(attempts)
  var rounds = List<Round>()
  for index, (span, group) in groups {
    invariant plates_in(rounds)
      == groups[..index].flat_map(done => done.1).map(attempt => attempt.id)

    rounds.push(measure(course, index + 1, span, group, held))
  }

  rounds
}

fn split_into_rounds(attempts: [Attempt]) -> List<(Span, List<Attempt>)> {
  claim result.flat_map(group => group.1) == attempts
  claim every group in result { group.1.first()?.plate.ordered == group.0.from }

  var groups = List<(Span, List<Attempt>)>()
  for done, attempt in attempts {
    invariant groups.flat_map(group => group.1) == attempts[..done]

    if groups.last() is some((span, _)) and attempt.plate.ordered <= span.to {
      edit open = groups[groups.size - 1]
      open.0.to = max(open.0.to, attempt.left_at())
      open.1.push(attempt)
    } else {
      groups.push((Span { from: attempt.plate.ordered, to: attempt.left_at() }, [attempt]))
    }
  }

  groups
}

fn measure(course: CourseId, number: Int, span: Span, attempts: [Attempt], held: Spans) -> Round {
  claim result.course == course and result.span == span and result.attempts == attempts
  claim result.is_measured(held)

  charges = charges_for(attempts, held)
  verdict = last_plate.judge(attempts, held)
  Round {
    course,
    number,
    span,
    attempts,
    wait: end_of_wait(attempts).map(to => charges.split(Span { from: span.from, to })),
    verdict,
    delay: if verdict is :last(at) { last_plate.delay(attempts, attempts[at], held) } else { 0 },
    lateness: lateness.judge(attempts, held),
    cooling: cooling(attempts, charges),
  }
}

spec fn is_charged_for(charges: Charges, attempts: [Attempt]) -> Bool {
  every from: Int {
    every to: Int {
      charges.kitchen.count(from, to) == kitchen_seconds(attempts, charges.held, from, to)
    }
  }
}

fn charges_for(attempts: [Attempt], held: Spans) -> Charges {
  claim result.held == held and is_charged_for(result, attempts)

  Charges(attempts.map(attempt => attempt.on_screen()), held)
}

// Returns none if a plate that the log loses track of may have been cooking after all the rest.
fn end_of_wait(attempts: [Attempt]) -> Int? {
  end = try attempts.filter_map(attempt => attempt.last_seen()).max()
  if attempts.all(attempt => attempt.end() <= end) { end } else { none }
}

// A plate counts if it was picked up or remade, and only if it's known when it was ready.
fn cooling(attempts: [Attempt], charges: Charges) -> List<Cooling> {
  proved require is_charged_for(charges, attempts)
  claim every plate in result { plate.is_measured(attempts, charges.held) }
  claim lists_all_that_sat(result, attempts)
  claim every blamed: Station {
    result.sum(plate => plate.charged_to(blamed))
      == attempts.sum(attempt => sat_for_kitchen(attempt, attempts, charges.held, blamed))
  }

  sure = surely_cooking(attempts, charges.held)
  var plates = List<Cooling>()
  for attempt in attempts {
    sat = attempt.on_pass() else continue
    plates.push(Cooling { attempt, wait: charges.split(sat), surely_kitchen: sure.seconds_in(sat) })
  }

  plates
}

// Returns the plate that held the table up, if one is known to have.
pub fn Round.culprit(self) -> Attempt? {
  if @verdict is :last(at) and @delay > 0 { @attempts[at] } else { none }
}

// Whether every plate's time can be trusted.
pub fn Round.is_exact(self) -> Bool { @attempts.all(attempt => attempt.doubt() is none) }

// Whether a plate is known to have been on the pass while another was on a screen, outside a hold.
// Unlike `cooling`, this takes in the plates that were later voided, or never left.
pub fn Round.did_one_sit_for_another(self, held: Spans) -> Bool {
  claim result == any attempt in @attempts {
    attempt.has_known_time()
      and attempt.plate.marked?.at is some(done)
      and sure_seconds(@attempts, held, done, attempt.plate.left?.at else forever) > 0
  }

  cooking = surely_cooking(@attempts, held)
  @attempts.any(attempt => {
    attempt.was_ready()
      and cooking.seconds_in(Span { from: attempt.end(), to: attempt.left_at() }) > 0
  })
}
