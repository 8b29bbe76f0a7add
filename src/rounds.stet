// Works out how long each course waited, and why. A course usually goes out in one round. A dish
// that's added or sent back after all the others have left the kitchen starts another.
part fairness, proofs/rounds

import ./attempts { Attempt, as_logged, is_sure_time, sure_seconds, surely_cooking, time_on_pass }
import ./blame { Blame }
import ./charges { Charges, Wait }
import ./clears { Clear, Rule }
import ./history { CourseId, History, PlateId, forever }
import ./last_plate
import ./lateness
import ./spans { Span, Spans }
import ./targets { Targets }

pub data Round {
  course: CourseId,
  number: Int,
  span: Span,  // from the first order until the last plate left, which may be forever
  attempts: List<Attempt>,
  wait: Wait?,  // none if the log doesn't show when it ended
  blame: Blame,
  cooling: List<Cooling>,
}

// A finished plate's time on the pass. `surely_kitchen` leaves out of `wait.kitchen` the seconds
// when only doubtful plates were on a screen, since those may have been done already.
pub data Cooling { attempt: Attempt, wait: Wait, surely_kitchen: Int }

pub fn Cooling.was_remade(self) -> Bool { @attempt.plate.left?.way == :replaced }

// The seconds in which at least one of the plates was on a screen, and the course wasn't on hold.
spec fn kitchen_seconds(attempts: [Attempt], held: Spans, from: Int, to: Int) -> Int {
  range_list(from, to).count(second => is_kitchens(attempts, held, second))
}

spec fn is_kitchens(attempts: [Attempt], held: Spans, second: Int) -> Bool {
  not held.has(second) and any attempt in attempts { attempt.is_on_screen(second) }
}

// Whether `wait` gives each second to the kitchen, the hold or the pickup, and to just one.
spec fn divides(wait: Wait, attempts: [Attempt], held: Spans, from: Int, to: Int) -> Bool {
  wait.kitchen == kitchen_seconds(attempts, held, from, to)
    and wait.held == held.count(from, to)
    and wait.pickup == max(to - from, 0) - wait.kitchen - wait.held
    and wait.pickup >= 0
}

spec fn lists_all_that_sat(plates: [Cooling], attempts: [Attempt]) -> Bool {
  plates.map(plate => plate.attempt)
    == attempts.filter(attempt => time_on_pass(attempt) is not none)
}

spec fn Cooling.is_measured(self, attempts: [Attempt], held: Spans) -> Bool {
  time_on_pass(@attempt) is some(sat)
    and divides(@wait, attempts, held, sat.from, sat.to)
    and @surely_kitchen == sure_seconds(attempts, held, sat.from, sat.to)
}

// Whether each of the round's figures follows from its plates and the course's holds.
pub spec fn Round.is_measured(self, held: Spans) -> Bool {
  opaque
  is_wait_right = if @wait is some(wait) {
    divides(wait, @attempts, held, @span.from, @span.from + wait.kitchen + wait.held + wait.pickup)
  }

  has_targets = every attempt in @attempts { attempt.target is not none }
  is_blame_right = if has_targets {
    lateness.is_judged(@blame, @attempts, held)
  } else {
    last_plate.is_judged(@blame, @attempts, held)
  }

  is_wait_right
    and is_blame_right
    and (every plate in @cooling { plate.is_measured(@attempts, held) })
    and lists_all_that_sat(@cooling, @attempts)
}

pub spec fn Round.is_measured_in(self, past: History) -> Bool {
  past.courses.get(Int(@course)) is some(course) and @is_measured(course.held())
}

pub spec fn plates_in(rounds: [Round]) -> List<PlateId> {
  rounds.flat_map(round => round.attempts.map(attempt => attempt.id))
}

pub spec fn Round.is_drawn_from(
  self,
  past: History,
  found: [Clear],
  rule: Rule,
  menu: Targets?,
) -> Bool {
  every attempt in @attempts {
    attempt.is_in(past, @course)
      and attempt == as_logged(past, rule, menu, attempt.id, clears.includes(found, attempt.id))
  }
}

pub spec fn Round.first_order(self) -> Int? { @attempts.first()?.plate.ordered }

// Returns every course's rounds, in the order that they began.
pub fn analyze(past: History, found: [Clear], rule: Rule, menu: Targets? = none) -> List<Round> {
  claim every round in result {
    round.is_measured_in(past) and round.is_drawn_from(past, found, rule, menu)
  }

  claim every round in result { round.first_order() == round.span.from }

  // Each plate is in just one round.
  claim is_permutation(plates_in(result), past.all_plates())

  var cleared = Set<PlateId>()
  for done, clear in found {
    invariant every id: PlateId { cleared.has(id) == clears.includes(found[..done], id) }

    cleared.extend(clear.plates)
  }

  var rounds = List<Round>()
  for id: CourseId, course in past.courses {
    invariant every round in rounds {
      round.is_measured_in(past) and round.is_drawn_from(past, found, rule, menu)
    }

    invariant every round in rounds { round.first_order() == round.span.from }

    held = course.held()
    attempts =
      course.plates.map(plate => Attempt(past, rule, menu, plate, cleared.has(plate), held))
    prove attempts.map(attempt => attempt.id) == course.plates

    rounds.append(measure_course(id, attempts, held))
  }

  spec unsorted = rounds
  rounds.sort_by_int(round => round.span.from)
  proof same_plates(rounds, unsorted)
  rounds
}

fn measure_course(course: CourseId, attempts: [Attempt], held: Spans) -> List<Round> {
  claim every round in result {
    round.course == course
      and round.first_order() == round.span.from
      and round.is_measured(held)
      and every attempt in round.attempts { attempts.has(attempt) }
  }

  claim plates_in(result) == attempts.map(attempt => attempt.id)

  groups = split_into_rounds(attempts)
  var rounds = List<Round>()
  for index, (span, group) in groups {
    invariant plates_in(rounds)
      == groups[..index].flat_map(done => done.1).map(attempt => attempt.id)

    rounds.push(measure(course, index + 1, span, group, held))
  }

  rounds
}

fn split_into_rounds(attempts: [Attempt]) -> List<(Span, List<Attempt>)> {
  claim result.flat_map(group => group.1) == attempts
  claim every group in result { group.1.first()?.plate.ordered == group.0.from }

  var groups = List<(Span, List<Attempt>)>()
  for done, attempt in attempts {
    invariant groups.flat_map(group => group.1) == attempts[..done]

    if groups.last() is some((span, _)) and attempt.plate.ordered <= span.to {
      edit open = groups[groups.size - 1]
      open.0.to = max(open.0.to, attempt.left_at())
      open.1.push(attempt)
    } else {
      groups.push((Span { from: attempt.plate.ordered, to: attempt.left_at() }, [attempt]))
    }
  }

  groups
}

fn measure(course: CourseId, number: Int, span: Span, attempts: [Attempt], held: Spans) -> Round {
  claim result.course == course and result.span == span and result.attempts == attempts
  claim result.is_measured(held)

  charges = charges_for(attempts, held)
  cooking = surely_cooking(attempts, held)
  has_targets = attempts.all(attempt => attempt.target is not none)
  Round {
    course,
    number,
    span,
    attempts,
    wait: end_of_wait(attempts).map(to => charges.split(Span { from: span.from, to })),
    blame: if has_targets {
      lateness.judge(attempts, held)
    } else {
      last_plate.judge(attempts, held, cooking)
    },
    cooling: cooling(attempts, charges, cooking),
  }
}

spec fn is_charged_for(charges: Charges, attempts: [Attempt]) -> Bool {
  every from: Int {
    every to: Int {
      charges.kitchen.count(from, to) == kitchen_seconds(attempts, charges.held, from, to)
    }
  }
}

fn charges_for(attempts: [Attempt], held: Spans) -> Charges {
  claim result.held == held and is_charged_for(result, attempts)

  Charges(attempts.map(attempt => attempt.on_screen()), held)
}

// Returns none if a plate that the log loses track of may have been cooking after all the rest.
fn end_of_wait(attempts: [Attempt]) -> Int? {
  end = try attempts.filter_map(attempt => attempt.last_seen()).max()
  if attempts.all(attempt => attempt.end() <= end) { end } else { none }
}

// A plate counts if it was picked up or remade, and only if it's known when it was ready.
fn cooling(attempts: [Attempt], charges: Charges, cooking: Spans) -> List<Cooling> {
  proved require is_charged_for(charges, attempts), is_sure_time(cooking, attempts, charges.held)
  claim every plate in result { plate.is_measured(attempts, charges.held) }
  claim lists_all_that_sat(result, attempts)

  var plates = List<Cooling>()
  for attempt in attempts {
    sat = attempt.on_pass() else continue
    plates.push(Cooling {
      attempt,
      wait: charges.split(sat),
      surely_kitchen: cooking.seconds_in(sat),
    })
  }

  plates
}

// Whether every plate's time can be trusted.
pub fn Round.is_exact(self) -> Bool { @attempts.all(attempt => attempt.doubt() is none) }

// Whether a plate is known to have been on the pass while another was on a screen, outside a hold.
// Unlike `cooling`, this takes in the plates that were later voided, or never left.
pub fn Round.did_one_sit_for_another(self, held: Spans) -> Bool {
  claim result == any attempt in @attempts {
    attempt.has_known_time()
      and attempt.plate.marked?.at is some(done)
      and sure_seconds(@attempts, held, done, attempt.plate.left?.at else forever) > 0
  }

  cooking = surely_cooking(@attempts, held)
  @attempts.any(attempt => {
    attempt.was_ready()
      and cooking.seconds_in(Span { from: attempt.end(), to: attempt.left_at() }) > 0
  })
}
