// Works out how long each course waited, and why. A course usually goes out in one round. A dish
// that's added or sent back after all the others have left the kitchen starts another.
import ./attempts { Attempt }
import ./blame { Verdict }
import ./charges { Charges, Wait }
import ./clears { Clear }
import ./history { CourseId, History, PlateId, forever }
import ./spans { Span, Spans }

pub data Round {
  course: CourseId,
  number: Int,
  span: Span,  // from the first order until the last plate left, which may be forever
  attempts: List<Attempt>,
  wait: Wait?,  // none if a plate was never finished
  verdict: Verdict,
  delay: Int,  // what the last plate's station cost the table, or 0 if the last isn't known
  cooling: List<Cooling>,
}

// A finished plate's time on the pass.
pub data Cooling { attempt: Attempt, wait: Wait }

// Returns every course's rounds, in the order that they began.
pub fn analyze(past: History, clears: [Clear]) -> List<Round> {
  var cleared = Set<PlateId>()
  for clear in clears { cleared.extend(clear.plates) }

  var rounds = List<Round>()
  for id: CourseId, course in past.courses {
    attempts = course.plates.map(plate_id => {
      plate = past.plates[plate_id]
      station = past.dishes[plate.dish].station
      Attempt { plate, station, is_bulk_cleared: cleared.has(plate_id) }
    })

    held = course.held()
    for index, (span, group) in split_into_rounds(attempts) {
      rounds.push(measure(id, index + 1, span, group, held))
    }
  }

  rounds.sort_by_int(round => round.span.from)
  rounds
}

fn split_into_rounds(attempts: [Attempt]) -> List<(Span, List<Attempt>)> {
  var groups = List<(Span, List<Attempt>)>()
  for attempt in attempts {
    if groups.last() is some((span, _)) and attempt.plate.ordered <= span.to {
      edit open = groups[groups.size - 1]
      open.0.to = max(open.0.to, attempt.left_at())
      open.1.push(attempt)
    } else {
      groups.push((Span { from: attempt.plate.ordered, to: attempt.left_at() }, [attempt]))
    }
  }

  groups
}

fn measure(course: CourseId, number: Int, span: Span, attempts: [Attempt], held: Spans) -> Round {
  charges = Charges(attempts.map(attempt => attempt.on_screen()), held)
  verdict = blame.judge(attempts)
  Round {
    course,
    number,
    span,
    attempts,
    wait: end_of_wait(attempts).map(to => charges.split(Span { from: span.from, to })),
    verdict,
    delay: if verdict is :last(at) { blame.delay(attempts, attempts[at], held) } else { 0 },
    cooling: attempts.filter_map(attempt => cooling(attempt, charges)),
  }
}

// A plate with no pickup can only be followed until it was done.
fn end_of_wait(attempts: [Attempt]) -> Int? {
  end = try attempts.map(attempt => attempt.plate.left?.at else attempt.end()).max()
  if end == forever { none } else { end }
}

// Only a plate that reached the table counts, and only if it's known when it was ready.
fn cooling(attempt: Attempt, charges: Charges) -> Cooling? {
  left = try attempt.plate.left
  if attempt.outcome() is not :ready or left.way is not :picked_up { return none }
  Cooling { attempt, wait: charges.split(Span { from: attempt.end(), to: left.at }) }
}

// Returns the plate that held the table up, if one is known to have.
pub fn Round.culprit(self) -> Attempt? {
  if @verdict is :last(at) and @delay > 0 { @attempts[at] } else { none }
}
