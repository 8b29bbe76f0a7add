// Judges a round by its dishes' targets: how late it was, and which stations are to blame.
import ./attempts { Attempt }
import ./events { Station }
import ./history { forever }
import ./spans { Span, Spans }

// Each blamed station has one delay, in the order of the stations. Delays can overlap.
pub data Lateness { seconds: Int, delays: List<Delay> }

// What the named plate's station cost the table, and how long finished plates sat meanwhile.
pub data Delay { named: Attempt, seconds: Int, others_sat: Int }

// Returns none if the plates have no targets.
pub fn judge(attempts: [Attempt], held: Spans) -> Lateness? {
  if attempts.any(attempt => attempt.target is none) { return none }

  excused = Spans.of(attempts.map(attempt => within_target(attempt, held)) + held.runs)
  trusted = attempts.filter(attempt => attempt.outcome().is_trusted)
  var delays = List<Delay>()
  for station in Station.all {
    own = trusted.filter(attempt => attempt.station == station)
    late = late_for(own, excused)
    if late.runs.is_empty() { continue }
    named = own.max_by(attempt => late.seconds_in(attempt.on_screen()))
      else panic("a late second has a plate")
    delays.push(Delay {
      named,
      seconds: late.seconds(),
      others_sat: sat_during(late, attempts, station),
    })
  }

  Lateness { seconds: late_for(trusted, excused).seconds(), delays }
}

// The time in which the plate is on its screen and isn't overdue yet.
fn within_target(attempt: Attempt, held: Spans) -> Span {
  target = attempt.target else panic("every plate has a target")
  Span { from: attempt.plate.ordered, to: min(attempt.end(), target.due(held)) }
}

fn late_for(plates: [Attempt], excused: Spans) -> Spans {
  Spans.of(plates.map(attempt => attempt.on_screen())).without(excused)
}

fn sat_during(late: Spans, attempts: [Attempt], blamed: Station) -> Int {
  attempts.sum(attempt => {
    sat = attempt.on_pass() else return 0
    if attempt.was_remade_by(blamed) { 0 } else { late.seconds_in(sat) }
  })
}
