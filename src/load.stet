// How busy each station was: the number of plates that it had to cook at each moment.
import ./attempts { Attempt }
import ./charges { Charges }
import ./events { Station }
import ./history { CourseId, History }
import ./rounds { Round }
import ./spans { Span }

// A station's work over some stretches of time. These are floats because only their ratio is shown,
// and a sum over every pair of plates could outgrow an Int.
pub data Workload { plate_seconds: F64 = 0.0, seconds: F64 = 0.0 }

pub fn Workload.add(edit self, other: Workload) {
  @plate_seconds += other.plate_seconds
  @seconds += other.seconds
}

pub fn Workload.average_plates(self) -> F64? {
  if @seconds > 0.0 { @plate_seconds / @seconds } else { none }
}

// From `at` until the next step, the station has `plates` to cook.
data Step { at: Int, plates: Int, plate_seconds_before: Int }

fn Step.plate_seconds_until(self, at: Int) -> Int { @plate_seconds_before + @plates * (at - @at) }

type LoadCurve { steps: List<Step> = [], usual: Workload = Workload {} }

fn LoadCurve.new(cooking: [Span]) -> LoadCurve {
  var changes = List<(Int, Int)>()
  for span in cooking { changes.extend([(span.from, 1), (span.to, -1)]) }
  changes.sort_by_int(change => change.0)

  var curve = LoadCurve {}, step = Step { at: 0, plates: 0, plate_seconds_before: 0 }
  for (at, change) in changes {
    step = Step {
      at,
      plates: step.plates + change,
      plate_seconds_before: step.plate_seconds_until(at),
    }

    curve.steps.push(step)
  }

  curve.usual = curve.during(cooking)
  curve
}

fn LoadCurve.plate_seconds_until(self, at: Int) -> Int {
  begun = @steps.partition_point(step => step.at <= at)
  if begun == 0 { 0 } else { @steps[begun - 1].plate_seconds_until(at) }
}

fn LoadCurve.during(self, times: [Span]) -> Workload {
  Workload {
    plate_seconds: F64(
      times.sum(span => @plate_seconds_until(span.to) - @plate_seconds_until(span.from))
    ),
    seconds: F64(times.sum(span => span.seconds())),
  }
}

// A plate that the log loses track of isn't counted, or one lost event would raise the load for
// hours.
fn cooking_times(past: History, course: CourseId, attempt: Attempt) -> List<Span> {
  if attempt.last_seen() is none { return [] }
  Charges([attempt.on_screen()], past.courses[course].held()).kitchen.runs
}

pub type Loads { curves: Map<(Text, Station), LoadCurve> }

pub fn Loads.new(past: History, rounds: [Round]) -> Loads {
  var cooking = Map<(Text, Station), List<Span>>()
  for round in rounds {
    for attempt in round.attempts {
      edit times = cooking.get_or_insert((past.check_of(round.course).branch, attempt.station), [])
      times.append(cooking_times(past, round.course, attempt))
    }
  }

  Loads { curves: Map.of_pairs(cooking.map((key, times) => (key, LoadCurve(times)))) }
}

// The load that a station's plates were cooked under, taken over all of them.
pub fn Loads.usual(self, branch: Text, station: Station) -> Workload {
  @curves.get((branch, station))?.usual else Workload {}
}

// The load on a plate's station while that plate was cooking. It counts the plate itself.
pub fn Loads.during(self, past: History, course: CourseId, attempt: Attempt) -> Workload {
  curve = @curves.get((past.check_of(course).branch, attempt.station))
    else panic("every plate's station has a curve")
  curve.during(cooking_times(past, course, attempt))
}
