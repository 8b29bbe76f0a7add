// The steps from events to rounds or to a report, for the tests that don't run main.
import zone { Zone }
import ./clears { Clear, Rule }
import ./events { Event }
import ./history { History, PlateId }
import ./report { View }
import ./rounds { Round }
import ./samples { script }
import ./targets { Targets }

// What the command uses if it's given no --clear- option.
pub const default_rule = Rule { tickets: 4, window: 10, age: 600, stale: 7200 }

// This finds bulk clears in a random log, which only lasts a few minutes.
pub const quick_rule = Rule { tickets: 2, window: 4, age: 3, stale: 30 }

// Expects every event to fit.
pub fn clean(take log: List<Event>) -> History {
  (past, problems) = history.rebuild(log)
  expect problems.is_empty()
  past
}

// `cleared` lists the bulk-cleared plates, by the order in which they were ordered.
pub fn rounds_of(steps: Str, cleared: [Int] = [], menu: Targets? = none) -> List<Round> {
  past = clean(script(steps))
  plates = cleared.map(at => PlateId.at(past.plates, at))
  clear = Clear { branch: "Moda", station: :grill, first: 0, last: 0, plates }
  rounds.analyze(past, [clear], default_rule, menu)
}

// Events that don't fit are skipped.
pub fn report_on(
  take log: List<Event>,
  rule: Rule = default_rule,
  view: View = View {},
  menu: Targets? = none,
  local: Zone = Zone.new_utc(),
) -> Text {
  report.write(history.rebuild(log).0, rule, view, local, menu)
}
