// How long each dish should take, and the CSV file that says so.
part proofs/targets

import csv
import time
import ./events { BadCell, Station }
import ./history { Dish, forever }
import ./spans { Spans, count_by_runs, count_in_two, overlap }

pub type TargetSeconds = Int where it >= 1

// A key with no dish covers its station's other dishes.
pub data Targets { seconds: Map<(Station, Text?), TargetSeconds> = Map() }

// Returns the dish's own target, or else its station's.
pub fn Targets.seconds_for(self, station: Station, dish: Text) -> TargetSeconds? {
  @seconds.get((station, some(dish))) else @seconds.get((station, none))
}

// The time that a dish is allowed, for all of its plates, since it was first ordered.
pub data Target { since: Int, seconds: TargetSeconds }

pub fn Targets.for_dish(self, dish: Dish) -> Target {
  seconds = @seconds_for(dish.station, dish.name) else panic("a dish with no target was refused")
  Target { since: dish.ordered, seconds }
}

pub spec fn Target.has_passed(self, held: Spans, second: Int) -> Bool {
  second - @since - held.count(@since, second) >= @seconds
}

// Returns the first second in which the dish is overdue. Time on hold puts that off.
pub fn Target.due(self, held: Spans) -> Int {
  claim every second in Int.min_value()..forever { (result <= second) == @has_passed(held, second) }

  var due = @since + @seconds
  for done, hold in held.runs {
    invariant @is_due_after(held.runs[..done], due)

    if hold.from >= due {
      proof later_holds_change_nothing(self, held, done, due)
      return due
    }

    if hold.to == forever { return forever }

    due += max(hold.to - max(hold.from, @since), 0)
  }

  due
}

// Returns each station and name that has no target, once.
pub fn Targets.missing(self, dishes: [Dish]) -> Set<(Station, Text)> {
  var missing = Set<(Station, Text)>()
  for dish in dishes {
    if @seconds_for(dish.station, dish.name) is none { missing.add((dish.station, dish.name)) }
  }

  missing
}

// Fails at the first row that can't be read, or that repeats an earlier row's station and dish.
pub fn parse(file: Str, text: Str) -> Targets {
  var targets = Targets {}
  events.each_row(file, text, ["station", "dish", "target"], (row, _) => {
    key = (events.read_station(row), events.optional_cell(row, "dish"))
    if targets.seconds.has(key) {
      fail BadCell { message: "an earlier row has the same station and dish" }
    }

    targets.seconds[key] = read_target(row)
  })

  targets
}

fn read_target(row: csv.Reader) -> TargetSeconds {
  text = events.cell(row, "target")
  length = time.parse_duration(text)
    else fail BadCell { message: "'{text}' isn't a length of time like 90s or 12m" }

  // parse_duration drops what's under a microsecond, which the options refuse.
  has_nanoseconds = time.NanoDuration.read(text) is some(exact) and exact.ns % 1000 != 0
  if length < 1s or length != length.round_down(1s) or has_nanoseconds {
    fail BadCell { message: "a target must be whole seconds, from 1s" }
  }

  length.seconds()
}
