// Puts the whole report together: each course's story, and then each branch's totals.
import zone { Zone }
import ./attempts { as_logged }
import ./clears { Clear, Rule }
import ./history { Check, History, PlateId }
import ./load { Loads }
import ./periods { Period, whole_log }
import ./rounds { Round }
import ./story
import ./summary
import ./targets { Targets }
import ./totals

// What to print. The whole log is analyzed first, so a view never changes a story, and only its
// period changes the totals.
pub data View {
  period: Period = whole_log,
  branch: Text? = none,
  table: Text? = none,
  worst: Size? = none,
  is_totals_only: Bool = false,
}

// If there's a `menu`, it has to have a target for every dish.
pub fn write(past: History, rule: Rule, view: View, local: Zone, menu: Targets? = none) -> Text {
  // Every story that's told has figures that leave holds out, the right plates in doubt, and the
  // right targets.
  claim before story.tell(_, _, round, _) {
    round.is_measured_in(past) and every attempt in round.attempts {
      attempt.is_in(past, round.course)
        and attempt
          == as_logged(past, rule, menu, attempt.id, clears.is_swept(past, rule, attempt.id))
    }
  }

  // No story is told of a round whose first plate was ordered outside the period.
  claim before story.tell(_, _, round, _) {
    round.first_order() is some(ordered) and view.period.covers(ordered)
  }

  // Without a period, each table that's printed has the history's own sales and cooking times.
  claim before summary.write(name, branch, _, _, _, _) {
    view.period != whole_log or every cell: totals.Cell {
      if cell.column is :sold {
        branch.figure(cell) == totals.sales(past, name, cell)
      } else if cell.column is not :delay | :others_sat {
        branch.figure(cell) == totals.plate_total(past, rule, menu, name, cell)
      }
    }
  }

  // Whatever the view, every column is added up over all of the period's rounds, and no others.
  claim before summary.write(name, branch, _, _, _, _) {
    every cell: totals.Cell {
      analyzed = rounds.analyze(past, clears.find(past, rule), rule, menu)
      branch.figure(cell)
        == totals.shares(past, analyzed.filter(round => view.period.has(round)), name, cell)
    }
  }

  found = clears.find(past, rule)
  all = rounds.analyze(past, found, rule, menu)
  if all.is_empty() { return "There are no orders to report on.\n" }

  prove every name: Text {
    every cell: totals.Cell {
      if cell.column is not :delay | :others_sat {
        totals.shares(past, all, name, cell) == totals.plate_total(past, rule, menu, name, cell)
      }
    }
  } by {
    totals.shares_are_the_plates(past, rule, menu, found, all, name, cell)
  }

  prove every name: Text {
    every cell: totals.Cell {
      if cell.column is :sold {
        totals.plate_total(past, rule, menu, name, cell) == totals.sales(past, name, cell)
      }
    }
  } by {
    totals.sales_are_the_plates(past, rule, menu, name, cell)
  }

  // Loads take in the whole log, so that a period can be compared with what's usual.
  loads = Loads(past, all)
  var in_period = all
  in_period.retain(round => view.period.has(round))
  listed = clears_of(in_period, found)

  var sections = view.select(past, in_period).map(round => story.tell(past, loads, round, local))
  if view.table is none {
    branches = totals.by_branch(past, loads, in_period)
    for branch in branches.entry_list().sorted_by(each => each.key[..]) {
      if not view.shows_branch(branch.key) { continue }
      sections.push(summary.write(branch.key, branch.value, loads, listed, local, menu))
    }
  }

  if sections.is_empty() { "No course matches.\n" } else { sections.join("\n") }
}

// Returns the bulk clears that marked a plate of one of these rounds.
fn clears_of(in_period: [Round], found: [Clear]) -> List<Clear> {
  var cleared = Set<PlateId>()
  for round in in_period {
    for attempt in round.attempts {
      if attempt.is_bulk_cleared { cleared.add(attempt.id) }
    }
  }

  found.filter(clear => clear.plates.any(id => cleared.has(id)))
}

fn View.shows_branch(self, name: Str) -> Bool {
  if @branch is some(wanted) { name == wanted } else { true }
}

// Guests who moved are found by any table that they sat at.
fn View.shows_check(self, check: Check) -> Bool {
  if not @shows_branch(check.branch) { return false }
  if @table is some(wanted) { check.seats.any(seat => seat.table == wanted) } else { true }
}

fn View.select(self, past: History, all: [Round]) -> List<Round> {
  if @is_totals_only { return [] }

  var shown = all.filter(round => @shows_check(past.check_of(round.course)))
  if @worst is some(count) {
    // A round with no known end has no kitchen time to rank, so it goes after others as late.
    shown.sort_by(
      round => (
        if round.blame.verdict is :late_by(seconds) { -seconds } else { 0 },
        round.wait is none,
        -(round.wait?.kitchen else 0),
      )
    )
    shown.truncate(count)
  }

  shown
}
