// Puts the whole report together: each course's story, and then each branch's totals.
import zone { Zone }
import ./clears { Rule }
import ./history { Check, History }
import ./load { Loads }
import ./rounds { Round }
import ./story
import ./summary
import ./targets { Targets }
import ./totals

// What to print. It never changes a number, since the whole log is analyzed first.
pub data View {
  branch: Text? = none,
  table: Text? = none,
  worst: Size? = none,
  is_totals_only: Bool = false,
}

// If there's a `menu`, it has to have a target for every dish.
pub fn write(past: History, rule: Rule, view: View, local: Zone, menu: Targets? = none) -> Text {
  // Every story that's told has figures that leave holds out, the right plates in doubt, and the
  // right targets.
  claim before story.tell(_, _, round, _) {
    round.is_measured_in(past) and every attempt in round.attempts {
      rounds.is_from(past, round.course, attempt)
        and attempt.is_bulk_cleared == clears.is_swept(past, rule, attempt.id)
        and attempt.target == rounds.target_of(past, menu, attempt.id)
    }
  }

  // Whatever the view, each table that's printed has the history's own sales and cooking times.
  claim before summary.write(name, branch, _, _, _, _) {
    every cell: totals.Cell {
      if cell.column is :sold {
        branch.figure(cell) == totals.sales(past, name, cell)
      } else if cell.column is not :delay | :others_sat {
        branch.figure(cell) == totals.plate_total(past, rule, menu, name, cell)
      }
    }
  }

  // Its delays, and the time that others sat, are added up over all of the rounds.
  claim before summary.write(name, branch, _, _, _, _) {
    every cell: totals.Cell {
      if cell.column is :delay | :others_sat {
        branch.figure(cell)
          == totals.shares(past, rounds.analyze(past, clears.find(past, rule), menu), name, cell)
      }
    }
  }

  found = clears.find(past, rule)
  all = rounds.analyze(past, found, menu)
  if all.is_empty() { return "There are no orders to report on.\n" }

  prove every name: Text {
    every cell: totals.Cell {
      if cell.column is not :delay | :others_sat {
        totals.shares(past, all, name, cell) == totals.plate_total(past, rule, menu, name, cell)
      }
    }
  } by {
    totals.shares_are_the_plates(past, rule, menu, found, all, name, cell)
  }

  loads = Loads(past, all)
  var sections = view.select(past, all).map(round => story.tell(past, loads, round, local))
  if view.table is none {
    for branch in totals.by_branch(past, loads, all).entry_list().sorted_by(each => each.key[..]) {
      if not view.shows_branch(branch.key) { continue }
      sections.push(summary.write(branch.key, branch.value, loads, found, local, menu))
    }
  }

  if sections.is_empty() { "No course matches.\n" } else { sections.join("\n") }
}

fn View.shows_branch(self, name: Str) -> Bool {
  if @branch is some(wanted) { name == wanted } else { true }
}

// Guests who moved are found by any table that they sat at.
fn View.shows_check(self, check: Check) -> Bool {
  if not @shows_branch(check.branch) { return false }
  if @table is some(wanted) { check.seats.any(seat => seat.table == wanted) } else { true }
}

fn View.select(self, past: History, all: [Round]) -> List<Round> {
  if @is_totals_only { return [] }

  var shown = all.filter(round => @shows_check(past.check_of(round.course)))
  if @worst is some(count) {
    // A round with no known end has no kitchen time to rank, so it goes after others as late.
    shown.sort_by(
      round => (
        -(round.lateness?.seconds else 0),
        round.wait is none,
        -(round.wait?.kitchen else 0),
      )
    )
    shown.truncate(count)
  }

  shown
}
