// What each cell of a branch's tables should hold. Only claims use this.
part of totals

// A cell's row is a station's, or a dish's.
pub data Cell { station: Station, dish: Text?, column: Column }

pub type Column =
  | sold
  | remakes
  | bulk_cleared
  | timed
  | cooking_seconds
  | over
  | delay
  | others_sat

spec fn Cell.covers(self, dish: Dish) -> Bool {
  dish.station == @station and (@dish is none or @dish == dish.name)
}

spec fn Tally.figure(self, column: Column) -> Int {
  match column {
    :sold => @sold
    :remakes => @remakes
    :bulk_cleared => @bulk_cleared
    :timed => @cooking.plates
    :cooking_seconds => @cooking.total_seconds
    :over => @over
    :delay => @delay
    :others_sat => @others_sat
  }
}

pub spec fn Branch.figure(self, cell: Cell) -> Int {
  tally = if cell.dish is some(name) {
    @dishes.get((name, cell.station))
  } else {
    @stations.get(cell.station)
  }

  if tally is some(found) { found.figure(cell.column) } else { 0 }
}

spec fn figure(branches: Map<Text, Branch>, name: Text, cell: Cell) -> Int {
  if branches.get(name) is some(branch) { branch.figure(cell) } else { 0 }
}

// The whole log's sales. They come from dishes and not from plates, so a remake can't add one.
pub spec fn sales(past: History, name: Text, cell: Cell) -> Int {
  past.dishes.count(dish => is_sale(past, dish, name, cell))
}

spec fn is_sale(past: History, dish: Dish, name: Text, cell: Cell) -> Bool {
  dish.voided is none and past.is_in(dish.course, name) and cell.covers(dish)
}

spec fn is_in_row(past: History, attempt: Attempt, cell: Cell) -> Bool {
  past.dishes.get(Int(attempt.plate.dish)) is some(dish) and cell.covers(dish)
}

// What one plate adds to a cell.
pub spec fn plate_share(past: History, attempt: Attempt, held: Spans, cell: Cell) -> Int {
  if not is_in_row(past, attempt, cell) { return 0 }
  match cell.column {
    :sold => Int(not attempt.plate.is_remake and past.dishes[attempt.plate.dish].voided is none)
    :remakes => Int(attempt.plate.is_remake)
    :bulk_cleared => Int(attempt.is_bulk_cleared)
    :timed => Int(attempt.cooking_seconds(held) is not none)
    :cooking_seconds => attempt.cooking_seconds(held) else 0
    :over => Int(
      attempt.cooking_seconds(held) is some(seconds)
        and attempt.target is some(target)
        and seconds > target.seconds
    )
    :delay | :others_sat => 0
  }
}

spec fn delay_share(past: History, round: Round, delay: Delay, cell: Cell) -> Int {
  named = round.attempts.get(delay.named) else return 0
  if not is_in_row(past, named, cell) { return 0 }
  match cell.column {
    :delay => delay.seconds
    :others_sat => delay.others_sat
    else => 0
  }
}

pub spec fn round_share(past: History, round: Round, cell: Cell) -> Int {
  course = past.courses.get(Int(round.course)) else return 0
  round.attempts.sum(attempt => plate_share(past, attempt, course.held(), cell))
    + round.blame.delays.sum(delay => delay_share(past, round, delay, cell))
}

pub spec fn shares(past: History, rounds: [Round], name: Text, cell: Cell) -> Int {
  rounds.sum(round => if past.is_in(round.course, name) {
    round_share(past, round, cell)
  } else {
    0
  })
}

// The sum of a plate column, straight from the history. It owes nothing to rounds or to flags.
pub spec fn plate_total(
  past: History,
  rule: clears.Rule,
  menu: Targets?,
  name: Text,
  cell: Cell,
) -> Int {
  past.all_plates().sum(id => logged_share(past, rule, menu, id, name, cell))
}

spec fn logged_share(
  past: History,
  rule: clears.Rule,
  menu: Targets?,
  id: PlateId,
  name: Text,
  cell: Cell,
) -> Int {
  // No remake adds a sale.
  claim if cell.column is :sold and past.plates.get(Int(id))?.is_remake == true { result == 0 }

  // A plate adds nothing to an average if it was bulk-cleared, if it's stale (whatever the rest of
  // the rule says), or if it left before it was marked.
  claim if cell.column is :timed | :cooking_seconds | :over
      and (clears.is_swept(past, rule, id)
        or clears.is_stale(past, rule, id)
        or past.plates.get(Int(id))?.left_unmarked() == true) {
    result == 0
  }

  attempt = as_logged(past, rule, menu, id, clears.is_swept(past, rule, id)) else return 0
  course = past.dishes[attempt.plate.dish].course
  if not past.is_in(course, name) { return 0 }
  plate_share(past, attempt, past.courses[course].held(), cell)
}

pub proof fn shares_are_the_plates(
  past: History,
  rule: clears.Rule,
  menu: Targets?,
  found: [clears.Clear],
  all: [Round],
  name: Text,
  cell: Cell,
) {
  require cell.column is not :delay | :others_sat
  require every id: PlateId {
    clears.includes(found, id) == clears.is_swept(past, rule, id)
  }

  require every round in all { round.is_drawn_from(past, found, rule, menu) }
  decreases all.size
  claim shares(past, all, name, cell)
    == rounds.plates_in(all).sum(id => logged_share(past, rule, menu, id, name, cell))

  if all.last() is some(round) {
    shares_are_the_plates(past, rule, menu, found, all[..all.size - 1], name, cell)
    prove round.attempts
        .map(attempt => attempt.id)
        .sum(id => logged_share(past, rule, menu, id, name, cell))
      == if past.is_in(round.course, name) { round_share(past, round, cell) } else { 0 }
  }
}
