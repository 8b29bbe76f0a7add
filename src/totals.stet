// Adds up each branch's sales, cooking times and delays, by station and by dish.
part cells, proofs/sales

import ./attempts { Attempt, Average, as_logged }
import ./blame { Delay }
import ./clears
import ./events { Station }
import ./history { CourseId, Dish, History, PlateId }
import ./load { Loads, Workload }
import ./rounds { Round }
import ./spans { Spans }
import ./targets { Targets }

pub data Tally {
  sold: Int = 0,
  remakes: Int = 0,
  bulk_cleared: Int = 0,
  cooking: Average = Average(),
  over: Int = 0,  // timed plates that took longer than their target
  held_up: Set<CourseId> = Set(),

  // These three are over the rounds that it held up.
  delay: Int = 0,
  others_sat: Int = 0,
  load: Workload = Workload {},
}

pub data Branch {
  courses: Set<CourseId> = Set(),
  unjudged: Set<CourseId> = Set(),  // courses with a round whose last dish isn't known
  late: Set<CourseId> = Set(),      // with targets, those with a late round
  doubtful: Set<CourseId> = Set(),  // with targets, those with a time in doubt, late or not
  stations: Map<Station, Tally> = Map(),
  dishes: Map<(Text, Station), Tally> = Map(),
}

// Makes the same change to a dish's tally and to its station's.
fn Branch.count(edit self, dish: Dish, change: fn(edit Tally)) {
  change(edit @stations.get_or_insert(dish.station, Tally {}))
  change(edit @dishes.get_or_insert((dish.name, dish.station), Tally {}))
}

pub fn by_branch(past: History, loads: Loads, rounds: [Round]) -> Map<Text, Branch> {
  // A share takes its round's delays as given, so those have to be right.
  proved require every round in rounds { round.is_measured_in(past) }
  claim every name: Text {
    every cell: Cell {
      figure(result, name, cell) == shares(past, rounds, name, cell)
    }
  }

  var branches = Map<Text, Branch>()
  for done, round in rounds {
    invariant every name: Text {
      every cell: Cell {
        figure(branches, name, cell) == shares(past, rounds[..done], name, cell)
      }
    }

    edit branch = branches.get_or_insert(past.check_of(round.course).branch, Branch {})
    branch.add_round(past, loads, round)
  }

  branches
}

fn Branch.add_round(edit self, past: History, loads: Loads, round: Round) {
  claim every cell: Cell {
    @figure(cell) == (old self).figure(cell) + round_share(past, round, cell)
  }

  @add_course(round)
  held = past.courses[round.course].held()
  for attempt in round.attempts { @add_plate(past, attempt, held) }

  for delay in round.blame.delays { @add_delay(past, loads, round, delay) }
}

// Counts the round's course in the branch's heading.
fn Branch.add_course(edit self, round: Round) {
  @courses.add(round.course)
  match round.blame.verdict {
    :last(_) | :nobody(_) => {}
    :unknown(_, _) => @unjudged.add(round.course)
    :late_by(seconds) => {
      if seconds > 0 { @late.add(round.course) }
      if not round.is_exact() { @doubtful.add(round.course) }
    }
  }
}

fn Branch.add_plate(edit self, past: History, attempt: Attempt, held: Spans) {
  claim every cell: Cell {
    @figure(cell) == (old self).figure(cell) + plate_share(past, attempt, held, cell)
  }

  dish = past.dishes[attempt.plate.dish]
  @count(dish, tally => {
    if not attempt.plate.is_remake and dish.voided is none { tally.sold += 1 }
    if attempt.plate.is_remake { tally.remakes += 1 }
    if attempt.is_bulk_cleared { tally.bulk_cleared += 1 }
    if attempt.is_over_target(held) { tally.over += 1 }
    tally.cooking.add(attempt, held)
  })
}

fn Branch.add_delay(edit self, past: History, loads: Loads, round: Round, delay: Delay) {
  claim every cell: Cell {
    @figure(cell) == (old self).figure(cell) + delay_share(past, round, delay, cell)
  }

  named = round.attempts[delay.named]
  @count(past.dishes[named.plate.dish], tally => {
    tally.held_up.add(round.course)
    tally.delay += delay.seconds
    tally.others_sat += delay.others_sat
    tally.load.add(loads.during(past, round.course, named))
  })
}
