// Adds up each branch's sales, cooking times and delays, by station and by dish.
import ./attempts { Average }
import ./events { Station }
import ./history { CourseId, Dish, History }
import ./load { Loads, Workload }
import ./rounds { Round }

pub data Tally {
  sold: Int = 0,
  remakes: Int = 0,
  bulk_cleared: Int = 0,
  cooking: Average = Average(),
  held_up: Set<CourseId> = Set(),

  // These three are over the rounds that it held up.
  delay: Int = 0,
  others_sat: Int = 0,
  load: Workload = Workload {},
}

pub data Branch {
  courses: Set<CourseId> = Set(),
  unjudged: Set<CourseId> = Set(),  // courses with a round whose last dish isn't known
  stations: Map<Station, Tally> = Map(),
  dishes: Map<(Text, Station), Tally> = Map(),
}

// Makes the same change to a dish's tally and to its station's.
fn Branch.count(edit self, dish: Dish, change: fn(edit Tally)) {
  change(edit @stations.get_or_insert(dish.station, Tally {}))
  change(edit @dishes.get_or_insert((dish.name, dish.station), Tally {}))
}

pub fn by_branch(past: History, loads: Loads, rounds: [Round]) -> Map<Text, Branch> {
  var branches = Map<Text, Branch>()

  // Sales come from dishes and not from plates, so a remake can't add one.
  for dish in past.dishes {
    edit branch = branches.get_or_insert(past.check_of(dish.course).branch, Branch {})
    if dish.voided is none { branch.count(dish, tally => tally.sold += 1) }
  }

  for round in rounds {
    edit branch = branches.get_or_insert(past.check_of(round.course).branch, Branch {})
    branch.add_round(past, loads, round)
  }

  branches
}

fn Branch.add_round(edit self, past: History, loads: Loads, round: Round) {
  @courses.add(round.course)
  if round.verdict is :unknown(_) { @unjudged.add(round.course) }

  held = past.courses[round.course].held()
  for attempt in round.attempts {
    @count(past.dishes[attempt.plate.dish], tally => {
      if attempt.plate.is_remake { tally.remakes += 1 }
      if attempt.is_bulk_cleared { tally.bulk_cleared += 1 }
      tally.cooking.add(attempt, held)
    })
  }

  culprit = round.culprit() else return
  @count(past.dishes[culprit.plate.dish], tally => {
    tally.held_up.add(round.course)
    tally.delay += round.delay
    tally.others_sat += round.cooling.sum(plate => plate.wait.kitchen)
    tally.load.add(loads.during(past, round.course, culprit))
  })
}
