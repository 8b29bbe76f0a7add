// Compares the whole analysis with the service model, which acts out a random service.
import random
import ./clears { Rule }
import ./events { Event }
import ./models/service { Service }
import ./setup { clean, report_on }

const rule = Rule { tickets: 2, window: 5, age: 6, stale: 30 }

test "the totals match the service, in whatever order the rows come" (seed: u32, steps: u8) {
  var model = Service(seed, steps), rng = random.new(seed)
  for party in 0..4 { model.pick_up(party) }
  rng.shuffle(edit model.log)

  past = clean(model.log)
  all = rounds.analyze(past, clears.find(past, rule), rule)
  expect all.sum(round => round.wait?.kitchen else panic("all went out")) == model.kitchen_seconds

  trusted = model.plates.filter(plate => plate.was_ready and not model.is_bulk_cleared(plate, rule))
  expect all.sum(round => round.cooling.sum(plate => plate.wait.total()))
    == trusted.filter(plate => plate.was_served or plate.was_replaced).sum(plate => plate.sat)

  branches = by_branch(past, Loads(past, all), all)
  branch = branches.get("Moda") else panic("a service begins with an order")
  expect branch.courses.size == Set.of(model.plates.map(plate => plate.party)).size
  for station, plates in model.plates.group_by(plate => plate.station) {
    tally = branch.stations.get(station) else panic("the station has plates")
    dishes = Set.of(plates.map(plate => plate.dish))
    timed = trusted.filter(plate => plate.station == station and not plate.was_held)
    expect tally.sold == dishes.difference(model.voided).size
    expect tally.remakes == plates.size - dishes.size
    expect tally.bulk_cleared == plates.count(plate => model.is_bulk_cleared(plate, rule))
    expect tally.cooking.plates == timed.size
    expect tally.cooking.total_seconds == timed.sum(plate => plate.age)
  }
}

test "a log with lost, repeated and mistimed rows still gets a report" (seed: u32, steps: u8) {
  var log = List<Event>(), rng = random.new(seed)
  for row in Service(seed, steps).log {
    for _ in 0..rng.below(3) { log.push(Event { ..row, at: (row.at + rng.below(8)) / 4 }) }
  }

  expect not report_on(log, rule).is_empty()
  (past, _) = history.rebuild(log)
  for round in rounds.analyze(past, clears.find(past, rule), rule) {
    for delay in round.blame.delays { expect 0 < delay.seconds <= (round.wait?.kitchen else 0) }
  }
}
