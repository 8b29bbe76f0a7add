// Compares the whole analysis with a model that watches a random service with a stopwatch, one
// second at a time. The model calls none of the program's code.
import random
import ./clears { Rule }
import ./events { Action, Event }
import ./samples { event, order }
import ./setup { clean, report_on }

const rule = Rule { tickets: 2, window: 5, age: 6, stale: 30 }

data Watched {
  party: Int,
  dish: Int,  // the position of its first plate
  station: Station,
  is_marked: Bool = false,
  has_left: Bool = false,
  marked_at: Int = 0,
  was_ready: Bool = false,  // marked before it left
  was_held: Bool = false,   // when it was marked
  was_served: Bool = false,
  was_replaced: Bool = false,
  age: Int = 0,
  sat: Int = 0,
}

data Model {
  now: Int = 0,
  log: List<Event> = [],
  plates: List<Watched> = [],
  held: Set<Int> = Set(),
  voided: Set<Int> = Set(),
  kitchen_seconds: Int = 0,
}

fn Model.tick(edit self) {
  var cooking_for = Set<Int>()
  for edit plate in @plates {
    if plate.is_marked and not plate.has_left { plate.sat += 1 }
    if plate.is_marked or @held.has(plate.party) { continue }
    plate.age += 1
    if not plate.has_left { cooking_for.add(plate.party) }
  }

  @kitchen_seconds += cooking_for.size
  @now += 1
}

fn Model.record(edit self, party: Int, take action: Action) {
  @log.push(event(@now, action, check: "{party}"))
}

fn Model.pick_up(edit self, party: Int) {
  if @plates.all(plate => plate.party != party or plate.has_left) { return }
  @record(party, :pickup_course("mains"))
  _ = @held.swap_remove(party)
  for edit plate in @plates {
    if plate.party != party or plate.has_left { continue }
    plate.has_left = true
    plate.was_served = true
  }
}

fn Model.mark(edit self, item: Int) {
  if @plates[item].is_marked { return }
  @record(@plates[item].party, :done("{item}"))
  edit plate = @plates[item]
  plate.is_marked = true
  plate.marked_at = @now
  plate.was_ready = not plate.has_left
  plate.was_held = @held.has(plate.party)
}

fn Model.discard(edit self, dish: Int) {
  for edit plate in @plates {
    if plate.dish == dish { plate.has_left = true }
  }
}

fn Model.act(edit self, edit rng: random.Rng) {
  next = @plates.size
  choice = rng.below(20)
  if choice < 5 or next == 0 {
    plate = Watched { party: rng.below(4), dish: next, station: Station.all[rng.below(3)] }
    @record(plate.party, order("{next}", plate.station))
    return @plates.push(plate)
  }

  item = next - 1 - rng.below(min(next, 6))
  Watched { party, dish, station, .. } = @plates[item]
  match choice {
    5..=13 => @mark(item)
    14 | 15 => @record(
      party,
      if @held.add(party) {
        :hold("mains")
      } else {
        _ = @held.swap_remove(party)
        :fire("mains")
      },
    )
    16 => @pick_up(party)
    17 if not @voided.has(dish) => {
      @record(party, :remake("{next}", "{item}"))
      for edit plate in @plates {
        if plate.dish == dish and not plate.has_left { plate.was_replaced = true }
      }

      @discard(dish)
      @plates.push(Watched { party, dish, station })
    }
    18 if not @voided.has(dish) => {
      @record(party, :void("{item}"))
      @discard(dish)
      @voided.add(dish)
    }
    else => @record(party, :move("{item}"))
  }
}

fn Model.is_bulk_cleared(self, plate: Watched) -> Bool {
  if not plate.is_marked { return false }
  for start in plate.marked_at - rule.window..=plate.marked_at {
    var tickets = Set<Int>()
    for other in @plates {
      if not other.is_marked or other.station != plate.station { continue }
      if other.age >= rule.stale and (other.marked_at - plate.marked_at).abs() <= rule.window {
        return true
      }

      if other.age >= rule.age and start <= other.marked_at <= start + rule.window {
        tickets.add(other.party)
      }
    }

    if tickets.size >= rule.tickets { return true }
  }

  false
}

fn service(seed: u32, steps: u8) -> Model {
  var model = Model {}, rng = random.new(seed)
  for _ in 0..=Int(steps) {
    model.act(edit rng)
    for _ in 0..=rng.below(2) { model.tick() }
  }

  model
}

test "the totals match the stopwatch, in whatever order the rows come" (seed: u32, steps: u8) {
  var model = service(seed, steps), rng = random.new(seed)
  for party in 0..4 { model.pick_up(party) }
  rng.shuffle(edit model.log)

  past = clean(model.log)
  all = rounds.analyze(past, clears.find(past, rule), rule.stale)
  expect all.sum(round => round.wait?.kitchen else panic("all went out")) == model.kitchen_seconds

  trusted = model.plates.filter(plate => plate.was_ready and not model.is_bulk_cleared(plate))
  expect all.sum(round => round.cooling.sum(plate => plate.wait.total()))
    == trusted.filter(plate => plate.was_served or plate.was_replaced).sum(plate => plate.sat)

  branches = by_branch(past, Loads(past, all), all)
  branch = branches.get("Moda") else panic("a service begins with an order")
  expect branch.courses.size == Set.of(model.plates.map(plate => plate.party)).size
  for station, plates in model.plates.group_by(plate => plate.station) {
    tally = branch.stations.get(station) else panic("the station has plates")
    dishes = Set.of(plates.map(plate => plate.dish))
    timed = trusted.filter(plate => plate.station == station and not plate.was_held)
    expect tally.sold == dishes.difference(model.voided).size
    expect tally.remakes == plates.size - dishes.size
    expect tally.bulk_cleared == plates.count(plate => model.is_bulk_cleared(plate))
    expect tally.cooking.plates == timed.size
    expect tally.cooking.total_seconds == timed.sum(plate => plate.age)
  }
}

test "a log with lost, repeated and mistimed rows still gets a report" (seed: u32, steps: u8) {
  var log = List<Event>(), rng = random.new(seed)
  for row in service(seed, steps).log {
    for _ in 0..rng.below(3) { log.push(Event { ..row, at: (row.at + rng.below(8)) / 4 }) }
  }

  expect not report_on(log, rule).is_empty()
  (past, _) = history.rebuild(log)
  for round in rounds.analyze(past, clears.find(past, rule), rule.stale) {
    expect 0 <= round.delay <= (round.wait?.kitchen else 0)
  }
}
