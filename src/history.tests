import ./models/ledger { Ledger }
import ./samples { event, order, random_log, script }
import ./setup { clean }

fn complaints(steps: Str) -> Text { rebuild(script(steps)).1.map(each => each.text()).join("\n") }

test "a remake of a remake is still the first dish" {
  history = clean(
    script("0 order a grill; 5 done a; 6 pickup; 8 remake b of a; 9 remake c of b; 12 pickup a")
  )
  expect history.dishes.size == 1
  expect history.plates.map(plate => plate.left) == [
    some(Leaving { at: 6, way: :picked_up }),
    some(Leaving { at: 9, way: :replaced }),
    some(Leaving { at: 12, way: :picked_up }),
  ]
}

test "a course follows its check to another table" {
  history = clean(script("0 order a grill; 2 move 7; 5 done a; 6 pickup"))
  expect history.courses.size == 1
  expect history.checks[0].seats == [Seat { since: 0, table: "12" }, Seat { since: 2, table: "7" }]
}

test "branches and checks may use the same names" {
  history = clean([
    event(0, order("a", :grill)),
    event(0, order("a", :grill), check: "2"),
    event(0, order("a", :grill), branch: "Fatih"),
    event(5, :done("a"), branch: "Fatih"),
  ])
  expect history.plates.map(plate => plate.marked?.at) == [none, none, some(5)]
}

test "an order that names another table moves the party" {
  // A script's orders all name table 12.
  history = clean(script("0 order a grill; 2 move 7; 5 order b oven; 6 order c cold"))
  expect history.courses.size == 1
  expect history.checks[0].seats.map(seat => "{seat.since} {seat.table}").join(", ")
    == "0 12, 2 7, 5 12"
}

test "events are replayed by time" {
  expect clean(script("5 done a; 0 order a grill")).plates[0].marked?.at == 5
}

test "a hold ends when the course is fired or has all gone out" {
  history = clean(
    script(
      "0 hold; 1 order a grill; 1 order b cold; 2 fire; 3 hold; 4 pickup a; 5 pickup b; 6 hold"
    )
  )
  expect history.courses[0].held().runs
    == [Span { from: 0, to: 2 }, Span { from: 3, to: 5 }, Span { from: 6, to: forever }]
}

test "an event that doesn't fit is reported" {
  expect complaints("0 done a") == "log:1: skipped: this check has no orders yet"
  expect complaints("0 hold") == "log:1: skipped: this holds a course that has no orders"

  (steps, message) = each(
    ("1 done b", "2: skipped: the item hasn't been ordered yet"),
    ("1 remake c of b", "2: skipped: the item hasn't been ordered yet"),
    ("1 order a oven", "2: skipped: this check already has that item"),
    ("1 remake b of a; 1 remake b of a", "3: skipped: this check already has that item"),
    ("1 done a; 2 done a", "3: skipped: the item was already marked done"),
    ("1 hold; 2 hold", "3: skipped: the course was already on hold"),
    ("1 fire", "2: skipped: the course wasn't on hold"),
    ("1 hold; 2 pickup; 3 fire; 4 fire", "5: skipped: the course wasn't on hold"),
    ("1 void a; 2 void a", "3: skipped: the dish was already voided"),
    ("1 void a; 2 remake b of a", "3: skipped: the dish was already voided"),
    ("1 pickup; 2 pickup a", "3: skipped: there was nothing left to pick up"),
  )
  expect complaints("0 order a grill; {steps}") == "log:{message}"
}

test "a move to the party's own table is accepted, and changes nothing" {
  expect clean(script("0 order a grill; 1 move 12")) == clean(script("0 order a grill"))
}

test "each hold and fire of a course that's never ordered is reported" {
  expect complaints("0 hold; 1 fire; 2 hold") == """
    log:1: skipped: this holds a course that has no orders
    log:2: skipped: this fires a course that has no orders
    log:3: skipped: this holds a course that has no orders
    """
}

// The long pauses add up to 8 hours, give or take a second.
const pauses = [0, 0, 0, 0, 0, 0, 0, 0, 0, 0, 0, 0, 1, 1, 1, 14_399, 14_400]

test "each event is either reported or has the effect that it has in the model" (
  seed: u32,
  size: u8,
) {
  log = random_log(seed, size, pauses)
  (history, problems) = rebuild(log)
  model = Ledger(log)
  expect problems.map(problem => Int(problem.source.line)).sorted() == model.skipped.sorted()

  expect history.checks.size == model.parties.size
  for at, check in history.checks {
    party = model.parties[at]
    expect check.branch == party.branch and check.name == party.check
    expect check.seats.map(seat => (seat.since, copy seat.table)) == party.seats
  }

  expect history.plates.size == model.items.size
  for at, plate in history.plates {
    item = model.items[at]
    dish = history.dishes[plate.dish]
    expect plate.dish == history.plates[item.first].dish and plate.is_remake == (item.first != at)
    expect dish.name == item.dish and dish.station == item.station and dish.voided == item.voided
    expect plate.ordered == item.ordered and plate.marked?.at == item.marked
    expect (plate.marked?.came == :in_time) == item.is_marked_in_time
    expect plate.left?.at == item.left and (plate.left?.way == :picked_up) == item.is_served
    expect history.courses[dish.course].plates.has(PlateId(at))
  }

  expect history.courses.sum(course => course.holds.size) == model.holds.size
  for course in history.courses {
    meal = ledger.Meal { party: Int(course.check), course: course.name }
    expect course.plates.size == model.items.count(item => item.meal == meal)
    holds = model.holds.filter(hold => hold.meal == meal)
    expect course.holds.map(hold => hold.span())
      == holds.map(hold => Span { from: hold.from, to: hold.to else forever })
  }
}

// This reads the rule straight from the log's rows, so it shares nothing with the model's idea of
// a hold. The proofs then keep whatever is in `held` off the kitchen.
test "all the time from a server's hold until its fire is on hold" (seed: u32, size: u8) {
  log = random_log(seed, size, pauses: [0, 1, 2])
  (history, _) = rebuild(log)
  for course in history.courses {
    check = history.checks[course.check]
    var held_since: Int? = none
    for row in log.sorted_by(row => row.at) {
      if row.branch != check.branch or row.check != check.name { continue }
      if row.action == :hold(course.name) { held_since = row.at }
      if row.action == :fire(course.name) and held_since.take() is some(from) {
        asked = Span { from, to: row.at }
        expect course.held().seconds_in(asked) == asked.seconds()
      }
    }
  }
}
