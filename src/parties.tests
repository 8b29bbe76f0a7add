import ./samples { event, order, random_log, script }
import ./setup { clean }

test "a check's number may be used again the next day" {
  history = clean(script("0 order a grill; 28799 order b oven; 86400 order a cold; 86405 done a"))
  expect history.courses.map(course => course.plates.size) == [2, 1]
  expect history.plates.map(plate => plate.marked?.at) == [none, none, some(86405)]
}

fn parties(steps: Str) -> Int { clean(script(steps)).checks.size }

test "a check's number lasts 8 hours from its latest order, hold or fire" {
  expect parties("0 order a grill; 28799 order b grill") == 1
  expect parties("0 order a grill; 28800 order b grill") == 2

  again = each("100 order b grill", "50 done a; 100 hold", "50 hold; 100 fire")
  expect parties("0 order a grill; {again}; 28899 order c grill") == 1
  expect parties("0 order a grill; {again}; 28900 order c grill") == 2
}

test "no other event keeps a check's number alive" {
  other = each("done a", "remake b of a", "void a", "move 7", "pickup")
  expect parties("0 order a grill; 100 {other}; 28800 order c grill") == 2
}

test "neither a hold nor its fire keeps a number for a plate that's marked or gone" {
  start = "0 order a grill; 0 hold; 50 {each("done a", "void a", "pickup")}"
  expect parties("{start}; 28800 order c grill") == 2
  expect parties("{start}; 100 fire; 28800 order c grill") == 2
}

test "food on hold keeps a number, unless its party would refuse the order or hold" {
  start = "0 order a grill; 0 hold"
  expect parties("{start}; 90000 order b grill") == 1
  expect parties("{start}; 90000 order a grill") == 2
  expect parties("{start}; 90000 hold; 90000 order b grill") == 2

  sweets = [event(90_000, :hold("sweets")), event(90_000, order("b", :cold, "sweets"))]
  expect clean(script(start) + sweets).checks.size == 1
}

test "a hold whose course went out keeps a number only if it lasts until a fire" {
  start = "0 order a grill; 1 hold; 2 pickup; 3 order b oven; 90000 order c cold"
  expect parties("{start}; 90009 fire") == 1
  expect parties(start) == 2
  expect parties("{start}; 90005 hold; 90009 fire") == 2
}

test "a ticket that's cleared the next morning is still its own party's" {
  expect clean(script("0 order a grill; 50000 done a")).plates[0].marked?.at == 50000
}

test "an event that's skipped doesn't keep a check's number alive" {
  repeat = each("order a grill", "hold")
  (history, problems) = rebuild(script("0 order a grill; 0 hold; 9 {repeat}; 28800 order a cold"))
  expect history.checks.size == 2
  expect problems.map(problem => problem.source.line) == [3]
}

// Whether a row leaves the mains' hold alone, and couldn't be taken for a new party's first.
fn can_interrupt_hold(row: Event) -> Bool {
  match row.action {
    :order(order) => order.item == "{row.source.line}"
    :hold(_) => false
    :fire(course) | :pickup_course(course) => course != "mains"
    else => true
  }
}

test "however long a pre-order is held, its whole course is on hold until the fire" (
  seed: u32,
  size: u8,
) {
  start = each(
    "0 order Tandır oven; 0 hold",
    "0 hold; 0 order Tandır oven",
    "0 order Ezme cold; 0 hold; 0 pickup; 0 order Tandır oven",
  )
  meanwhile = random_log(seed, size, pauses: [0, 1, 28_799, 28_800, 200_000])
    .filter(can_interrupt_hold)
    .map(row => event(row.at, row.action))
  fired = (meanwhile.map(row => row.at).max() else 0) + 28_800
  end = "{fired} fire; {fired + 60} order Salata cold; {fired + 900} done Tandır"

  (history, _) = rebuild(script(start) + meanwhile + script(end))
  expect history.checks.size == 1
  for dish in history.dishes {
    course = history.courses[dish.course]
    if course.name == "mains" { expect course.held().runs == [Span { from: 0, to: fired }] }
    if dish.name == "Tandır" { expect history.plates[dish.latest].marked?.at == fired + 900 }
  }
}
