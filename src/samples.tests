// A short way to write events in tests. Times are seconds.
import random
import ./events { Action, Event, Order, Source, Station }
import ./periods { Period }
import ./targets { Targets }

pub fn event(at: Int, take action: Action, check: Str = "1", branch: Str = "Moda") -> Event {
  Event { at, branch, check, action, source: Source { file: "log", line: 0 } }
}

// The dish is named after the item.
pub fn order(item: Str, station: Station, course: Str = "mains") -> Action {
  :order(Order { item, dish: item, station, course, table: "12" })
}

// Reads the events of one check's mains, as in "0 order adana grill; 9 done adana; 12 pickup".
pub fn script(steps: Str) -> List<Event> {
  var log = List<Event>()
  for step in steps.split(';') {
    words = step.words().list()
    action: Action = match words[1..] {
      ["order", item, station] => order(item, Station.from_name(station) else panic("no station"))
      ["hold"] => :hold("mains")
      ["fire"] => :fire("mains")
      ["done", item] => :done(item)
      ["remake", item, "of", replaces] => :remake(item, replaces)
      ["void", item] => :void(item)
      ["move", table] => :move(table)
      ["pickup", item] => :pickup_item(item)
      ["pickup"] => :pickup_course("mains")
      else => panic("no such step")
    }

    var next = event(words[0].to_int() else panic("no time"), action)
    next.source.line = log.size + 1
    log.push(next)
  }

  log
}

// Makes a crowded log, in which names repeat, many events share a second and some don't fit. The
// time from one event to the next is one of `pauses`. A few rows are out of order.
pub fn random_log(seed: u32, size: Int, pauses: [Int]) -> List<Event> {
  var rng = random.new(seed), log = List<Event>(), orders = List<Event>(), now = 0
  checks = 1 + rng.below(5)
  for line in 1..=size {
    now += pauses[rng.below(pauses.size)]
    branch = if rng.below(5) == 0 { "Fatih" } else { "Moda" }
    var next = event(now, :move("1"), check: "{rng.below(checks)}", branch)

    // Most events are about a recent plate, and are on its check.
    var item = "none"
    if rng.choice(orders.last_items(7)) is some(recent) {
      item = "{recent.source.line}"
      if rng.below(4) > 0 { next = Event { ..recent, at: now } }
    }

    next.action = random_action(edit rng, "{line}", item)
    next.source.line = line
    if next.action is :order(_) | :remake(_, _) { orders.push(next) }
    log.insert(if rng.below(10) == 0 { rng.below(line) } else { log.size }, next)
  }

  log
}

// Makes one short course with far more voids, remakes and holds than `random_log` has. Its events
// often share a second, or are a whole number of half minutes apart, give or take a second.
pub fn troubled_course(edit rng: random.Rng) -> List<Event> {
  var steps = "0 order 0 grill", items = 1, now = 0
  for _ in 0..rng.below(16) {
    now += [0, 0, 0, 1, 29, 30][rng.below(6)]
    item = rng.below(items)
    step: Text = match rng.below(14) {
      0..=3 => "order {items} {Station.all[rng.below(3)].name}"
      4 => "remake {items} of {item}"
      5..=8 => "done {item}"
      9 | 10 => "void {item}"
      11 => "hold"
      12 => "fire"
      else => if rng.below(2) == 0 { "pickup" } else { "pickup {item}" }
    }

    if step.starts_with("order") or step.starts_with("remake") { items += 1 }
    steps += "; {now} {step}"
  }

  script(steps)
}

// Gives each of a random log's dishes a short target. Kebap has its own, and Pide has its
// station's.
pub fn random_menu(seed: u32) -> Targets {
  var rng = random.new(seed), menu = Targets {}
  for station in Station.all {
    menu.seconds[(station, some("Kebap"))] = 1 + rng.below(12)
    menu.seconds[(station, none)] = 1 + rng.below(12)
  }

  menu
}

// Begins in the first half of a log that lasts about `seconds`. One end may be open.
pub fn random_period(seed: u32, seconds: Int) -> Period {
  var rng = random.new(seed)
  from = rng.below(seconds / 2 + 1)
  to = from + 1 + rng.below(seconds + 1)
  [Period { from }, Period { to }, Period { from, to }][rng.below(3)]
}

fn random_action(edit rng: random.Rng, fresh_item: Str, item: Str) -> Action {
  new_item = if rng.below(12) == 0 { item } else { fresh_item }
  course = if rng.below(5) == 0 { "meze" } else { "mains" }
  table = "{rng.below(3)}"
  match rng.below(28) {
    0..=7 => {
      dish = if rng.below(2) == 0 { "Kebap" } else { "Pide" }
      :order(Order { item: new_item, dish, station: Station.all[rng.below(3)], course, table })
    }
    8..=17 => :done(item)
    18 => :hold(course)
    19 | 20 => :fire(course)
    21 | 22 => :remake(new_item, item)
    23 => :void(item)
    24 => :move(table)
    25 => :pickup_item(item)
    else => :pickup_course(course)
  }
}
