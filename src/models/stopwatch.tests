// A slow model of the report's figures, written from README.md and NOTES.md. It asks of each second
// what was going on, and calls none of the program's code.
import ../clears { Rule }
import ../events { Station }
import ../periods { Period }
import ../targets { Targets }
import ./ledger { Item, Ledger, Meal }

// This is later than anything in a test's log.
pub const end_of_time = 1_000_000

pub data Timing {
  item: Item,
  branch: Text,
  is_remake: Bool,
  is_swept: Bool,
  has_lingered: Bool,  // it was on its screen for as long as makes a mark stale
  is_lost: Bool,       // it never left, and has no time for being done that can be trusted
  is_slip: Bool,       // it was voided within a minute of its order
  end: Int,
  cooking: List<Int>,  // its seconds on the screen and not on hold, or none if it's lost
}

pub fn Timing.gone(self) -> Int { @item.left else end_of_time }
fn Timing.is_on_screen(self, second: Int) -> Bool { @item.ordered <= second < @end }
pub fn Timing.is_ready(self) -> Bool { @item.is_marked_in_time and not @is_swept }

fn Timing.was_scrapped(self) -> Bool {
  @item.left is not none and not @item.is_served and not @item.is_marked_in_time
}

pub fn Timing.is_trusted(self) -> Bool {
  @is_ready() or (@was_scrapped() and not @is_swept and not @has_lingered)
}

fn Timing.is_passed_over(self) -> Bool { @is_trusted() and (@is_slip or @cooking.is_empty()) }

pub data Stopwatch { ledger: Ledger, plates: List<Timing>, load: Map<(Text, Station, Int), Int> }

pub fn Stopwatch.new(take ledger: Ledger, rule: Rule) -> Stopwatch {
  var watch = Stopwatch { ledger, plates: [], load: Map() }
  old_items = watch.marked_after(rule.age)
  stale_items = watch.marked_after(rule.stale)

  for at, item in copy watch.ledger.items {
    branch = watch.branch_of(item)
    end = min(item.marked else end_of_time, item.left else end_of_time)
    is_swept = item.marked is some(marked)
      and is_in_clear(marked, watch.beside(item, old_items), watch.beside(item, stale_items), rule)
    is_lost = item.left is none and (is_swept or item.marked is none)
    cooking = if is_lost { List<Int>() } else { watch.unheld(item.meal, item.ordered, end) }
    for second in cooking { watch.load.increment((branch, item.station, second)) }

    is_remake = item.first != at
    is_latest = watch.ledger.items[at + 1..].all(later => later.first != item.first)
    is_slip = is_latest and item.voided is some(voided) and voided <= item.ordered + 60
    has_lingered = cooking.size >= rule.stale
    watch.plates.push(Timing {
      item,
      branch,
      is_remake,
      is_swept,
      has_lingered,
      is_lost,
      is_slip,
      end,
      cooking,
    })
  }

  watch
}

fn Stopwatch.marked_after(self, age: Int) -> List<Item> {
  @ledger.items.filter(item => {
    marked = item.marked else return false
    @unheld(item.meal, item.ordered, marked).size >= age
  })
}

// Returns those of `others` that are on the item's screen.
fn Stopwatch.beside(self, item: Item, others: [Item]) -> List<Item> {
  others.filter(other => other.station == item.station and @branch_of(other) == @branch_of(item))
}

fn is_in_clear(marked: Int, old_items: [Item], stale_items: [Item], rule: Rule) -> Bool {
  if stale_items.any(stale => stale.marked is some(at) and (at - marked).abs() <= rule.window) {
    return true
  }

  for start in marked - rule.window..=marked {
    inside = old_items.filter(old => old.marked is some(at) and start <= at <= start + rule.window)
    if Set.of(inside.map(old => old.meal)).size >= rule.tickets { return true }
  }

  false
}

fn Stopwatch.branch_of(self, item: Item) -> Text { @ledger.parties[item.meal.party].branch }

fn Stopwatch.is_held(self, meal: Meal, second: Int) -> Bool {
  @ledger.holds.any(hold => hold.from <= second < (hold.to else end_of_time) and hold.meal == meal)
}

fn Stopwatch.unheld(self, meal: Meal, from: Int, to: Int) -> List<Int> {
  var seconds = List<Int>()
  for second in from..to {
    if not @is_held(meal, second) { seconds.push(second) }
  }

  seconds
}

pub fn Stopwatch.is_timed(self, plate: Timing) -> Bool {
  plate.is_ready() and not @is_held(plate.item.meal, plate.end - 1)
}

// The plates that were cooking at once beside these, on average.
pub fn Stopwatch.load_beside(self, plates: [Timing]) -> F64? {
  counts = plates.flat_map(plate => {
    plate.cooking.map(second => @load.get((plate.branch, plate.item.station, second)) else 0)
  })

  if counts.is_empty() { none } else { F64(counts.sum()) / F64(counts.size) }
}

pub fn Stopwatch.usual_load(self, branch: Str, station: Station) -> F64? {
  @load_beside(@plates.filter(plate => plate.branch == branch and plate.item.station == station))
}

// `doubtful` is the part of `kitchen` in which no plate on a screen had a time that can be trusted.
pub data Split { kitchen: Int = 0, doubtful: Int = 0, held: Int = 0, pickup: Int = 0 }

pub data Serving {
  number: Int,
  plates: List<Timing>,
  wait: Split?,
  last: Timing,
  delay: Int,
  sat: List<(Timing, Split)>,
}

// Returns the rounds of all the courses.
pub fn Stopwatch.servings(self) -> List<Serving> {
  var all = List<Serving>()
  for _, course in @plates.group_by(plate => plate.item.meal) {
    var groups = List<List<Timing>>()
    for at, plate in course {
      if course[..at].all(earlier => earlier.gone() < plate.item.ordered) { groups.push([]) }
      groups[groups.size - 1].push(plate)
    }

    for at, plates in groups { all.push(@serving(at + 1, plates)) }
  }

  all
}

pub fn Stopwatch.servings_in(self, period: Period) -> List<Serving> {
  @servings().filter(serving => {
    first = serving.plates.map(plate => plate.item.ordered).min() else panic("it has plates")
    (period.from else 0) <= first < (period.to else end_of_time)
  })
}

fn Stopwatch.serving(self, number: Int, plates: [Timing]) -> Serving {
  counted = plates.filter(plate => not plate.is_passed_over())
  runners = if counted.is_empty() { plates } else { counted[..] }
  latest = runners.filter(plate => runners.all(other => other.end <= plate.end))
  last = latest.first_where(plate => plate.is_trusted()) else latest[0]
  start = plates[0].item.ordered
  end = plates.map(plate => plate.item.left else plate.end).max() else panic("it has plates")
  is_end_known = plates.any(plate => not plate.is_lost and (plate.item.left else plate.end) == end)
  cooled =
    plates.filter(plate => plate.is_ready() and (plate.item.is_served or plate.item.is_replaced))
  Serving {
    number,
    plates,
    wait: if is_end_known { @split(plates, start, end) } else { none },
    last,
    delay: if last.is_trusted() and not counted.is_empty() {
      @unheld(last.item.meal, start, last.end).count(second => is_holding_up(plates, last, second))
    } else {
      0
    },
    sat: cooled.map(plate => (plate, @split(plates, plate.end, plate.gone()))),
  }
}

fn Stopwatch.split(self, plates: [Timing], from: Int, to: Int) -> Split {
  var split = Split {}
  for second in from..to {
    if @is_held(plates[0].item.meal, second) {
      split.held += 1
    } else if plates.any(plate => plate.is_on_screen(second)) {
      split.kitchen += 1
      if not plates.any(plate => plate.is_on_screen(second) and plate.is_trusted()) {
        split.doubtful += 1
      }
    } else {
      split.pickup += 1
    }
  }

  split
}

// Whether there's a second, outside a hold, with one plate on the pass and another on a screen.
pub fn Serving.did_one_sit_for_another(self) -> Bool {
  @plates.flat_map(plate => plate.cooking).any(second => {
    @plates.any(plate => plate.is_ready() and plate.end <= second < plate.gone())
  })
}

fn is_holding_up(plates: [Timing], last: Timing, second: Int) -> Bool {
  own = plates.filter(plate => plate.item.station == last.item.station)
  others = plates.filter(plate => plate.item.station != last.item.station)
  is_another_ready = plates.any(plate => {
    plate.item.first != last.item.first and plate.end <= second and not plate.was_scrapped()
  })

  own.any(plate => plate.is_trusted() and plate.is_on_screen(second))
    and others.all(plate => plate.end <= second or plate.is_passed_over())
    and (is_another_ready or plates.any(plate => plate.is_remake and plate.item.ordered <= second))
}

// The rest is for a report with targets.
pub data Fault { named: Timing, delay: Int, others_sat: Int }
pub data Judgment { late: Int, faults: List<Fault> }

pub fn Timing.target(self, menu: Targets) -> Int {
  rows = menu.seconds.entry_list().filter(row => row.key.0 == @item.station)
  if rows.first_where(row => row.key.1 == @item.dish) is some(own) { return own.value }
  rows.first_where(row => row.key.1 is none)?.value else panic("every dish has a target")
}

fn Stopwatch.is_overdue(self, plate: Timing, menu: Targets, second: Int) -> Bool {
  @unheld(plate.item.meal, @ledger.items[plate.item.first].ordered, second).size
    >= plate.target(menu)
}

pub fn Stopwatch.judge(self, serving: Serving, menu: Targets) -> Judgment {
  first = serving.plates[0].item
  trusted = serving.plates.filter(plate => plate.is_trusted())
  end = trusted.map(plate => plate.end).max() else first.ordered
  late = @unheld(first.meal, first.ordered, end).filter(second => {
    on_screen = serving.plates.filter(plate => plate.is_on_screen(second))
    on_screen.any(plate => plate.is_trusted())
      and on_screen.all(plate => @is_overdue(plate, menu, second))
  })

  var faults = List<Fault>()
  for station in Station.all {
    own = trusted.filter(plate => plate.item.station == station)
    delay = late.filter(second => own.any(plate => plate.is_on_screen(second)))
    if delay.is_empty() { continue }

    counts = own.map(plate => late.count(second => plate.is_on_screen(second)))
    most =
      counts.find_where(count => counts.all(other => other <= count)) else panic("it has plates")
    others = serving.sat
      .map(((plate, _)) => plate)
      .filter(plate => not (plate.item.is_replaced and plate.item.station == station))
    others_sat = delay.sum(second => others.count(plate => plate.end <= second < plate.gone()))
    faults.push(Fault { named: own[most], delay: delay.size, others_sat })
  }

  faults.sort_by(fault => (-fault.delay, Int(fault.named.item.station)))
  Judgment { late: late.size, faults }
}
