// Compares the tables that a manager reads with the stopwatch model, cell by cell.
import ./models/ledger { Ledger }
import ./models/stopwatch { Fault, Serving, Stopwatch, Timing }
import ./periods { Period, whole_log }
import ./report { View }
import ./samples { random_log, random_menu, random_period }
import ./setup { quick_rule, report_on }

fn faults_in(watch: Stopwatch, serving: Serving, menu: Targets?) -> List<Fault> {
  if menu is some(targets) { return watch.judge(serving, targets).faults }
  if serving.delay == 0 { return [] }

  station = serving.last.item.station
  others = serving.sat.filter(
    ((plate, _)) => not (plate.item.is_replaced and plate.item.station == station)
  )
  others_sat = others.sum(((_, split)) => split.kitchen - split.doubtful)
  [Fault { named: serving.last, delay: serving.delay, others_sat }]
}

fn held_up(faults: [Fault], is_in_row: fn(Timing) -> Bool) -> Int {
  Set.of(faults.filter(fault => is_in_row(fault.named)).map(fault => fault.named.item.meal)).size
}

fn courses(servings: [Serving]) -> Int { Set.of(servings.map(each => each.last.item.meal)).size }

fn expected_heading(watch: Stopwatch, branch: Str, servings: [Serving], menu: Targets?) -> Text {
  start = "== {branch}: {courses(servings).with_noun("course")}"
  if menu is some(targets) {
    var late = 0, in_doubt = 0
    for _, course in servings.group_by(serving => serving.last.item.meal) {
      if course.any(serving => watch.judge(serving, targets).late > 0) {
        late += 1
      } else if course.any(serving => serving.plates.any(plate => not plate.is_trusted())) {
        in_doubt += 1
      }
    }

    return "{start}, {late} late" + if in_doubt == 0 { "" } else { ", {in_doubt} in doubt" }
  }

  unjudged = courses(servings.filter(serving => not serving.last.is_trusted()))
  rest = if unjudged == 0 { "" } else { ", {unjudged} with no known last dish" }
  start + rest
}

fn expected_delays(watch: Stopwatch, branch: Str, station: Station, faults: [Fault]) -> Text {
  own = faults.filter(fault => fault.named.item.station == station)
  delay = duration(own.sum(fault => fault.delay))
  sat = duration(own.sum(fault => fault.others_sat))
  then = watch.load_beside(own.map(fault => fault.named))?.to_fixed(1) else "-"
  usual = watch.usual_load(branch, station)?.to_fixed(1) else "-"
  "{station.name} {held_up(own, _ => true)} {delay} {sat} {then} {usual}"
}

fn expected_cells(
  watch: Stopwatch,
  servings: [Serving],
  faults: [Fault],
  is_in_row: fn(Timing) -> Bool,
) -> Text {
  plates = servings.flat_map(serving => serving.plates).filter(is_in_row)
  sold = plates.count(plate => not plate.is_remake and plate.item.voided is none)
  remakes = plates.count(plate => plate.is_remake)
  swept = plates.count(plate => plate.is_swept)
  times = plates.filter(plate => watch.is_timed(plate)).map(plate => plate.cooking.size)
  average: Text = if times.is_empty() {
    "-"
  } else {
    duration((2 * times.sum() + times.size) / (2 * times.size))
  }

  "{sold} {remakes} {swept} {times.size} {average} {held_up(faults, is_in_row)}"
}

// The cells that targets add to the row of these plates.
fn target_cells(watch: Stopwatch, plates: [Timing], menu: Targets?, is_dish: Bool) -> Text {
  targets = menu else return ""
  over = plates.count(plate => watch.is_timed(plate) and plate.cooking.size > plate.target(targets))
  if is_dish { " {duration(plates[0].target(targets))} {over}" } else { " - {over}" }
}

fn expected_rows(watch: Stopwatch, branch: Str, servings: [Serving], menu: Targets?) -> List<Text> {
  plates = servings.flat_map(serving => serving.plates)
  faults = servings.flat_map(serving => faults_in(watch, serving, menu))
  items = plates.map(plate => plate.item)
  stations = Station.all.filter(station => items.any(item => item.station == station))

  var rows: List<Text> = [expected_heading(watch, branch, servings, menu)]
  rows.push("Station Held up Delay Others sat Load then Usual load")
  for station in stations { rows.push(expected_delays(watch, branch, station, faults)) }

  more = if menu is none { "" } else { " Target Over" }
  rows.push("Dish Sold Remakes Bulk-cleared Timed Average Held up{more}")
  for station in stations {
    own = plates.filter(plate => plate.item.station == station)
    cells = expected_cells(watch, servings, faults, plate => plate.item.station == station)
    rows.push("{station.name} {cells}{target_cells(watch, own, menu, is_dish: false)}")

    var dishes = List<(Int, Text)>()
    for dish in Set.of(items.filter(item => item.station == station).map(item => item.dish)) {
      dishes.push(
        (
          -held_up(faults, plate => plate.is_of(station, dish)),
          "{dish} {expected_cells(watch, servings, faults, plate => plate.is_of(station, dish))}"
            + target_cells(
              watch,
              own.filter(plate => plate.item.dish == dish),
              menu,
              is_dish: true,
            ),
        )
      )
    }

    rows.extend(dishes.sorted().map(((_, row)) => row))
  }

  rows
}

fn Timing.is_of(self, station: Station, dish: Str) -> Bool {
  @item.station == station and @item.dish == dish
}

test "every figure in the totals matches the stopwatch" (seed: u32, size: u8) {
  compare_totals(seed, size, none)
}

test "with targets, every figure in the totals matches the stopwatch" (seed: u32, size: u8) {
  compare_totals(seed, size, random_menu(seed))
}

test "every figure in a period's totals matches the stopwatch" (seed: u32, size: u8) {
  compare_totals(seed, size, none, random_period(seed, size))
}

test "with targets, a period's totals match the stopwatch" (seed: u32, size: u8) {
  compare_totals(seed, size, random_menu(seed), random_period(seed, size))
}

fn compare_totals(seed: u32, size: u8, menu: Targets?, period: Period = whole_log) {
  log = random_log(seed, size, pauses: [0, 0, 1, 1, 2, 3])
  watch = Stopwatch(Ledger(log), quick_rule)
  if watch.plates.is_empty() { return }

  all = watch.servings_in(period)
  var expected = List<Text>()
  for branch in ["Fatih", "Moda"] {
    servings = all.filter(serving => serving.last.branch == branch)
    if not servings.is_empty() {
      expected.append(expected_rows(watch, branch, servings, menu))
    }
  }

  if all.is_empty() { expected.push("No course matches.") }

  view = View { period, is_totals_only: true }
  text = report_on(log, quick_rule, view, menu)
  lines = text.lines().filter(line => not line.is_empty() and not line.starts_with("Bulk clear at"))
  expect lines.map(line => line.words().list().join(" ")) == expected
}
