// Compares the tables that a manager reads with the stopwatch model, cell by cell.
import ./clears { Rule }
import ./ledger { Ledger }
import ./report { View }
import ./samples { random_log }
import ./stopwatch { Serving, Stopwatch, Timing }
import ./history

const rule = Rule { tickets: 2, window: 4, age: 3, stale: 30 }

fn culprits(servings: [Serving], is_in_row: fn(Timing) -> Bool) -> List<Serving> {
  servings.filter(serving => serving.delay > 0 and is_in_row(serving.last))
}

fn courses(servings: [Serving]) -> Int { Set.of(servings.map(each => each.last.item.meal)).size }

fn expected_heading(branch: Str, servings: [Serving]) -> Text {
  unjudged = courses(servings.filter(serving => not serving.last.is_trusted()))
  rest = if unjudged == 0 { "" } else { ", {unjudged} with no known last dish" }
  "== {branch}: {courses(servings).with_noun("course")}{rest}"
}

fn expected_delays(watch: Stopwatch, branch: Str, station: Station, servings: [Serving]) -> Text {
  late = culprits(servings, plate => plate.item.station == station)
  delay = duration(late.sum(serving => serving.delay))
  others = late
    .flat_map(serving => serving.sat)
    .filter(((plate, _)) => not (plate.item.is_replaced and plate.item.station == station))
  sat = duration(others.sum(((_, split)) => split.kitchen - split.doubtful))
  then = watch.load_beside(late.map(serving => serving.last))?.to_fixed(1) else "-"
  usual = watch.usual_load(branch, station)?.to_fixed(1) else "-"
  "{station.name} {courses(late)} {delay} {sat} {then} {usual}"
}

fn expected_cells(watch: Stopwatch, servings: [Serving], is_in_row: fn(Timing) -> Bool) -> Text {
  plates = servings.flat_map(serving => serving.plates).filter(is_in_row)
  sold = plates.count(plate => not plate.is_remake and plate.item.voided is none)
  remakes = plates.count(plate => plate.is_remake)
  swept = plates.count(plate => plate.is_swept)
  times = plates.filter(plate => watch.is_timed(plate)).map(plate => plate.cooking.size)
  average: Text = if times.is_empty() {
    "-"
  } else {
    duration((2 * times.sum() + times.size) / (2 * times.size))
  }

  "{sold} {remakes} {swept} {times.size} {average} {courses(culprits(servings, is_in_row))}"
}

fn expected_rows(watch: Stopwatch, branch: Str, servings: [Serving]) -> List<Text> {
  items = servings.flat_map(serving => serving.plates).map(plate => plate.item)
  stations = Station.all.filter(station => items.any(item => item.station == station))

  var rows: List<Text> = [expected_heading(branch, servings)]
  rows.push("Station Held up Delay Others sat Load then Usual load")
  for station in stations { rows.push(expected_delays(watch, branch, station, servings)) }

  rows.push("Dish Sold Remakes Bulk-cleared Timed Average Held up")
  for station in stations {
    cells = expected_cells(watch, servings, plate => plate.item.station == station)
    rows.push("{station.name} {cells}")

    var dishes = List<(Int, Text)>()
    for dish in Set.of(items.filter(item => item.station == station).map(item => item.dish)) {
      dishes.push(
        (
          -courses(culprits(servings, plate => plate.is_of(station, dish))),
          "{dish} {expected_cells(watch, servings, plate => plate.is_of(station, dish))}",
        )
      )
    }

    rows.extend(dishes.sorted().map(((_, row)) => row))
  }

  rows
}

fn Timing.is_of(self, station: Station, dish: Str) -> Bool {
  @item.station == station and @item.dish == dish
}

test "every figure in the totals matches the stopwatch" (seed: u32, size: u8) {
  log = random_log(seed, size, pauses: [0, 0, 1, 1, 2, 3])
  watch = Stopwatch(Ledger(log), rule)
  if watch.plates.is_empty() { return }

  all = watch.servings()
  var expected = List<Text>()
  for branch in ["Fatih", "Moda"] {
    servings = all.filter(serving => serving.last.branch == branch)
    if not servings.is_empty() { expected.append(expected_rows(watch, branch, servings)) }
  }

  text = report.write(history.rebuild(log).0, rule, View { is_totals_only: true }, Zone.new_utc())
  lines = text.lines().filter(line => not line.is_empty() and not line.starts_with("Bulk clear at"))
  expect lines.map(line => line.words().list().join(" ")) == expected
}
