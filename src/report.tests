import tzdata
import ./events
import ./samples { event, order, random_log, random_menu, script }
import ./setup { clean, default_rule, quick_rule, report_on }

const evening: [u8] = embed "../examples/evening.csv"
const evening_targets: [u8] = embed "../examples/targets.csv"

fn report_evening(view: View = View {}, menu: Targets? = none) -> Text {
  local = tzdata.load("Europe/Istanbul") else panic("that's a zone")
  past = clean(events.parse("evening", evening.utf8_lossy(), local))
  write(past, default_rule, view, local, menu)
}

fn report_script(steps: Str) -> Text { report_on(script(steps)) }

const evening_totals = """
  == Beşiktaş: 5 courses, 4 with no known last dish

  Station  Held up  Delay  Others sat  Load then  Usual load
  cold           0     0s          0s          -         2.4

  Dish       Sold  Remakes  Bulk-cleared  Timed  Average  Held up
  cold          5        0             4      1       3m        0
    Ezme        3        0             2      1       3m        0
    Haydari     2        0             2      0        -        0

  Bulk clear at 2027-01-06 20:30:00: the cold station marked 4 plates in 4s.

  == Kadıköy: 2 courses

  Station  Held up  Delay  Others sat  Load then  Usual load
  grill          2    22m         32m        1.8         2.3
  oven           1  3m30s          9m        1.2         1.2
  cold           0     0s          0s          -         1.0

  Dish            Sold  Remakes  Bulk-cleared  Timed  Average  Held up
  grill              3        2             0      4   11m15s        2
    Adana kebap      2        1             0      2   11m30s        1
    Tavuk şiş        1        1             0      2      11m        1
  oven               2        0             0      2   13m15s        1
    Lahmacun         1        0             0      1   16m30s        1
    Kıymalı pide     1        0             0      1      10m        0
  cold               1        0             0      1       4m        0
    Çoban salata     1        0             0      1       4m        0

  """

test "the report ends with each branch's totals" {
  expect report_evening().ends_with(evening_totals)
}

test "README's example of targets has the verdict that it shows" {
  menu = targets.parse("targets", evening_targets.utf8_lossy())
  expect report_evening(View { table: "12" }, menu).contains("""
      The kitchen was 11m late.
      Held up by Adana kebap remake (target 12m): the grill cost the table 11m.
      The grill had 2.3 plates on at once, and usually has 2.3.
    """)
}

test "README's example of a period has the totals that it shows" {
  seven_pm = 1_799_251_200
  period = Period { from: seven_pm + 10 * 60, to: seven_pm + 30 * 60 }
  expect report_evening(View { period, is_totals_only: true }) == """
    == Kadıköy: 1 course

    Station  Held up  Delay  Others sat  Load then  Usual load
    grill          0     0s          0s          -         2.3
    oven           1  3m30s          9m        1.2         1.2

    Dish           Sold  Remakes  Bulk-cleared  Timed  Average  Held up
    grill             2        0             0      2      12m        0
      Adana kebap     1        0             0      1      11m        0
      Tavuk şiş       1        0             0      1      13m        0
    oven              1        0             0      1   16m30s        1
      Lahmacun        1        0             0      1   16m30s        1

    """
}

test "--branch and --worst choose among the period's rounds" {
  // Check 42's two rounds are the only ones from 19:10 until 20:00.
  period = Period { from: 1_799_251_800, to: 1_799_254_800 }
  expect headings(View { period, worst: 1 }) == "Kadıköy, table 3, mains; == Kadıköy: 1 course"
  expect report_evening(View { period, branch: "Beşiktaş" }) == "No course matches.\n"
}

test "a voided dish isn't a sale, even if it was remade" {
  expect report_script("0 order a oven; 1 remake b of a; 2 void b")
    .contains("\noven     0        1 ")
}

test "a course that a station holds up twice counts once" {
  expect report_script(
    "0 order a oven; 0 order b cold; 1 done b; 5 done a; 5 pickup; 9 remake c of a; 12 done c"
  ).contains("\noven           1     7s ")
}

test "neither a delay nor the time that others sat takes in a hold or a pickup" {
  expect report_script(
    "0 order a oven; 0 order b cold; 1 done b; 3 hold; 23 fire; 28 done a; 58 pickup"
  ).contains("\noven           1     7s          7s ")
}

test "a log may have no orders" {
  expect report_script("0 hold") == "There are no orders to report on.\n"
}

fn headings(view: View) -> Text {
  report_evening(view)
    .lines()
    .filter(line => line.contains("(check") or line.starts_with("=="))
    .map(line => line.cut('(').0.trim())
    .join("; ")
}

test "a view chooses what's printed" {
  expect report_evening(View { is_totals_only: true }) == evening_totals
  expect headings(View { table: each("12", "7") }) == "Kadıköy, table 7, mains"
  expect headings(View { branch: "Beşiktaş", worst: 1 })
    == "Beşiktaş, table 5, meze; == Beşiktaş: 5 courses, 4 with no known last dish"
  expect headings(View { branch: "Kadıköy", is_totals_only: true }) == "== Kadıköy: 2 courses"
  expect report_evening(View { branch: "Beşiktaş", table: "12" }) == "No course matches.\n"
}

test "stories come in order of time, or with the most kitchen time first" {
  // Check 1 never finishes, and check 2 waits longest but mostly on hold.
  var log = List<events.Event>()
  for check, steps in [
    "0 order a grill",
    "1 order a grill; 2 hold; 90 fire; 92 done a",
    "0 hold; 3 order a grill; 3 fire; 23 done a",
    "2 order a grill; 12 done a",
    "4 order a grill; 4 done a",
  ] {
    log.extend(script(steps).map(event => events.Event { ..event, check: "{check + 1}" }))
  }

  (worst, checks) = each((none, "12435"), (some(9), "34251"), (some(2), "34"))
  text = report_on(log, view: View { worst })
  expect text.lines().filter_map(line => line.cut_text("(check ").1?.first_bytes(1)).join("")
    == checks
}

test "with targets, the latest stories come first, and then those with the most kitchen time" {
  var log = List<events.Event>()
  for check, steps in [
    "0 order a grill",
    "0 order a grill; 5 done a",
    "0 order a grill; 20 done a",
    "0 order a cold; 0 order b cold; 3 done a",
    "0 order a cold; 3 done a",
    "0 order a grill; 21 done a",
    "0 order a cold; 4 done a",
  ] {
    log.extend(script(steps).map(event => events.Event { ..event, check: "{check + 1}" }))
  }

  menu = targets.parse("targets", "station,dish,target\ngrill,,20s\ncold,,2s")
  text = report_on(log, view: View { worst: 9 }, menu: menu)
  expect text.lines().filter_map(line => line.cut_text("(check ").1?.first_bytes(1)).join("")
    == "7654321"
}

// Four grill tickets, ordered at 0, whose pickups weren't logged.
fn stale_tickets(cleared: Int) -> List<events.Event> {
  var log = List<events.Event>()
  for check in ["s1", "s2", "s3", "s4"] {
    log.push(event(0, order("a", :grill), check))
    log.push(event(cleared, :done("a"), check))
  }

  log
}

test "tickets that are cleared hours late don't pass for long waits or a busy grill" {
  log = script("0 order a grill; 2700 done a; 2760 pickup") + stale_tickets(cleared: 10_800)
  text = report_on(log, view: View { worst: 5 })
  expect text.starts_with("Moda, table 12, mains (check 1, ")
  expect text.count("The table waited") == 1
  expect text.contains("The grill had 1.0 plates on at once, and usually has 1.0.")
}

test "a station isn't charged for the time that others sat beside a bulk-cleared ticket" {
  log = stale_tickets(cleared: 1200) + script(
    "0 order Salata cold; 0 order Kebap grill; 120 done Salata; 1200 done Kebap;"
      + "1200 order Pide oven; 1260 done Pide; 1320 pickup"
  )
  text = report_on(log)
  expect text.contains("\noven           1     1m          1m ")
  expect text.contains("Salata sat 20m: 19m at most for other dishes, 1m for pickup.")
}

// Clears every screen at once. Each also gets enough old tickets of its own to make that a bulk
// clear.
fn with_closing_clear(take log: List<events.Event>, at: Int) -> List<events.Event> {
  for branch in ["Moda", "Fatih"] {
    for station in events.Station.all {
      for check in 0..default_rule.tickets {
        log.push(event(0, order(station.name, station), "s{check}", branch))
      }
    }
  }

  for row in copy log {
    item = match row.action {
      :order(order) => order.item
      :remake(item, _) => item
      else => continue
    }

    log.push(events.Event { ..row, at, action: :done(item) })
  }

  log
}

test "how long the cooks leave it before clearing their screens changes no figure" (
  seed: u32,
  size: u8,
) {
  log = random_log(seed, size, pauses: [0, 1, 2])
  view = View { worst: 999 }
  early = report_on(with_closing_clear(log, 3600), view: view)
  late = report_on(with_closing_clear(log, 7200), view: view)
  expect late.replace("02:00:00", "01:00:00") == early
}

// Each station's Held up, Delay and Others sat.
fn blame_in(take log: List<events.Event>, menu: Targets?) -> List<Text> {
  report_on(log, view: View { is_totals_only: true }, menu: menu)
    .split_text("\n\n")
    .filter(section => section.starts_with("Station"))
    .flat_map(section => section.lines().map(row => row.words().list()[..4].join(" ")))
}

test "voiding every dish at closing time adds nothing to any station's blame" (
  seed: u32,
  size: u8,
) {
  var log = random_log(seed, size, pauses: [0, 1, 2]), voids = List<events.Event>()
  for row in copy log {
    :order(order) = row.action else continue
    log.push(events.Event { ..row, at: 600, action: :fire(order.course) })
    voids.push(events.Event { ..row, at: 600 + default_rule.stale, action: :void(order.item) })
  }

  menu = each(none, some(random_menu(seed)))
  expect blame_in(log + voids, menu) == blame_in(log, menu)
}

test "a filter changes no story and no total" (seed: u32, size: u8) {
  log = random_log(seed, size, pauses: [0, 1, 2])
  whole = report_on(log, quick_rule)
  for view in [View { branch: "Fatih" }, View { table: "1" }, View { worst: 2 }] {
    text = report_on(log, quick_rule, view)
    if text == "No course matches.\n" { continue }
    for section in text.split_text("\n\n") { expect whole.contains(section) }
  }
}

test "a damaged file is refused or reported on" (position: u16, new_byte: u8?) {
  var bytes = copy evening
  at = Int(position) % bytes.size
  if new_byte is some(byte) { bytes[at] = byte } else { bytes.truncate(at) }
  log = events.parse("evening", bytes.utf8_lossy(), Zone.new_utc()) catch _ { return }
  expect not report_on(log).is_empty()
}

test "the earliest and latest times can be reported on" {
  rows = """
    time,branch,check,event,course,table,item,dish,station
    0000-01-01 00:00:00+03:00,Moda,1,order,mains,1,a,Pide,oven
    9999-12-31 23:59:59-03:00,Moda,1,done,,,a,,
    """
  log = events.parse("log", rows, Zone.new_utc())
  patient = Rule { ..default_rule, stale: 1 << 40 }
  expect report_on(log, patient).contains("waited 5259492359m59s")
  expect report_on(log).contains("marked 1 plate at once")
  menu = targets.parse("targets", "station,dish,target\noven,,59s")
  expect report_on(log, patient, menu: menu).contains("was 5259492359m late")
}
