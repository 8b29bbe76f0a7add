// Whole reports with bulk clears, and the --clear- options.
import server/scenarios { CommandResult, run_command }
import ../main { expect_report, with_tool }

// Each ticket is on a check of its own. The grill marks the first at 19:10:00, and the rest later.
fn screenful(tickets: Int, ordered: Str, rest_marked: Str) -> Text {
  var log = "time,branch,check,event,course,table,item,dish,station\n"
  for check in 0..tickets {
    marked = if check == 0 { "19:10:00" } else { rest_marked }
    log.add("2027-01-06 {ordered},Moda,{check},order,mains,1,a,Kebap,grill\n")
    log.add("2027-01-06 {marked},Moda,{check},done,,,a,,\n")
  }

  log
}

test "a bulk clear is 4 tickets in 10s that are 10m old, unless options say otherwise"
    with scenarios {
  (options, log, pace) = each(
    ("", screenful(4, "19:00:00", "19:10:10"), "4 plates in 10s"),
    ("", screenful(4, "19:00:00", "19:10:00"), "4 plates at once"),
    ("", screenful(3, "19:00:00", "19:10:10"), ""),
    ("", screenful(4, "19:00:01", "19:10:10"), ""),
    ("", screenful(4, "19:00:00", "19:10:11"), ""),
    ("--clear-tickets 2", screenful(2, "19:00:00", "19:10:10"), "2 plates in 10s"),
    ("--clear-age 0s", screenful(4, "19:10:00", "19:10:10"), "4 plates in 10s"),
    ("--clear-within 11s", screenful(4, "19:00:00", "19:10:11"), "4 plates in 11s"),
    ("--clear-stale 10m --clear-age 1h", screenful(1, "19:00:00", ""), "1 plate at once"),
    ("--clear-stale 10m", screenful(1, "19:00:01", ""), ""),
  )
  with_tool(() => {
    result = run_command("--totals {options}", input: log)
    expect result.exit_code == 0
    told = result.stdout.lines().filter(line => line.starts_with("Bulk clear")).join("\n")
    expect told
      == if pace == "" {
        ""
      } else {
        "Bulk clear at 2027-01-06 19:10:00: the grill marked {pace}."
      }
  })
}

const one_stale_plate = """
  time,branch,check,event,course,table,item,dish,station,replaces
  2027-01-06 18:00:00,Moda,1,order,mains,1,1,Adana,grill,
  2027-01-06 18:00:00,Moda,2,order,mains,2,1,Pide,oven,
  2027-01-06 18:00:00,Moda,2,hold,mains,,,,,
  2027-01-06 19:50:00,Moda,3,order,mains,3,1,Adana,grill,
  2027-01-06 19:50:00,Moda,4,order,mains,4,1,Adana,grill,
  2027-01-06 20:00:00,Moda,1,done,,,1,,,
  2027-01-06 20:00:10,Moda,3,done,,,1,,,
  2027-01-06 20:00:11,Moda,4,done,,,1,,,
  2027-01-06 20:01:00,Moda,3,pickup,mains,,,,,
  2027-01-06 20:01:00,Moda,4,pickup,mains,,,,,
  2027-01-06 20:30:00,Moda,2,fire,mains,,,,,
  2027-01-06 20:39:00,Moda,2,done,,,1,,,
  2027-01-06 20:40:00,Moda,2,pickup,mains,,,,,
  """

test "a plate that's 2 hours old makes a bulk clear, unless it was on hold" with scenarios {
  stdout = """
    == Moda: 4 courses, 2 with no known last dish

    Station  Held up  Delay  Others sat  Load then  Usual load
    grill          0     0s          0s          -         2.0
    oven           0     0s          0s          -         1.0

    Dish     Sold  Remakes  Bulk-cleared  Timed  Average  Held up
    grill       3        0             2      1   10m11s        0
      Adana     3        0             2      1   10m11s        0
    oven        1        0             0      1       9m        0
      Pide      1        0             0      1       9m        0

    Bulk clear at 2027-01-06 20:00:00: the grill marked 2 plates in 10s.

    """
  expect_report("--totals", one_stale_plate, stdout)
}

test "--clear-stale changes the 2 hours" with scenarios {
  stdout = """
    == Moda: 4 courses

    Station  Held up  Delay  Others sat  Load then  Usual load
    grill          0     0s          0s          -         1.4
    oven           0     0s          0s          -         1.0

    Dish     Sold  Remakes  Bulk-cleared  Timed  Average  Held up
    grill       3        0             0      3   46m47s        0
      Adana     3        0             0      3   46m47s        0
    oven        1        0             0      1       9m        0
      Pide      1        0             0      1       9m        0

    """
  expect_report("--totals --clear-stale 7201s", one_stale_plate, stdout)
}

test "yesterday's tickets are a bulk clear, even after one's number is reused" with scenarios {
  log = """
    time,branch,check,event,course,table,item,dish,station,replaces
    2027-01-06 18:00:00,Moda,1,order,mains,1,1,Adana,grill,
    2027-01-06 18:00:00,Moda,2,order,mains,2,1,Adana,grill,
    2027-01-06 18:00:00,Moda,3,order,mains,3,1,Adana,grill,
    2027-01-06 18:00:00,Moda,4,order,mains,4,1,Adana,grill,
    2027-01-07 12:00:00,Moda,1,order,mains,5,1,Adana,grill,
    2027-01-07 12:02:00,Moda,1,done,,,1,,,
    2027-01-07 12:02:01,Moda,2,done,,,1,,,
    2027-01-07 12:02:02,Moda,3,done,,,1,,,
    2027-01-07 12:02:03,Moda,4,done,,,1,,,
    2027-01-07 12:12:00,Moda,1,done,,,1,,,
    2027-01-07 12:13:00,Moda,1,pickup,mains,,,,,
    """
  stdout = """
    == Moda: 5 courses, 5 with no known last dish

    Station  Held up  Delay  Others sat  Load then  Usual load
    grill          0     0s          0s          -         1.0

    Dish     Sold  Remakes  Bulk-cleared  Timed  Average  Held up
    grill       5        0             4      0        -        0
      Adana     5        0             4      0        -        0

    Bulk clear at 2027-01-07 12:02:00: the grill marked 4 plates in 3s.

    """
  stderr = "waited: standard input:11: skipped: the item was already marked done\n"
  with_tool(() => {
    expect run_command("--totals", input: log) == CommandResult { exit_code: 1, stdout, stderr }
  })
}

test "the --clear- options work together, and each limit is inclusive" with scenarios {
  log = """
    time,branch,check,event,course,table,item,dish,station,replaces
    2027-01-06 19:00:00,Moda,1,order,mains,1,1,Adana,grill,
    2027-01-06 19:00:30,Moda,2,order,mains,2,1,Adana,grill,
    2027-01-06 19:05:00,Moda,1,done,,,1,,,
    2027-01-06 19:05:30,Moda,2,done,,,1,,,
    2027-01-06 19:10:00,Moda,3,order,mains,3,1,Pide,oven,
    2027-01-06 19:10:00,Moda,4,order,mains,4,1,Pide,oven,
    2027-01-06 19:19:00,Moda,3,done,,,1,,,
    2027-01-06 19:19:31,Moda,4,done,,,1,,,
    2027-01-06 19:06:00,Moda,1,pickup,mains,,,,,
    2027-01-06 19:06:00,Moda,2,pickup,mains,,,,,
    2027-01-06 19:20:00,Moda,3,pickup,mains,,,,,
    2027-01-06 19:20:00,Moda,4,pickup,mains,,,,,
    """
  stdout = """
    == Moda: 4 courses, 2 with no known last dish

    Station  Held up  Delay  Others sat  Load then  Usual load
    grill          0     0s          0s          -         1.9
    oven           0     0s          0s          -         2.0

    Dish     Sold  Remakes  Bulk-cleared  Timed  Average  Held up
    grill       2        0             2      0        -        0
      Adana     2        0             2      0        -        0
    oven        2        0             0      2    9m16s        0
      Pide      2        0             0      2    9m16s        0

    Bulk clear at 2027-01-06 19:05:00: the grill marked 2 plates in 30s.

    """
  expect_report("--totals --clear-tickets 2 --clear-within 30s --clear-age 5m", log, stdout)
}
