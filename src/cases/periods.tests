// Whole reports with --from and --to.
import server/scenarios { CommandResult, run_command }
import ../main { expect_report, with_tool }

// Its rounds begin a second before 20:00 and 21:00, and on those hours.
pub const around_the_hours = """
  time,branch,check,event,course,table,item,dish,station,replaces
  2027-01-06 19:59:59,Moda,1,order,mains,1,1,Pide,oven,
  2027-01-06 20:00:00,Moda,2,order,mains,2,1,Pide,oven,
  2027-01-06 20:00:00,Moda,2,order,mains,2,2,Salata,cold,
  2027-01-06 20:02:00,Moda,1,order,mains,1,2,Ezme,cold,
  2027-01-06 20:03:00,Moda,2,done,,,2,,,
  2027-01-06 20:04:00,Moda,1,done,,,2,,,
  2027-01-06 20:10:00,Moda,1,done,,,1,,,
  2027-01-06 20:11:00,Moda,1,pickup,mains,,,,,
  2027-01-06 20:20:00,Moda,2,done,,,1,,,
  2027-01-06 20:21:00,Moda,2,pickup,mains,,,,,
  2027-01-06 20:59:59,Moda,3,order,mains,3,1,Adana,grill,
  2027-01-06 21:00:00,Moda,4,order,mains,4,1,Pirzola,grill,
  2027-01-06 21:05:00,Moda,3,order,mains,3,2,Salata,cold,
  2027-01-06 21:08:00,Moda,3,done,,,2,,,
  2027-01-06 21:12:00,Moda,3,done,,,1,,,
  2027-01-06 21:13:00,Moda,3,pickup,mains,,,,,
  2027-01-06 21:40:00,Moda,4,done,,,1,,,
  2027-01-06 21:41:00,Moda,4,pickup,mains,,,,,
  """

test "a round is in a period by its first order, and then counts in full" with scenarios {
  options = "--from '2027-01-06 20:00:00' --to '2027-01-06 21:00:00'"
  stdout = """
    Moda, table 2, mains (check 2, 2027-01-06)
      20:00:00  ordered       Pide (oven), Salata (cold)
      20:03:00  done          Salata
      20:20:00  done          Pide
      20:21:00  picked up     Pide, Salata
      The table waited 21m: 20m in the kitchen, 1m for pickup.
      Held up by Pide: the oven cost the table 17m.
      The oven had 1.5 plates on at once, and usually has 1.7.
      Salata sat 18m: 17m for other dishes, 1m for pickup.
      Pide sat 1m: 1m for pickup.

    Moda, table 3, mains (check 3, 2027-01-06)
      20:59:59  ordered       Adana (grill)
      21:05:00  ordered       Salata (cold)
      21:08:00  done          Salata
      21:12:00  done          Adana
      21:13:00  picked up     Adana, Salata
      The table waited 13m01s: 12m01s in the kitchen, 1m for pickup.
      Held up by Adana: the grill cost the table 4m.
      The grill had 2.0 plates on at once, and usually has 1.5.
      Salata sat 5m: 4m for other dishes, 1m for pickup.
      Adana sat 1m: 1m for pickup.

    == Moda: 2 courses

    Station  Held up  Delay  Others sat  Load then  Usual load
    grill          1     4m          4m        2.0         1.5
    oven           1    17m         17m        1.5         1.7
    cold           0     0s          0s          -         1.3

    Dish      Sold  Remakes  Bulk-cleared  Timed  Average  Held up
    grill        1        0             0      1   12m01s        1
      Adana      1        0             0      1   12m01s        1
    oven         1        0             0      1      20m        1
      Pide       1        0             0      1      20m        1
    cold         2        0             0      2       3m        0
      Salata     2        0             0      2       3m        0

    """
  expect_report(options, around_the_hours, stdout)
}

test "--worst and --targets work within a period" with scenarios {
  options = "--to '2027-01-06 21:00:00' --worst 1 --targets targets.csv"
  stdout = """
    Moda, table 2, mains (check 2, 2027-01-06)
      20:00:00  ordered       Pide (oven), Salata (cold)
      20:03:00  done          Salata
      20:20:00  done          Pide
      20:21:00  picked up     Pide, Salata
      The table waited 21m: 20m in the kitchen, 1m for pickup.
      The kitchen was 11m late.
      Held up by Pide (target 9m): the oven cost the table 11m.
      The oven had 1.5 plates on at once, and usually has 1.7.
      Salata sat 18m: 17m for other dishes, 1m for pickup.
      Pide sat 1m: 1m for pickup.

    == Moda: 3 courses, 3 late

    Station  Held up   Delay  Others sat  Load then  Usual load
    grill          1      1s          1s        2.0         1.5
    oven           2  12m01s      12m01s        1.7         1.7
    cold           0      0s          0s          -         1.3

    Dish      Sold  Remakes  Bulk-cleared  Timed  Average  Held up  Target  Over
    grill        1        0             0      1   12m01s        1       -     1
      Adana      1        0             0      1   12m01s        1     12m     1
    oven         2        0             0      2   15m01s        2       -     2
      Pide       2        0             0      2   15m01s        2      9m     2
    cold         3        0             0      3    2m40s        0       -     0
      Ezme       1        0             0      1       2m        0      2m     0
      Salata     2        0             0      2       3m        0      3m     0

    """
  expect_report(options, around_the_hours, stdout)
}

test "--from may have a UTC offset, and what's outside the period isn't listed" with scenarios {
  options = "--from 2027-01-06T18:00:00Z --totals"
  stdout = """
    == Moda: 1 course

    Station  Held up  Delay  Others sat  Load then  Usual load
    grill          0     0s          0s          -         1.5

    Dish       Sold  Remakes  Bulk-cleared  Timed  Average  Held up
    grill         1        0             0      1      40m        0
      Pirzola     1        0             0      1      40m        0

    """
  expect_report(options, around_the_hours, stdout)
}

test "--from follows --zone, and --table chooses among the period's rounds" with scenarios {
  log = """
    time,branch,check,event,course,table,item,dish,station,replaces
    2027-01-06 19:30:00,Moda,1,order,meze,1,1,Ezme,cold,
    2027-01-06 19:32:00,Moda,1,done,,,1,,,
    2027-01-06 19:33:00,Moda,1,pickup,meze,,,,,
    2027-01-06 20:10:00,Moda,1,order,mains,1,2,Adana,grill,
    2027-01-06 20:22:00,Moda,1,done,,,2,,,
    2027-01-06 20:23:00,Moda,1,pickup,mains,,,,,
    """
  options = "--from '2027-01-06 20:00:00' --table 1 --zone Europe/Berlin"
  stdout = """
    Moda, table 1, mains (check 1, 2027-01-06)
      20:10:00  ordered       Adana (grill)
      20:22:00  done          Adana
      20:23:00  picked up     Adana
      The table waited 13m: 12m in the kitchen, 1m for pickup.
      No dish held up the others.
      The grill had 1.0 plates on at once, and usually has 1.0.
      Adana sat 1m: 1m for pickup.

    """
  expect_report(options, log, stdout)
}

test "a period over midnight lists only its own branches and bulk clears" with scenarios {
  log = """
    time,branch,check,event,course,table,item,dish,station,replaces
    2027-01-06 19:00:00,Kadikoy,K1,order,mains,1,1,Adana,grill,
    2027-01-06 19:12:00,Kadikoy,K1,done,,,1,,,
    2027-01-06 19:13:00,Kadikoy,K1,pickup,mains,,,,,
    2027-01-06 21:00:00,Moda,1,order,mains,1,1,Pide,oven,
    2027-01-06 21:10:00,Moda,1,pickup,mains,,,,,
    2027-01-06 23:30:00,Moda,1,done,,,1,,,
    2027-01-06 23:50:00,Moda,2,order,mains,2,1,Adana,grill,
    2027-01-07 00:02:00,Moda,2,done,,,1,,,
    2027-01-07 00:03:00,Moda,2,pickup,mains,,,,,
    2027-01-07 00:30:00,Moda,3,order,mains,3,1,Adana,grill,
    2027-01-07 00:45:00,Moda,3,pickup,mains,,,,,
    2027-01-07 03:00:00,Moda,3,done,,,1,,,
    """
  options = "--from '2027-01-06 23:00:00' --to '2027-01-07 01:00:00' --totals"
  stdout = """
    == Moda: 2 courses, 1 with no known last dish

    Station  Held up  Delay  Others sat  Load then  Usual load
    grill          0     0s          0s          -         1.0

    Dish     Sold  Remakes  Bulk-cleared  Timed  Average  Held up
    grill       2        0             1      1      12m        0
      Adana     2        0             1      1      12m        0

    Bulk clear at 2027-01-07 03:00:00: the grill marked 1 plate at once.

    """
  expect_report(options, log, stdout)
}

test "a period may have no round" with scenarios {
  options = "--from '2027-01-06 21:00:01' --totals"
  stdout = "No course matches.\n"
  expect_report(options, around_the_hours, stdout)
}

test "as in the log, an option's time loses its spaces and its fraction" with scenarios {
  with_tool(() => {
    expect run_command("till --from ' 2027-01-06 19:00:00.9 ' --to '2027-01-06 19:00:01'")
      == run_command("till")
  })
}

test "skipped events and missing targets are reported from outside the period too" with scenarios {
  later = "--from '2027-01-07 00:00:00'"
  with_tool(() => {
    expect run_command("till till {later}")
      == CommandResult { ..run_command("till till"), exit_code: 1, stdout: "No course matches.\n" }
    expect run_command("till --targets targets.csv {later}")
      == CommandResult { exit_code: 2, stderr: run_command("till --targets targets.csv").stderr }
  })
}
