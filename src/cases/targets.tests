// Whole reports with --targets, which blames a station for being late.
import server/scenarios { CommandResult, run_command }
import ../main { expect_report, with_tool }

test "a course is on time while its slowest dish is within its target" with scenarios {
  log = """
    time,branch,check,event,course,table,item,dish,station,replaces
    2027-01-06 19:00:00,Moda,1,order,mains,1,1,Pirzola,grill,
    2027-01-06 19:00:00,Moda,1,order,mains,1,2,Pide,oven,
    2027-01-06 19:00:00,Moda,1,order,mains,1,3,Salata,cold,
    2027-01-06 19:00:00,Moda,1,order,mains,1,4,Ezme,cold,
    2027-01-06 19:01:00,Moda,1,hold,mains,,,,,
    2027-01-06 19:06:00,Moda,1,fire,mains,,,,,
    2027-01-06 19:08:00,Moda,1,done,,,3,,,
    2027-01-06 19:08:00,Moda,1,done,,,4,,,
    2027-01-06 19:16:00,Moda,1,done,,,2,,,
    2027-01-06 19:21:00,Moda,1,done,,,1,,,
    2027-01-06 19:22:00,Moda,1,pickup,mains,,,,,
    """
  stdout = """
    Moda, table 1, mains (check 1, 2027-01-06)
      19:00:00  ordered       Pirzola (grill), Pide (oven), Salata (cold), Ezme (cold)
      19:01:00  held          by the server
      19:06:00  released      after 5m
      19:08:00  done          Salata, Ezme
      19:16:00  done          Pide
      19:21:00  done          Pirzola
      19:22:00  picked up     Pirzola, Pide, Salata, Ezme
      The table waited 22m: 16m in the kitchen, 5m on hold, 1m for pickup.
      The kitchen was on time.
      Salata sat 14m: 13m for other dishes, 1m for pickup.
      Ezme sat 14m: 13m for other dishes, 1m for pickup.
      Pide sat 6m: 5m for other dishes, 1m for pickup.
      Pirzola sat 1m: 1m for pickup.

    == Moda: 1 course, 0 late

    Station  Held up  Delay  Others sat  Load then  Usual load
    grill          0     0s          0s          -         1.0
    oven           0     0s          0s          -         1.0
    cold           0     0s          0s          -         2.0

    Dish       Sold  Remakes  Bulk-cleared  Timed  Average  Held up  Target  Over
    grill         1        0             0      1      16m        0       -     0
      Pirzola     1        0             0      1      16m        0     16m     0
    oven          1        0             0      1      11m        0       -     1
      Pide        1        0             0      1      11m        0      9m     1
    cold          2        0             0      2       3m        0       -     1
      Ezme        1        0             0      1       3m        0      2m     1
      Salata      1        0             0      1       3m        0      3m     0

    """
  expect_report("--targets targets.csv", log, stdout)
}

test "two slow dishes from one station hold a course up" with scenarios {
  log = """
    time,branch,check,event,course,table,item,dish,station,replaces
    2027-01-06 19:00:00,Moda,1,order,mains,1,1,Pirzola,grill,
    2027-01-06 19:00:00,Moda,1,order,mains,1,2,Adana,grill,
    2027-01-06 19:45:00,Moda,1,done,,,2,,,
    2027-01-06 19:45:00,Moda,1,done,,,1,,,
    2027-01-06 19:46:00,Moda,1,pickup,mains,,,,,
    """
  stdout = """
    Moda, table 1, mains (check 1, 2027-01-06)
      19:00:00  ordered       Pirzola (grill), Adana (grill)
      19:45:00  done          Pirzola, Adana
      19:46:00  picked up     Pirzola, Adana
      The table waited 46m: 45m in the kitchen, 1m for pickup.
      The kitchen was 29m late.
      Held up by Pirzola (target 16m): the grill cost the table 29m.
      The grill had 2.0 plates on at once, and usually has 2.0.
      Pirzola sat 1m: 1m for pickup.
      Adana sat 1m: 1m for pickup.

    == Moda: 1 course, 1 late

    Station  Held up  Delay  Others sat  Load then  Usual load
    grill          1    29m          0s        2.0         2.0

    Dish       Sold  Remakes  Bulk-cleared  Timed  Average  Held up  Target  Over
    grill         2        0             0      2      45m        1       -     2
      Pirzola     1        0             0      1      45m        1     16m     1
      Adana       1        0             0      1      45m        0     12m     1

    """
  expect_report("--targets targets.csv", log, stdout)
}

test "two stations can be blamed for the same seconds" with scenarios {
  log = """
    time,branch,check,event,course,table,item,dish,station,replaces
    2027-01-06 19:00:00,Moda,1,order,mains,1,1,Pide,oven,
    2027-01-06 19:00:00,Moda,1,order,mains,1,2,Adana,grill,
    2027-01-06 19:08:00,Moda,1,done,,,1,,,
    2027-01-06 19:34:00,Moda,1,remake,,,3,,,1
    2027-01-06 19:40:00,Moda,1,done,,,2,,,
    2027-01-06 19:42:00,Moda,1,done,,,3,,,
    2027-01-06 19:43:00,Moda,1,pickup,mains,,,,,
    """
  stdout = """
    Moda, table 1, mains (check 1, 2027-01-06)
      19:00:00  ordered       Pide (oven), Adana (grill)
      19:08:00  done          Pide
      19:34:00  ordered       Pide remake (oven)
      19:40:00  done          Adana
      19:42:00  done          Pide remake
      19:43:00  picked up     Adana, Pide remake
      The table waited 43m: 42m in the kitchen, 1m for pickup.
      The kitchen was 30m late.
      Held up by Adana (target 12m): the grill cost the table 28m.
      The grill had 1.0 plates on at once, and usually has 1.0.
      Held up by Pide remake (target 9m): the oven cost the table 8m.
      The oven had 1.0 plates on at once, and usually has 1.0.
      Pide sat 26m until it was remade: 26m for other dishes.
      Adana sat 3m: 2m for other dishes, 1m for pickup.
      Pide remake sat 1m: 1m for pickup.

    == Moda: 1 course, 1 late

    Station  Held up  Delay  Others sat  Load then  Usual load
    grill          1    28m         22m        1.0         1.0
    oven           1     8m          2m        1.0         1.0

    Dish     Sold  Remakes  Bulk-cleared  Timed  Average  Held up  Target  Over
    grill       1        0             0      1      40m        1       -     1
      Adana     1        0             0      1      40m        1     12m     1
    oven        1        1             0      2       8m        1       -     0
      Pide      1        1             0      2       8m        1      9m     0

    """
  expect_report("--targets targets.csv", log, stdout)
}

test "a fresh dish pauses lateness, and a remake in a later round gets no new time" with scenarios {
  log = """
    time,branch,check,event,course,table,item,dish,station,replaces
    2027-01-06 19:00:00,Moda,1,order,mains,1,1,Adana,grill,
    2027-01-06 19:00:00,Moda,1,order,mains,1,2,Pide,oven,
    2027-01-06 19:20:00,Moda,1,hold,mains,,,,,
    2027-01-06 19:22:00,Moda,1,fire,mains,,,,,
    2027-01-06 19:25:00,Moda,1,void,,,1,,,
    2027-01-06 19:30:00,Moda,1,order,mains,1,3,Salata,cold,
    2027-01-06 19:32:00,Moda,1,done,,,3,,,
    2027-01-06 19:35:00,Moda,1,done,,,2,,,
    2027-01-06 19:36:00,Moda,1,pickup,mains,,,,,
    2027-01-06 19:40:00,Moda,1,remake,,,4,,,2
    2027-01-06 19:47:00,Moda,1,done,,,4,,,
    2027-01-06 19:47:00,Moda,1,pickup,mains,,,,,
    """
  stdout = """
    Moda, table 1, mains (check 1, 2027-01-06)
      19:00:00  ordered       Adana (grill), Pide (oven)
      19:20:00  held          by the server
      19:22:00  released      after 2m
      19:25:00  voided        Adana
      19:30:00  ordered       Salata (cold)
      19:32:00  done          Salata
      19:35:00  done          Pide
      19:36:00  picked up     Pide, Salata
      The table waited 36m: 33m in the kitchen, 2m on hold, 1m for pickup.
      The kitchen was 19m late.
      Held up by Pide (target 9m): the oven cost the table 19m.
      The oven had 1.0 plates on at once, and usually has 1.0.
      Held up by Adana (target 12m): the grill cost the table 11m.
      The grill had 1.0 plates on at once, and usually has 1.0.
      Salata sat 4m: 3m for other dishes, 1m for pickup.
      Pide sat 1m: 1m for pickup.

    Moda, table 1, mains, round 2 (check 1, 2027-01-06)
      19:40:00  ordered       Pide remake (oven)
      19:47:00  done          Pide remake
      19:47:00  picked up     Pide remake
      The table waited 7m: 7m in the kitchen.
      The kitchen was 7m late.
      Held up by Pide remake (target 9m): the oven cost the table 7m.
      The oven had 1.0 plates on at once, and usually has 1.0.

    """
  expect_report("--targets targets.csv --table 1", log, stdout)
}

test "lateness leaves out what's in doubt" with scenarios {
  log = """
    time,branch,check,event,course,table,item,dish,station,replaces
    2027-01-06 19:00:00,Moda,1,order,mains,1,1,Adana,grill,
    2027-01-06 19:00:00,Moda,1,order,mains,1,2,Pide,oven,
    2027-01-06 19:20:00,Moda,1,done,,,2,,,
    2027-01-06 19:30:00,Moda,1,pickup,mains,,,,,
    2027-01-06 21:30:00,Moda,1,done,,,1,,,
    2027-01-06 20:00:00,Moda,2,order,mains,2,1,Pide,oven,
    2027-01-06 20:30:00,Moda,2,pickup,mains,,,,,
    2027-01-06 21:00:00,Moda,3,order,meze,3,1,Salata,cold,
    2027-01-06 22:59:59,Moda,3,done,,,1,,,
    2027-01-06 23:00:00,Moda,3,pickup,meze,,,,,
    """
  stdout = """
    Moda, table 1, mains (check 1, 2027-01-06)
      19:00:00  ordered       Adana (grill), Pide (oven)
      19:20:00  done          Pide
      19:30:00  picked up     Adana, Pide
      21:30:00  bulk-cleared  Adana
      The table waited 30m: 30m at most in the kitchen.
      The kitchen was at least 8m late.
      Held up by Pide (target 9m): the oven cost the table 8m.
      The oven had 1.0 plates on at once, and usually has 1.0.
      Pide sat 10m: 10m at most for other dishes.

    Moda, table 2, mains (check 2, 2027-01-06)
      20:00:00  ordered       Pide (oven)
      20:30:00  picked up     Pide
      The table waited 30m: 30m at most in the kitchen.
      The kitchen isn't known to have been late.

    Moda, table 3, meze (check 3, 2027-01-06)
      21:00:00  ordered       Salata (cold)
      22:59:59  done          Salata
      23:00:00  picked up     Salata
      The table waited 120m: 119m59s in the kitchen, 1s for pickup.
      The kitchen was 116m59s late.
      Held up by Salata (target 3m): the cold station cost the table 116m59s.
      The cold station had 1.0 plates on at once, and usually has 1.0.
      Salata sat 1s: 1s for pickup.

    == Moda: 3 courses, 2 late, 1 in doubt

    Station  Held up    Delay  Others sat  Load then  Usual load
    grill          0       0s          0s          -         1.0
    oven           1       8m          0s        1.0         1.0
    cold           1  116m59s          0s        1.0         1.0

    Dish      Sold  Remakes  Bulk-cleared  Timed  Average  Held up  Target  Over
    grill        1        0             1      0        -        0       -     0
      Adana      1        0             1      0        -        0     12m     0
    oven         2        0             0      1      20m        1       -     1
      Pide       2        0             0      1      20m        1      9m     1
    cold         1        0             0      1  119m59s        1       -     1
      Salata     1        0             0      1  119m59s        1      3m     1

    Bulk clear at 2027-01-06 21:30:00: the grill marked 1 plate at once.

    """
  expect_report("--targets targets.csv", log, stdout)
}

test "with targets, --worst goes by lateness" with scenarios {
  log = """
    time,branch,check,event,course,table,item,dish,station,replaces
    2027-01-06 19:00:00,Moda,1,order,mains,1,1,Pirzola,grill,
    2027-01-06 19:16:01,Moda,1,done,,,1,,,
    2027-01-06 19:17:00,Moda,1,pickup,mains,,,,,
    2027-01-06 19:05:00,Moda,2,order,meze,2,1,Salata,cold,
    2027-01-06 19:15:00,Moda,2,done,,,1,,,
    2027-01-06 19:16:00,Moda,2,pickup,meze,,,,,
    """
  stdout = """
    Moda, table 2, meze (check 2, 2027-01-06)
      19:05:00  ordered       Salata (cold)
      19:15:00  done          Salata
      19:16:00  picked up     Salata
      The table waited 11m: 10m in the kitchen, 1m for pickup.
      The kitchen was 7m late.
      Held up by Salata (target 3m): the cold station cost the table 7m.
      The cold station had 1.0 plates on at once, and usually has 1.0.
      Salata sat 1m: 1m for pickup.

    == Moda: 2 courses, 2 late

    Station  Held up  Delay  Others sat  Load then  Usual load
    grill          1     1s          0s        1.0         1.0
    cold           1     7m          0s        1.0         1.0

    Dish       Sold  Remakes  Bulk-cleared  Timed  Average  Held up  Target  Over
    grill         1        0             0      1   16m01s        1       -     1
      Pirzola     1        0             0      1   16m01s        1     16m     1
    cold          1        0             0      1      10m        1       -     1
      Salata      1        0             0      1      10m        1      3m     1

    """
  expect_report("--targets targets.csv --worst 1", log, stdout)
}

test "a skipped event is reported even if its branch isn't shown" with scenarios {
  log = """
    time,branch,check,event,course,table,item,dish,station,replaces
    2027-01-06 19:00:00,Kadikoy,K1,order,mains,K1,1,Adana,grill,
    2027-01-06 19:00:00,Kadikoy,K1,order,mains,K1,2,Salata,cold,
    2027-01-06 19:02:00,Kadikoy,K1,done,,,2,,,
    2027-01-06 19:30:00,Kadikoy,K1,done,,,1,,,
    2027-01-06 19:31:00,Kadikoy,K1,pickup,mains,,,,,
    2027-01-06 19:32:00,Kadikoy,K1,done,,,1,,,
    2027-01-06 20:00:00,Moda,1,order,mains,1,1,Adana,grill,
    2027-01-06 20:00:00,Moda,1,order,mains,1,2,Salata,cold,
    2027-01-06 20:02:00,Moda,1,done,,,2,,,
    2027-01-06 20:30:00,Moda,1,done,,,1,,,
    2027-01-06 20:31:00,Moda,1,pickup,mains,,,,,
    """
  stdout = """
    Moda, table 1, mains (check 1, 2027-01-06)
      20:00:00  ordered       Adana (grill), Salata (cold)
      20:02:00  done          Salata
      20:30:00  done          Adana
      20:31:00  picked up     Adana, Salata
      The table waited 31m: 30m in the kitchen, 1m for pickup.
      The kitchen was 18m late.
      Held up by Adana (target 12m): the grill cost the table 18m.
      The grill had 1.0 plates on at once, and usually has 1.0.
      Salata sat 29m: 28m for other dishes, 1m for pickup.
      Adana sat 1m: 1m for pickup.

    == Moda: 1 course, 1 late

    Station  Held up  Delay  Others sat  Load then  Usual load
    grill          1    18m         18m        1.0         1.0
    cold           0     0s          0s          -         1.0

    Dish      Sold  Remakes  Bulk-cleared  Timed  Average  Held up  Target  Over
    grill        1        0             0      1      30m        1       -     1
      Adana      1        0             0      1      30m        1     12m     1
    cold         1        0             0      1       2m        0       -     0
      Salata     1        0             0      1       2m        0      3m     0

    """
  stderr = "waited: standard input:7: skipped: the item was already marked done\n"
  with_tool(() => {
    expect run_command("--targets targets.csv --branch Moda", input: log)
      == CommandResult { exit_code: 1, stdout, stderr }
  })
}
