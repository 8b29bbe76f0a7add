// Whole reports with plates that left before they were marked done.
import server/scenarios { CommandResult, run_command, write_file }
import ../main { expect_report, with_tool }

test "a mark just after its plate's void or remake isn't timed" with scenarios {
  log = """
    time,branch,check,event,course,table,item,dish,station,replaces
    2027-01-06 19:00:00,Moda,1,order,mains,1,1,Adana,grill,
    2027-01-06 19:00:00,Moda,1,order,mains,1,2,Pide,oven,
    2027-01-06 19:02:00,Moda,1,void,,,2,,,
    2027-01-06 19:02:00,Moda,1,done,,,2,,,
    2027-01-06 19:12:00,Moda,1,done,,,1,,,
    2027-01-06 19:13:00,Moda,1,pickup,mains,,,,,
    2027-01-06 20:00:00,Moda,2,order,mains,2,1,Adana,grill,
    2027-01-06 20:00:20,Moda,2,remake,,,2,,,1
    2027-01-06 20:00:20,Moda,2,done,,,1,,,
    2027-01-06 20:12:20,Moda,2,done,,,2,,,
    2027-01-06 20:13:00,Moda,2,pickup,mains,,,,,
    """
  stdout = """
    Moda, table 1, mains (check 1, 2027-01-06)
      19:00:00  ordered       Adana (grill), Pide (oven)
      19:02:00  voided        Pide
      19:02:00  done          Pide
      19:12:00  done          Adana
      19:13:00  picked up     Adana
      The table waited 13m: 12m in the kitchen, 1m for pickup.
      No dish held up the others.
      The grill had 1.0 plates on at once, and usually has 1.0.
      Adana sat 1m: 1m for pickup.

    Moda, table 2, mains (check 2, 2027-01-06)
      20:00:00  ordered       Adana (grill)
      20:00:20  ordered       Adana remake (grill)
      20:00:20  done          Adana
      20:12:20  done          Adana remake
      20:13:00  picked up     Adana remake
      The table waited 13m: 12m20s in the kitchen, 40s for pickup.
      Held up by Adana remake: the grill cost the table 12m.
      The grill had 1.0 plates on at once, and usually has 1.0.
      Adana remake sat 40s: 40s for pickup.

    == Moda: 2 courses

    Station  Held up  Delay  Others sat  Load then  Usual load
    grill          1    12m          0s        1.0         1.0
    oven           0     0s          0s          -         1.0

    Dish     Sold  Remakes  Bulk-cleared  Timed  Average  Held up
    grill       2        1             0      2      12m        1
      Adana     2        1             0      2      12m        1
    oven        0        0             0      0        -        0
      Pide      0        0             0      0        -        0

    """
  expect_report("", log, stdout)
}

test "a mark in the second of its pickup only counts if it comes first" with scenarios {
  log = """
    time,branch,check,event,course,table,item,dish,station,replaces
    2027-01-06 19:00:00,Moda,1,order,mains,1,1,Adana,grill,
    2027-01-06 19:00:00,Moda,1,order,mains,1,2,Salata,cold,
    2027-01-06 19:10:00,Moda,1,done,,,1,,,
    2027-01-06 19:30:00,Moda,1,pickup,mains,,,,,
    2027-01-06 19:30:00,Moda,1,done,,,2,,,
    2027-01-06 20:00:00,Moda,2,order,mains,2,1,Ezme,cold,
    2027-01-06 20:05:00,Moda,2,done,,,1,,,
    2027-01-06 20:05:00,Moda,2,pickup,mains,,,,,
    """
  stdout = """
    Moda, table 1, mains (check 1, 2027-01-06)
      19:00:00  ordered       Adana (grill), Salata (cold)
      19:10:00  done          Adana
      19:30:00  picked up     Adana, Salata
      19:30:00  done          Salata
      The table waited 30m: 30m at most in the kitchen.
      The kitchen isn't known to have been late.
      Adana sat 20m: 20m at most for other dishes.

    Moda, table 2, mains (check 2, 2027-01-06)
      20:00:00  ordered       Ezme (cold)
      20:05:00  done          Ezme
      20:05:00  picked up     Ezme
      The table waited 5m: 5m in the kitchen.
      The kitchen was 3m late.
      Held up by Ezme (target 2m): the cold station cost the table 3m.
      The cold station had 1.0 plates on at once, and usually has 1.0.

    == Moda: 2 courses, 1 late, 1 in doubt

    Station  Held up  Delay  Others sat  Load then  Usual load
    grill          0     0s          0s          -         1.0
    cold           1     3m          0s        1.0         1.0

    Dish      Sold  Remakes  Bulk-cleared  Timed  Average  Held up  Target  Over
    grill        1        0             0      1      10m        0       -     0
      Adana      1        0             0      1      10m        0     12m     0
    cold         2        0             0      1       5m        1       -     1
      Ezme       1        0             0      1       5m        1      2m     1
      Salata     1        0             0      0        -        0      3m     0

    """
  expect_report("--targets targets.csv", log, stdout)
}

// The till has the pickup, and the screens have the Adana's mark, in the same second.
fn expect_report_of_files(files: Str, stdout: Str) {
  till = """
    time,branch,check,event,course,table,item,dish,station,replaces
    2027-01-06 19:00:00,Moda,1,order,mains,1,1,Adana,grill,
    2027-01-06 19:00:00,Moda,1,order,mains,1,2,Salata,cold,
    2027-01-06 19:15:00,Moda,1,pickup,mains,,,,,
    """
  screens = """
    time,branch,check,event,course,table,item,dish,station,replaces
    2027-01-06 19:15:00,Moda,1,done,,,1,,,
    2027-01-06 19:02:00,Moda,1,done,,,2,,,
    """
  with_tool(() => {
    write_file("till.csv", till)
    write_file("screens.csv", screens)
    expect run_command(files) == CommandResult { stdout }
  })
}

test "a mark in the second of its pickup counts if its file comes first" with scenarios {
  stdout = """
    Moda, table 1, mains (check 1, 2027-01-06)
      19:00:00  ordered       Adana (grill), Salata (cold)
      19:02:00  done          Salata
      19:15:00  done          Adana
      19:15:00  picked up     Adana, Salata
      The table waited 15m: 15m in the kitchen.
      Held up by Adana: the grill cost the table 13m.
      The grill had 1.0 plates on at once, and usually has 1.0.
      Salata sat 13m: 13m for other dishes.

    == Moda: 1 course

    Station  Held up  Delay  Others sat  Load then  Usual load
    grill          1    13m         13m        1.0         1.0
    cold           0     0s          0s          -         1.0

    Dish      Sold  Remakes  Bulk-cleared  Timed  Average  Held up
    grill        1        0             0      1      15m        1
      Adana      1        0             0      1      15m        1
    cold         1        0             0      1       2m        0
      Salata     1        0             0      1       2m        0

    """
  expect_report_of_files("screens.csv till.csv", stdout)
}

test "a mark in the second of its pickup is too late if its file comes second" with scenarios {
  stdout = """
    Moda, table 1, mains (check 1, 2027-01-06)
      19:00:00  ordered       Adana (grill), Salata (cold)
      19:02:00  done          Salata
      19:15:00  picked up     Adana, Salata
      19:15:00  done          Adana
      The table waited 15m: 15m at most in the kitchen.
      Can't tell which dish was last: Adana went out before it was marked done.
      Salata sat 13m: 13m at most for other dishes.

    == Moda: 1 course, 1 with no known last dish

    Station  Held up  Delay  Others sat  Load then  Usual load
    grill          0     0s          0s          -         1.0
    cold           0     0s          0s          -         1.0

    Dish      Sold  Remakes  Bulk-cleared  Timed  Average  Held up
    grill        1        0             0      0        -        0
      Adana      1        0             0      0        -        0
    cold         1        0             0      1       2m        0
      Salata     1        0             0      1       2m        0

    """
  expect_report_of_files("till.csv screens.csv", stdout)
}

test "a void at closing time isn't charged to the kitchen" with scenarios {
  log = """
    time,branch,check,event,course,table,item,dish,station,replaces
    2027-01-06 19:00:00,Moda,1,order,mains,1,1,Adana,grill,
    2027-01-06 19:00:00,Moda,1,order,mains,1,2,Salata,cold,
    2027-01-06 19:10:00,Moda,1,done,,,1,,,
    2027-01-06 19:11:00,Moda,1,pickup,,,1,,,
    2027-01-06 23:30:00,Moda,1,void,,,2,,,
    """
  stdout = """
    Moda, table 1, mains (check 1, 2027-01-06)
      19:00:00  ordered       Adana (grill), Salata (cold)
      19:10:00  done          Adana
      19:11:00  picked up     Adana
      23:30:00  voided        Salata
      The table waited 270m: 270m at most in the kitchen.
      Can't tell which dish was last: Salata was left on its screen too long.
      Adana sat 1m: 1m at most for other dishes.

    == Moda: 1 course, 1 with no known last dish

    Station  Held up  Delay  Others sat  Load then  Usual load
    grill          0     0s          0s          -         1.0
    cold           0     0s          0s          -         1.0

    Dish      Sold  Remakes  Bulk-cleared  Timed  Average  Held up
    grill        1        0             0      1      10m        0
      Adana      1        0             0      1      10m        0
    cold         0        0             0      0        -        0
      Salata     0        0             0      0        -        0

    """
  expect_report("", log, stdout)
}

test "a plate that's voided or replaced after 2 hours off hold is in doubt" with scenarios {
  log = """
    time,branch,check,event,course,table,item,dish,station,replaces
    2027-01-06 19:00:00,Moda,1,order,mains,1,1,Adana,grill,
    2027-01-06 19:00:00,Moda,1,order,mains,1,2,Salata,cold,
    2027-01-06 19:10:00,Moda,1,done,,,1,,,
    2027-01-06 19:11:00,Moda,1,pickup,,,1,,,
    2027-01-06 23:30:00,Moda,1,void,,,2,,,
    2027-01-06 19:00:00,Moda,2,order,mains,2,1,Pide,oven,
    2027-01-06 20:59:59,Moda,2,void,,,1,,,
    2027-01-06 19:00:00,Moda,3,order,mains,3,1,Pide,oven,
    2027-01-06 21:00:00,Moda,3,remake,,,2,,,1
    2027-01-06 21:09:00,Moda,3,done,,,2,,,
    2027-01-06 21:10:00,Moda,3,pickup,mains,,,,,
    2027-01-06 19:20:00,Moda,4,order,mains,4,1,Adana,grill,
    2027-01-06 19:20:00,Moda,4,hold,mains,,,,,
    2027-01-06 21:20:00,Moda,4,fire,mains,,,,,
    2027-01-06 21:50:00,Moda,4,void,,,1,,,
    """
  stdout = """
    Moda, table 1, mains (check 1, 2027-01-06)
      19:00:00  ordered       Adana (grill), Salata (cold)
      19:10:00  done          Adana
      19:11:00  picked up     Adana
      23:30:00  voided        Salata
      The table waited 270m: 270m at most in the kitchen.
      The kitchen isn't known to have been late.
      Adana sat 1m: 1m at most for other dishes.

    Moda, table 2, mains (check 2, 2027-01-06)
      19:00:00  ordered       Pide (oven)
      20:59:59  voided        Pide
      The table waited 119m59s: 119m59s in the kitchen.
      The kitchen was 110m59s late.
      Held up by Pide (target 9m): the oven cost the table 110m59s.
      The oven had 2.0 plates on at once, and usually has 2.0.

    Moda, table 3, mains (check 3, 2027-01-06)
      19:00:00  ordered       Pide (oven)
      21:00:00  ordered       Pide remake (oven)
      21:09:00  done          Pide remake
      21:10:00  picked up     Pide remake
      The table waited 130m: 129m at most in the kitchen, 1m for pickup.
      The kitchen was at least 9m late.
      Held up by Pide remake (target 9m): the oven cost the table 9m.
      The oven had 1.0 plates on at once, and usually has 2.0.
      Pide remake sat 1m: 1m for pickup.

    Moda, table 4, mains (check 4, 2027-01-06)
      19:20:00  ordered       Adana (grill)
      19:20:00  held          by the server
      21:20:00  released      after 120m
      21:50:00  voided        Adana
      The table waited 150m: 30m in the kitchen, 120m on hold.
      The kitchen was 18m late.
      Held up by Adana (target 12m): the grill cost the table 18m.
      The grill had 1.0 plates on at once, and usually has 1.0.

    == Moda: 4 courses, 3 late, 1 in doubt

    Station  Held up    Delay  Others sat  Load then  Usual load
    grill          1      18m          0s        1.0         1.0
    oven           2  119m59s          0s        1.9         2.0
    cold           0       0s          0s          -         1.0

    Dish      Sold  Remakes  Bulk-cleared  Timed  Average  Held up  Target  Over
    grill        1        0             0      1      10m        1       -     0
      Adana      1        0             0      1      10m        1     12m     0
    oven         1        1             0      1       9m        2       -     0
      Pide       1        1             0      1       9m        2      9m     0
    cold         0        0             0      0        -        0       -     0
      Salata     0        0             0      0        -        0      3m     0

    """
  expect_report("--targets targets.csv", log, stdout)
}

test "a plate that was left too long and is then marked is told as bulk-cleared" with scenarios {
  log = """
    time,branch,check,event,course,table,item,dish,station,replaces
    2027-01-06 19:00:00,Moda,1,order,mains,1,1,Adana,grill,
    2027-01-06 19:00:00,Moda,1,order,mains,1,2,Salata,cold,
    2027-01-06 19:10:00,Moda,1,done,,,1,,,
    2027-01-06 19:11:00,Moda,1,pickup,,,1,,,
    2027-01-06 23:30:00,Moda,1,void,,,2,,,
    2027-01-06 23:35:00,Moda,1,done,,,2,,,
    """
  stdout = """
    Moda, table 1, mains (check 1, 2027-01-06)
      19:00:00  ordered       Adana (grill), Salata (cold)
      19:10:00  done          Adana
      19:11:00  picked up     Adana
      23:30:00  voided        Salata
      23:35:00  bulk-cleared  Salata
      The table waited 270m: 270m at most in the kitchen.
      Can't tell which dish was last: Salata was bulk-cleared.
      Adana sat 1m: 1m at most for other dishes.

    == Moda: 1 course, 1 with no known last dish

    Station  Held up  Delay  Others sat  Load then  Usual load
    grill          0     0s          0s          -         1.0
    cold           0     0s          0s          -         1.0

    Dish      Sold  Remakes  Bulk-cleared  Timed  Average  Held up
    grill        1        0             0      1      10m        0
      Adana      1        0             0      1      10m        0
    cold         0        0             1      0        -        0
      Salata     0        0             1      0        -        0

    Bulk clear at 2027-01-06 23:35:00: the cold station marked 1 plate at once.

    """
  expect_report("", log, stdout)
}
