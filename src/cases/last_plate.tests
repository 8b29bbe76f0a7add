// Whole reports without targets, which blame the station whose plate was last.
import server/scenarios
import ../main { expect_report }

test "a slip at the till doesn't take the blame" with scenarios {
  log = """
    time,branch,check,event,course,table,item,dish,station,replaces
    2027-01-06 19:00:00,Moda,1,order,mains,1,1,Adana,grill,
    2027-01-06 19:00:00,Moda,1,order,mains,1,2,Salata,cold,
    2027-01-06 19:02:00,Moda,1,done,,,2,,,
    2027-01-06 19:30:00,Moda,1,done,,,1,,,
    2027-01-06 19:30:10,Moda,1,order,mains,1,3,Pide,oven,
    2027-01-06 19:30:15,Moda,1,void,,,3,,,
    2027-01-06 19:31:00,Moda,1,pickup,mains,,,,,
    """
  stdout = """
    Moda, table 1, mains (check 1, 2027-01-06)
      19:00:00  ordered       Adana (grill), Salata (cold)
      19:02:00  done          Salata
      19:30:00  done          Adana
      19:30:10  ordered       Pide (oven)
      19:30:15  voided        Pide
      19:31:00  picked up     Adana, Salata
      The table waited 31m: 30m05s in the kitchen, 55s for pickup.
      Held up by Adana: the grill cost the table 28m.
      The grill had 1.0 plates on at once, and usually has 1.0.
      Salata sat 29m: 28m05s for other dishes, 55s for pickup.
      Adana sat 1m: 5s for other dishes, 55s for pickup.

    == Moda: 1 course

    Station  Held up  Delay  Others sat  Load then  Usual load
    grill          1    28m      28m10s        1.0         1.0
    oven           0     0s          0s          -         1.0
    cold           0     0s          0s          -         1.0

    Dish      Sold  Remakes  Bulk-cleared  Timed  Average  Held up
    grill        1        0             0      1      30m        1
      Adana      1        0             0      1      30m        1
    oven         0        0             0      0        -        0
      Pide       0        0             0      0        -        0
    cold         1        0             0      1       2m        0
      Salata     1        0             0      1       2m        0

    """
  expect_report("", log, stdout)
}

test "a slip is passed over even if it's voided at the table" with scenarios {
  log = """
    time,branch,check,event,course,table,item,dish,station,replaces
    2027-01-06 19:00:00,Moda,1,order,mains,1,1,Adana,grill,
    2027-01-06 19:00:00,Moda,1,order,mains,1,2,Salata,cold,
    2027-01-06 19:02:00,Moda,1,done,,,2,,,
    2027-01-06 19:30:00,Moda,1,done,,,1,,,
    2027-01-06 19:30:10,Moda,1,order,mains,1,3,Ezme,cold,
    2027-01-06 19:30:30,Moda,1,done,,,3,,,
    2027-01-06 19:31:00,Moda,1,pickup,mains,,,,,
    2027-01-06 19:31:10,Moda,1,void,,,3,,,
    """
  stdout = """
    Moda, table 1, mains (check 1, 2027-01-06)
      19:00:00  ordered       Adana (grill), Salata (cold)
      19:02:00  done          Salata
      19:30:00  done          Adana
      19:30:10  ordered       Ezme (cold)
      19:30:30  done          Ezme
      19:31:00  picked up     Adana, Salata, Ezme
      19:31:10  voided        Ezme
      The table waited 31m: 30m20s in the kitchen, 40s for pickup.
      Held up by Adana: the grill cost the table 28m.
      The grill had 1.0 plates on at once, and usually has 1.0.
      Salata sat 29m: 28m20s for other dishes, 40s for pickup.
      Adana sat 1m: 20s for other dishes, 40s for pickup.
      Ezme sat 30s: 30s for pickup.

    """
  expect_report("--table 1", log, stdout)
}

test "no delay waits for a plate that's voided within 60 seconds" with scenarios {
  log = """
    time,branch,check,event,course,table,item,dish,station,replaces
    2027-01-06 19:00:00,Moda,1,order,mains,1,1,Adana,grill,
    2027-01-06 19:00:00,Moda,1,order,mains,1,2,Salata,cold,
    2027-01-06 19:02:00,Moda,1,done,,,2,,,
    2027-01-06 19:30:00,Moda,1,done,,,1,,,
    2027-01-06 19:20:00,Moda,1,order,mains,1,3,Pide,oven,
    2027-01-06 19:21:00,Moda,1,void,,,3,,,
    2027-01-06 19:31:00,Moda,1,pickup,mains,,,,,
    2027-01-06 20:00:00,Moda,2,order,mains,2,1,Adana,grill,
    2027-01-06 20:00:00,Moda,2,order,mains,2,2,Salata,cold,
    2027-01-06 20:02:00,Moda,2,done,,,2,,,
    2027-01-06 20:30:00,Moda,2,done,,,1,,,
    2027-01-06 20:20:00,Moda,2,order,mains,2,3,Pide,oven,
    2027-01-06 20:21:01,Moda,2,void,,,3,,,
    2027-01-06 20:31:00,Moda,2,pickup,mains,,,,,
    2027-01-06 21:00:00,Moda,3,order,mains,3,1,Pide,oven,
    2027-01-06 21:00:05,Moda,3,void,,,1,,,
    """
  stdout = """
    Moda, table 1, mains (check 1, 2027-01-06)
      19:00:00  ordered       Adana (grill), Salata (cold)
      19:02:00  done          Salata
      19:20:00  ordered       Pide (oven)
      19:21:00  voided        Pide
      19:30:00  done          Adana
      19:31:00  picked up     Adana, Salata
      The table waited 31m: 30m in the kitchen, 1m for pickup.
      Held up by Adana: the grill cost the table 28m.
      The grill had 1.0 plates on at once, and usually has 1.0.
      Salata sat 29m: 28m for other dishes, 1m for pickup.
      Adana sat 1m: 1m for pickup.

    Moda, table 2, mains (check 2, 2027-01-06)
      20:00:00  ordered       Adana (grill), Salata (cold)
      20:02:00  done          Salata
      20:20:00  ordered       Pide (oven)
      20:21:01  voided        Pide
      20:30:00  done          Adana
      20:31:00  picked up     Adana, Salata
      The table waited 31m: 30m in the kitchen, 1m for pickup.
      Held up by Adana: the grill cost the table 8m59s.
      The grill had 1.0 plates on at once, and usually has 1.0.
      Salata sat 29m: 28m for other dishes, 1m for pickup.
      Adana sat 1m: 1m for pickup.

    Moda, table 3, mains (check 3, 2027-01-06)
      21:00:00  ordered       Pide (oven)
      21:00:05  voided        Pide
      The table waited 5s: 5s in the kitchen.
      No dish held up the others.
      The oven had 1.0 plates on at once, and usually has 1.0.

    == Moda: 3 courses

    Station  Held up   Delay  Others sat  Load then  Usual load
    grill          2  36m59s         56m        1.0         1.0
    oven           0      0s          0s          -         1.0
    cold           0      0s          0s          -         1.0

    Dish      Sold  Remakes  Bulk-cleared  Timed  Average  Held up
    grill        2        0             0      2      30m        2
      Adana      2        0             0      2      30m        2
    oven         0        0             0      0        -        0
      Pide       0        0             0      0        -        0
    cold         2        0             0      2       2m        0
      Salata     2        0             0      2       2m        0

    """
  expect_report("", log, stdout)
}

test "a dish that was only ever on hold isn't blamed" with scenarios {
  log = """
    time,branch,check,event,course,table,item,dish,station,replaces
    2027-01-06 19:00:00,Moda,1,order,mains,1,1,Adana,grill,
    2027-01-06 19:00:00,Moda,1,order,mains,1,2,Salata,cold,
    2027-01-06 19:02:00,Moda,1,done,,,2,,,
    2027-01-06 19:30:00,Moda,1,done,,,1,,,
    2027-01-06 19:31:00,Moda,1,hold,mains,,,,,
    2027-01-06 19:32:00,Moda,1,order,mains,1,3,Kofte,grill,
    2027-01-06 19:38:00,Moda,1,done,,,3,,,
    2027-01-06 19:40:00,Moda,1,fire,mains,,,,,
    2027-01-06 19:41:00,Moda,1,pickup,mains,,,,,
    2027-01-06 20:00:00,Moda,2,order,mains,2,1,Adana,grill,
    2027-01-06 20:00:00,Moda,2,order,mains,2,2,Salata,cold,
    2027-01-06 20:02:00,Moda,2,done,,,2,,,
    2027-01-06 20:30:00,Moda,2,done,,,1,,,
    2027-01-06 20:31:00,Moda,2,hold,mains,,,,,
    2027-01-06 20:32:00,Moda,2,order,mains,2,3,Pide,oven,
    2027-01-06 20:38:00,Moda,2,done,,,3,,,
    2027-01-06 20:40:00,Moda,2,fire,mains,,,,,
    2027-01-06 20:41:00,Moda,2,pickup,mains,,,,,
    2027-01-06 21:00:00,Moda,3,order,mains,3,1,Adana,grill,
    2027-01-06 21:00:00,Moda,3,order,mains,3,2,Salata,cold,
    2027-01-06 21:00:00,Moda,3,hold,mains,,,,,
    2027-01-06 21:02:00,Moda,3,done,,,2,,,
    2027-01-06 21:10:00,Moda,3,fire,mains,,,,,
    2027-01-06 21:22:00,Moda,3,done,,,1,,,
    2027-01-06 21:23:00,Moda,3,pickup,mains,,,,,
    """
  stdout = """
    Moda, table 1, mains (check 1, 2027-01-06)
      19:00:00  ordered       Adana (grill), Salata (cold)
      19:02:00  done          Salata
      19:30:00  done          Adana
      19:31:00  held          by the server
      19:32:00  ordered       Kofte (grill)
      19:38:00  done          Kofte
      19:40:00  released      after 9m
      19:41:00  picked up     Adana, Salata, Kofte
      The table waited 41m: 30m in the kitchen, 9m on hold, 2m for pickup.
      Held up by Adana: the grill cost the table 28m.
      The grill had 1.0 plates on at once, and usually has 1.0.
      Salata sat 39m: 28m for other dishes, 9m on hold, 2m for pickup.
      Adana sat 11m: 9m on hold, 2m for pickup.
      Kofte sat 3m: 2m on hold, 1m for pickup.

    Moda, table 2, mains (check 2, 2027-01-06)
      20:00:00  ordered       Adana (grill), Salata (cold)
      20:02:00  done          Salata
      20:30:00  done          Adana
      20:31:00  held          by the server
      20:32:00  ordered       Pide (oven)
      20:38:00  done          Pide
      20:40:00  released      after 9m
      20:41:00  picked up     Adana, Salata, Pide
      The table waited 41m: 30m in the kitchen, 9m on hold, 2m for pickup.
      Held up by Adana: the grill cost the table 28m.
      The grill had 1.0 plates on at once, and usually has 1.0.
      Salata sat 39m: 28m for other dishes, 9m on hold, 2m for pickup.
      Adana sat 11m: 9m on hold, 2m for pickup.
      Pide sat 3m: 2m on hold, 1m for pickup.

    Moda, table 3, mains (check 3, 2027-01-06)
      21:00:00  ordered       Adana (grill), Salata (cold)
      21:00:00  held          by the server
      21:02:00  done          Salata
      21:10:00  released      after 10m
      21:22:00  done          Adana
      21:23:00  picked up     Adana, Salata
      The table waited 23m: 12m in the kitchen, 10m on hold, 1m for pickup.
      Held up by Adana: the grill cost the table 12m.
      The grill had 1.0 plates on at once, and usually has 1.0.
      Salata sat 21m: 12m for other dishes, 8m on hold, 1m for pickup.
      Adana sat 1m: 1m for pickup.

    == Moda: 3 courses

    Station  Held up  Delay  Others sat  Load then  Usual load
    grill          3    68m         68m        1.0         1.0
    oven           0     0s          0s          -           -
    cold           0     0s          0s          -         1.0

    Dish      Sold  Remakes  Bulk-cleared  Timed  Average  Held up
    grill        4        0             0      3      24m        3
      Adana      3        0             0      3      24m        3
      Kofte      1        0             0      0        -        0
    oven         1        0             0      0        -        0
      Pide       1        0             0      0        -        0
    cold         3        0             0      2       2m        0
      Salata     3        0             0      2       2m        0

    """
  expect_report("", log, stdout)
}

test "a plate sat for the others even if it was voided or never left" with scenarios {
  log = """
    time,branch,check,event,course,table,item,dish,station,replaces
    2027-01-06 19:00:00,Moda,1,order,mains,1,1,Adana,grill,
    2027-01-06 19:00:00,Moda,1,order,mains,1,2,Salata,cold,
    2027-01-06 19:02:00,Moda,1,done,,,2,,,
    2027-01-06 19:30:00,Moda,1,done,,,1,,,
    2027-01-06 19:00:00,Moda,1,order,mains,1,3,Pide,oven,
    2027-01-06 19:30:00,Moda,1,done,,,3,,,
    2027-01-06 20:00:00,Moda,2,order,mains,2,1,Adana,grill,
    2027-01-06 20:00:00,Moda,2,order,mains,2,2,Salata,cold,
    2027-01-06 20:00:00,Moda,2,order,mains,2,3,Pide,oven,
    2027-01-06 20:02:00,Moda,2,done,,,2,,,
    2027-01-06 20:50:00,Moda,2,void,,,1,,,
    2027-01-06 20:50:00,Moda,2,void,,,2,,,
    2027-01-06 20:50:00,Moda,2,void,,,3,,,
    """
  stdout = """
    Moda, table 1, mains (check 1, 2027-01-06)
      19:00:00  ordered       Adana (grill), Salata (cold), Pide (oven)
      19:02:00  done          Salata
      19:30:00  done          Adana, Pide
      The table waited 30m: 30m in the kitchen.
      A pickup is missing, so it may have been longer.
      No one station is known to have held the table up.
      The grill had 1.0 plates on at once, and usually has 1.0.

    Moda, table 2, mains (check 2, 2027-01-06)
      20:00:00  ordered       Adana (grill), Salata (cold), Pide (oven)
      20:02:00  done          Salata
      20:50:00  voided        Adana, Salata, Pide
      The table waited 50m: 50m in the kitchen.
      No one station is known to have held the table up.
      The grill had 1.0 plates on at once, and usually has 1.0.

    == Moda: 2 courses

    Station  Held up  Delay  Others sat  Load then  Usual load
    grill          0     0s          0s          -         1.0
    oven           0     0s          0s          -         1.0
    cold           0     0s          0s          -         1.0

    Dish      Sold  Remakes  Bulk-cleared  Timed  Average  Held up
    grill        1        0             0      1      30m        0
      Adana      1        0             0      1      30m        0
    oven         1        0             0      1      30m        0
      Pide       1        0             0      1      30m        0
    cold         1        0             0      2       2m        0
      Salata     1        0             0      2       2m        0

    """
  expect_report("", log, stdout)
}
