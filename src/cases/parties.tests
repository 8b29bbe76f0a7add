// Whole reports in which a party moves, or a check's number is used again.
import server/scenarios
import ../main { expect_report }

test "a till's move after an order has named the table is accepted in silence" with scenarios {
  log = """
    time,branch,check,event,course,table,item,dish,station,replaces
    2027-01-06 19:00:00,Moda,1,order,mains,12,1,Adana,grill,
    2027-01-06 19:03:00,Moda,1,order,mains,7,2,Pide,oven,
    2027-01-06 19:03:01,Moda,1,move,,7,,,,
    2027-01-06 19:11:00,Moda,1,done,,,2,,,
    2027-01-06 19:12:00,Moda,1,done,,,1,,,
    2027-01-06 19:13:00,Moda,1,pickup,mains,,,,,
    """
  stdout = """
    Moda, table 7, mains (check 1, 2027-01-06)
      19:00:00  ordered       Adana (grill)
      19:03:00  ordered       Pide (oven)
      19:03:00  moved         from table 12 to 7
      19:11:00  done          Pide
      19:12:00  done          Adana
      19:13:00  picked up     Adana, Pide
      The table waited 13m: 12m in the kitchen, 1m for pickup.
      Held up by Adana: the grill cost the table 1m.
      The grill had 1.0 plates on at once, and usually has 1.0.
      Pide sat 2m: 1m for other dishes, 1m for pickup.
      Adana sat 1m: 1m for pickup.

    """
  expect_report("--table 12", log, stdout)
}

test "a pre-order that's held all day is one story, and its hold isn't charged" with scenarios {
  log = """
    time,branch,check,event,course,table,item,dish,station,replaces
    2027-01-06 10:00:00,Moda,41,order,mains,7,1,Tandır,oven,
    2027-01-06 10:00:00,Moda,41,hold,mains,,,,,
    2027-01-06 19:00:00,Moda,41,order,mains,7,2,Adana,grill,
    2027-01-06 19:30:00,Moda,41,fire,mains,,,,,
    2027-01-06 19:35:00,Moda,41,order,mains,7,3,Salata,cold,
    2027-01-06 19:38:00,Moda,41,done,,,3,,,
    2027-01-06 19:42:00,Moda,41,done,,,2,,,
    2027-01-06 19:45:00,Moda,41,done,,,1,,,
    2027-01-06 19:46:00,Moda,41,pickup,mains,,,,,
    """
  stdout = """
    Moda, table 7, mains (check 41, 2027-01-06)
      10:00:00  ordered       Tandır (oven)
      10:00:00  held          by the server
      19:00:00  ordered       Adana (grill)
      19:30:00  released      after 570m
      19:35:00  ordered       Salata (cold)
      19:38:00  done          Salata
      19:42:00  done          Adana
      19:45:00  done          Tandır
      19:46:00  picked up     Tandır, Adana, Salata
      The table waited 586m: 15m in the kitchen, 570m on hold, 1m for pickup.
      Held up by Tandır: the oven cost the table 3m.
      The oven had 1.0 plates on at once, and usually has 1.0.
      Salata sat 8m: 7m for other dishes, 1m for pickup.
      Adana sat 4m: 3m for other dishes, 1m for pickup.
      Tandır sat 1m: 1m for pickup.

    == Moda: 1 course

    Station  Held up  Delay  Others sat  Load then  Usual load
    grill          0     0s          0s          -         1.0
    oven           1     3m         10m        1.0         1.0
    cold           0     0s          0s          -         1.0

    Dish      Sold  Remakes  Bulk-cleared  Timed  Average  Held up
    grill        1        0             0      1      12m        0
      Adana      1        0             0      1      12m        0
    oven         1        0             0      1      15m        1
      Tandır     1        0             0      1      15m        1
    cold         1        0             0      1       3m        0
      Salata     1        0             0      1       3m        0

    """
  expect_report("", log, stdout)
}

test "yesterday's hold doesn't keep its number if its plate is marked or an item id repeats"
    with scenarios {
  log = """
    time,branch,check,event,course,table,item,dish,station,replaces
    2027-01-06 20:00:00,Moda,1,order,mains,3,1,Pide,oven,
    2027-01-06 20:00:00,Moda,1,hold,mains,,,,,
    2027-01-06 21:00:00,Moda,2,order,mains,4,1,Pide,oven,
    2027-01-06 21:01:00,Moda,2,hold,mains,,,,,
    2027-01-06 21:09:00,Moda,2,done,,,1,,,
    2027-01-07 12:00:00,Moda,1,order,mains,5,1,Adana,grill,
    2027-01-07 12:12:00,Moda,1,done,,,1,,,
    2027-01-07 12:13:00,Moda,1,pickup,mains,,,,,
    2027-01-07 13:00:00,Moda,2,order,mains,6,2,Adana,grill,
    2027-01-07 13:10:00,Moda,2,done,,,2,,,
    2027-01-07 13:11:00,Moda,2,pickup,mains,,,,,
    """
  stdout = """
    Moda, table 3, mains (check 1, 2027-01-06)
      20:00:00  ordered       Pide (oven)
      20:00:00  held          by the server
      Can't tell which dish was last: Pide was never finished.

    Moda, table 4, mains (check 2, 2027-01-06)
      21:00:00  ordered       Pide (oven)
      21:01:00  held          by the server
      21:09:00  done          Pide
      The table waited 9m: 1m in the kitchen, 8m on hold.
      A pickup is missing, so it may have been longer.
      No dish held up the others.
      The oven had 1.0 plates on at once, and usually has 1.0.

    Moda, table 5, mains (check 1, 2027-01-07)
      12:00:00  ordered       Adana (grill)
      12:12:00  done          Adana
      12:13:00  picked up     Adana
      The table waited 13m: 12m in the kitchen, 1m for pickup.
      No dish held up the others.
      The grill had 1.0 plates on at once, and usually has 1.0.
      Adana sat 1m: 1m for pickup.

    Moda, table 6, mains (check 2, 2027-01-07)
      13:00:00  ordered       Adana (grill)
      13:10:00  done          Adana
      13:11:00  picked up     Adana
      The table waited 11m: 10m in the kitchen, 1m for pickup.
      No dish held up the others.
      The grill had 1.0 plates on at once, and usually has 1.0.
      Adana sat 1m: 1m for pickup.

    == Moda: 4 courses, 1 with no known last dish

    Station  Held up  Delay  Others sat  Load then  Usual load
    grill          0     0s          0s          -         1.0
    oven           0     0s          0s          -         1.0

    Dish     Sold  Remakes  Bulk-cleared  Timed  Average  Held up
    grill       2        0             0      2      11m        0
      Adana     2        0             0      2      11m        0
    oven        2        0             0      0        -        0
      Pide      2        0             0      0        -        0

    """
  expect_report("", log, stdout)
}
