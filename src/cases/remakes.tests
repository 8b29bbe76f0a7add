// Whole reports with a plate that sat until it was remade.
import server/scenarios
import ../main { expect_report }

test "a plate that sat until it was remade is listed, and counts in Others sat" with scenarios {
  log = """
    time,branch,check,event,course,table,item,dish,station,replaces
    2027-01-06 19:00:00,Moda,1,order,mains,1,1,Pide,oven,
    2027-01-06 19:00:00,Moda,1,order,mains,1,2,Adana,grill,
    2027-01-06 19:08:00,Moda,1,done,,,1,,,
    2027-01-06 19:10:00,Moda,1,hold,mains,,,,,
    2027-01-06 19:12:00,Moda,1,fire,mains,,,,,
    2027-01-06 19:34:00,Moda,1,remake,,,3,,,1
    2027-01-06 19:42:00,Moda,1,done,,,3,,,
    2027-01-06 19:44:00,Moda,1,done,,,2,,,
    2027-01-06 19:45:00,Moda,1,pickup,mains,,,,,
    """
  stdout = """
    Moda, table 1, mains (check 1, 2027-01-06)
      19:00:00  ordered       Pide (oven), Adana (grill)
      19:08:00  done          Pide
      19:10:00  held          by the server
      19:12:00  released      after 2m
      19:34:00  ordered       Pide remake (oven)
      19:42:00  done          Pide remake
      19:44:00  done          Adana
      19:45:00  picked up     Adana, Pide remake
      The table waited 45m: 42m in the kitchen, 2m on hold, 1m for pickup.
      Held up by Adana: the grill cost the table 2m.
      The grill had 1.0 plates on at once, and usually has 1.0.
      Pide sat 26m until it was remade: 24m for other dishes, 2m on hold.
      Pide remake sat 3m: 2m for other dishes, 1m for pickup.
      Adana sat 1m: 1m for pickup.

    == Moda: 1 course

    Station  Held up  Delay  Others sat  Load then  Usual load
    grill          1     2m         26m        1.0         1.0
    oven           0     0s          0s          -         1.0

    Dish     Sold  Remakes  Bulk-cleared  Timed  Average  Held up
    grill       1        0             0      1      42m        1
      Adana     1        0             0      1      42m        1
    oven        1        1             0      2       8m        0
      Pide      1        1             0      2       8m        0

    """
  expect_report("", log, stdout)
}

test "a station isn't charged for its own plate that sat until it was remade" with scenarios {
  log = """
    time,branch,check,event,course,table,item,dish,station,replaces
    2027-01-06 19:00:00,Moda,1,order,mains,1,1,Pide,oven,
    2027-01-06 19:00:00,Moda,1,order,mains,1,2,Adana,grill,
    2027-01-06 19:08:00,Moda,1,done,,,1,,,
    2027-01-06 19:34:00,Moda,1,remake,,,3,,,1
    2027-01-06 19:40:00,Moda,1,done,,,2,,,
    2027-01-06 19:42:00,Moda,1,done,,,3,,,
    2027-01-06 19:43:00,Moda,1,pickup,mains,,,,,
    """
  stdout = """
    Moda, table 1, mains (check 1, 2027-01-06)
      19:00:00  ordered       Pide (oven), Adana (grill)
      19:08:00  done          Pide
      19:34:00  ordered       Pide remake (oven)
      19:40:00  done          Adana
      19:42:00  done          Pide remake
      19:43:00  picked up     Adana, Pide remake
      The table waited 43m: 42m in the kitchen, 1m for pickup.
      Held up by Pide remake: the oven cost the table 2m.
      The oven had 1.0 plates on at once, and usually has 1.0.
      Pide sat 26m until it was remade: 26m for other dishes.
      Adana sat 3m: 2m for other dishes, 1m for pickup.
      Pide remake sat 1m: 1m for pickup.

    == Moda: 1 course

    Station  Held up  Delay  Others sat  Load then  Usual load
    grill          0     0s          0s          -         1.0
    oven           1     2m          2m        1.0         1.0

    Dish     Sold  Remakes  Bulk-cleared  Timed  Average  Held up
    grill       1        0             0      1      40m        0
      Adana     1        0             0      1      40m        0
    oven        1        1             0      2       8m        1
      Pide      1        1             0      2       8m        1

    """
  expect_report("", log, stdout)
}
