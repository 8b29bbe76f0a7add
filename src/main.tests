// These tests run the real main on a simulated machine. So do those in cases/, which has a file for
// each subject and shares the setup here.
import server/scenarios { CommandResult, run_command }

pub const till = """
  time,branch,check,event,course,table,item,dish,station
  2027-01-06 19:00:00,Moda,41,order,mains,12,a,Adana kebap,grill
  2027-01-06 19:00:00,Moda,41,order,mains,12,b,Lahmacun,oven
  2027-01-06 19:16:00,Moda,41,pickup,mains,,,,
  """

const screens = """
  time,branch,check,event,item
  2027-01-06 19:15:00,Moda,41,done,a
  2027-01-06 19:06:00,Moda,41,done,b
  """

pub const menu = """
  station,dish,target
  grill,Adana,12m
  grill,Pirzola,16m
  oven,Pide,9m
  cold,,3m
  cold,Ezme,2m
  """

pub fn with_tool(scene: fn()) {
  scenarios.run(
    main,
    autostart: false,
    files: [("till", till), ("screens", screens), ("targets.csv", menu)],
    scene,
  )
}

// Expects this report of a log on standard input, with no complaint.
pub fn expect_report(options: Str, log: Str, stdout: Str) {
  with_tool(() => {
    expect run_command(options, input: log) == CommandResult { stdout }
  })
}

test "logs come from files or standard input" with scenarios {
  with_tool(() => {
    joined = run_command("screens till")
    expect joined.exit_code == 0 and joined.stderr == ""
    expect joined.stdout.contains("Held up by Adana kebap: the grill cost the table 9m.")
    expect run_command("", input: till) == run_command("till")
  })
}

test "events that don't fit are reported, and the rest are still told" with scenarios {
  with_tool(() => {
    twice = run_command("till screens screens")
    expect twice.exit_code == 1
    expect twice.stdout.contains("the grill cost the table 9m.")
    expect twice.stderr == """
      waited: screens:3: skipped: the item was already marked done
      waited: screens:2: skipped: the item was already marked done

      """
  })
}

test "options reach the report" with scenarios {
  with_tool(() => {
    expect run_command("till screens --totals").stdout.starts_with("== Moda: 1 course\n")
    expect run_command("till screens --worst 0") == run_command("till screens --totals")
    expect run_command("till screens --table 9").stdout == "No course matches.\n"
    expect run_command("till screens --branch Fatih").stdout == "No course matches.\n"
  })
}

test "a name in an option matches whether its ö is one character or two" with scenarios {
  log = till.replace("Moda", "Kadıköy").replace(",12,", ",köşe,")
  option = each("--branch Kadıko\u{308}y", "--table ko\u{308}şe")
  with_tool(() => {
    expect run_command(option, input: log).stdout.starts_with("Kadıköy, table köşe, mains")
  })
}

test "a pre-order that's held all day is one story, and its hold isn't charged" with scenarios {
  log = """
    time,branch,check,event,course,table,item,dish,station,replaces
    2027-01-06 10:00:00,Moda,41,order,mains,7,1,Tandır,oven,
    2027-01-06 10:00:00,Moda,41,hold,mains,,,,,
    2027-01-06 19:00:00,Moda,41,order,mains,7,2,Adana,grill,
    2027-01-06 19:30:00,Moda,41,fire,mains,,,,,
    2027-01-06 19:35:00,Moda,41,order,mains,7,3,Salata,cold,
    2027-01-06 19:38:00,Moda,41,done,,,3,,,
    2027-01-06 19:42:00,Moda,41,done,,,2,,,
    2027-01-06 19:45:00,Moda,41,done,,,1,,,
    2027-01-06 19:46:00,Moda,41,pickup,mains,,,,,
    """
  stdout = """
    Moda, table 7, mains (check 41, 2027-01-06)
      10:00:00  ordered       Tandır (oven)
      10:00:00  held          by the server
      19:00:00  ordered       Adana (grill)
      19:30:00  released      after 570m
      19:35:00  ordered       Salata (cold)
      19:38:00  done          Salata
      19:42:00  done          Adana
      19:45:00  done          Tandır
      19:46:00  picked up     Tandır, Adana, Salata
      The table waited 586m: 15m in the kitchen, 570m on hold, 1m for pickup.
      Held up by Tandır: the oven cost the table 3m.
      The oven had 1.0 plates on at once, and usually has 1.0.
      Salata sat 8m: 7m for other dishes, 1m for pickup.
      Adana sat 4m: 3m for other dishes, 1m for pickup.
      Tandır sat 1m: 1m for pickup.

    == Moda: 1 course

    Station  Held up  Delay  Others sat  Load then  Usual load
    grill          0     0s          0s          -         1.0
    oven           1     3m         10m        1.0         1.0
    cold           0     0s          0s          -         1.0

    Dish      Sold  Remakes  Bulk-cleared  Timed  Average  Held up
    grill        1        0             0      1      12m        0
      Adana      1        0             0      1      12m        0
    oven         1        0             0      1      15m        1
      Tandır     1        0             0      1      15m        1
    cold         1        0             0      1       3m        0
      Salata     1        0             0      1       3m        0

    """
  expect_report("", log, stdout)
}

test "yesterday's hold doesn't keep its number if its plate is marked or an item id repeats"
    with scenarios {
  log = """
    time,branch,check,event,course,table,item,dish,station,replaces
    2027-01-06 20:00:00,Moda,1,order,mains,3,1,Pide,oven,
    2027-01-06 20:00:00,Moda,1,hold,mains,,,,,
    2027-01-06 21:00:00,Moda,2,order,mains,4,1,Pide,oven,
    2027-01-06 21:01:00,Moda,2,hold,mains,,,,,
    2027-01-06 21:09:00,Moda,2,done,,,1,,,
    2027-01-07 12:00:00,Moda,1,order,mains,5,1,Adana,grill,
    2027-01-07 12:12:00,Moda,1,done,,,1,,,
    2027-01-07 12:13:00,Moda,1,pickup,mains,,,,,
    2027-01-07 13:00:00,Moda,2,order,mains,6,2,Adana,grill,
    2027-01-07 13:10:00,Moda,2,done,,,2,,,
    2027-01-07 13:11:00,Moda,2,pickup,mains,,,,,
    """
  stdout = """
    Moda, table 3, mains (check 1, 2027-01-06)
      20:00:00  ordered       Pide (oven)
      20:00:00  held          by the server
      Can't tell which dish was last: Pide was never finished.

    Moda, table 4, mains (check 2, 2027-01-06)
      21:00:00  ordered       Pide (oven)
      21:01:00  held          by the server
      21:09:00  done          Pide
      The table waited 9m: 1m in the kitchen, 8m on hold.
      A pickup is missing, so it may have been longer.
      No dish held up the others.
      The oven had 1.0 plates on at once, and usually has 1.0.

    Moda, table 5, mains (check 1, 2027-01-07)
      12:00:00  ordered       Adana (grill)
      12:12:00  done          Adana
      12:13:00  picked up     Adana
      The table waited 13m: 12m in the kitchen, 1m for pickup.
      No dish held up the others.
      The grill had 1.0 plates on at once, and usually has 1.0.
      Adana sat 1m: 1m for pickup.

    Moda, table 6, mains (check 2, 2027-01-07)
      13:00:00  ordered       Adana (grill)
      13:10:00  done          Adana
      13:11:00  picked up     Adana
      The table waited 11m: 10m in the kitchen, 1m for pickup.
      No dish held up the others.
      The grill had 1.0 plates on at once, and usually has 1.0.
      Adana sat 1m: 1m for pickup.

    == Moda: 4 courses, 1 with no known last dish

    Station  Held up  Delay  Others sat  Load then  Usual load
    grill          0     0s          0s          -         1.0
    oven           0     0s          0s          -         1.0

    Dish     Sold  Remakes  Bulk-cleared  Timed  Average  Held up
    grill       2        0             0      2      11m        0
      Adana     2        0             0      2      11m        0
    oven        2        0             0      0        -        0
      Pide      2        0             0      0        -        0

    """
  expect_report("", log, stdout)
}

test "a plate that sat until it was remade is listed, and counts in Others sat" with scenarios {
  log = """
    time,branch,check,event,course,table,item,dish,station,replaces
    2027-01-06 19:00:00,Moda,1,order,mains,1,1,Pide,oven,
    2027-01-06 19:00:00,Moda,1,order,mains,1,2,Adana,grill,
    2027-01-06 19:08:00,Moda,1,done,,,1,,,
    2027-01-06 19:10:00,Moda,1,hold,mains,,,,,
    2027-01-06 19:12:00,Moda,1,fire,mains,,,,,
    2027-01-06 19:34:00,Moda,1,remake,,,3,,,1
    2027-01-06 19:42:00,Moda,1,done,,,3,,,
    2027-01-06 19:44:00,Moda,1,done,,,2,,,
    2027-01-06 19:45:00,Moda,1,pickup,mains,,,,,
    """
  stdout = """
    Moda, table 1, mains (check 1, 2027-01-06)
      19:00:00  ordered       Pide (oven), Adana (grill)
      19:08:00  done          Pide
      19:10:00  held          by the server
      19:12:00  released      after 2m
      19:34:00  ordered       Pide remake (oven)
      19:42:00  done          Pide remake
      19:44:00  done          Adana
      19:45:00  picked up     Adana, Pide remake
      The table waited 45m: 42m in the kitchen, 2m on hold, 1m for pickup.
      Held up by Adana: the grill cost the table 2m.
      The grill had 1.0 plates on at once, and usually has 1.0.
      Pide sat 26m until it was remade: 24m for other dishes, 2m on hold.
      Pide remake sat 3m: 2m for other dishes, 1m for pickup.
      Adana sat 1m: 1m for pickup.

    == Moda: 1 course

    Station  Held up  Delay  Others sat  Load then  Usual load
    grill          1     2m         26m        1.0         1.0
    oven           0     0s          0s          -         1.0

    Dish     Sold  Remakes  Bulk-cleared  Timed  Average  Held up
    grill       1        0             0      1      42m        1
      Adana     1        0             0      1      42m        1
    oven        1        1             0      2       8m        0
      Pide      1        1             0      2       8m        0

    """
  expect_report("", log, stdout)
}

test "a station isn't charged for its own plate that sat until it was remade" with scenarios {
  log = """
    time,branch,check,event,course,table,item,dish,station,replaces
    2027-01-06 19:00:00,Moda,1,order,mains,1,1,Pide,oven,
    2027-01-06 19:00:00,Moda,1,order,mains,1,2,Adana,grill,
    2027-01-06 19:08:00,Moda,1,done,,,1,,,
    2027-01-06 19:34:00,Moda,1,remake,,,3,,,1
    2027-01-06 19:40:00,Moda,1,done,,,2,,,
    2027-01-06 19:42:00,Moda,1,done,,,3,,,
    2027-01-06 19:43:00,Moda,1,pickup,mains,,,,,
    """
  stdout = """
    Moda, table 1, mains (check 1, 2027-01-06)
      19:00:00  ordered       Pide (oven), Adana (grill)
      19:08:00  done          Pide
      19:34:00  ordered       Pide remake (oven)
      19:40:00  done          Adana
      19:42:00  done          Pide remake
      19:43:00  picked up     Adana, Pide remake
      The table waited 43m: 42m in the kitchen, 1m for pickup.
      Held up by Pide remake: the oven cost the table 2m.
      The oven had 1.0 plates on at once, and usually has 1.0.
      Pide sat 26m until it was remade: 26m for other dishes.
      Adana sat 3m: 2m for other dishes, 1m for pickup.
      Pide remake sat 1m: 1m for pickup.

    == Moda: 1 course

    Station  Held up  Delay  Others sat  Load then  Usual load
    grill          0     0s          0s          -         1.0
    oven           1     2m          2m        1.0         1.0

    Dish     Sold  Remakes  Bulk-cleared  Timed  Average  Held up
    grill       1        0             0      1      40m        0
      Adana     1        0             0      1      40m        0
    oven        1        1             0      2       8m        1
      Pide      1        1             0      2       8m        1

    """
  expect_report("", log, stdout)
}

test "a till's move after an order has named the table is accepted in silence" with scenarios {
  log = """
    time,branch,check,event,course,table,item,dish,station,replaces
    2027-01-06 19:00:00,Moda,1,order,mains,12,1,Adana,grill,
    2027-01-06 19:03:00,Moda,1,order,mains,7,2,Pide,oven,
    2027-01-06 19:03:01,Moda,1,move,,7,,,,
    2027-01-06 19:11:00,Moda,1,done,,,2,,,
    2027-01-06 19:12:00,Moda,1,done,,,1,,,
    2027-01-06 19:13:00,Moda,1,pickup,mains,,,,,
    """
  stdout = """
    Moda, table 7, mains (check 1, 2027-01-06)
      19:00:00  ordered       Adana (grill)
      19:03:00  ordered       Pide (oven)
      19:03:00  moved         from table 12 to 7
      19:11:00  done          Pide
      19:12:00  done          Adana
      19:13:00  picked up     Adana, Pide
      The table waited 13m: 12m in the kitchen, 1m for pickup.
      Held up by Adana: the grill cost the table 1m.
      The grill had 1.0 plates on at once, and usually has 1.0.
      Pide sat 2m: 1m for other dishes, 1m for pickup.
      Adana sat 1m: 1m for pickup.

    """
  expect_report("--table 12", log, stdout)
}

test "a slip at the till doesn't take the blame" with scenarios {
  log = """
    time,branch,check,event,course,table,item,dish,station,replaces
    2027-01-06 19:00:00,Moda,1,order,mains,1,1,Adana,grill,
    2027-01-06 19:00:00,Moda,1,order,mains,1,2,Salata,cold,
    2027-01-06 19:02:00,Moda,1,done,,,2,,,
    2027-01-06 19:30:00,Moda,1,done,,,1,,,
    2027-01-06 19:30:10,Moda,1,order,mains,1,3,Pide,oven,
    2027-01-06 19:30:15,Moda,1,void,,,3,,,
    2027-01-06 19:31:00,Moda,1,pickup,mains,,,,,
    """
  stdout = """
    Moda, table 1, mains (check 1, 2027-01-06)
      19:00:00  ordered       Adana (grill), Salata (cold)
      19:02:00  done          Salata
      19:30:00  done          Adana
      19:30:10  ordered       Pide (oven)
      19:30:15  voided        Pide
      19:31:00  picked up     Adana, Salata
      The table waited 31m: 30m05s in the kitchen, 55s for pickup.
      Held up by Adana: the grill cost the table 28m.
      The grill had 1.0 plates on at once, and usually has 1.0.
      Salata sat 29m: 28m05s for other dishes, 55s for pickup.
      Adana sat 1m: 5s for other dishes, 55s for pickup.

    == Moda: 1 course

    Station  Held up  Delay  Others sat  Load then  Usual load
    grill          1    28m      28m10s        1.0         1.0
    oven           0     0s          0s          -         1.0
    cold           0     0s          0s          -         1.0

    Dish      Sold  Remakes  Bulk-cleared  Timed  Average  Held up
    grill        1        0             0      1      30m        1
      Adana      1        0             0      1      30m        1
    oven         0        0             0      0        -        0
      Pide       0        0             0      0        -        0
    cold         1        0             0      1       2m        0
      Salata     1        0             0      1       2m        0

    """
  expect_report("", log, stdout)
}

test "no delay waits for a plate that's voided within 60 seconds" with scenarios {
  log = """
    time,branch,check,event,course,table,item,dish,station,replaces
    2027-01-06 19:00:00,Moda,1,order,mains,1,1,Adana,grill,
    2027-01-06 19:00:00,Moda,1,order,mains,1,2,Salata,cold,
    2027-01-06 19:02:00,Moda,1,done,,,2,,,
    2027-01-06 19:30:00,Moda,1,done,,,1,,,
    2027-01-06 19:20:00,Moda,1,order,mains,1,3,Pide,oven,
    2027-01-06 19:21:00,Moda,1,void,,,3,,,
    2027-01-06 19:31:00,Moda,1,pickup,mains,,,,,
    2027-01-06 20:00:00,Moda,2,order,mains,2,1,Adana,grill,
    2027-01-06 20:00:00,Moda,2,order,mains,2,2,Salata,cold,
    2027-01-06 20:02:00,Moda,2,done,,,2,,,
    2027-01-06 20:30:00,Moda,2,done,,,1,,,
    2027-01-06 20:20:00,Moda,2,order,mains,2,3,Pide,oven,
    2027-01-06 20:21:01,Moda,2,void,,,3,,,
    2027-01-06 20:31:00,Moda,2,pickup,mains,,,,,
    2027-01-06 21:00:00,Moda,3,order,mains,3,1,Pide,oven,
    2027-01-06 21:00:05,Moda,3,void,,,1,,,
    """
  stdout = """
    Moda, table 1, mains (check 1, 2027-01-06)
      19:00:00  ordered       Adana (grill), Salata (cold)
      19:02:00  done          Salata
      19:20:00  ordered       Pide (oven)
      19:21:00  voided        Pide
      19:30:00  done          Adana
      19:31:00  picked up     Adana, Salata
      The table waited 31m: 30m in the kitchen, 1m for pickup.
      Held up by Adana: the grill cost the table 28m.
      The grill had 1.0 plates on at once, and usually has 1.0.
      Salata sat 29m: 28m for other dishes, 1m for pickup.
      Adana sat 1m: 1m for pickup.

    Moda, table 2, mains (check 2, 2027-01-06)
      20:00:00  ordered       Adana (grill), Salata (cold)
      20:02:00  done          Salata
      20:20:00  ordered       Pide (oven)
      20:21:01  voided        Pide
      20:30:00  done          Adana
      20:31:00  picked up     Adana, Salata
      The table waited 31m: 30m in the kitchen, 1m for pickup.
      Held up by Adana: the grill cost the table 8m59s.
      The grill had 1.0 plates on at once, and usually has 1.0.
      Salata sat 29m: 28m for other dishes, 1m for pickup.
      Adana sat 1m: 1m for pickup.

    Moda, table 3, mains (check 3, 2027-01-06)
      21:00:00  ordered       Pide (oven)
      21:00:05  voided        Pide
      The table waited 5s: 5s in the kitchen.
      No dish held up the others.
      The oven had 1.0 plates on at once, and usually has 1.0.

    == Moda: 3 courses

    Station  Held up   Delay  Others sat  Load then  Usual load
    grill          2  36m59s         56m        1.0         1.0
    oven           0      0s          0s          -         1.0
    cold           0      0s          0s          -         1.0

    Dish      Sold  Remakes  Bulk-cleared  Timed  Average  Held up
    grill        2        0             0      2      30m        2
      Adana      2        0             0      2      30m        2
    oven         0        0             0      0        -        0
      Pide       0        0             0      0        -        0
    cold         2        0             0      2       2m        0
      Salata     2        0             0      2       2m        0

    """
  expect_report("", log, stdout)
}

test "a dish that was only ever on hold isn't blamed" with scenarios {
  log = """
    time,branch,check,event,course,table,item,dish,station,replaces
    2027-01-06 19:00:00,Moda,1,order,mains,1,1,Adana,grill,
    2027-01-06 19:00:00,Moda,1,order,mains,1,2,Salata,cold,
    2027-01-06 19:02:00,Moda,1,done,,,2,,,
    2027-01-06 19:30:00,Moda,1,done,,,1,,,
    2027-01-06 19:31:00,Moda,1,hold,mains,,,,,
    2027-01-06 19:32:00,Moda,1,order,mains,1,3,Kofte,grill,
    2027-01-06 19:38:00,Moda,1,done,,,3,,,
    2027-01-06 19:40:00,Moda,1,fire,mains,,,,,
    2027-01-06 19:41:00,Moda,1,pickup,mains,,,,,
    2027-01-06 20:00:00,Moda,2,order,mains,2,1,Adana,grill,
    2027-01-06 20:00:00,Moda,2,order,mains,2,2,Salata,cold,
    2027-01-06 20:02:00,Moda,2,done,,,2,,,
    2027-01-06 20:30:00,Moda,2,done,,,1,,,
    2027-01-06 20:31:00,Moda,2,hold,mains,,,,,
    2027-01-06 20:32:00,Moda,2,order,mains,2,3,Pide,oven,
    2027-01-06 20:38:00,Moda,2,done,,,3,,,
    2027-01-06 20:40:00,Moda,2,fire,mains,,,,,
    2027-01-06 20:41:00,Moda,2,pickup,mains,,,,,
    2027-01-06 21:00:00,Moda,3,order,mains,3,1,Adana,grill,
    2027-01-06 21:00:00,Moda,3,order,mains,3,2,Salata,cold,
    2027-01-06 21:00:00,Moda,3,hold,mains,,,,,
    2027-01-06 21:02:00,Moda,3,done,,,2,,,
    2027-01-06 21:10:00,Moda,3,fire,mains,,,,,
    2027-01-06 21:22:00,Moda,3,done,,,1,,,
    2027-01-06 21:23:00,Moda,3,pickup,mains,,,,,
    """
  stdout = """
    Moda, table 1, mains (check 1, 2027-01-06)
      19:00:00  ordered       Adana (grill), Salata (cold)
      19:02:00  done          Salata
      19:30:00  done          Adana
      19:31:00  held          by the server
      19:32:00  ordered       Kofte (grill)
      19:38:00  done          Kofte
      19:40:00  released      after 9m
      19:41:00  picked up     Adana, Salata, Kofte
      The table waited 41m: 30m in the kitchen, 9m on hold, 2m for pickup.
      Held up by Adana: the grill cost the table 28m.
      The grill had 1.0 plates on at once, and usually has 1.0.
      Salata sat 39m: 28m for other dishes, 9m on hold, 2m for pickup.
      Adana sat 11m: 9m on hold, 2m for pickup.
      Kofte sat 3m: 2m on hold, 1m for pickup.

    Moda, table 2, mains (check 2, 2027-01-06)
      20:00:00  ordered       Adana (grill), Salata (cold)
      20:02:00  done          Salata
      20:30:00  done          Adana
      20:31:00  held          by the server
      20:32:00  ordered       Pide (oven)
      20:38:00  done          Pide
      20:40:00  released      after 9m
      20:41:00  picked up     Adana, Salata, Pide
      The table waited 41m: 30m in the kitchen, 9m on hold, 2m for pickup.
      Held up by Adana: the grill cost the table 28m.
      The grill had 1.0 plates on at once, and usually has 1.0.
      Salata sat 39m: 28m for other dishes, 9m on hold, 2m for pickup.
      Adana sat 11m: 9m on hold, 2m for pickup.
      Pide sat 3m: 2m on hold, 1m for pickup.

    Moda, table 3, mains (check 3, 2027-01-06)
      21:00:00  ordered       Adana (grill), Salata (cold)
      21:00:00  held          by the server
      21:02:00  done          Salata
      21:10:00  released      after 10m
      21:22:00  done          Adana
      21:23:00  picked up     Adana, Salata
      The table waited 23m: 12m in the kitchen, 10m on hold, 1m for pickup.
      Held up by Adana: the grill cost the table 12m.
      The grill had 1.0 plates on at once, and usually has 1.0.
      Salata sat 21m: 12m for other dishes, 8m on hold, 1m for pickup.
      Adana sat 1m: 1m for pickup.

    == Moda: 3 courses

    Station  Held up  Delay  Others sat  Load then  Usual load
    grill          3    68m         68m        1.0         1.0
    oven           0     0s          0s          -           -
    cold           0     0s          0s          -         1.0

    Dish      Sold  Remakes  Bulk-cleared  Timed  Average  Held up
    grill        4        0             0      3      24m        3
      Adana      3        0             0      3      24m        3
      Kofte      1        0             0      0        -        0
    oven         1        0             0      0        -        0
      Pide       1        0             0      0        -        0
    cold         3        0             0      2       2m        0
      Salata     3        0             0      2       2m        0

    """
  expect_report("", log, stdout)
}

test "a plate sat for the others even if it was voided or never left" with scenarios {
  log = """
    time,branch,check,event,course,table,item,dish,station,replaces
    2027-01-06 19:00:00,Moda,1,order,mains,1,1,Adana,grill,
    2027-01-06 19:00:00,Moda,1,order,mains,1,2,Salata,cold,
    2027-01-06 19:02:00,Moda,1,done,,,2,,,
    2027-01-06 19:30:00,Moda,1,done,,,1,,,
    2027-01-06 19:00:00,Moda,1,order,mains,1,3,Pide,oven,
    2027-01-06 19:30:00,Moda,1,done,,,3,,,
    2027-01-06 20:00:00,Moda,2,order,mains,2,1,Adana,grill,
    2027-01-06 20:00:00,Moda,2,order,mains,2,2,Salata,cold,
    2027-01-06 20:00:00,Moda,2,order,mains,2,3,Pide,oven,
    2027-01-06 20:02:00,Moda,2,done,,,2,,,
    2027-01-06 20:50:00,Moda,2,void,,,1,,,
    2027-01-06 20:50:00,Moda,2,void,,,2,,,
    2027-01-06 20:50:00,Moda,2,void,,,3,,,
    """
  stdout = """
    Moda, table 1, mains (check 1, 2027-01-06)
      19:00:00  ordered       Adana (grill), Salata (cold), Pide (oven)
      19:02:00  done          Salata
      19:30:00  done          Adana, Pide
      The table waited 30m: 30m in the kitchen.
      A pickup is missing, so it may have been longer.
      No one station is known to have held the table up.
      The grill had 1.0 plates on at once, and usually has 1.0.

    Moda, table 2, mains (check 2, 2027-01-06)
      20:00:00  ordered       Adana (grill), Salata (cold), Pide (oven)
      20:02:00  done          Salata
      20:50:00  voided        Adana, Salata, Pide
      The table waited 50m: 50m in the kitchen.
      No one station is known to have held the table up.
      The grill had 1.0 plates on at once, and usually has 1.0.

    == Moda: 2 courses

    Station  Held up  Delay  Others sat  Load then  Usual load
    grill          0     0s          0s          -         1.0
    oven           0     0s          0s          -         1.0
    cold           0     0s          0s          -         1.0

    Dish      Sold  Remakes  Bulk-cleared  Timed  Average  Held up
    grill        1        0             0      1      30m        0
      Adana      1        0             0      1      30m        0
    oven         1        0             0      1      30m        0
      Pide       1        0             0      1      30m        0
    cold         1        0             0      2       2m        0
      Salata     1        0             0      2       2m        0

    """
  expect_report("", log, stdout)
}
