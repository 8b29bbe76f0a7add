// These tests run the real main on a simulated machine. So do those in cases/, which has a file for
// each subject and shares the setup here.
import server/scenarios { CommandResult, run_command }

pub const till = """
  time,branch,check,event,course,table,item,dish,station
  2027-01-06 19:00:00,Moda,41,order,mains,12,a,Adana kebap,grill
  2027-01-06 19:00:00,Moda,41,order,mains,12,b,Lahmacun,oven
  2027-01-06 19:16:00,Moda,41,pickup,mains,,,,
  """

const screens = """
  time,branch,check,event,item
  2027-01-06 19:15:00,Moda,41,done,a
  2027-01-06 19:06:00,Moda,41,done,b
  """

pub const menu = """
  station,dish,target
  grill,Adana,12m
  grill,Pirzola,16m
  oven,Pide,9m
  cold,,3m
  cold,Ezme,2m
  """

pub fn with_tool(scene: fn()) {
  scenarios.run(
    main,
    autostart: false,
    files: [("till", till), ("screens", screens), ("targets.csv", menu)],
    scene,
  )
}

// Expects this report of a log on standard input, with no complaint.
pub fn expect_report(options: Str, log: Str, stdout: Str) {
  with_tool(() => {
    expect run_command(options, input: log) == CommandResult { stdout }
  })
}

test "logs come from files or standard input" with scenarios {
  with_tool(() => {
    joined = run_command("screens till")
    expect joined.exit_code == 0 and joined.stderr == ""
    expect joined.stdout.contains("Held up by Adana kebap: the grill cost the table 9m.")
    expect run_command("", input: till) == run_command("till")
  })
}

test "events that don't fit are reported, and the rest are still told" with scenarios {
  with_tool(() => {
    twice = run_command("till screens screens")
    expect twice.exit_code == 1
    expect twice.stdout.contains("the grill cost the table 9m.")
    expect twice.stderr == """
      waited: screens:3: skipped: the item was already marked done
      waited: screens:2: skipped: the item was already marked done

      """
  })
}

test "options reach the report" with scenarios {
  with_tool(() => {
    expect run_command("till screens --totals").stdout.starts_with("== Moda: 1 course\n")
    expect run_command("till screens --worst 0") == run_command("till screens --totals")
    expect run_command("till screens --table 9").stdout == "No course matches.\n"
    expect run_command("till screens --branch Fatih").stdout == "No course matches.\n"
  })
}

test "a name in an option matches whether its ö is one character or two" with scenarios {
  log = till.replace("Moda", "Kadıköy").replace(",12,", ",köşe,")
  option = each("--branch Kadıko\u{308}y", "--table ko\u{308}şe")
  with_tool(() => {
    expect run_command(option, input: log).stdout.starts_with("Kadıköy, table köşe, mains")
  })
}

test "--worst goes by kitchen time, within the branch that's shown" with scenarios {
  log = """
    time,branch,check,event,course,table,item,dish,station,replaces
    2027-01-06 19:00:00,Kadikoy,K1,order,mains,K1,1,Adana,grill,
    2027-01-06 19:00:00,Kadikoy,K1,order,mains,K1,2,Salata,cold,
    2027-01-06 19:02:00,Kadikoy,K1,done,,,2,,,
    2027-01-06 19:30:00,Kadikoy,K1,done,,,1,,,
    2027-01-06 19:31:00,Kadikoy,K1,pickup,mains,,,,,
    2027-01-06 19:00:00,Moda,1,order,mains,1,1,Pide,oven,
    2027-01-06 19:01:00,Moda,1,hold,mains,,,,,
    2027-01-06 19:41:00,Moda,1,fire,mains,,,,,
    2027-01-06 19:49:00,Moda,1,done,,,1,,,
    2027-01-06 19:50:00,Moda,1,pickup,mains,,,,,
    2027-01-06 19:05:00,Moda,2,order,mains,2,1,Adana,grill,
    2027-01-06 19:05:00,Moda,2,order,mains,2,2,Ezme,cold,
    2027-01-06 19:07:00,Moda,2,done,,,2,,,
    2027-01-06 19:20:00,Moda,2,done,,,1,,,
    2027-01-06 19:21:00,Moda,2,pickup,mains,,,,,
    """
  stdout = """
    Moda, table 2, mains (check 2, 2027-01-06)
      19:05:00  ordered       Adana (grill), Ezme (cold)
      19:07:00  done          Ezme
      19:20:00  done          Adana
      19:21:00  picked up     Adana, Ezme
      The table waited 16m: 15m in the kitchen, 1m for pickup.
      Held up by Adana: the grill cost the table 13m.
      The grill had 1.0 plates on at once, and usually has 1.0.
      Ezme sat 14m: 13m for other dishes, 1m for pickup.
      Adana sat 1m: 1m for pickup.

    == Moda: 2 courses

    Station  Held up  Delay  Others sat  Load then  Usual load
    grill          1    13m         13m        1.0         1.0
    oven           0     0s          0s          -         1.0
    cold           0     0s          0s          -         1.0

    Dish     Sold  Remakes  Bulk-cleared  Timed  Average  Held up
    grill       1        0             0      1      15m        1
      Adana     1        0             0      1      15m        1
    oven        1        0             0      1       9m        0
      Pide      1        0             0      1       9m        0
    cold        1        0             0      1       2m        0
      Ezme      1        0             0      1       2m        0

    """
  expect_report("--branch Moda --worst 1", log, stdout)
}
