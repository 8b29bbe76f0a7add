// These tests run the real main on a simulated machine. So do those in cases/, which has a file for
// each subject and shares the setup here.
import server/scenarios { CommandResult, run_command }

pub const till = """
  time,branch,check,event,course,table,item,dish,station
  2027-01-06 19:00:00,Moda,41,order,mains,12,a,Adana kebap,grill
  2027-01-06 19:00:00,Moda,41,order,mains,12,b,Lahmacun,oven
  2027-01-06 19:16:00,Moda,41,pickup,mains,,,,
  """

const screens = """
  time,branch,check,event,item
  2027-01-06 19:15:00,Moda,41,done,a
  2027-01-06 19:06:00,Moda,41,done,b
  """

pub const menu = """
  station,dish,target
  grill,Adana,12m
  grill,Pirzola,16m
  oven,Pide,9m
  cold,,3m
  cold,Ezme,2m
  """

pub fn with_tool(scene: fn()) {
  scenarios.run(
    main,
    autostart: false,
    files: [("till", till), ("screens", screens), ("targets.csv", menu)],
    scene,
  )
}

// Expects this report of a log on standard input, with no complaint.
pub fn expect_report(options: Str, log: Str, stdout: Str) {
  with_tool(() => {
    expect run_command(options, input: log) == CommandResult { stdout }
  })
}

test "logs come from files or standard input" with scenarios {
  with_tool(() => {
    joined = run_command("screens till")
    expect joined.exit_code == 0 and joined.stderr == ""
    expect joined.stdout.contains("Held up by Adana kebap: the grill cost the table 9m.")
    expect run_command("", input: till) == run_command("till")
  })
}

test "events that don't fit are reported, and the rest are still told" with scenarios {
  with_tool(() => {
    twice = run_command("till screens screens")
    expect twice.exit_code == 1
    expect twice.stdout.contains("the grill cost the table 9m.")
    expect twice.stderr == """
      waited: screens:3: skipped: the item was already marked done
      waited: screens:2: skipped: the item was already marked done

      """
  })
}

test "options reach the report" with scenarios {
  with_tool(() => {
    expect run_command("till screens --totals").stdout.starts_with("== Moda: 1 course\n")
    expect run_command("till screens --worst 0") == run_command("till screens --totals")
    expect run_command("till screens --table 9").stdout == "No course matches.\n"
    expect run_command("till screens --branch Fatih").stdout == "No course matches.\n"
  })
}

test "a name in an option matches whether its ö is one character or two" with scenarios {
  log = till.replace("Moda", "Kadıköy").replace(",12,", ",köşe,")
  option = each("--branch Kadıko\u{308}y", "--table ko\u{308}şe")
  with_tool(() => {
    expect run_command(option, input: log).stdout.starts_with("Kadıköy, table köşe, mains")
  })
}
