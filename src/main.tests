// These tests run the real main on a simulated machine.
import server/scenarios { CommandResult, run_command }

const till = """
  time,branch,check,event,course,table,item,dish,station
  2027-01-06 19:00:00,Moda,41,order,mains,12,a,Adana kebap,grill
  2027-01-06 19:00:00,Moda,41,order,mains,12,b,Lahmacun,oven
  2027-01-06 19:16:00,Moda,41,pickup,mains,,,,
  """

const screens = """
  time,branch,check,event,item
  2027-01-06 19:15:00,Moda,41,done,a
  2027-01-06 19:06:00,Moda,41,done,b
  """

fn with_tool(scene: fn()) {
  scenarios.run(main, autostart: false, files: [("till", till), ("screens", screens)], scene)
}

fn refusal(message: Str) -> CommandResult {
  CommandResult { exit_code: 2, stderr: "waited: {message}\n" }
}

test "logs come from files or standard input" with scenarios {
  with_tool(() => {
    joined = run_command("screens till")
    expect joined.exit_code == 0 and joined.stderr == ""
    expect joined.stdout.contains("Held up by Adana kebap: the grill cost the table 9m.")
    expect run_command("", input: till) == run_command("till")
  })
}

test "input that can't be read stops the report" with scenarios {
  with_tool(() => {
    expect run_command("till x") == refusal("\"x\": no such file or folder")
    expect run_command("", input: "a,b\n") == refusal("standard input:1: there's no time column")
    expect run_command("", input: ['a', '\n', 0xfd])
      == refusal("standard input:2: this isn't UTF-8")
    expect run_command("till --zone Mars").exit_code == 2
  })
}

test "events that don't fit are reported, and the rest are still told" with scenarios {
  with_tool(() => {
    twice = run_command("till screens screens")
    expect twice.exit_code == 1
    expect twice.stdout.contains("the grill cost the table 9m.")
    expect twice.stderr == """
      waited: screens:3: skipped: the item was already marked done
      waited: screens:2: skipped: the item was already marked done

      """
  })
}

test "options reach the report" with scenarios {
  with_tool(() => {
    expect run_command("till screens --totals").stdout.starts_with("== Moda: 1 course\n")
    expect run_command("till screens --worst 0") == run_command("till screens --totals")
    expect run_command("till screens --table 9").stdout == "No course matches.\n"
    expect run_command("till screens --branch Fatih").stdout == "No course matches.\n"
  })
}

test "a name in an option matches whether its ö is one character or two" with scenarios {
  log = till.replace("Moda", "Kadıköy").replace(",12,", ",köşe,")
  option = each("--branch Kadıko\u{308}y", "--table ko\u{308}şe")
  with_tool(() => {
    expect run_command(option, input: log).stdout.starts_with("Kadıköy, table köşe, mains")
  })
}

test "options that make no sense are refused" with scenarios {
  options = each("--totals --worst 3", "--clear-tickets 1", "--clear-within 1.5s", "--worst -1")
  with_tool(() => { expect run_command("till {options}").exit_code == 2 })
}

// Each ticket is on a check of its own. The grill marks the first at 19:10:00, and the rest later.
fn screenful(tickets: Int, ordered: Str, rest_marked: Str) -> Text {
  var log = "time,branch,check,event,course,table,item,dish,station\n"
  for check in 0..tickets {
    marked = if check == 0 { "19:10:00" } else { rest_marked }
    log.add("2027-01-06 {ordered},Moda,{check},order,mains,1,a,Kebap,grill\n")
    log.add("2027-01-06 {marked},Moda,{check},done,,,a,,\n")
  }

  log
}

test "a bulk clear is 4 tickets in 10s that are 10m old, unless options say otherwise"
    with scenarios {
  (options, log, pace) = each(
    ("", screenful(4, "19:00:00", "19:10:10"), "4 plates in 10s"),
    ("", screenful(4, "19:00:00", "19:10:00"), "4 plates at once"),
    ("", screenful(3, "19:00:00", "19:10:10"), ""),
    ("", screenful(4, "19:00:01", "19:10:10"), ""),
    ("", screenful(4, "19:00:00", "19:10:11"), ""),
    ("--clear-tickets 2", screenful(2, "19:00:00", "19:10:10"), "2 plates in 10s"),
    ("--clear-age 0s", screenful(4, "19:10:00", "19:10:10"), "4 plates in 10s"),
    ("--clear-within 11s", screenful(4, "19:00:00", "19:10:11"), "4 plates in 11s"),
  )
  with_tool(() => {
    result = run_command("--totals {options}", input: log)
    expect result.exit_code == 0
    told = result.stdout.lines().filter(line => line.starts_with("Bulk clear")).join("\n")
    expect told
      == if pace == "" {
        ""
      } else {
        "Bulk clear at 2027-01-06 19:10:00: the grill marked {pace}."
      }
  })
}
