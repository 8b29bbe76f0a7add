// Logs, options and targets that the command refuses, with exit code 2 and no report.
import server/scenarios { CommandResult, run_command, write_file }
import ../main { menu, till, with_tool }
import ./periods { around_the_hours }

fn refusal(message: Str) -> CommandResult {
  CommandResult { exit_code: 2, stderr: "waited: {message}\n" }
}

test "input that can't be read stops the report" with scenarios {
  with_tool(() => {
    expect run_command("till x") == refusal("\"x\": no such file or folder")
    expect run_command("", input: "a,b\n") == refusal("standard input:1: there's no time column")
    expect run_command("", input: ['a', '\n', 0xfd])
      == refusal("standard input:2: this isn't UTF-8")
    expect run_command("till --zone Mars").exit_code == 2
  })
}

test "an order for an unknown station stops the report" with scenarios {
  log = """
    time,branch,check,event,course,table,item,dish,station,replaces
    2027-01-06 19:00:00,Moda,1,order,mains,1,1,Adana,grill,
    2027-01-06 19:00:00,Moda,1,order,mains,1,2,Ayran,bar,
    """
  with_tool(() => {
    expect run_command("", input: log)
      == refusal("standard input:3: 'bar' isn't grill, oven or cold")
  })
}

test "options that make no sense are refused" with scenarios {
  options = each("--totals --worst 3", "--clear-tickets 1", "--clear-within 1.5s", "--worst -1")
  with_tool(() => { expect run_command("till {options}").exit_code == 2 })
}

test "--clear-stale accepts and refuses what --clear-age does" with scenarios {
  option = each("--clear-age", "--clear-stale")
  (value, exit_code) = each(("0s", 0), ("1.5h", 0), ("1.5s", 2), ("-1s", 2), ("soon", 2))
  with_tool(() => {
    expect run_command("till {option} {value}").exit_code == exit_code
  })
}

test "--from has to be before --to" with scenarios {
  to = each(
    "2027-01-06 20:00:00",
    "2027-01-06 19:59:59",
    "2027-01-06 20:00:00.9",
    "2027-01-06T21:00:00+04:00",
  )
  with_tool(() => {
    expect run_command("--from '2027-01-06 20:00:00' --to '{to}'", input: around_the_hours)
      == refusal("--from has to be before --to")
  })
}

test "a time that can't be read is refused, with its option's name" with scenarios {
  option = each("--from", "--to")
  time = each("Friday", "", "2027-01-06", "2027-01-06 20:00")
  with_tool(() => {
    expect run_command("{option} '{time}'", input: around_the_hours)
      == refusal("{option}: '{time}' isn't a time like 2027-01-06 19:02:00")
  })
}

test "as in the log, an option's time needs an offset when the clocks change" with scenarios {
  time = each("2026-10-25 02:30:00", "2027-03-28 02:30:00")
  with_tool(() => {
    expect run_command("till --zone Europe/Berlin --to '{time}'")
      == refusal("--to: the clocks change around {time}, so it needs a UTC offset")
  })
}

test "an order with no target stops the report, even if it's filtered out" with scenarios {
  log = """
    time,branch,check,event,course,table,item,dish,station,replaces
    2027-01-06 19:00:00,Moda,1,order,mains,1,1,Adana,grill,
    2027-01-06 19:00:00,Moda,2,order,mains,2,1,Lahmacun,oven,
    """
  with_tool(() => {
    expect run_command("--targets targets.csv --table 1", input: log)
      == refusal("there's no target for Lahmacun (oven)")
  })
}

test "each dish that has no target is named once" with scenarios {
  with_tool(() => {
    write_file("other", till.replace("Moda", "Fatih"))
    expect run_command("till other --targets targets.csv") == refusal(
      "there's no target for Adana kebap (grill)\nwaited: there's no target for Lahmacun (oven)"
    )
  })
}

test "targets that can't be read stop the report" with scenarios {
  log = """
    time,branch,check,event,course,table,item,dish,station,replaces
    2027-01-06 19:00:00,Moda,1,order,mains,1,1,Adana,grill,
    2027-01-06 19:12:00,Moda,1,done,,,1,,,
    2027-01-06 19:13:00,Moda,1,pickup,mains,,,,,
    """
  with_tool(() => {
    expect run_command("--targets x", input: log) == refusal("\"x\": no such file or folder")
    write_file("targets.csv", "{menu}\nGrill, Adana ,12m\n")
    expect run_command("--targets targets.csv", input: log)
      == refusal("targets.csv:7: an earlier row has the same station and dish")
    write_file("targets.csv", ['a', '\n', 0xfd])
    expect run_command("--targets targets.csv", input: log)
      == refusal("targets.csv:2: this isn't UTF-8")
  })
}

test "a target that isn't 0s is accepted and refused as --clear-age is" with scenarios {
  value = each(
    "1s",
    "1000ms",
    "1.5m",
    "1h30m",
    "PT5M",
    "9999y",
    "1.5s",
    "1.0000001s",
    "-1s",
    "720",
    "12M",
  )
  with_tool(() => {
    write_file("any", "station,dish,target\ngrill,,{value}\noven,,{value}\n")
    expect run_command("till screens --targets any").exit_code
      == run_command("till screens --clear-age {value}").exit_code
  })
}
