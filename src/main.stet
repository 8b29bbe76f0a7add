// The command: reads the logs, and prints the report and any problems. Only this file uses ports.
import cli
import io
import system
import tzdata
import unicode
import zone { Zone }
import ./clears
import ./events { Event, Problem }
import ./history
import ./periods { Period }
import ./report
import ./targets { Targets }

// Explains why each table waited, from CSV logs of kitchen screen events.
data Options {
  files: List<cli.File>,           // the logs, or none for standard input
  targets: cli.File?,              // judge the kitchen by this CSV of each dish's target time
  from: Text?,                     // count only rounds first ordered at or after this time
  to: Text?,                       // count only rounds first ordered before this time
  branch: Text?,                   // show only this branch
  table: Text?,                    // show only the stories of guests who sat at this table
  worst: Size?,                    // tell only the N stories with most kitchen time or lateness
  totals: Bool,                    // show only the totals
  zone: Text = "Europe/Istanbul",  // the restaurants' time zone
  clear_tickets: Screenful = 4,    // a bulk clear is at least this many old tickets
  clear_within: Interval = 10s,    // that one station marks done within this time
  clear_age: Interval = 10m,       // a ticket is old after this time
  clear_stale: Interval = 2h,      // one plate that's marked after this time is a bulk clear too
} where not totals or (table is none and worst is none), "--totals can't go with --table or --worst"

type Screenful = Int where it >= 2

type Interval = Duration
  where it >= 0s and it == it.round_down(1s), "must be whole seconds, from 0s"

Options is cli.Cli {
  files as "LOG",
  from as "--from TIME",
  to as "--to TIME",
  branch as "--branch NAME",
  table as "--table NAME",
  zone as "--zone NAME"
}

fn Options.clear_rule(self) -> clears.Rule {
  clears.Rule {
    tickets: @clear_tickets,
    window: @clear_within.seconds(),
    age: @clear_age.seconds(),
    stale: @clear_stale.seconds(),
  }
}

data BadOption { message: Text }

fn read_time(option: Str, text: Str, local: Zone) -> Int {
  events.read_time(unicode.trim(text), local) catch e {
    fail BadOption { message: "{option}: {e.message}" }
  }
}

fn Options.period(self, local: Zone) -> Period {
  from = @from.map(text => read_time("--from", text, local))
  to = @to.map(text => read_time("--to", text, local))
  if from is some(start) and to is some(end) and start >= end {
    fail BadOption { message: "--from has to be before --to" }
  }

  Period { from, to }
}

fn Options.view(self, local: Zone) -> report.View {
  report.View {
    period: @period(local),
    branch: @branch.map(name => unicode.nfc(name)),
    table: @table.map(name => unicode.nfc(name)),
    worst: @worst,
    is_totals_only: @totals,
  }
}

fn read_logs(files: [cli.File], local: Zone) -> List<Event> {
  if files.is_empty() { return parse_log("standard input", io.read_stdin(), local) }

  var all = List<Event>()
  for file in files {
    all.append(parse_log(file.text(), io.reader(file.path()).read_all(), local))
  }

  all
}

fn parse_log(file: Str, bytes: [u8], local: Zone) -> List<Event> {
  events.parse(file, decode(file, bytes), local)
}

fn read_targets(file: cli.File) -> Targets {
  targets.parse(file.text(), decode(file.text(), io.reader(file.path()).read_all()))
}

fn decode(file: Str, bytes: [u8]) -> Str {
  bytes.utf8() else {
    index = bytes.split('\n').list().find_where(line => line.utf8() is none)
      else panic("lines that are all UTF-8 join to make UTF-8")
    fail Problem { source: events.Source { file, line: index + 1 }, message: "this isn't UTF-8" }
  }
}

fn complain(exit_code: u8, message: Str) -> u8 {
  io.report(exit_code, "waited: {system.unquoted_line(message)}")
}

fn main() -> u8 {
  options = cli.read<Options>("waited") catch e { return cli.report(e) }
  local = tzdata.load(options.zone)
    else return cli.report(cli.invalid("waited", "--zone needs a name like Europe/Istanbul"))
  view = options.view(local) catch e { return complain(2, e.message) }
  (menu, log) = (options.targets.map(read_targets), read_logs(options.files, local)) catch e {
    return match e {
      Problem(problem) => complain(2, problem.text())
      io.Error(cause) => complain(2, "{cause}")
    }
  }

  (past, problems) = history.rebuild(log)
  if menu?.missing(past.dishes) is some(missing) and not missing.is_empty() {
    for (station, dish) in missing {
      _ = complain(2, "there's no target for {dish} ({station.name})")
    }

    return 2
  }

  text = report.write(past, options.clear_rule(), view, local, menu)
  io.with_stdout(add => add(text)) catch e { return complain(3, "the report is incomplete: {e}") }

  for problem in problems { _ = complain(1, problem.text()) }
  if problems.is_empty() { 0 } else { 1 }
}
