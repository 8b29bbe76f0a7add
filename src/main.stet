// The command: reads the logs, and prints the report and any problems. Only this file uses ports.
import cli
import io
import system
import tzdata
import zone { Zone }
import ./events { Event, Problem }
import ./history

// Explains why each table waited, from CSV logs of kitchen screen events.
data Options {
  files: List<cli.File>,           // the logs, or none for standard input
  zone: Text = "Europe/Istanbul",  // the restaurants' time zone
}

Options is cli.Cli { files as "LOG", zone as "--zone NAME" }

fn read_logs(files: [cli.File], local: Zone) -> List<Event> {
  if files.is_empty() { return parse_log("standard input", io.read_stdin(), local) }

  var all = List<Event>()
  for file in files {
    all.append(parse_log(file.text(), io.reader(file.path()).read_all(), local))
  }

  all
}

fn parse_log(file: Str, bytes: [u8], local: Zone) -> List<Event> {
  log = bytes.utf8() else {
    index = bytes.split('\n').list().find_where(line => line.utf8() is none)
      else panic("lines that are all UTF-8 join to make UTF-8")
    fail Problem { source: events.Source { file, line: index + 1 }, message: "this isn't UTF-8" }
  }

  events.parse(file, log, local)
}

fn complain(exit_code: u8, message: Str) -> u8 {
  io.report(exit_code, "waited: {system.unquoted_line(message)}")
}

fn main() -> u8 {
  options = cli.read<Options>("waited") catch e { return cli.report(e) }
  local = tzdata.load(options.zone)
    else return cli.report(cli.invalid("waited", "--zone needs a name like Europe/Istanbul"))
  log = read_logs(options.files, local) catch e {
    return match e {
      Problem(problem) => complain(2, problem.text())
      io.Error(cause) => complain(2, "{cause}")
    }
  }

  (past, problems) = history.rebuild(log)
  Console.print(past.courses.size.with_noun("course"))
  for problem in problems { _ = complain(1, problem.text()) }
  if problems.is_empty() { 0 } else { 1 }
}
