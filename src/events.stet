// Kitchen screen events, and the CSV log that they're read from.
import csv
import unicode
import zone { Zone }

pub table Station | title: Str {
  grill           | "grill"
  oven            | "oven"
  cold            | "cold station"
}

// An item is the id of one plate on a screen. It's unique within its check.
pub data Order { item: Text, dish: Text, station: Station, course: Text, table: Text }

pub type Action =
  | order(Order)
  | hold(course: Text)
  | fire(course: Text)
  | done(item: Text)
  | remake(item: Text, replaces: Text)
  | void(item: Text)
  | move(table: Text)
  | pickup_item(item: Text)
  | pickup_course(course: Text)

// Where a row came from, for messages.
pub data Source { file: Text, line: Size }

pub data Event { at: Int, branch: Text, check: Text, action: Action, source: Source }

pub data Problem { source: Source, message: Text }

pub fn Problem.text(self) -> Text { "{@source.file}:{@source.line}: {@message}" }

// Returns a log's events in the order of its rows, or fails at the first row that can't be read.
pub fn parse(file: Str, log: Str, local: Zone) -> List<Event> {
  var events = List<Event>()
  each_row(file, log, ["time", "branch", "check", "event"], (row, source) => {
    events.push(read_event(row, source, local))
  })

  events
}

pub data BadCell { message: Text }

// Passes on each row of a CSV file that has to have `columns`. Any failure is given its line.
pub fn each_row(file: Str, text: Str, columns: [Str], read: fn(csv.Reader, Source) fails BadCell) {
  {
    var row = csv.named_reader(text, csv.guess_separator(text))
    row.rename_columns(name => name.trim().lower_ascii())
    for column in columns {
      if not row.names.has(column) {
        fail Problem { source: Source { file, line: 1 }, message: "there's no {column} column" }
      }
    }

    while row.next() {
      source = Source { file, line: row.line }
      read(row, source) catch e { fail Problem { source, message: e.message } }
    }
  } catch csv.ParseError(e) {
    fail Problem { source: Source { file, line: e.line }, message: "{e.kind.message()}" }
  }
}

fn read_event(row: csv.Reader, source: Source, local: Zone) -> Event {
  Event {
    at: read_time(cell(row, "time"), local),
    branch: cell(row, "branch"),
    check: cell(row, "check"),
    action: read_action(row),
    source,
  }
}

pub fn optional_cell(row: csv.Reader, column: Str) -> Text? {
  text = unicode.trim(try row.get(column))

  // Screens may differ on whether ö is one character or two.
  if text.is_empty() { none } else { unicode.nfc(text) }
}

pub fn cell(row: csv.Reader, column: Str) -> Text {
  optional_cell(row, column) else fail BadCell { message: "this row needs a value for {column}" }
}

pub fn read_time(text: Str, local: Zone) -> Int {
  // ISO 8601 lets the seconds be left out, but then a minute's work would look like a bulk clear.
  has_seconds = text.get(13) == ':' and text.get(16) == ':'
  parsed = if has_seconds { zone.parse_iso8601(text) } else { none }
  time = parsed else fail BadCell { message: "'{text}' isn't a time like 2027-01-06 19:02:00" }
  :unique(moment) = time.moment_in(local)
    else fail BadCell { message: "the clocks change around {text}, so it needs a UTC offset" }
  moment.seconds()
}

fn read_action(row: csv.Reader) -> Action {
  name = cell(row, "event")
  match name.lower_ascii() {
    "order" => :order(read_order(row))
    "hold" => :hold(cell(row, "course"))
    "fire" => :fire(cell(row, "course"))
    "done" => :done(cell(row, "item"))
    "remake" => :remake(cell(row, "item"), cell(row, "replaces"))
    "void" => :void(cell(row, "item"))
    "move" => :move(cell(row, "table"))
    "pickup" => match optional_cell(row, "item") {
      some(item) => :pickup_item(item)
      none => :pickup_course(cell(row, "course"))
    }
    else => fail BadCell {
      message: "'{name}' isn't order, hold, fire, done, remake, void, move or pickup",
    }
  }
}

pub fn read_station(row: csv.Reader) -> Station {
  name = cell(row, "station")
  Station.from_name(name.lower_ascii())
    else fail BadCell { message: "'{name}' isn't grill, oven or cold" }
}

fn read_order(row: csv.Reader) -> Order {
  station = read_station(row)
  Order {
    item: cell(row, "item"),
    dish: cell(row, "dish"),
    station,
    course: cell(row, "course"),
    table: cell(row, "table"),
  }
}
