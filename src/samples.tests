// A short way to write events in tests. Times are seconds.
import ./events { Action, Event, Order, Source, Station }

pub fn event(at: Int, take action: Action, check: Str = "1", branch: Str = "Moda") -> Event {
  Event { at, branch, check, action, source: Source { file: "log", line: 0 } }
}

// The dish is named after the item.
pub fn order(item: Str, station: Station, course: Str = "mains") -> Action {
  :order(Order { item, dish: item, station, course, table: "12" })
}

// Reads the events of one check's mains, as in "0 order adana grill; 9 done adana; 12 pickup".
pub fn script(steps: Str) -> List<Event> {
  var log = List<Event>()
  for step in steps.split(';') {
    words = step.words().list()
    action: Action = match words[1..] {
      ["order", item, station] => order(item, Station.from_name(station) else panic("no station"))
      ["hold"] => :hold("mains")
      ["fire"] => :fire("mains")
      ["done", item] => :done(item)
      ["remake", item, "of", replaces] => :remake(item, replaces)
      ["void", item] => :void(item)
      ["move", table] => :move(table)
      ["pickup", item] => :pickup_item(item)
      ["pickup"] => :pickup_course("mains")
      else => panic("no such step")
    }

    var next = event(words[0].to_int() else panic("no time"), action)
    next.source.line = log.size + 1
    log.push(next)
  }

  log
}
