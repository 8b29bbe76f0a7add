import ./events { Event }
import ./samples { event, order }

const rule = Rule { tickets: 3, window: 10, age: 600, stale: 7200 }

// Each pair is a grill ticket on a check of its own, with when it was ordered and marked done.
fn tickets(times: [(Int, Int)]) -> List<Event> {
  var log = List<Event>()
  for check, (ordered, marked) in times {
    log.push(event(ordered, order("a", :grill), check: "{check}"))
    log.push(event(marked, :done("a"), check: "{check}"))
  }

  log
}

fn sizes(take log: List<Event>) -> List<Int> {
  find(history.rebuild(log).0, rule).map(clear => clear.plates.size)
}

test "a clear needs enough tickets, that are old enough, close enough together" {
  expect sizes(tickets([(0, 600), (0, 605), (10, 610)])) == [3]
  expect sizes(tickets([(0, 600), (0, 605)])) == []
  expect sizes(tickets([(0, 600), (0, 605), (11, 610)])) == []
  expect sizes(tickets([(0, 600), (0, 605), (10, 611)])) == []
}

test "a fresh ticket is swept up with the old ones" {
  expect sizes(tickets([(0, 700), (0, 701), (0, 702), (650, 710), (650, 711)])) == [4]
}

test "a long burst is one clear, and a later burst is another" {
  marked = [700, 705, 710, 715, 720, 900, 900, 900]
  expect sizes(tickets(marked.map(at => (0, at)))) == [5, 3]
}

test "clears come in order of time, whatever their screens" {
  var log = tickets([(0, 900), (0, 900), (0, 900)])
  for check in ["7", "8", "9"] {
    log.append([event(1, order("a", :oven), check), event(700, :done("a"), check)])
  }

  found = find(history.rebuild(log).0, rule)
  expect found.map(clear => (clear.first, clear.station))
    == [(700, Station.oven), (900, Station.grill)]
}

test "a large table's plates are one ticket" {
  var log = List<Event>()
  for item in ["a", "b", "c", "d"] {
    log.append([event(0, order(item, :grill)), event(900, :done(item))])
  }

  expect sizes(log) == []
}

test "a ticket on another screen, or one that was held, doesn't count" {
  var log = tickets([(0, 700), (0, 700)])
  third: List<Event> = each(
    [event(0, order("a", :oven), "9"), event(700, :done("a"), "9")],
    [event(0, order("a", :grill), "9", "Fatih"), event(700, :done("a"), "9", "Fatih")],
    [event(0, order("a", :grill), "9"), event(5, :hold("mains"), "9"), event(700, :done("a"), "9")],
  )
  log.append(third)
  expect sizes(log) == []
}

type Offset = Int where 0 <= it <= 40
type Party = Int where 0 <= it <= 4

test "the sliding window agrees with trying every window" (marks: List<(Offset, Party, Bool)>) {
  var log = List<Event>()
  for item, (offset, party, is_old) in marks {
    log.push(event(if is_old { 0 } else { 900 }, order("{item}", :grill), check: "{party}"))
    log.push(event(1000 + offset, :done("{item}"), check: "{party}"))
  }

  var expected = Set<Text>()
  for start in -10..=40 {
    old = marks.filter(((offset, _, is_old)) => is_old and start <= offset <= start + 10)
    if Set.of(old.map(mark => mark.1)).size < 3 { continue }
    for item, (offset, _, _) in marks {
      if start <= offset <= start + 10 { expected.add("{item}") }
    }
  }

  (past, _) = history.rebuild(log)
  cleared = find(past, rule).flat_map(clear => clear.plates)
  expect cleared.map(plate => past.dishes[past.plates[plate].dish].name).sorted()
    == expected.keys().sorted()
}

type Age = fresh | aging | stale

test "the clears are all the windows that count, joined where they share a plate" (
  marks: List<(Offset, Party, Age)>,
) {
  window = each(0, 3, 10)
  var log = List<Event>()
  for item, (offset, party, age) in marks {
    ordered = match age {
      :fresh => 7900
      :aging => 7000
      :stale => 0
    }

    log.push(event(ordered, order("{item}", :grill), check: "{party}"))
    log.push(event(8000 + offset, :done("{item}"), check: "{party}"))
  }

  var windows = List<(Int, Int)>()
  for start in -10..=40 {
    old = marks.filter(((offset, _, age)) => age != :fresh and start <= offset <= start + window)
    if Set.of(old.map(mark => mark.1)).size >= 3 { windows.push((start, start + window)) }
  }

  for (offset, _, age) in marks {
    if age == :stale { windows.push((offset - window, offset + window)) }
  }

  // Each group is the seconds in which a clear's plates were marked.
  seconds = marks.map(mark => 8000 + mark.0).sorted()
  var groups = List<Set<Int>>()
  for (from, to) in windows {
    var joined = Set.of(seconds.filter(at => from <= at - 8000 <= to))
    for group in groups {
      if group.has_any(joined) { joined.add_all(group) }
    }

    groups.retain(group => not group.has_any(joined))
    groups.push(joined)
  }

  expected = groups.map(group => seconds.filter(at => group.has(at))).sorted()
  found = find(history.rebuild(log).0, Rule { ..rule, window })
  expect found.map(clear => (clear.first, clear.last, clear.plates.size))
    == expected.map(times => (times[0], times[times.size - 1], times.size))
}
