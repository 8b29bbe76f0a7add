// Why sliding a window along each screen's marks finds just the plates that `is_swept` describes.
part of clears

spec fn is_filed(screens: Map<Screen, List<Mark>>, screen: Screen, mark: Mark) -> Bool {
  screens.get(screen) is some(marks) and marks.has(mark)
}

// This is `is_beside_stale` for one screen's marks.
spec fn is_near_stale(marks: [Mark], rule: Rule, at: Int) -> Bool {
  any mark in marks {
    mark.is_stale and mark.at - rule.window <= at <= mark.at + rule.window
  }
}

// This is `is_in_screenful` for one screen's marks.
spec fn is_in_burst(marks: [Mark], rule: Rule, at: Int) -> Bool {
  any from: Int {
    from <= at <= from + rule.window and is_full(marks, rule, from)
  }
}

// Whether the window that begins at `from` holds enough old tickets.
spec fn is_full(marks: [Mark], rule: Rule, from: Int) -> Bool {
  opaque
  any tickets: List<CourseId> {
    is_screenful(tickets, rule)
      and every ticket in tickets { has_old_mark(marks, rule, ticket, from) }
  }
}

// A window that has all of a full one's marks is full too.
proof fn stays_full(marks: [Mark], from: Int, others: [Mark], other_from: Int, rule: Rule) {
  require every mark in marks {
    if from <= mark.at <= from + rule.window {
      others.has(mark) and other_from <= mark.at <= other_from + rule.window
    }
  }

  claim if is_full(marks, rule, from) { is_full(others, rule, other_from) }
}

spec fn has_old_mark(marks: [Mark], rule: Rule, ticket: CourseId, from: Int) -> Bool {
  any mark in marks {
    mark.course == ticket and mark.is_old and from <= mark.at <= from + rule.window
  }
}

spec fn sweeps(marks: [Mark], rule: Rule, id: PlateId) -> Bool {
  any mark in marks {
    mark.plate == id and (is_in_burst(marks, rule, mark.at) or is_near_stale(marks, rule, mark.at))
  }
}

// One screen's marks are all that's needed to judge its plates.
proof fn sweeps_agree(past: History, rule: Rule, screen: Screen, marks: [Mark]) {
  require every mark: Mark { marks.has(mark) == is_mark(past, rule, screen, mark) }
  claim every id: PlateId {
    sweeps(marks, rule, id) == (is_swept(past, rule, id) and screen_of(past, id) == screen)
  }

  swept_has_mark(past, rule)
  prove every ticket: CourseId {
    every from: Int {
      has_old_mark(marks, rule, ticket, from) == is_old_ticket(past, rule, screen, ticket, from)
    }
  }

  prove every mark in marks {
    is_in_burst(marks, rule, mark.at) == is_in_screenful(past, rule, mark.plate)
  }

  prove every mark in marks {
    is_near_stale(marks, rule, mark.at) == is_beside_stale(past, rule, mark.plate)
  }
}

proof fn order_is_ignored(marks: [Mark], sorted: [Mark], rule: Rule) {
  require is_permutation(sorted, marks)
  claim every id: PlateId { sweeps(marks, rule, id) == sweeps(sorted, rule, id) }

  prove every from: Int { is_full(marks, rule, from) == is_full(sorted, rule, from) }
}

proof fn swept_has_mark(past: History, rule: Rule) {
  claim every id: PlateId {
    if is_swept(past, rule, id) {
      screen_of(past, id) is some(screen)
        and mark_of(past, rule, id) is some(mark)
        and is_mark(past, rule, screen, mark)
    }
  }
}

spec fn is_inside(ranges: [(Int, Int)], at: Int) -> Bool {
  any range in ranges { range.0 <= at < range.1 }
}

// Whether the window that opens with the mark at `start` holds enough old tickets.
spec fn opens_burst(marks: [Mark], rule: Rule, start: Int) -> Bool {
  0 <= start < marks.size and is_full(marks[start..], rule, marks[start].at)
}

// Whether one of the first `opened` marks opens a full window that takes in the mark at `at`.
spec fn is_reached(marks: [Mark], rule: Rule, opened: Int, at: Int) -> Bool {
  0 <= at < marks.size and any start in 0..min(opened, at + 1) {
    opens_burst(marks, rule, start) and marks[at].at - marks[start].at <= rule.window
  }
}

spec fn is_by_time(marks: [Mark]) -> Bool {
  every i in 0..marks.size {
    every j in 0..i { marks[j].at <= marks[i].at }
  }
}

// Whether the map counts each ticket's old marks in the window, and has no other key.
spec fn tallies(old_marks: Map<CourseId, Int>, window: [Mark]) -> Bool {
  every ticket: CourseId {
    count = window.count(mark => mark.is_old and mark.course == ticket)
    if count == 0 { not old_marks.has(ticket) } else { old_marks.get(ticket) == count }
  }
}

// The map has one key for each old ticket in the window.
proof fn size_decides(
  marks: [Mark],
  rule: Rule,
  start: Int,
  end: Int,
  old_marks: Map<CourseId, Int>,
) {
  require 0 <= start < end <= marks.size, is_by_time(marks), tallies(old_marks, marks[start..end])
  require every at in start..marks.size {
    (marks[at].at - marks[start].at <= rule.window) == (at < end)
  }

  claim opens_burst(marks, rule, start) == (old_marks.size >= rule.tickets)

  keys = old_marks.keys()
  prove every tickets: List<CourseId> {
    if is_screenful(tickets, rule) and every ticket in tickets { old_marks.has(ticket) } {
      tickets.size <= keys.size
    }
  } by {
    pigeonhole(tickets, ticket => ticket, keys)
  }
}

// Only the windows that open with a mark need trying, since any other can be moved up to one.
proof fn marks_open_all_windows(marks: [Mark], rule: Rule, at: Int) {
  require is_by_time(marks), 0 <= at < marks.size
  claim is_reached(marks, rule, marks.size, at) == is_in_burst(marks, rule, marks[at].at)

  prove every start in 0..=at {
    if opens_burst(marks, rule, start) { is_full(marks, rule, marks[start].at) }
  } by {
    stays_full(marks[start..], marks[start].at, marks, marks[start].at, rule)
  }

  prove every from: Int {
    if from <= marks[at].at <= from + rule.window and is_full(marks, rule, from) {
      is_reached(marks, rule, marks.size, at)
    }
  } by {
    if marks.find_where(mark => mark.at >= from) is some(start) {
      stays_full(marks, from, marks[start..], marks[start].at, rule)
      prove opens_burst(marks, rule, start)
    }
  }
}
