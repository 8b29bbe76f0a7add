// Finds the moments when a cook cleared a screenful of old tickets at once, or a stale plate.
// A ticket is one course's plates on one station's screen, so a large table's plates count as one.
part proofs/clears

import ./events { Station }
import ./history { CourseId, History, PlateId }
import ./spans { Span }

// A station clears in bulk when it marks `tickets` different tickets within `window` seconds, each
// of them at least `age` seconds old. It also does when it marks one plate that's at least `stale`
// seconds old, and that clear reaches `window` seconds each way. Time on hold doesn't age a plate.
pub data Rule { tickets: Int, window: Size, age: Size, stale: Size }

// `plates` has all that were marked in the burst, since a fresh ticket is swept away with the rest.
pub data Clear { branch: Text, station: Station, first: Int, last: Int, plates: List<PlateId> }

// One station of one branch.
data Screen { branch: Text, station: Station }
data Mark { at: Int, plate: PlateId, course: CourseId, is_old: Bool, is_stale: Bool }

pub spec fn is_swept(past: History, rule: Rule, id: PlateId) -> Bool {
  opaque
  is_in_screenful(past, rule, id) or is_beside_stale(past, rule, id)
}

pub spec fn is_stale(past: History, rule: Rule, id: PlateId) -> Bool {
  plate = past.plates.get(Int(id)) else return false
  at = plate.marked?.at else return false
  held = past.courses[past.dishes[plate.dish].course].held()
  max(at - plate.ordered, 0) - held.count(plate.ordered, at) >= rule.stale
}

// Whether the plate's screen marked a stale plate within the window, before or after it.
spec fn is_beside_stale(past: History, rule: Rule, id: PlateId) -> Bool {
  at = past.plates.get(Int(id))?.marked?.at else return false
  any other: PlateId {
    is_stale(past, rule, other)
      and screen_of(past, other) == screen_of(past, id)
      and past.plates.get(Int(other))?.marked?.at is some(cleared)
      and cleared - rule.window <= at <= cleared + rule.window
  }
}

// Whether the plate was marked in some window in which its screen marked enough old tickets.
spec fn is_in_screenful(past: History, rule: Rule, id: PlateId) -> Bool {
  opaque
  screen = screen_of(past, id) else return false
  at = past.plates[id].marked?.at else return false
  any from: Int {
    from <= at <= from + rule.window and any tickets: List<CourseId> {
      is_screenful(tickets, rule)
        and every ticket in tickets { is_old_ticket(past, rule, screen, ticket, from) }
    }
  }
}

spec fn is_screenful(tickets: [CourseId], rule: Rule) -> Bool {
  tickets.size >= rule.tickets and tickets.all_distinct(ticket => ticket)
}

// Whether the screen marked an old plate of this course in the window that begins at `from`.
spec fn is_old_ticket(
  past: History,
  rule: Rule,
  screen: Screen,
  ticket: CourseId,
  from: Int,
) -> Bool {
  any mark: Mark {
    is_mark(past, rule, screen, mark)
      and mark.course == ticket
      and mark.is_old
      and from <= mark.at <= from + rule.window
  }
}

spec fn screen_of(past: History, id: PlateId) -> Screen? {
  claim (result is not none) == (Int(id) < past.plates.size)

  dish = past.dishes[(try past.plates.get(Int(id))).dish]
  Screen { branch: past.checks[past.courses[dish.course].check].branch, station: dish.station }
}

spec fn mark_of(past: History, rule: Rule, id: PlateId) -> Mark? {
  plate = try past.plates.get(Int(id))
  at = try plate.marked?.at
  course = past.dishes[plate.dish].course
  age = max(at - plate.ordered, 0) - past.courses[course].held().count(plate.ordered, at)
  Mark { at, plate: id, course, is_old: age >= rule.age, is_stale: is_stale(past, rule, id) }
}

// Whether the log has this mark on this screen.
spec fn is_mark(past: History, rule: Rule, screen: Screen, mark: Mark) -> Bool {
  screen_of(past, mark.plate) == screen and mark_of(past, rule, mark.plate) == mark
}

pub spec fn includes(clears: [Clear], id: PlateId) -> Bool {
  any clear in clears { clear.plates.has(id) }
}

// Returns the bulk clears in order of time.
pub fn find(past: History, rule: Rule) -> List<Clear> {
  claim every id: PlateId { includes(result, id) == is_swept(past, rule, id) }

  var clears = List<Clear>()
  screens = marks_by_screen(past, rule)
  for screen, marks in screens {
    invariant every id: PlateId {
      includes(clears, id)
        == (is_swept(past, rule, id)
          and screen_of(past, id) is some(own)
          and screens.has(own)
          and not _rest.has(own))
    }

    proof sweeps_agree(past, rule, screen, marks)
    clears.append(find_on(screen, marks, rule))
  }

  proof swept_has_mark(past, rule)
  clears.sort_by(clear => clear.first)
  clears
}

fn marks_by_screen(past: History, rule: Rule) -> Map<Screen, List<Mark>> {
  claim every screen: Screen {
    every mark: Mark {
      is_filed(result, screen, mark) == is_mark(past, rule, screen, mark)
    }
  }

  var screens = Map<Screen, List<Mark>>()
  for id: CourseId, course in past.courses {
    invariant every screen: Screen {
      every mark: Mark {
        is_filed(screens, screen, mark)
          == (is_mark(past, rule, screen, mark) and Int(mark.course) < Int(id))
      }
    }

    held = course.held()
    for done, plate_id in course.plates {
      invariant every screen: Screen {
        every mark: Mark {
          is_filed(screens, screen, mark)
            == (is_mark(past, rule, screen, mark)
              and (Int(mark.course) < Int(id) or course.plates[..done].has(mark.plate)))
        }
      }

      plate = past.plates[plate_id]
      at = plate.marked?.at else continue
      age = plate.age_at(at, held)
      screen = Screen { branch: past.check_of(id).branch, station: past.dishes[plate.dish].station }
      screens.get_or_insert(screen, []).push(Mark {
        at,
        plate: plate_id,
        course: id,
        is_old: age >= rule.age,
        is_stale: age >= rule.stale,
      })
    }
  }

  screens
}

fn find_on(screen: Screen, marks: [Mark], rule: Rule) -> List<Clear> {
  claim every id: PlateId { includes(result, id) == sweeps(marks, rule, id) }

  in_order = marks.sorted_by(mark => mark.at)
  proof order_is_ignored(marks, in_order, rule)
  ranges = join(bursts(in_order, rule) + around_stale(in_order, rule))
  var clears = List<Clear>()
  for done, (start, end) in ranges {
    invariant every id: PlateId {
      includes(clears, id)
        == any at, mark in in_order { mark.plate == id and is_inside(ranges[..done], at) }
    }

    clears.push(Clear {
      branch: screen.branch,
      station: screen.station,
      first: in_order[start].at,
      last: in_order[end - 1].at,
      plates: in_order[start..end].map(mark => mark.plate),
    })
  }

  clears
}

// Slides the window along one screen's marks. Returns the ranges of marks where it holds enough old
// tickets.
fn bursts(marks: [Mark], rule: Rule) -> List<(Int, Int)> {
  proved require is_by_time(marks)
  claim every range in result { 0 <= range.0 < range.1 <= marks.size }
  claim every at, mark in marks { is_inside(result, at) == is_in_burst(marks, rule, mark.at) }

  var found = List<(Int, Int)>(), old_marks = Map<CourseId, Int>(), end = 0
  for start, mark in marks {
    invariant start <= end <= marks.size and tallies(old_marks, marks[start..end])
    invariant every range in found { 0 <= range.0 < range.1 <= end and range.0 <= start }
    invariant every at in 0..marks.size {
      is_inside(found, at) == is_reached(marks, rule, start, at)
    }

    while end < marks.size and marks[end].at - mark.at <= rule.window {
      invariant start <= end <= marks.size and tallies(old_marks, marks[start..end])
      invariant every at in start..end { marks[at].at - mark.at <= rule.window }
      invariant every range in found { range.1 <= end }

      if marks[end].is_old { old_marks.increment(marks[end].course) }
      end += 1
    }

    proof size_decides(marks, rule, start, end, old_marks)
    if old_marks.size >= rule.tickets { found.push((start, end)) }

    if mark.is_old {
      edit count = old_marks.get(mark.course) else panic("a window holds its own first mark")
      count -= 1
      if count == 0 { _ = old_marks.swap_remove(mark.course) }
    }
  }

  prove every at in 0..marks.size {
    is_reached(marks, rule, marks.size, at) == is_in_burst(marks, rule, marks[at].at)
  } by {
    marks_open_all_windows(marks, rule, at)
  }

  found
}

// Returns the range of marks that each stale plate takes with it.
fn around_stale(marks: [Mark], rule: Rule) -> List<(Int, Int)> {
  proved require is_by_time(marks)
  claim every range in result { 0 <= range.0 < range.1 <= marks.size }
  claim every at, mark in marks { is_inside(result, at) == is_near_stale(marks, rule, mark.at) }

  var found = List<(Int, Int)>()
  for mark in marks {
    if mark.is_stale {
      found.push(between(marks, mark.at - rule.window, mark.at + rule.window))
    }
  }

  found
}

// Returns the range of marks from `first` to `last`, with both of those seconds included.
fn between(marks: [Mark], first: Int, last: Int) -> (Int, Int) {
  proved require is_by_time(marks)
  claim 0 <= result.0 and result.1 <= marks.size
  claim every at, mark in marks { (result.0 <= at < result.1) == (first <= mark.at <= last) }

  (marks.partition_point(mark => mark.at < first), marks.partition_point(mark => mark.at <= last))
}

// Joins the ranges that share a mark. Those that only touch stay apart.
fn join(ranges: [(Int, Int)]) -> List<(Int, Int)> {
  proved require every range in ranges { range.0 < range.1 }
  claim every range in result { range.0 < range.1 }
  claim every at: Int { is_inside(result, at) == is_inside(ranges, at) }
  claim every i in 1..result.size { result[i - 1].1 <= result[i].0 }

  in_order = ranges.sorted_by(range => range.0)
  var joined = List<(Int, Int)>()
  for done, (start, end) in in_order {
    invariant every range in joined {
      every later in in_order[done..] { range.0 <= later.0 }
    }

    invariant every at: Int { is_inside(joined, at) == is_inside(in_order[..done], at) }

    if joined.last() is some(previous) and start < previous.1 {
      joined[joined.size - 1].1 = max(previous.1, end)
    } else {
      joined.push((start, end))
    }
  }

  joined
}
