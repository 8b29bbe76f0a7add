// Finds the moments when a cook cleared a screenful of old tickets at once. A ticket is one
// course's plates on one station's screen, so a large table's plates count as one.
import ./events { Station }
import ./history { CourseId, History, PlateId }
import ./spans { Span }

// A station clears in bulk when it marks `tickets` different tickets within `window` seconds, each
// of them at least `age` seconds old. Time on hold doesn't age a ticket.
pub data Rule { tickets: Int, window: Size, age: Size }

// `plates` has all that were marked in the burst, since a fresh ticket is swept away with the rest.
pub data Clear { branch: Text, station: Station, first: Int, last: Int, plates: List<PlateId> }

data Mark { at: Int, plate: PlateId, course: CourseId, is_old: Bool }

// Returns the bulk clears in order of time.
pub fn find(past: History, rule: Rule) -> List<Clear> {
  var screens = Map<(Text, Station), List<Mark>>()
  for id: CourseId, course in past.courses {
    held = course.held()
    for plate_id in course.plates {
      plate = past.plates[plate_id]
      at = plate.marked else continue
      on_screen = Span { from: plate.ordered, to: at }
      is_old = on_screen.seconds() - held.seconds_in(on_screen) >= rule.age
      screen = (past.check_of(id).branch, past.dishes[plate.dish].station)
      screens.get_or_insert(screen, []).push(Mark { at, plate: plate_id, course: id, is_old })
    }
  }

  var clears = List<Clear>()
  for (branch, station), marks in screens {
    in_order = marks.sorted_by(mark => mark.at)
    for (start, end) in bursts(in_order, rule) {
      clears.push(Clear {
        branch,
        station,
        first: in_order[start].at,
        last: in_order[end - 1].at,
        plates: in_order[start..end].map(mark => mark.plate),
      })
    }
  }

  clears.sort_by(clear => clear.first)
  clears
}

// Slides the window along one screen's marks. Returns the ranges of marks where it holds enough old
// tickets, and joins the ranges that share a mark.
fn bursts(marks: [Mark], rule: Rule) -> List<(Int, Int)> {
  var found = List<(Int, Int)>(), old_marks = Map<CourseId, Int>(), end = 0
  for start, mark in marks {
    while end < marks.size and marks[end].at - mark.at <= rule.window {
      if marks[end].is_old { old_marks.increment(marks[end].course) }
      end += 1
    }

    if old_marks.size >= rule.tickets {
      if found.last() is some(previous) and start < previous.1 {
        found[found.size - 1].1 = end
      } else {
        found.push((start, end))
      }
    }

    if mark.is_old {
      edit count = old_marks.get(mark.course) else panic("a window holds its own first mark")
      count -= 1
      if count == 0 { _ = old_marks.swap_remove(mark.course) }
    }
  }

  found
}
