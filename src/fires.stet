// Looks ahead in a log, to tell which of the holds so far are going to be fired. A pickup that
// empties a course only ends its hold if it isn't, so the past alone can't say what's on hold.
import ./events { Event }

data CourseName { branch: Text, check: Text, course: Text }

pub type Lookahead {
  holds_ahead: List<Bool>,  // whether each is fired, with the next one last
  awaiting_fire: Set<CourseName> = Set(),
}

// Call `advance` with each of the log's events, in the same order.
pub fn Lookahead.new(log: [Event]) -> Lookahead {
  var fired_next = Set<CourseName>(), holds_ahead = List<Bool>()
  for event in reverse log {
    match event.action {
      :fire(course) => fired_next.add(name_of(event, course))
      :hold(course) => holds_ahead.push(fired_next.swap_remove(name_of(event, course)))
      else => {}
    }
  }

  Lookahead { holds_ahead }
}

pub fn Lookahead.advance(edit self, event: Event) {
  match event.action {
    :fire(course) => @awaiting_fire.swap_remove(name_of(event, course))
    :hold(course) => {
      is_fired = @holds_ahead.pop() else panic("each hold is reached once")
      if is_fired { @awaiting_fire.add(name_of(event, course)) }
    }
    else => {}
  }
}

// Whether this course of the event's check has been held, and is fired before it's held again.
pub fn Lookahead.will_be_fired(self, event: Event, course: Str) -> Bool {
  @awaiting_fire.has(name_of(event, course))
}

fn name_of(event: Event, course: Str) -> CourseName {
  CourseName { branch: event.branch, check: event.check, course }
}
