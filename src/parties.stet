// Guesses which party an event belongs to. Tills often number their checks from 1 each day, and the
// log doesn't say when a number passes to a new party.
part of history

// A party keeps its check's number for this many seconds after it last used it.
const check_lifetime = 8 * 60 * 60

// An event goes to its number's latest party, unless it's an order or a hold that begins a new one.
fn History.check_for(edit self, event: Event, ahead: Lookahead) -> CheckId {
  match event.action {
    :order(_) | :hold(_) => @open_check(event, ahead)
    else => @check_ids.get((event.branch, event.check)) else fail Refusal.unknown_check
  }
}

fn History.open_check(edit self, event: Event, ahead: Lookahead) -> CheckId {
  key = (event.branch, event.check)
  if @check_ids.get(key) is some(latest) and @is_same_party(latest, event, ahead) { return latest }

  @checks.push(Check { branch: event.branch, name: event.check, last_used: event.at })
  id = CheckId.at(@checks, @checks.size - 1)
  @check_ids[key] = id
  id
}

// Whether an order or a hold is for `latest`, the last party to have had its check's number.
fn History.is_same_party(self, latest: CheckId, event: Event, ahead: Lookahead) -> Bool {
  if event.at - @checks[latest].last_used < check_lifetime { return true }

  // A pre-order can be on hold all day.
  has_food_on_hold = @checks[latest].courses.any(id => {
    course = @courses[id]
    is_on_hold =
      course.is_held() or (course.has_unfired_hold() and ahead.will_be_fired(event, course.name))
    is_on_hold and @has_food_to_cook(id)
  })

  has_food_on_hold and not @is_repeat(latest, event.action)
}

// Whether the party would refuse this order or hold.
fn History.is_repeat(self, check: CheckId, action: events.Action) -> Bool {
  match action {
    :order(order) => @plate_ids.has((check, order.item))
    :hold(name) => @course_ids.get((check, name)) is some(id) and @courses[id].is_held()
    else => false
  }
}

// Call this once an event has been accepted, since one that's refused isn't a use of its number.
fn History.note_use(edit self, check: CheckId, event: Event) {
  is_use = match event.action {
    :order(_) | :hold(_) => true
    :fire(name) => @course_ids.get((check, name)) is some(id) and @has_food_to_cook(id)
    else => false
  }

  if is_use { @checks[check].last_used = event.at }
}

fn History.has_food_to_cook(self, course: CourseId) -> Bool {
  @courses[course].plates.any(plate => @plates[plate].marked is none and not @has_left(plate))
}

data CourseName { branch: Text, check: Text, course: Text }

// Tells which of the holds so far are going to be fired. A pickup that empties a course only ends
// its hold if it isn't, so the past alone can't say what's on hold.
type Lookahead {
  holds_ahead: List<Bool>,  // whether each is fired, with the next one last
  awaiting_fire: Set<CourseName> = Set(),
}

// Call `advance` with each of the log's events, in the same order.
fn Lookahead.new(log: [Event]) -> Lookahead {
  var fired_next = Set<CourseName>(), holds_ahead = List<Bool>()
  for event in reverse log {
    match event.action {
      :fire(course) => fired_next.add(name_of(event, course))
      :hold(course) => holds_ahead.push(fired_next.swap_remove(name_of(event, course)))
      else => {}
    }
  }

  Lookahead { holds_ahead }
}

fn Lookahead.advance(edit self, event: Event) {
  match event.action {
    :fire(course) => @awaiting_fire.swap_remove(name_of(event, course))
    :hold(course) => {
      is_fired = @holds_ahead.pop() else panic("each hold is reached once")
      if is_fired { @awaiting_fire.add(name_of(event, course)) }
    }
    else => {}
  }
}

// Whether this course of the event's check has been held, and is fired before it's held again.
fn Lookahead.will_be_fired(self, event: Event, course: Str) -> Bool {
  @awaiting_fire.has(name_of(event, course))
}

fn name_of(event: Event, course: Str) -> CourseName {
  CourseName { branch: event.branch, check: event.check, course }
}
