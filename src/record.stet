// What it means for a history to record an event. Only claims use this.
part of history

// Whether some party with the event's branch and check number has the event in its record.
pub spec fn History.records(self, event: Event) -> Bool {
  any id: CheckId, check in @checks {
    check.branch == event.branch
      and check.name == event.check
      and @records_on(id, event.action, event.at)
  }
}

spec fn History.records_on(self, check: CheckId, action: events.Action, at: Int) -> Bool {
  match action {
    :order(order) => @plate_named(check, order.item) is some(plate)
      and plate.ordered == at
      and not plate.is_remake
      and @dishes[plate.dish].name == order.dish
      and @dishes[plate.dish].station == order.station
      and @courses[@dishes[plate.dish].course].name == order.course
    :hold(name) =>
      @course_named(check, name) is some(course) and course.holds.any(hold => hold.from == at)
    :fire(name) =>
      @course_named(check, name) is some(course) and course.holds.any(hold => hold.fired == at)
    :done(item) => @plate_named(check, item) is some(plate) and plate.marked?.at == at
    :remake(item, replaces) => @plate_named(check, item) is some(plate)
      and plate.ordered == at
      and plate.is_remake
      and @plate_named(check, replaces)?.dish == plate.dish
    :void(item) => @plate_named(check, item) is some(plate) and @dishes[plate.dish].voided == at
    :move(table) => @checks.get(Int(check)) is some(party)
      and party.seats.any(seat => seat.table == table and seat.since <= at)
    :pickup_item(item) => @plate_named(check, item) is some(named)
      and @plates.any(
        plate => plate.dish == named.dish and plate.left == Leaving { at, way: :picked_up }
      )
    :pickup_course(name) => @course_ids.get((check, name)) is some(course)
      and @plates.any(
        plate => @dishes[plate.dish].course == course
          and plate.left == Leaving { at, way: :picked_up }
      )
  }
}

// Whether every party had reached each of its tables by this time.
spec fn History.is_seated_by(self, at: Int) -> Bool {
  every check in @checks {
    every seat in check.seats { seat.since <= at }
  }
}

spec fn History.plate_named(self, check: CheckId, item: Text) -> Plate? {
  claim if result is some(plate) { Int(plate.dish) < @dishes.size }

  @plates[try @plate_ids.get((check, item))]
}

spec fn History.course_named(self, check: CheckId, name: Text) -> Course? {
  @courses[try @course_ids.get((check, name))]
}

// Whether the plate left before it was marked, even if that was in the same second.
pub spec fn Plate.left_unmarked(self) -> Bool { @left is not none and @marked?.came != :in_time }

pub spec fn Hold.covers(self, second: Int) -> Bool {
  if @fired is some(at) { return @from <= second < at }
  @from <= second < (@all_out else forever)
}

spec fn History.ends_hold(self, event: Event, at: Int) -> Bool {
  course = @courses.get(at) else return false
  hold = course.holds.last() else return false
  @check_ids.get((event.branch, event.check)) == course.check and match event.action {
    :fire(name) => name == course.name and hold.fired == event.at
    :pickup_item(_) | :pickup_course(_) => @is_all_out(course) and hold.all_out == event.at
    else => false
  }
}

spec fn History.is_all_out(self, course: Course) -> Bool {
  every plate in course.plates { @plates.get(Int(plate))?.left is not none }
}

// Whether nothing that `earlier` recorded has been lost or overwritten.
spec fn History.extends(self, earlier: History) -> Bool {
  earlier.checks.size <= @checks.size
    and earlier.courses.size <= @courses.size
    and earlier.dishes.size <= @dishes.size
    and earlier.plates.size <= @plates.size
    and (every at, check in earlier.checks { @checks[at].extends(check) })
    and (every at, course in earlier.courses { @courses[at].extends(course) })
    and (every at, dish in earlier.dishes { @dishes[at].extends(dish) })
    and (every at, plate in earlier.plates { @plates[at].extends(plate) })
    and (every key, id in earlier.course_ids { @course_ids.get(key) == id })
    and (every key, id in earlier.plate_ids { @plate_ids.get(key) == id })
}

spec fn Check.extends(self, earlier: Check) -> Bool {
  @branch == earlier.branch and @name == earlier.name and earlier.seats.is_prefix_of(@seats)
}

spec fn Course.extends(self, earlier: Course) -> Bool {
  @check == earlier.check
    and @name == earlier.name
    and earlier.holds.size <= @holds.size
    and every at, hold in earlier.holds { @holds[at].extends(hold) }
}

spec fn Hold.extends(self, earlier: Hold) -> Bool {
  @from == earlier.from
    and (earlier.fired is none or self == earlier)
    and (earlier.all_out is none or @all_out == earlier.all_out)
}

spec fn Dish.extends(self, earlier: Dish) -> Bool {
  self == Dish { ..earlier, latest: @latest, voided: @voided }
    and (earlier.voided is none or @voided == earlier.voided)
}

spec fn Plate.extends(self, earlier: Plate) -> Bool {
  self == Plate { ..earlier, marked: @marked, left: @left, sent_back: @sent_back }
    and (earlier.marked is none or @marked == earlier.marked)
    and (earlier.left is none or @left == earlier.left)
}

proof fn stays_recorded(earlier: History, later: History) {
  require later.extends(earlier)
  claim every event: Event {
    if earlier.records(event) { later.records(event) }
  }
}

proof fn listed_once(past: History, id: PlateId, courses: Int) {
  require 0 <= courses <= past.courses.size
  decreases courses
  claim past.courses[..courses].flat_map(course => course.plates).count_of(id)
    == Int(Int(id) < past.plates.size and Int(past.dishes[past.plates[id].dish].course) < courses)

  if courses > 0 { listed_once(past, id, courses - 1) }
}
