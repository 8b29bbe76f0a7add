// Joins events into what happened to each check, course, dish and plate.
part parties, record

import ./events { Event, Order, Problem, Source, Station }
import ./spans { Span, Spans }

pub type CheckId = index of History.checks
pub type CourseId = index of History.courses
pub type DishId = index of History.dishes
pub type PlateId = index of History.plates

// The end of something that the log never ends.
pub const forever: Int = Int.max_value()

// One party's bill, which follows them from table to table.
pub data Check {
  branch: Text,
  name: Text,
  last_used: Int,  // only parties.stet reads or writes this
  seats: List<Seat> = [],
  courses: List<CourseId> = [],
}

pub data Seat { since: Int, table: Text }

pub data Course {
  check: CheckId,
  name: Text,
  plates: List<PlateId> = [],  // in the order that they were ordered
  holds: List<Hold> = [],

  // What to say of its holds and fires if it never gets an order. A misspelled course would
  // otherwise turn its hold into kitchen time, unnoticed.
  if_unordered: List<Problem> = [],
}

// A hold lasts until it's fired. Servers forget to, so one that never is ends at `all_out`, when a
// pickup left none of its course in the kitchen.
pub data Hold { from: Int, fired: Int? = none, all_out: Int? = none }

fn Hold.span(self) -> Span { Span { from: @from, to: @fired else @all_out else forever } }

pub fn Course.held(self) -> Spans {
  claim every second: Int {
    result.has(second) == any hold in @holds { hold.covers(second) }
  }

  Spans.of(@holds.map(hold => hold.span()))
}

// What a guest ordered: one sale, however many plates it took.
pub data Dish {
  name: Text,
  station: Station,
  course: CourseId,
  ordered: Int,
  latest: PlateId,
  voided: Int?,
}

// One attempt at a dish.
pub data Plate {
  dish: DishId,
  is_remake: Bool,
  ordered: Int,
  marked: Marking? = none,
  left: Leaving? = none,
  sent_back: Int? = none,  // when it was voided or replaced, if that was after its pickup
}

// When a station marked a plate done. Within one second, only the order of the rows tells whether
// the plate was still there, so that's settled as the mark is recorded.
pub data Marking { at: Int, came: Timeliness }

pub type Timeliness =
  | in_time        // before the plate left
  | just_too_late  // after its void, remake or pickup, in the same second
  | too_late       // in a later second

// When and how a plate stopped being the kitchen's concern.
pub data Leaving { at: Int, way: Way }
pub type Way = picked_up | replaced | voided

// Time on hold doesn't age a plate.
pub fn Plate.age_at(self, at: Int, held: Spans) -> Int {
  held.seconds_outside(Span { from: @ordered, to: at })
}

// How a mark would come, if it were the plate's next event.
fn Plate.timeliness(self, at: Int) -> Timeliness {
  left = @left else return :in_time
  if at == (@sent_back else left.at) { :just_too_late } else { :too_late }
}

table Refusal       | message: Str {
  unknown_check     | "this check has no orders yet"
  unknown_course    | "this course has no orders yet"
  unknown_item      | "the item hasn't been ordered yet"
  item_taken        | "this check already has that item"
  already_done      | "the item was already marked done"
  already_held      | "the course was already on hold"
  not_held          | "the course wasn't on hold"
  already_voided    | "the dish was already voided"
  nothing_to_pickup | "there was nothing left to pick up"
}

pub type History {
  pub readonly checks: List<Check> = [],
  pub readonly courses: List<Course> = [],
  pub readonly dishes: List<Dish> = [],
  pub readonly plates: List<Plate> = [],
  check_ids: Map<(Text, Text), CheckId> = Map(),
  course_ids: Map<(CheckId, Text), CourseId> = Map(),
  plate_ids: Map<(CheckId, Text), PlateId> = Map(),
}
  // Every id leads somewhere, and a name only leads to what's on its own check.
  claim every course in @courses { Int(course.check) < @checks.size }
  claim every plate in @plates { Int(plate.dish) < @dishes.size }
  claim every at, dish in @dishes {
    Int(dish.course) < @courses.size
      and Int(dish.latest) < @plates.size
      and Int(@plates[dish.latest].dish) == at
  }

  claim every key, id in @check_ids {
    Int(id) < @checks.size and @checks[id].branch == key.0 and @checks[id].name == key.1
  }

  claim every key, id in @course_ids {
    Int(id) < @courses.size and @courses[id].check == key.0 and @courses[id].name == key.1
  }

  claim every key, id in @plate_ids {
    Int(id) < @plates.size and @courses[@dishes[@plates[id].dish].course].check == key.0
  }

  // Every plate has an id, which is a u32.
  claim @plates.size <= 1 << 32

  // A dish is one original plate, and any number of remakes.
  claim every at in 0..@dishes.size {
    @plates.count(plate => Int(plate.dish) == at and not plate.is_remake) == 1
  }

  // A dish was ordered when its original plate was.
  claim every plate in @plates {
    plate.is_remake or plate.ordered == @dishes[plate.dish].ordered
  }

  // A mark is only too late for a plate that has left.
  claim every plate in @plates {
    if plate.marked is some(mark) and plate.left is none { mark.came is :in_time }
  }

  // A check lists all of its own courses, and no other.
  claim every at, check in @checks {
    every id: CourseId {
      check.courses.has(id) == (Int(id) < @courses.size and Int(@courses[id].check) == at)
    }
  }

  // A course lists each plate of its own dishes once, and no other.
  claim every at, course in @courses {
    every id: PlateId {
      course.plates.count_of(id)
        == Int(Int(id) < @plates.size and Int(@dishes[@plates[id].dish].course) == at)
    }
  }

pub fn History.check_of(self, course: CourseId) -> read Check { @checks[@courses[course].check] }

pub spec fn History.is_in(self, course: CourseId, branch: Text) -> Bool {
  @courses.get(Int(course)) is some(found) and @checks.get(Int(found.check))?.branch == branch
}

// Every plate, once each.
pub spec fn History.all_plates(self) -> List<PlateId> {
  claim every id: PlateId { result.count_of(id) == Int(Int(id) < @plates.size) }

  prove every id: PlateId {
    @courses.flat_map(course => course.plates).count_of(id) == Int(Int(id) < @plates.size)
  } by {
    listed_once(self, id, @courses.size)
  }

  @courses.flat_map(course => course.plates)
}

// Replays the events by time, and those of the same second in the order given. Also returns a
// problem for each event that didn't fit.
pub fn rebuild(take log: List<Event>) -> (History, List<Problem>) {
  // No event is dropped in silence.
  claim every event in old log {
    result.0.records(event) or any problem in result.1 { problem.source == event.source }
  }

  // However many remakes there are, only orders are sold, and in a clean log they all are.
  claim result.0.dishes.size
    <= (old log).count(event => event.action is :order(_))
    <= result.0.dishes.size + result.1.size

  log.sort_by_int(event => event.at)
  var history = History {}, problems = List<Problem>(), ahead = Lookahead(log)
  for done, event in log {
    invariant every seen in log[..done] {
      history.records(seen) or any problem in problems { problem.source == seen.source }
    }

    invariant history.dishes.size
      <= log[..done].count(seen => seen.action is :order(_))
      <= history.dishes.size + problems.size

    invariant every later in log[done..] { history.is_seated_by(later.at) }

    spec earlier = history
    history.apply(event, ahead) catch refusal {
      problems.push(Problem { source: event.source, message: "skipped: {refusal.message}" })
    }

    ahead.advance(event)
    proof stays_recorded(earlier, history)
  }

  for course in history.courses {
    if course.plates.is_empty() { problems.extend(course.if_unordered) }
  }

  (history, problems)
}

fn History.apply(edit self, event: Event, ahead: Lookahead) {
  proved require @is_seated_by(event.at)
  claim @is_seated_by(event.at)

  // Only an order makes a sale, and it makes one.
  claim @dishes.size == (old @dishes).size + Int(succeeds and event.action is :order(_))

  // Only a void takes a sale away, and nothing moves one to another row.
  claim every at, dish in old @dishes {
    @dishes[at] == Dish { ..dish, latest: @dishes[at].latest, voided: @dishes[at].voided }
      and (@dishes[at].voided == dish.voided or event.action is :void(_))
  }

  // An event is recorded, or else it's refused and changes nothing. None undoes an earlier one.
  claim if succeeds { @records(event) }
  claim if succeeds and event.action is not :move(_) { self != old self }
  claim if fails { identical(self, old self) }
  claim @extends(old self)

  // Of a plate's mark and its leaving, the first to come decides, even within one second.
  claim every at, plate in old @plates {
    if plate.marked is none and @plates[at].marked is some(mark) {
      (mark.came is :in_time) == (plate.left is none)
    }
  }

  // Only its own course's fire, or a pickup that leaves none of it in the kitchen, ends a hold.
  claim if succeeds and event.action is :hold(name) {
    @check_ids.get((event.branch, event.check)) is some(check)
      and @course_named(check, name)?.holds.last() == Hold { from: event.at }
  }

  claim every at, course in old @courses {
    if course.holds.last() is some(Hold { fired: none, all_out: none, .. })
        and @courses[at].holds != course.holds {
      @ends_hold(event, at)
    }
  }

  claim every at, course in old @courses {
    every index, hold in course.holds {
      @courses[at].holds[index].fired == hold.fired or event.action is :fire(_)
    }
  }

  // Whatever has gone out meanwhile, a fire ends the hold that the server last asked for.
  claim if event.action is :fire(name)
      and (old @check_ids).get((event.branch, event.check)) is some(check)
      and (old self).course_named(check, name)?.holds.last() is some(hold)
      and hold.fired is none {
    succeeds and @course_named(check, name)?.holds.last() == Hold { ..hold, fired: event.at }
  }

  // A move can't split or change a course.
  claim if event.action is :move(_) { identical(self, History { ..old self, checks: @checks }) }

  // A known party's move is always accepted. It adds a seat only if the table is another one.
  claim if event.action is :move(table)
      and (old @check_ids).get((event.branch, event.check)) is some(check) {
    seats = (old self).checks[check].seats
    succeeds
      and if seats.last()?.table == table {
        identical(self, old self)
      } else {
        @checks[check].seats == seats + [Seat { since: event.at, table }]
      }
  }

  check = @check_for(event, ahead)
  @record(check, event)
  @note_use(check, event)
  prove @records_on(check, event.action, event.at)
}

fn History.record(edit self, check: CheckId, event: Event) {
  proved require Int(check) < @checks.size, @is_seated_by(event.at)
  claim @is_seated_by(event.at) and @extends(old self)
  claim if succeeds { @records_on(check, event.action, event.at) }

  at = event.at
  match event.action {
    :order(order) => @order(check, order, at)
    :hold(name) => @hold(@open_course(check, name), at, event.source)
    :fire(name) => @fire(@find_course(check, name), at, event.source)
    :done(item) => @mark_done(@find_plate(check, item), at)
    :remake(item, replaces) => @remake(check, item, replaces, at)
    :void(item) => @void(@find_dish(check, item), at)
    :move(table) => @seat(check, table, at)
    :pickup_item(item) => {
      dish = @dishes[@find_dish(check, item)]
      @pick_up(dish.course, [dish.latest], at)
    }
    :pickup_course(name) => {
      course = @find_course(check, name)
      @pick_up(course, @courses[course].plates, at)
    }
  }
}

fn History.find_course(self, check: CheckId, name: Text) -> CourseId {
  @course_ids.get((check, name)) else fail Refusal.unknown_course
}

fn History.find_plate(self, check: CheckId, item: Text) -> PlateId {
  @plate_ids.get((check, item)) else fail Refusal.unknown_item
}

fn History.find_dish(self, check: CheckId, item: Text) -> DishId {
  @plates[@find_plate(check, item)].dish
}

fn History.open_course(edit self, check: CheckId, name: Text) -> CourseId {
  proved require Int(check) < @checks.size

  if @course_ids.get((check, name)) is some(known) { return known }

  @courses.push(Course { check, name })
  id = CourseId.at(@courses, @courses.size - 1)
  @course_ids[(check, name)] = id
  @checks[check].courses.push(id)
  id
}

fn History.seat(edit self, check: CheckId, table: Str, at: Int) {
  edit seats = @checks[check].seats
  if seats.last() is some(seat) and seat.table == table { return }
  seats.push(Seat { since: at, table })
}

fn History.order(edit self, check: CheckId, order: Order, at: Int) {
  if @plate_ids.has((check, order.item)) { fail Refusal.item_taken }

  @seat(check, order.table, at)
  course = @open_course(check, order.course)
  plate = PlateId(@plates.size)
  @plates.push(Plate { dish: DishId(@dishes.size), is_remake: false, ordered: at })
  @dishes.push(Dish {
    name: order.dish,
    station: order.station,
    course,
    ordered: at,
    latest: plate,
    voided: none,
  })

  @courses[course].plates.push(plate)
  @plate_ids[(check, order.item)] = plate
}

fn History.remake(edit self, check: CheckId, item: Text, replaces: Text, at: Int) {
  claim @extends(old self)

  // The new item is a plate of the same dish as the one that it replaces.
  claim if succeeds {
    @plate_ids.get((check, item)) is some(new)
      and (old @plate_ids).get((check, replaces)) is some(earlier)
      and @plates[new].dish == (old self).plates[earlier].dish
      and @plates[new].is_remake
  }

  original = @plate_ids.get((check, replaces)) else fail Refusal.unknown_item
  dish = @plates[original].dish
  if @plate_ids.has((check, item)) { fail Refusal.item_taken }
  if @dishes[dish].voided is not none { fail Refusal.already_voided }

  @discard(@dishes[dish].latest, :replaced, at)
  plate = PlateId(@plates.size)
  @plates.push(Plate { dish, is_remake: true, ordered: at })
  @dishes[dish].latest = plate
  @courses[@dishes[dish].course].plates.push(plate)
  @plate_ids[(check, item)] = plate
}

fn History.mark_done(edit self, plate: PlateId, at: Int) {
  if @plates[plate].marked is not none { fail Refusal.already_done }
  @plates[plate].marked = Marking { at, came: @plates[plate].timeliness(at) }
}

fn History.void(edit self, dish: DishId, at: Int) {
  if @dishes[dish].voided is not none { fail Refusal.already_voided }
  @dishes[dish].voided = at
  @discard(@dishes[dish].latest, :voided, at)
}

// A plate that's voided or replaced at the table still left the kitchen by its pickup.
fn History.discard(edit self, id: PlateId, way: Way, at: Int) {
  edit plate = @plates[id]
  if plate.left is none { plate.left = Leaving { at, way } } else { plate.sent_back = at }
}

fn History.has_left(self, plate: PlateId) -> Bool { @plates[plate].left is not none }

fn History.pick_up(edit self, course: CourseId, plates: [PlateId], at: Int) {
  claim if fails { identical(self, old self) }
  claim @extends(old self)
  claim if succeeds {
    any plate in plates {
      Int(plate) < (old @plates).size
        and (old self).plates[plate].left is none
        and @plates[plate].left == Leaving { at, way: :picked_up }
    }
  }

  claim every other, earlier in old @courses {
    every index, hold in earlier.holds { @courses[other].holds[index].fired == hold.fired }
  }

  claim every other, earlier in old @courses {
    if @courses[other].holds != earlier.holds {
      other == Int(course)
        and @courses[other].holds.last()?.all_out == at
        and @is_all_out(@courses[other])
    }
  }

  if plates.all(plate => @has_left(plate)) { fail Refusal.nothing_to_pickup }
  for done, plate in plates {
    invariant every other, earlier in old @plates {
      @plates[other].left
        == if earlier.left is none and plates[..done].any(id => Int(id) == other) {
          Leaving { at, way: :picked_up }
        } else {
          earlier.left
        }
    }

    if not @has_left(plate) { @plates[plate].left = Leaving { at, way: :picked_up } }
  }

  if @courses[course].is_held() and @courses[course].plates.all(plate => @has_left(plate)) {
    edit holds = @courses[course].holds
    holds[holds.size - 1].all_out = at
  }
}

fn Course.is_held(self) -> Bool {
  @holds.last() is some(hold) and hold.fired is none and hold.all_out is none
}

fn Course.has_unfired_hold(self) -> Bool { @holds.last() is some(Hold { fired: none, .. }) }

fn Course.note_if_unordered(edit self, verb: Str, source: Source) {
  if not @plates.is_empty() { return }
  message = "skipped: this {verb} a course that has no orders"
  @if_unordered.push(Problem { source, message })
}

fn History.hold(edit self, id: CourseId, at: Int, source: Source) {
  edit course = @courses[id]
  if course.is_held() { fail Refusal.already_held }
  course.holds.push(Hold { from: at })
  course.note_if_unordered("holds", source)
}

fn History.fire(edit self, id: CourseId, at: Int, source: Source) {
  edit course = @courses[id]
  if not course.has_unfired_hold() { fail Refusal.not_held }
  course.holds[course.holds.size - 1].fired = at
  course.note_if_unordered("fires", source)
}
