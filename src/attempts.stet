// How far each plate's times can be trusted, and the cooking times that follow from them.
import ./clears { Rule }
import ./events { Station }
import ./history { CourseId, History, Marking, Plate, PlateId, forever }
import ./spans { Span, Spans }
import ./targets { Target, Targets }

// A plate, with what's needed to judge it.
pub data Attempt {
  id: PlateId,
  plate: Plate,
  station: Station,
  voided: Int?,  // in the kitchen, or at the table
  is_bulk_cleared: Bool,
  left_at_stale_age: Bool,  // by the time it left, a mark would have been stale
  target: Target?,
}

// What the history says of a plate. It's none if there's no such plate.
pub spec fn as_logged(
  past: History,
  rule: Rule,
  menu: Targets?,
  id: PlateId,
  is_bulk_cleared: Bool,
) -> Attempt? {
  plate = try past.plates.get(Int(id))
  dish = past.dishes[plate.dish]
  Attempt {
    id,
    plate,
    station: dish.station,
    voided: if dish.latest == id { dish.voided } else { none },
    is_bulk_cleared,
    left_at_stale_age: left_after(plate, past.courses[dish.course].held(), rule.stale),
    target: target_of(dish, menu),
  }
}

// Whether the plate left `age` seconds or more after its own order, not counting time on hold.
spec fn left_after(plate: Plate, held: Spans, age: Int) -> Bool {
  left = plate.left else return false
  max(left.at - plate.ordered, 0) - held.count(plate.ordered, left.at) >= age
}

spec fn target_of(dish: history.Dish, menu: Targets?) -> Target? {
  Target { since: dish.ordered, seconds: try menu?.seconds_for(dish.station, dish.name) }
}

pub spec fn Attempt.is_in(self, past: History, course: CourseId) -> Bool {
  past.dishes.get(Int(@plate.dish))?.course == course
}

// `held` is the time that the plate's course was on hold.
pub fn Attempt.new(
  past: History,
  rule: Rule,
  menu: Targets?,
  id: PlateId,
  is_bulk_cleared: Bool,
  held: Spans,
) -> Attempt {
  plate = past.plates[id]
  dish = past.dishes[plate.dish]
  Attempt {
    id,
    plate,
    station: dish.station,
    voided: if dish.latest == id { dish.voided } else { none },
    is_bulk_cleared,
    left_at_stale_age: plate.left is some(left) and plate.age_at(left.at, held) >= rule.stale,
    target: menu?.for_dish(dish),
  }
}

// Why a plate's time can't be trusted.
pub table Doubt | words: Str {
  forgotten     | "was left on its screen too long"
  bulk_cleared  | "was bulk-cleared"
  unmarked      | "went out before it was marked done"
  unfinished    | "was never finished"
}

// These say in the log's own terms what the claims mean by each word.
pub spec fn Attempt.was_done_by(self, second: Int) -> Bool {
  @plate.marked is some(mark) and mark.at <= second
}

pub spec fn Attempt.is_over(self, second: Int) -> Bool {
  @was_done_by(second) or (@plate.left is some(left) and left.at <= second)
}

pub spec fn Attempt.is_on_screen(self, second: Int) -> Bool {
  @plate.ordered <= second < forever and not @is_over(second)
}

pub spec fn Attempt.was_only_on_hold(self, held: Spans) -> Bool {
  every second: Int { not @is_on_screen(second) or held.has(second) }
}

spec fn Attempt.was_done_first(self) -> Bool {
  @was_done_by(@plate.left?.at else forever) and @plate.marked?.came == :in_time
}

pub spec fn Attempt.is_scrapped(self) -> Bool {
  @plate.left is some(left) and left.way is :replaced | :voided and not @was_done_first()
}

pub spec fn Attempt.has_known_time(self) -> Bool { not @is_bulk_cleared and @was_done_first() }

pub spec fn Attempt.is_trusted(self) -> Bool {
  @has_known_time() or (@is_scrapped() and not @is_bulk_cleared and not @left_at_stale_age)
}

// Whether `real` could be what happened to a plate that the log shows as `logged`. A plate whose
// time is in doubt may have been done at any time until it was marked.
pub spec fn could_be(logged: Attempt, real: Attempt) -> Bool {
  if logged.is_trusted() { return real == logged }
  real.station == logged.station
    and real.plate == Plate { ..logged.plate, marked: real.plate.marked }
    and (if real.plate.left_unmarked() { logged.plate.left_unmarked() })
    and (if logged.plate.marked is some(mark) { real.was_done_by(mark.at) })
}

// The time that a plate sat on the pass until its pickup or remake, if it's known when it was
// ready.
pub spec fn time_on_pass(attempt: Attempt) -> Span? {
  left = try attempt.plate.left
  done = try attempt.plate.marked?.at
  if attempt.has_known_time() and left.way is :picked_up | :replaced {
    Span { from: done, to: left.at }
  } else {
    none
  }
}

// Returns none if the plate's time can be trusted.
pub fn Attempt.doubt(self) -> Doubt? {
  claim (result is none) == @is_trusted()

  if @is_bulk_cleared { return :bulk_cleared }
  if @was_marked_in_time() { return none }
  if @was_scrapped() {
    return if @left_at_stale_age { :forgotten } else { none }
  }

  if @plate.left is none { :unfinished } else { :unmarked }
}

// Whether it was marked done at a time that can be trusted.
pub fn Attempt.was_ready(self) -> Bool {
  claim result == @has_known_time()

  not @is_bulk_cleared and @was_marked_in_time()
}

fn Attempt.was_marked_in_time(self) -> Bool {
  @plate.marked is some(mark) and mark.came is :in_time and mark.at <= @left_at()
}

// Whether it was replaced or voided before it was marked. Its time may or may not be in doubt.
pub fn Attempt.was_scrapped(self) -> Bool {
  claim result == @is_scrapped()

  @plate.left is some(left) and left.way is not :picked_up and not @was_marked_in_time()
}

pub fn Attempt.left_at(self) -> Int { @plate.left?.at else forever }

// When the station stopped work on it. Unless its outcome is trusted, the work may have ended
// sooner.
pub fn Attempt.end(self) -> Int {
  // It's a time from the log, and no station is charged for a plate that's done or gone.
  claim result == forever or @plate.marked?.at == result or @plate.left?.at == result
  claim if @plate.marked is some(mark) { result <= mark.at }
  claim if @plate.left is some(left) { result <= left.at }

  min(@plate.marked?.at else forever, @left_at())
}

// When it left the kitchen, or failing that, when it was done. It's none if the log shows neither,
// since a ticket can stay on a screen for hours before it's bulk-cleared.
pub fn Attempt.last_seen(self) -> Int? {
  if @plate.left is some(left) { return left.at }
  if @is_bulk_cleared { none } else { @plate.marked?.at }
}

pub fn Attempt.on_screen(self) -> Span { Span { from: @plate.ordered, to: @end() } }

// Returns none unless it was picked up or remade, and it's known when it was ready.
pub fn Attempt.on_pass(self) -> Span? {
  claim result == time_on_pass(self)

  left = try @plate.left
  if not @was_ready() or left.way is :voided { return none }
  Span { from: @end(), to: left.at }
}

// Whether it's this station's own plate, and was replaced while it was still in the kitchen.
pub fn Attempt.was_remade_by(self, station: Station) -> Bool {
  @station == station and @plate.left?.way == :replaced
}

// Whether a plate with a trusted time is on a screen, and the course isn't on hold.
spec fn is_surely_cooking(attempts: [Attempt], held: Spans, second: Int) -> Bool {
  not held.has(second)
    and any attempt in attempts { attempt.is_trusted() and attempt.is_on_screen(second) }
}

pub spec fn sure_seconds(attempts: [Attempt], held: Spans, from: Int, to: Int) -> Int {
  range_list(from, to).count(second => is_surely_cooking(attempts, held, second))
}

// Whether `cooking` has as many seconds as `sure_seconds` counts, in any stretch of time.
pub spec fn is_sure_time(cooking: Spans, attempts: [Attempt], held: Spans) -> Bool {
  every from: Int {
    every to: Int {
      cooking.count(from, to) == sure_seconds(attempts, held, from, to)
    }
  }
}

// The seconds in which the kitchen is known to have had one of these plates to cook. Nobody is
// blamed for any other second.
pub fn surely_cooking(attempts: [Attempt], held: Spans) -> Spans {
  claim every second: Int {
    result.has(second) == is_surely_cooking(attempts, held, second)
  }

  claim is_sure_time(result, attempts, held)

  var trusted = List<Span>()
  for done, attempt in attempts {
    invariant every second: Int {
      spans.covers(trusted, second)
        == any seen in attempts[..done] { seen.is_trusted() and seen.is_on_screen(second) }
    }

    if attempt.doubt() is none { trusted.push(attempt.on_screen()) }
  }

  Spans.of(trusted).without(held)
}

// An average cooking time.
pub type Average { pub readonly plates: Int = 0, pub readonly total_seconds: Int = 0 }

// The seconds from order to done that weren't on hold, or none if the plate isn't to be averaged.
pub spec fn Attempt.cooking_seconds(self, held: Spans) -> Int? {
  done = try @plate.marked?.at
  if not @has_known_time() or held.has(done - 1) { return none }
  max(done - @plate.ordered, 0) - held.count(@plate.ordered, done)
}

// Returns none if it isn't known. A plate that was finished during a hold has none, since it was
// cooked in time that isn't charged, and would seem to have taken almost none.
fn Attempt.cooking_time(self, held: Spans) -> Int? {
  claim result == @cooking_seconds(held)

  if not @was_ready() { return none }
  on_screen = @on_screen()
  if held.runs.any(hold => hold.from < on_screen.to <= hold.to) { return none }
  held.seconds_outside(on_screen)
}

// This goes by the plate's own cooking time, so a remake can be overdue without being over.
pub fn Attempt.is_over_target(self, held: Spans) -> Bool {
  @target is some(target) and @cooking_time(held) is some(seconds) and seconds > target.seconds
}

pub fn Average.new() -> Average { Average {} }

// Counts the plate if its cooking time is known.
pub fn Average.add(edit self, attempt: Attempt, held: Spans) {
  claim if attempt.is_bulk_cleared { self == old self }
  claim if attempt.plate.marked is some(Marking { at: done, came: :in_time })
      and not attempt.is_bulk_cleared
      and not (attempt.plate.left is some(left) and left.at < done)
      and not held.has(done - 1) {
    @plates == old @plates + 1
      and @total_seconds
        == old @total_seconds
          + max(done - attempt.plate.ordered, 0)
          - held.count(attempt.plate.ordered, done)
  } else {
    self == old self
  }

  seconds = attempt.cooking_time(held) else return
  @plates += 1
  @total_seconds += seconds
}

// Returns none if no plate was counted.
pub fn Average.seconds(self) -> Int? { @total_seconds.mul_div(1, @plates, :half_up) }
