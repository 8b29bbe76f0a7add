// A slow model of how events join up, written from README.md and NOTES.md. It keeps plain lists,
// searches them for everything, and calls none of the program's code.
import ../events { Event, Station }

pub data Party { branch: Text, check: Text, last_used: Int, seats: List<(Int, Text)> = [] }

// A party's position, and the course's name.
pub data Meal { party: Int, course: Text }

pub data Item {
  name: Text,
  meal: Meal,
  dish: Text,
  station: Station,
  first: Int,  // the position of its dish's first item
  ordered: Int,
  marked: Int? = none,
  is_marked_in_time: Bool = false,  // while it was still in the kitchen
  left: Int? = none,
  is_served: Bool = false,
  is_replaced: Bool = false,  // while it was still in the kitchen
  voided: Int? = none,        // the same for all of a dish's items
}

pub data Hold { meal: Meal, from: Int, to: Int? = none, is_fired: Bool = false, lines: List<Int> }

pub data Ledger {
  parties: List<Party> = [],
  items: List<Item> = [],
  holds: List<Hold> = [],
  skipped: List<Int> = [],  // lines of the log
}

pub fn Ledger.new(log: [Event]) -> Ledger {
  var ledger = Ledger {}
  in_order = log.sorted_by(event => event.at)
  for row, event in in_order {
    // Only a copy is changed, so that an event that doesn't fit leaves nothing behind.
    var next = copy ledger
    if next.enter(event, in_order[row..]) {
      ledger = next
    } else {
      ledger.skipped.push(event.source.line)
    }
  }

  unordered = ledger.holds.filter(hold => ledger.items.all(item => item.meal != hold.meal))
  for hold in unordered { ledger.skipped.extend(hold.lines) }

  ledger
}

// Returns whether the event fits. `rest` is the log from this event on.
fn Ledger.enter(edit self, event: Event, rest: [Event]) -> Bool {
  at = event.at
  if event.action is :order(_) | :hold(_) { @begin_or_renew(event, rest) }
  party = @party_of(event) else return false
  match event.action {
    :order(order) => {
      if @find(party, order.item) is not none { return false }
      @sit(party, order.table, at)
      @items.push(Item {
        name: order.item,
        meal: Meal { party, course: order.course },
        dish: order.dish,
        station: order.station,
        first: @items.size,
        ordered: at,
      })
    }
    :hold(course) => {
      meal = Meal { party, course }
      if @open_hold(meal) is not none { return false }
      @holds.push(Hold { meal, from: at, lines: [event.source.line] })
    }
    :fire(course) => {
      hold = @holds.find_last_where(hold => hold.meal == Meal { party, course }) else return false
      if @holds[hold].is_fired { return false }
      @holds[hold].is_fired = true
      @holds[hold].to = at
      @holds[hold].lines.push(event.source.line)
      if @has_food_to_cook(Meal { party, course }) { @parties[party].last_used = at }
    }
    :done(name) => {
      item = @find(party, name) else return false
      if @items[item].marked is not none { return false }
      @items[item].marked = at
      @items[item].is_marked_in_time = @items[item].left is none
    }
    :remake(name, replaces) => {
      earlier = @items[@find(party, replaces) else return false]
      if @find(party, name) is not none or earlier.voided is not none { return false }
      @discard(earlier.first, at, is_replaced: true)
      @items.push(Item {
        ..earlier,
        name,
        ordered: at,
        marked: none,
        is_marked_in_time: false,
        left: none,
        is_served: false,
        is_replaced: false,
      })
    }
    :void(name) => {
      Item { first, voided, .. } = @items[@find(party, name) else return false]
      if voided is not none { return false }
      @discard(first, at, is_replaced: false)
      for edit item in @items {
        if item.first == first { item.voided = at }
      }
    }
    :move(table) => @sit(party, table, at)
    :pickup_item(name) => {
      Item { first, meal, .. } = @items[@find(party, name) else return false]
      return @serve(meal, at, item => item.first == first)
    }
    :pickup_course(course) => return @serve(Meal { party, course }, at, _ => true)
  }

  true
}

fn Ledger.party_of(self, event: Event) -> Int? {
  @parties.find_last_where(party => party.branch == event.branch and party.check == event.check)
}

fn Ledger.begin_or_renew(edit self, event: Event, rest: [Event]) {
  if @party_of(event) is some(party) and @is_still_there(party, event, rest) {
    @parties[party].last_used = event.at
  } else {
    @parties.push(Party { branch: event.branch, check: event.check, last_used: event.at })
  }
}

fn Ledger.is_still_there(self, party: Int, event: Event, rest: [Event]) -> Bool {
  if event.at < @parties[party].last_used + 28_800 { return true }
  if event.action is :order(order) and @find(party, order.item) is not none { return false }
  if event.action is :hold(course) and @open_hold(Meal { party, course }) is not none {
    return false
  }

  own_rows = rest.filter(row => row.branch == event.branch and row.check == event.check)
  @items.any(item => {
    item.meal.party == party and @has_food_to_cook(item.meal) and @is_on_hold(item.meal, own_rows)
  })
}

fn Ledger.has_food_to_cook(self, meal: Meal) -> Bool {
  @items.any(item => item.meal == meal and item.marked is none and item.left is none)
}

// A pickup only ended the hold if the course is never fired, or is held again first.
fn Ledger.is_on_hold(self, meal: Meal, rows_to_come: [Event]) -> Bool {
  hold = @holds.last_where(hold => hold.meal == meal) else return false
  if hold.is_fired { return false }
  for row in rows_to_come {
    if row.action == :fire(meal.course) { return true }
    if row.action == :hold(meal.course) { break }
  }

  hold.to is none
}

fn Ledger.find(self, party: Int, name: Str) -> Int? {
  @items.find_where(item => item.meal.party == party and item.name == name)
}

fn Ledger.open_hold(self, meal: Meal) -> Int? {
  @holds.find_where(hold => hold.meal == meal and hold.to is none)
}

fn Ledger.sit(edit self, party: Int, table: Str, at: Int) {
  if @parties[party].seats.last() is some((_, present)) and present == table { return }
  @parties[party].seats.push((at, table))
}

fn Ledger.discard(edit self, first: Int, at: Int, is_replaced: Bool) {
  for edit item in @items {
    if item.first == first and item.left is none { item = Item { ..item, left: at, is_replaced } }
  }
}

fn Ledger.serve(edit self, meal: Meal, at: Int, is_named: fn(Item) -> Bool) -> Bool {
  var served = 0
  for edit item in @items {
    if item.meal != meal or item.left is not none or not is_named(item) { continue }
    item.left = at
    item.is_served = true
    served += 1
  }

  is_all_out = @items.all(item => item.meal != meal or item.left is not none)
  if is_all_out and @open_hold(meal) is some(hold) { @holds[hold].to = at }
  served > 0
}
