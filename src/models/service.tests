// A slow model that acts out a random service one second at a time. Unlike the ledger and the
// stopwatch, it reads no log. It writes one, and keeps its own count of what really happened. It
// calls none of the program's code.
import random
import ../clears { Rule }
import ../events { Action, Event, Station }
import ../samples { event, order }

pub data Watched {
  party: Int,
  dish: Int,  // the position of its first plate
  station: Station,
  is_marked: Bool = false,
  has_left: Bool = false,
  marked_at: Int = 0,
  was_ready: Bool = false,  // marked before it left
  was_held: Bool = false,   // when it was marked
  was_served: Bool = false,
  was_replaced: Bool = false,
  age: Int = 0,
  sat: Int = 0,
}

pub data Service {
  now: Int = 0,
  log: List<Event> = [],
  plates: List<Watched> = [],
  held: Set<Int> = Set(),
  voided: Set<Int> = Set(),
  kitchen_seconds: Int = 0,
}

fn Service.tick(edit self) {
  var cooking_for = Set<Int>()
  for edit plate in @plates {
    if plate.is_marked and not plate.has_left { plate.sat += 1 }
    if plate.is_marked or @held.has(plate.party) { continue }
    plate.age += 1
    if not plate.has_left { cooking_for.add(plate.party) }
  }

  @kitchen_seconds += cooking_for.size
  @now += 1
}

fn Service.record(edit self, party: Int, take action: Action) {
  @log.push(event(@now, action, check: "{party}"))
}

pub fn Service.pick_up(edit self, party: Int) {
  if @plates.all(plate => plate.party != party or plate.has_left) { return }
  @record(party, :pickup_course("mains"))
  _ = @held.swap_remove(party)
  for edit plate in @plates {
    if plate.party != party or plate.has_left { continue }
    plate.has_left = true
    plate.was_served = true
  }
}

fn Service.mark(edit self, item: Int) {
  if @plates[item].is_marked { return }
  @record(@plates[item].party, :done("{item}"))
  edit plate = @plates[item]
  plate.is_marked = true
  plate.marked_at = @now
  plate.was_ready = not plate.has_left
  plate.was_held = @held.has(plate.party)
}

fn Service.discard(edit self, dish: Int) {
  for edit plate in @plates {
    if plate.dish == dish { plate.has_left = true }
  }
}

fn Service.act(edit self, edit rng: random.Rng) {
  next = @plates.size
  choice = rng.below(20)
  if choice < 5 or next == 0 {
    plate = Watched { party: rng.below(4), dish: next, station: Station.all[rng.below(3)] }
    @record(plate.party, order("{next}", plate.station))
    return @plates.push(plate)
  }

  item = next - 1 - rng.below(min(next, 6))
  Watched { party, dish, station, .. } = @plates[item]
  match choice {
    5..=13 => @mark(item)
    14 | 15 => @record(
      party,
      if @held.add(party) {
        :hold("mains")
      } else {
        _ = @held.swap_remove(party)
        :fire("mains")
      },
    )
    16 => @pick_up(party)
    17 if not @voided.has(dish) => {
      @record(party, :remake("{next}", "{item}"))
      for edit plate in @plates {
        if plate.dish == dish and not plate.has_left { plate.was_replaced = true }
      }

      @discard(dish)
      @plates.push(Watched { party, dish, station })
    }
    18 if not @voided.has(dish) => {
      @record(party, :void("{item}"))
      @discard(dish)
      @voided.add(dish)
    }
    else => @record(party, :move("{item}"))
  }
}

pub fn Service.is_bulk_cleared(self, plate: Watched, rule: Rule) -> Bool {
  if not plate.is_marked { return false }
  for start in plate.marked_at - rule.window..=plate.marked_at {
    var tickets = Set<Int>()
    for other in @plates {
      if not other.is_marked or other.station != plate.station { continue }
      if other.age >= rule.stale and (other.marked_at - plate.marked_at).abs() <= rule.window {
        return true
      }

      if other.age >= rule.age and start <= other.marked_at <= start + rule.window {
        tickets.add(other.party)
      }
    }

    if tickets.size >= rule.tickets { return true }
  }

  false
}

pub fn Service.new(seed: u32, steps: u8) -> Service {
  var service = Service {}, rng = random.new(seed)
  for _ in 0..=Int(steps) {
    service.act(edit rng)
    for _ in 0..=rng.below(2) { service.tick() }
  }

  service
}
