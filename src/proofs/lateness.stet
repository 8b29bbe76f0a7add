// Steps for the claims about lateness.
part of lateness

// The plate that covers the most of its station's delay has the most late seconds, and has some.
proof fn is_latest(named: Attempt, own: [Attempt], late: Spans, attempts: [Attempt], held: Spans) {
  require every second: Int { late.has(second) == is_late(own, attempts, held, second) }
  require late_seconds(own, attempts, held) > 0, own.has(named), named.is_trusted()
  require every other in own {
    if other.is_trusted() {
      late.count(other.plate.ordered, other.end()) <= late.count(named.plate.ordered, named.end())
    }
  }

  claim every other in own {
    late_seconds([other], attempts, held) <= late_seconds([named], attempts, held)
  }

  claim late_seconds([named], attempts, held) > 0

  prove every plate in own {
    late_seconds([plate], attempts, held)
      == if plate.is_trusted() { late.count(plate.plate.ordered, plate.end()) } else { 0 }
  } by {
    if plate.is_trusted() {
      count_within(
        late,
        plate.on_screen(),
        Int.min_value(),
        forever,
        second => is_late([plate], attempts, held, second),
      )
    }
  }

  second = a_late_second(own, attempts, held)
  prove any plate in own { is_late([plate], attempts, held, second) }
  prove any plate in own { late_seconds([plate], attempts, held) > 0 }
}

spec fn a_late_second(plates: [Attempt], attempts: [Attempt], held: Spans) -> Int {
  opaque

  claim if late_seconds(plates, attempts, held) > 0 { is_late(plates, attempts, held, result) }

  range_list(Int.min_value(), forever)
      .first_where(second => is_late(plates, attempts, held, second))
    else 0
}
