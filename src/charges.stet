// Decides whose time each second of a wait is.
import ./spans { Span, Spans, covers }

pub type Charges { pub readonly kitchen: Spans, pub readonly held: Spans }
  // No second on hold is charged to the kitchen.
  claim every second: Int { not (@kitchen.has(second) and @held.has(second)) }

// The kitchen is charged while at least one of the plates is on a screen, unless it's on hold.
pub fn Charges.new(on_screen: [Span], held: Spans) -> Charges {
  claim every second: Int {
    result.kitchen.has(second) == (covers(on_screen, second) and not held.has(second))
  }

  claim result.held == held

  Charges { kitchen: Spans.of(on_screen).without(held), held }
}

// A wait in seconds. `pickup` is the time when nothing was cooking and there was no hold.
pub data Wait { kitchen: Int, held: Int, pickup: Int }

pub fn Wait.total(self) -> Int { @kitchen + @held + @pickup }

pub fn Charges.split(self, window: Span) -> Wait {
  claim result.kitchen == @kitchen.count(window.from, window.to)
  claim result.held == @held.count(window.from, window.to)

  // No second is lost or counted twice.
  claim result.kitchen + result.held + result.pickup == max(window.to - window.from, 0)
  claim result.kitchen >= 0 and result.held >= 0 and result.pickup >= 0

  kitchen = @kitchen.seconds_in(window)
  held = @held.seconds_in(window)
  Wait { kitchen, held, pickup: window.seconds() - kitchen - held }
}

test "plates that cook together are charged once, and not while they're held" {
  on_screen = [Span { from: 0, to: 10 }, Span { from: 2, to: 12 }]
  held = Spans.of([Span { from: 3, to: 7 }, Span { from: 11, to: 14 }])
  expect Charges(on_screen, held).split(Span { from: 0, to: 16 })
    == Wait { kitchen: 7, held: 7, pickup: 2 }
}
