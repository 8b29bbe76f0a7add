// Plates that must never take the blame. These claims are in the log's own terms, and not the
// rules', so that a slip in a rule can't hide one.
part of rounds

// A plate that was bulk-cleared, or that went out before it was marked, is never named as the last.
pub proof fn a_doubtful_plate_is_never_last(round: Round, held: Spans) {
  require round.is_measured(held)
  claim if round.blame.verdict is :last(at) and round.attempts.get(at) is some(last) {
    not last.is_bulk_cleared
      and if last.plate.left is some(left) and left.way is :picked_up {
        last.plate.marked is some(mark) and mark.came is :in_time and mark.at <= left.at
      }
  }
}

// A plate that's voided within a minute of its order is never named as the last.
pub proof fn a_slip_is_never_last(
  round: Round,
  past: History,
  found: [Clear],
  rule: Rule,
  menu: Targets?,
) {
  require round.is_measured_in(past), round.is_drawn_from(past, found, rule, menu)
  claim if round.blame.verdict is :last(at) and round.attempts.get(at) is some(last) {
    every dish in past.dishes {
      if dish.latest == last.id and dish.voided is some(voided) { voided > last.plate.ordered + 60 }
    }
  }
}

// A plate that was only on its screen during a hold is never named, with targets or without.
pub proof fn a_held_plate_is_never_blamed(round: Round, held: Spans) {
  require round.is_measured(held)
  claim if round.blame.verdict is :last(at) and round.attempts.get(at) is some(last) {
    not last.was_only_on_hold(held)
  }

  claim every delay in round.blame.delays {
    round.attempts.get(delay.named) is some(named) and not named.was_only_on_hold(held)
  }
}
