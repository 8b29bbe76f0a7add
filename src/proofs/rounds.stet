// Why sorting the rounds neither loses a plate nor repeats one.
part of rounds

proof fn same_plates(a: [Round], b: [Round]) {
  require is_permutation(a, b)
  claim is_permutation(plates_in(a), plates_in(b))

  prove every id: PlateId { plates_in(a).count_of(id) == plates_in(b).count_of(id) } by {
    count_by_round(a, id)  // A plate's count is a sum over the rounds,
    count_by_round(b, id)  // in either list.

    // A sum doesn't depend on the order.
    permutation_sum(a, b, round => round.attempts.map(attempt => attempt.id).count_of(id))
  }
}

proof fn count_by_round(rounds: [Round], id: PlateId) {
  claim plates_in(rounds).count_of(id)
    == rounds.sum(round => round.attempts.map(attempt => attempt.id).count_of(id))
}
