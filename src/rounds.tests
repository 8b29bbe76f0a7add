import ./setup { rounds_of }

// Plate 0 is a, on the grill, and plate 1 is b, in the oven.
fn pair(steps: Str, cleared: [Int] = []) -> Round {
  rounds = rounds_of("0 order a grill; 0 order b oven; {steps}", cleared)
  expect rounds.size == 1
  rounds[0]
}

fn Round.blames(self, at: Size, delay: Int) -> Bool {
  [only] = @blame.delays else return false
  @blame.verdict == :last(at) and only.named == at and only.seconds == delay
}

fn Round.blames_nobody(self) -> Bool { @blame.delays.is_empty() }

fn wait(kitchen: Int, held: Int, pickup: Int) -> Wait { Wait { kitchen, held, pickup } }

test "the last dish holds up the table while the others cool" {
  round = pair("6 done b; 15 done a; 17 pickup")
  expect round.blames(0, delay: 9)
  expect round.wait == wait(15, 0, 2)
  expect round.cooling.map(plate => plate.wait) == [wait(0, 0, 2), wait(9, 0, 2)]
}

test "a hold is left out of the wait, the delay and the cooling that the kitchen is charged" {
  round = pair("6 done b; 8 hold; 28 fire; 30 done a; 31 pickup")
  expect round.blames(0, delay: 4)
  expect round.wait == wait(10, 20, 1)
  expect round.cooling[1].wait == wait(4, 20, 1)
}

test "nobody holds up a course that's on hold until it goes out" {
  round = pair("0 hold; 6 done b; 30 done a; 40 pickup")
  expect round.blames_nobody()
  expect round.wait == wait(0, 40, 0)
}

test "a hold lasts until it's fired, even if the plates that were ready go out first" {
  rounds =
    rounds_of("0 order a oven; 8 done a; 9 hold; 10 pickup; 11 order b grill; 40 fire; 50 done b")
  expect rounds[1].wait == wait(10, 29, 0)
}

test "nobody is blamed for a tie, or for a dish on its own" {
  expect pair("9 done b; 9 done a; 10 pickup").blames_nobody()
  expect pair("1 void b; 9 done a; 10 pickup").blames_nobody()
}

test "a station's delay isn't hidden by its own second dish" {
  expect pair("0 order c grill; 5 done b; 19 done c; 20 done a; 20 pickup").blames(0, delay: 15)
}

test "within one station, the delay runs from the first dish that's ready" {
  expect rounds_of("0 order a grill; 0 order b grill; 5 done b; 20 done a")[0].blames(0, delay: 15)
}

test "a remake can hold up the table, and the plate that was thrown away cooled until then" {
  round = pair("5 done a; 6 done b; 7 remake c of a; 16 done c; 16 pickup")
  expect round.blames(2, delay: 9)
  expect round.cooling.map(plate => plate.wait) == [wait(1, 0, 1), wait(9, 0, 1), wait(0, 0, 0)]
}

test "a plate that's voided on the pass, or remade with no known time, doesn't cool" {
  expect pair("5 done a; 7 void a").cooling.is_empty()
  expect pair("5 done a; 7 remake c of a", cleared: [0]).cooling.is_empty()
  expect pair("7 remake c of a; 9 done a").cooling.is_empty()
}

test "a dish that's sent back doesn't take the blame for the first wait" {
  rounds = rounds_of(
    "0 order a grill; 0 order b cold; 2 done b; 20 done a; 21 pickup;"
      + "30 remake c of b; 33 done c; 34 pickup"
  )
  expect rounds[0].blames(0, delay: 18) and rounds[0].wait == wait(20, 0, 1)
  expect rounds[1].blames(0, delay: 3) and rounds[1].wait == wait(3, 0, 1)
}

test "a dish that the guests gave up on held the table up until then" {
  expect pair("5 done b; 65 void a; 66 pickup").blames(0, delay: 60)
}

test "a bulk-cleared plate leaves the answer open only if it could have been last" {
  expect pair("6 done b; 10 pickup; 40 done a", cleared: [0]).blame.verdict
    == :unknown(0, :bulk_cleared)
  round = pair("12 done a; 20 done b; 21 pickup", cleared: [0])
  expect round.blames(1, delay: 8) and round.cooling.size == 1
}

test "a wait never ends at a bulk clear" {
  expect pair("6 done b; 7 pickup b; 40 done a", cleared: [0]).wait is none
  expect pair("6 done b; 10 pickup; 40 done a", cleared: [0]).wait == wait(10, 0, 0)
  expect pair("12 done a; 20 done b", cleared: [0]).wait == wait(20, 0, 0)
}

test "a log may end before the course does" {
  expect pair("6 done b").wait is none
  expect pair("6 done b").blame.verdict == :unknown(0, :unfinished)
  expect pair("6 done b; 9 done a").wait == wait(9, 0, 0)
}

test "another station's doubtful plate is taken to have finished as late as it could have" {
  start = "0 order c cold; 2 done c"
  expect pair("{start}; 12 done b; 20 done a; 21 pickup", cleared: [1]).blames(0, delay: 8)
  expect pair("{start}; 12 pickup b; 20 done a; 21 pickup").blames(0, delay: 8)
}

test "a station's own doubtful plate isn't counted as cooking" {
  // The grill has only a, whose time is in doubt, from 2 until c is ordered at 10.
  expect pair("2 done b; 10 order c grill; 12 done a; 20 done c", cleared: [0]).blames(2, delay: 10)
  expect pair("2 done b; 10 order c grill; 12 pickup a; 20 done c").blames(2, delay: 10)
}

test "a dish that's ordered in the second that the rest leave is in their round" {
  start = "0 order a grill; 5 done a; 6 pickup"
  expect rounds_of("{start}; 6 order b oven").map(round => round.attempts.size) == [2]
  expect rounds_of("{start}; 7 order b oven").map(round => round.attempts.size) == [1, 1]
}

test "a dish that was voided unfinished doesn't become ready by being bulk-cleared" {
  expect pair("1 void b; 15 done b; 20 done a; 21 pickup", cleared: [1]).blames_nobody()
}

test "a dish that was left on its screen too long is in doubt, and never counts as ready" {
  expect pair("5 done a; 7199 void b").blames(1, delay: 7194)
  expect pair("5 done a; 7200 void b").blame.verdict == :unknown(1, :forgotten)
  expect pair("7000 remake c of a; 7200 void b; 7300 done c").blames(2, delay: 100)
  expect rounds_of("0 order a grill; 7000 order b oven; 7200 void a; 7300 done b")[0]
    .blames_nobody()
}

test "a remake is left too long by its own order, and not by its dish's" {
  expect pair("5 done a; 7000 remake c of b; 7300 void c").blames(2, delay: 7295)
}

test "a slip is passed over whether it's marked, held, remade or already at the table" {
  slip = each(
    "200 order c cold; 210 done c; 260 void c",
    "200 order c cold; 210 hold; 260 void c",
    "200 order c cold; 210 done c; 220 pickup; 260 void c",
    "200 remake c of b; 260 void b",
  )
  expect pair("10 done b; 100 done a; {slip}").blames(0, delay: 90)
}

test "time on hold counts toward a slip's 60 seconds" {
  expect pair("10 done b; 100 done a; 200 order c cold; 210 hold; 261 void c").blames(2, delay: 10)
}

test "a plate that's in doubt isn't passed over, however soon it's voided" {
  start = "10 done b; 100 done a; 200 order c cold"
  expect pair("{start}; 203 pickup; 205 void c").blame.verdict == :unknown(2, :unmarked)
  expect pair("{start}; 205 void c; 300 done c", cleared: [2]).blame.verdict
    == :unknown(2, :bulk_cleared)
}

test "a slip that was marked still counts as ready" {
  expect pair("10 done b; 20 void b; 100 done a").blames(0, delay: 90)
}

test "a plate is passed over unless it had a second on its screen outside a hold" {
  start = "10 done b; 100 done a; 110 hold; 120 order c grill"
  expect pair("{start}; 130 fire; 130 done c").blames(0, delay: 90)
  expect pair("{start}; 300 void c").blames(0, delay: 90)
  expect pair("{start}; 130 fire; 131 done c").blames(2, delay: 91)
  expect pair("{start}; 130 pickup").blame.verdict == :unknown(2, :unmarked)
  expect pair("10 done b; 100 done a; 120 order c cold; 120 done c").blames(0, delay: 90)
}
