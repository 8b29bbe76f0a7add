import ./setup { rounds_of }
import ./targets

// Every dish's target is 10s on the grill, 5s in the oven and 2s at the cold station. Each round is
// told as its late seconds, and then each delay's plate (by the order in which they were ordered),
// seconds and Others sat. `cleared` lists the bulk-cleared plates.
fn judged(steps: Str, cleared: [Int] = []) -> Text {
  menu = targets.parse("targets", "station,dish,target\ngrill,,10s\noven,,5s\ncold,,2s")
  told = rounds_of(steps, cleared, menu).map(round => {
    :late_by(seconds) = round.blame.verdict else panic("there are targets")
    delays = round.blame.delays.map(
      delay => " {(Int(round.attempts[delay.named].id), delay.seconds, delay.others_sat)}"
    )
    "{seconds}{delays.join("")}"
  })

  told.join("; ")
}

test "a dish is late from the second that its target has passed" {
  expect judged("0 order a grill; 10 done a") == "0"
  expect judged("0 order a grill; 11 done a") == "1 (0, 1, 0)"
  expect judged("0 order a grill; 14 void a") == "4 (0, 4, 0)"
}

test "a plate that's within its target keeps its round on time" {
  expect judged("0 order a grill; 0 order b oven; 9 done b; 10 done a") == "0"
  expect judged("0 order a oven; 7 order b cold; 10 done b; 12 done a") == "5 (0, 5, 0) (1, 1, 0)"
}

test "time on hold isn't late, and doesn't use up a target" {
  expect judged("0 hold; 5 order a grill; 20 fire; 22 hold; 30 fire; 39 done a") == "1 (0, 1, 0)"
  expect judged("0 hold; 3 fire; 5 order a grill; 16 done a") == "1 (0, 1, 0)"
  expect judged("0 order a grill; 10 hold; 20 fire; 21 done a") == "1 (0, 1, 0)"
  expect judged("0 order a grill; 9 hold; 99 done a") == "0"
  expect judged("0 order a grill; 12 hold; 99 done a") == "2 (0, 2, 0)"
}

test "a remake gets no new time, even in a later round" {
  expect judged("0 order a grill; 8 remake b of a; 13 done b") == "3 (1, 3, 0)"
  expect judged("0 order a grill; 3 done a; 4 pickup; 8 remake b of a; 13 done b")
    == "0; 3 (1, 3, 0)"
}

test "a station names its plate with the most late seconds, or the first of a tie" {
  expect judged("0 order a oven; 0 order b oven; 7 done a; 9 done b") == "4 (1, 4, 0)"
  expect judged("0 order a oven; 0 order b oven; 9 done b; 9 done a") == "4 (0, 4, 0)"
  expect judged("0 order a oven; 9 remake b of a; 11 done b") == "6 (0, 6, 0)"
}

test "a doubtful plate is never blamed, and excuses the rest for as long as it could have" {
  start = "0 order a grill; 0 order b oven; 20 done b"
  expect judged(start) == "10 (1, 10, 0)"
  expect judged("{start}; 8 pickup a") == "12 (1, 12, 0)"
  expect judged("{start}; 8 done a", cleared: [0]) == "12 (1, 12, 0)"
  expect judged("{start}; 8 pickup a; 50 done a", cleared: [0]) == "12 (1, 12, 0)"
  expect judged("{start}; 50 done a", cleared: [0, 1]) == "0"
}

test "others sat only during a delay, and not for the station that remade them" {
  expect judged(
    "0 order a oven; 0 order b oven; 0 order c grill; 1 done a; 14 remake d of a; 15 done b; 15 done c; 15 done d; 30 pickup"
  ) == "5 (2, 5, 4) (1, 5, 0)"
}
