import ./samples { random_log, script }
import ./setup { default_rule }

fn attempt_at(past: History, id: PlateId, is_bulk_cleared: Bool = false) -> Attempt {
  held = past.courses[past.dishes[past.plates[id].dish].course].held()
  Attempt(past, default_rule, none, id, is_bulk_cleared, held)
}

// Returns the first plate and the holds of a script that begins with a grill order at 0.
fn first_plate(steps: Str, is_bulk_cleared: Bool = false) -> (Attempt, Spans) {
  (past, _) = history.rebuild(script("0 order a grill; {steps}"))
  (attempt_at(past, PlateId(0), is_bulk_cleared), past.courses[0].held())
}

fn Attempt.outcome(self) -> Text {
  if @doubt() is some(doubt) { return doubt.name }

  expect @was_ready() != @was_scrapped()
  if @was_ready() { "ready" } else { "scrapped" }
}

fn ending(steps: Str, is_bulk_cleared: Bool = false) -> Text {
  (attempt, _) = first_plate(steps, is_bulk_cleared)
  "{attempt.outcome()} {attempt.end()}"
}

test "work on a plate ends when it's marked or leaves, whichever is first" {
  expect ending("5 done a; 9 pickup") == "ready 5"
  expect ending("5 done a; 5 pickup") == "ready 5"
  expect ending("5 pickup; 5 done a") == "unmarked 5"
  expect ending("5 pickup; 9 done a") == "unmarked 5"
  expect ending("5 pickup; 9 done a", is_bulk_cleared: true) == "bulk_cleared 5"
  expect ending("4 remake b of a; 9 done b") == "scrapped 4"
  expect ending("4 void a") == "scrapped 4"
  expect ending("7200 void a") == "forgotten 7200"
  expect ending("4 move 7") == "unfinished {forever}"
}

test "an average leaves out holds, and the plates whose time isn't known" {
  var average = Average()
  expect average.seconds() is none
  for (attempt, held) in [
    first_plate("100 done a"),
    first_plate("10 hold; 310 fire; 501 done a"),
    first_plate("9000 done a", is_bulk_cleared: true),
    first_plate("50 pickup; 9000 done a"),
    first_plate("1 hold; 60 done a; 300 fire"),
    first_plate("3 void a"),
  ] {
    average.add(attempt, held)
  }

  expect average.plates == 2
  expect average.seconds() == 151
}

fn outcomes(take log: List<events.Event>) -> List<Text> {
  (past, _) = history.rebuild(log)
  List.filled_by(past.plates.size, at => attempt_at(past, PlateId(at)).outcome())
}

test "rows in one second give each plate the outcome that they would a second apart" (
  seed: u32,
  size: u8,
) {
  together = random_log(seed, size, pauses: [0])
  var apart = copy together
  for second, edit row in apart { row.at = second }

  expect outcomes(together) == outcomes(apart)
}
