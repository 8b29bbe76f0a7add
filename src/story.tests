import random
import tzdata
import ./clears { Rule }
import ./events { Event }
import ./models/ledger { Ledger }
import ./models/stopwatch { Serving, Split, Stopwatch, Timing, end_of_time }
import ./samples { random_log, random_menu, script, troubled_course }
import ./setup { default_rule, quick_rule, report_on }
import ./targets { Targets }

fn stories(steps: Str) -> List<Text> {
  (past, _) = history.rebuild(script(steps))
  all = rounds.analyze(past, [], default_rule)
  loads = Loads(past, all)
  all.map(round => tell(past, loads, round, Zone.new_utc()))
}

test "a story joins orders, holds, moves, remakes and pickups" {
  told = stories(
    "0 order Adana grill; 0 order Pide oven; 60 hold; 360 fire; 400 move 7; 600 done Pide;"
      + "700 remake again of Adana; 1200 done again; 1230 pickup"
  )
  expect told.size == 1
  expect told[0] == """
    Moda, table 7, mains (check 1, 1970-01-01)
      00:00:00  ordered       Adana (grill), Pide (oven)
      00:01:00  held          by the server
      00:06:00  released      after 5m
      00:06:40  moved         from table 12 to 7
      00:10:00  done          Pide
      00:11:40  ordered       Adana remake (grill)
      00:20:00  done          Adana remake
      00:20:30  picked up     Pide, Adana remake
      The table waited 20m30s: 15m in the kitchen, 5m on hold, 30s for pickup.
      Held up by Adana remake: the grill cost the table 10m.
      The grill had 1.0 plates on at once, and usually has 1.0.
      Pide sat 10m30s: 10m for other dishes, 30s for pickup.
      Adana remake sat 30s: 30s for pickup.

    """
}

test "a dish that's sent back is told as another round" {
  told = stories("0 order Pide oven; 5 done Pide; 6 pickup; 7 move 3; 8 remake b of Pide; 9 void b")
  expect told[0].starts_with("Moda, table 12, mains (") and not told[0].contains("voided")
  expect told[1].starts_with("Moda, table 3, mains, round 2 (")
  expect told[1].contains("voided        Pide remake\n")
}

test "a void is told once, even if the dish's plates have the same times" {
  told =
    stories("0 order Pide oven; 1 remake b of Pide; 1 pickup; 1 remake c of b; 1 pickup; 2 void c")
  expect told[0].contains("voided        Pide remake\n")
}

test "a mark is told last only if it followed its plate's void, remake or pickup in that second" {
  (steps, expected) = each(
    ("5 done a; 5 void a; 5 pickup", "done a; voided a; picked up b"),
    ("5 void a; 5 done a; 5 pickup", "voided a; picked up b; done a"),
    ("5 remake c of a; 5 done a; 5 done b", "ordered a remake (oven); done b, a"),
    ("4 pickup a; 5 void a; 5 done a", "voided a; done a"),
    ("4 pickup a; 5 remake c of a; 5 done a; 5 done b", "ordered a remake (oven); done b, a"),
    ("4 pickup a; 5 done a; 5 void a", "done a; voided a"),
    ("4 void a; 5 pickup; 5 done a", "done a; picked up b"),
  )
  lines = stories("0 order a oven; 0 order b cold; {steps}")[0]
    .lines()
    .filter_map(line => line.strip_prefix("  00:00:05")?.words().list().join(" "))
  expect lines.join("; ") == expected
}

test "a story says what the log doesn't show" {
  (steps, words) = each(
    ("5 hold", "Can't tell which dish was last: Pide was never finished."),
    ("5 pickup", "Can't tell which dish was last: Pide went out before it was marked done."),
    ("5 pickup", "The table waited 5s: 5s at most in the kitchen."),
    ("5 done Pide", "A pickup is missing, so it may have been longer."),
  )
  expect stories("0 order Pide oven; {steps}")[0].contains(words)
}

test "a tie or a doubtful time doesn't clear every dish of holding up the others" {
  steps = each(
    "0 order Salata cold; 120 done Salata; 1200 done Pide; 1200 done Adana; 1260 pickup",
    "1200 done Adana; 1200 pickup",
  )
  told = stories("0 order Pide oven; 0 order Adana grill; {steps}")[0]
  expect not told.contains("No dish held up the others.")
  expect told.contains("No one station is known to have held the table up.")
}

test "a story gives the date of what happened on another day" {
  expect stories("0 order Pide oven; 600 pickup; 86700 done Pide")[0].contains("""
      00:10:00  picked up     Pide
      1970-01-02
      00:05:00  done          Pide
    """)
}

// The rest compares whole stories with the stopwatch model. A story is taken as its sorted lines,
// with one subject on each line of its timeline, since the tests above fix the layout.
fn facts(story: Str) -> List<Text> {
  var found = List<Text>()
  for line in story.lines() {
    if line.starts_with("  00:") {
      for subject in line[26..].split_text(", ") {
        found.push("{line[2..10]} {line[12..24].trim()} {subject}")
      }
    } else {
      found.push(line.trim())
    }
  }

  found.sorted()
}

fn clock(at: Int) -> Text { "00:{(at / 60).zero_pad(2)}:{(at % 60).zero_pad(2)}" }

fn Timing.label(self) -> Text {
  if @is_remake { "{@item.dish} remake" } else { @item.dish }
}

fn Timing.station_title(self) -> Text { ["grill", "oven", "cold station"][Int(@item.station)] }

fn Split.total(self) -> Int { @kitchen + @held + @pickup }

fn Split.words(self, kitchen: Str, until: Str = "") -> Text {
  parts = [(@kitchen, kitchen), (@held, "on hold"), (@pickup, "for pickup")]
    .filter(((seconds, _)) => seconds > 0)
    .map(((seconds, cause)) => "{duration(seconds)} {cause}")
  if parts.is_empty() { "0s" } else { "{duration(@total())}{until}: {parts.join(", ")}" }
}

fn Serving.end(self) -> Int {
  @plates.map(plate => plate.gone()).max() else panic("it has plates")
}

fn expected_timeline(model: Ledger, serving: Serving) -> List<Text> {
  var lines = List<Text>()
  for plate in serving.plates {
    item = plate.item
    lines.push("{clock(item.ordered)} ordered {plate.label()} ({item.station.name})")
    verb = if plate.is_swept { "bulk-cleared" } else { "done" }
    if item.marked is some(at) { lines.push("{clock(at)} {verb} {plate.label()}") }
    if item.is_served {
      lines.push("{clock(plate.gone())} picked up {plate.label()}")
    }

    is_latest = model.items.last_where(other => other.first == item.first)?.name == item.name
    if is_latest and item.voided is some(at) { lines.push("{clock(at)} voided {plate.label()}") }
  }

  first = serving.plates[0].item
  for (from, to) in unbroken_holds(model, first.meal) {
    if to <= first.ordered or from >= serving.end() { continue }
    lines.push("{clock(from)} held by the server")
    if to != end_of_time {
      lines.push("{clock(to)} released after {duration(to - from)}")
    }
  }

  seats = model.parties[first.meal.party].seats
  for at, (since, table) in seats {
    if at == 0 or since < first.ordered or since > serving.end() { continue }
    lines.push("{clock(since)} moved from table {seats[at - 1].1} to {table}")
  }

  lines
}

fn unbroken_holds(model: Ledger, meal: ledger.Meal) -> List<(Int, Int)> {
  var runs = List<(Int, Int)>()
  for hold in model.holds.filter(hold => hold.meal == meal and hold.to != hold.from) {
    if runs.last()?.1 != hold.from { runs.push((hold.from, 0)) }
    runs[runs.size - 1].1 = hold.to else end_of_time
  }

  runs
}

fn expected_verdict(watch: Stopwatch, serving: Serving) -> List<Text> {
  last = serving.last
  if not last.is_trusted() {
    why = if last.is_swept {
      "was bulk-cleared"
    } else if last.item.is_served {
      "went out before it was marked done"
    } else if last.item.left is not none {
      "was left on its screen too long"
    } else {
      "was never finished"
    }

    return ["Can't tell which dish was last: {last.label()} {why}."]
  }

  station = last.station_title()
  is_open = serving.plates.any(plate => not plate.is_trusted()) or serving.did_one_sit_for_another()
  lines: List<Text> = if serving.delay == 0 and is_open {
    ["No one station is known to have held the table up."]
  } else if serving.delay == 0 {
    ["No dish held up the others."]
  } else {
    ["Held up by {last.label()}: the {station} cost the table {duration(serving.delay)}."]
  }

  lines + expected_load(watch, last)
}

fn expected_load(watch: Stopwatch, plate: Timing) -> List<Text> {
  then = watch.load_beside([plate])?.to_fixed(1) else return []
  usual = watch.usual_load(plate.branch, plate.item.station)?.to_fixed(1) else "-"
  ["The {plate.station_title()} had {then} plates on at once, and usually has {usual}."]
}

fn expected_lateness(watch: Stopwatch, serving: Serving, menu: Targets) -> List<Text> {
  judgment = watch.judge(serving, menu)
  var lines = List<Text>()
  lines.push(match (judgment.late, serving.plates.all(plate => plate.is_trusted())) {
    (0, true) => "The kitchen was on time."
    (0, false) => "The kitchen isn't known to have been late."
    (late, true) => "The kitchen was {duration(late)} late."
    (late, false) => "The kitchen was at least {duration(late)} late."
  })

  for fault in judgment.faults {
    plate = fault.named
    lines.push(
      "Held up by {plate.label()} (target {duration(plate.target(menu))}): "
        + "the {plate.station_title()} cost the table {duration(fault.delay)}."
    )
    lines.append(expected_load(watch, plate))
  }

  lines
}

fn expected_facts(watch: Stopwatch, serving: Serving, verdict: [Text]) -> List<Text> {
  meal = serving.last.item.meal
  party = watch.ledger.parties[meal.party]
  (_, table) = party.seats.last_where(((since, _)) => since <= serving.end()) else panic("it sat")
  round = if serving.number == 1 { "" } else { ", round {serving.number}" }

  var lines = expected_timeline(watch.ledger, serving) + verdict
  lines.push(
    "{party.branch}, table {table}, {meal.course}{round} (check {party.check}, 1970-01-01)"
  )
  if serving.wait is some(wait) {
    doubt = if serving.plates.all(plate => plate.is_trusted()) { "" } else { "at most " }
    lines.push("The table waited {wait.words("{doubt}in the kitchen")}.")
    if serving.end() == end_of_time {
      lines.push("A pickup is missing, so it may have been longer.")
    }
  }

  for (plate, wait) in serving.sat {
    if wait.total() > 0 {
      doubt = if wait.doubtful == 0 { "" } else { "at most " }
      until = if plate.item.is_replaced { " until it was remade" } else { "" }
      lines.push("{plate.label()} sat {wait.words("{doubt}for other dishes", until)}.")
    }
  }

  lines.sorted()
}

fn compare_stories(log: List<Event>, rule: Rule, menu: Targets?) {
  watch = Stopwatch(Ledger(log), rule)
  text = report_on(log, rule, menu: menu)
  var expected = List<List<Text>>()
  for serving in watch.servings() {
    verdict = match menu {
      some(targets) => expected_lateness(watch, serving, targets)
      none => expected_verdict(watch, serving)
    }

    expect text.contains(verdict.join("\n  "))  // Its lines are in order.
    expected.push(expected_facts(watch, serving, verdict))
  }

  told = text.split_text("\n\n").filter(section => section.contains("(check "))
  expect told.map(facts).sorted() == expected.sorted()
}

test "every story matches the stopwatch" (seed: u32, size: u8) {
  compare_stories(random_log(seed, size, pauses: [0, 0, 1, 1, 2, 3]), quick_rule, none)
}

test "with targets, every story matches the stopwatch" (seed: u32, size: u8) {
  compare_stories(random_log(seed, size, pauses: [0, 0, 1, 1, 2, 3]), quick_rule, random_menu(seed))
}

test "the story of a course that's full of voids and holds matches the stopwatch" (seed: u32) {
  var rng = random.new(seed)
  for stale in [30, 60, 90, 120, 7200] {
    rule = Rule { ..quick_rule, stale }
    for _ in 0..4 { compare_stories(troubled_course(edit rng), rule, none) }
    compare_stories(troubled_course(edit rng), rule, random_menu(seed))
  }
}

test "a story only says that no dish held up the others if none sat for another, or may have" (
  seed: u32,
  size: u8,
) {
  text = report_on(random_log(seed, size, pauses: [0, 0, 0, 0, 1, 2]), quick_rule)
  for story in text.split_text("\n\n") {
    if not story.contains("No dish held up the others.") { continue }
    expect not story.contains("for other dishes")
    expect not story.contains("at most") and not story.contains("bulk-cleared")
  }
}

test "each time in a story, read with the date above it, is when something happened" (
  seed: u32,
  size: u8,
) {
  log = random_log(seed, size, pauses: [0, 1, 1, 1, 1, 1, 1, 7000, 90_000])
  local = tzdata.load("Europe/Istanbul") else panic("that's a zone")
  moments = Set.of(log.map(row => local.format("%F %T", Moment.from_seconds(row.at))))
  var date = ""
  for line in report_on(log, quick_rule, local: local).lines() {
    if line.contains("(check ") { date = line.last_bytes(11).first_bytes(10) }
    if line.starts_with("  1970-") { date = line.trim() }
    if line.get(4) == ':' { expect moments.has("{date} {line[2..10]}") }
  }
}
