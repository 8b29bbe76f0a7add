// Tells the story of one round of a course: what happened, and why the table waited.
import zone { Zone }
import ./attempts { Attempt }
import ./blame { Delay }
import ./charges { Wait }
import ./history { History, forever }
import ./load { Loads }
import ./rounds { Round }
import ./wording { duration }

pub fn tell(past: History, loads: Loads, round: Round, local: Zone) -> Text {
  var date = local.format("%F", Moment.from_seconds(round.span.from))
  var lines: List<Text> = [heading(past, round, date)]
  entries = timeline(past, round)
  for group in entries.chunks_by(entry => (entry.at, entry.verb)) {
    moment = Moment.from_seconds(group[0].at)
    day = local.format("%F", moment)
    if day != date {
      lines.push("  {day}")
      date = day
    }

    time = local.format("%T", moment)
    subjects = group.map(entry => entry.subject).join(", ")
    lines.push("  {time}  {group[0].verb.words.pad_end(12)}  {subjects}")
  }

  for finding in findings(past, loads, round) { lines.push("  {finding}") }

  wording.lines(lines)
}

fn heading(past: History, round: Round, date: Str) -> Text {
  check = past.check_of(round.course)
  seat = check.seats.last_where(seat => seat.since <= round.span.to)
    else panic("an order seats its check")
  course = past.courses[round.course].name
  number = if round.number > 1 { ", round {round.number}" } else { "" }
  "{check.branch}, table {seat.table}, {course}{number} (check {check.name}, {date})"
}

fn label(past: History, attempt: Attempt) -> Text {
  name = past.dishes[attempt.plate.dish].name
  if attempt.plate.is_remake { "{name} remake" } else { name }
}

// What happens in the same second is told in this order.
table Verb     | words: Str {
  ordered      | "ordered"
  held         | "held"
  released     | "released"
  moved        | "moved"
  done         | "done"
  bulk_cleared | "bulk-cleared"
  voided       | "voided"
  picked_up    | "picked up"
}

// A mark that followed its plate's void, remake or pickup within a second is last in that second.
data Entry { at: Int, verb: Verb, subject: Text, is_last: Bool = false }

fn timeline(past: History, round: Round) -> List<Entry> {
  var entries = round.attempts.flat_map(attempt => plate_entries(past, attempt))
  for hold in past.courses[round.course].held().runs {
    if hold.to <= round.span.from or hold.from >= round.span.to { continue }
    entries.push(Entry { at: hold.from, verb: :held, subject: "by the server" })
    if hold.to != forever {
      subject = "after {duration(hold.seconds())}"
      entries.push(Entry { at: hold.to, verb: :released, subject })
    }
  }

  seats = past.check_of(round.course).seats
  for index, seat in seats {
    if index > 0 and round.span.from <= seat.since <= round.span.to {
      subject = "from table {seats[index - 1].table} to {seat.table}"
      entries.push(Entry { at: seat.since, verb: :moved, subject })
    }
  }

  entries.sort_by(entry => (entry.at, entry.is_last, Int(entry.verb)))
  entries
}

fn plate_entries(past: History, attempt: Attempt) -> List<Entry> {
  plate = attempt.plate
  subject = label(past, attempt)
  var entries: List<Entry> = [
    Entry { at: plate.ordered, verb: :ordered, subject: "{subject} ({attempt.station.name})" },
  ]
  if plate.marked is some(mark) {
    verb = if attempt.is_bulk_cleared { Verb.bulk_cleared } else { Verb.done }
    entries.push(Entry { at: mark.at, verb, subject, is_last: mark.came is :just_too_late })
  }

  if plate.left is some(left) and left.way is :picked_up {
    entries.push(Entry { at: left.at, verb: :picked_up, subject })
  }

  if attempt.voided is some(at) { entries.push(Entry { at, verb: :voided, subject }) }

  entries
}

fn findings(past: History, loads: Loads, round: Round) -> List<Text> {
  var lines = List<Text>()
  if round.wait is some(wait) {
    // A plate whose time is in doubt may have been ready sooner than it seems.
    parts =
      breakdown(wait, if round.is_exact() { "in the kitchen" } else { "at most in the kitchen" })
    lines.push("The table waited {duration(wait.total())}{parts}.")
    if round.span.to == forever {
      lines.push("A pickup is missing, so it may have been longer.")
    }
  }

  lines.append(explain_verdict(past, loads, round))
  for delay in round.blame.delays.sorted_by(delay => -delay.seconds) {
    named = round.attempts[delay.named]
    lines.push(explain_delay(past, named, delay.seconds))
    lines.append(explain_load(past, loads, round, named))
  }

  for plate in round.cooling.sorted_by(plate => -plate.wait.total()) {
    if plate.wait.total() == 0 { continue }
    is_exact = plate.surely_kitchen == plate.wait.kitchen
    parts =
      breakdown(plate.wait, if is_exact { "for other dishes" } else { "at most for other dishes" })
    until = if plate.was_remade() { " until it was remade" } else { "" }
    lines.push("{label(past, plate.attempt)} sat {duration(plate.wait.total())}{until}{parts}.")
  }

  lines
}

fn breakdown(wait: Wait, kitchen_words: Str) -> Text {
  var parts = List<Text>()
  if wait.kitchen > 0 { parts.push("{duration(wait.kitchen)} {kitchen_words}") }
  if wait.held > 0 { parts.push("{duration(wait.held)} on hold") }
  if wait.pickup > 0 { parts.push("{duration(wait.pickup)} for pickup") }
  if parts.is_empty() { "" } else { ": {parts.join(", ")}" }
}

// Without targets, a delay's own line is all the verdict that's needed.
fn explain_verdict(past: History, loads: Loads, round: Round) -> List<Text> {
  match round.blame.verdict {
    :last(_) if not round.blame.delays.is_empty() => []
    :last(at) | :nobody(at) =>
      [explain_no_delay(past, round)] + explain_load(past, loads, round, round.attempts[at])
    :unknown(at, doubt) => [
      "Can't tell which dish was last: {label(past, round.attempts[at])} {doubt.words}.",
    ]
    :late_by(seconds) => [explain_lateness(round, seconds)]
  }
}

fn explain_no_delay(past: History, round: Round) -> Text {
  if round.is_exact() and not round.did_one_sit_for_another(past.courses[round.course].held()) {
    "No dish held up the others."
  } else {
    "No one station is known to have held the table up."
  }
}

fn explain_lateness(round: Round, seconds: Int) -> Text {
  match (seconds, round.is_exact()) {
    (0, true) => "The kitchen was on time."
    (0, false) => "The kitchen isn't known to have been late."
    (_, true) => "The kitchen was {duration(seconds)} late."
    (_, false) => "The kitchen was at least {duration(seconds)} late."
  }
}

fn explain_delay(past: History, named: Attempt, seconds: Int) -> Text {
  var dish = label(past, named)
  if named.target is some(target) { dish += " (target {duration(target.seconds)})" }
  "Held up by {dish}: the {named.station.title} cost the table {duration(seconds)}."
}

// There's no line for a plate that had no time cooking.
fn explain_load(past: History, loads: Loads, round: Round, attempt: Attempt) -> List<Text> {
  plates = loads.during(past, round.course, attempt).average_plates() else return []
  usual = loads.usual(past.check_of(round.course).branch, attempt.station)
  normal = usual.average_plates() else panic("the usual load takes in this plate's")
  station = attempt.station.title
  [
    "The {station} had {plates.to_fixed(1)} plates on at once, and usually has {normal.to_fixed(1)}.",
  ]
}
