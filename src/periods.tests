import ./events { Event }
import ./report { View }
import ./samples { event, order, random_log, script }
import ./setup { quick_rule, report_on }

// Returns the report's lines, with one space between words.
fn lines_of(log: List<Event>, period: Period) -> List<Text> {
  text = report_on(log, quick_rule, View { period })
  text.lines().map(line => line.words().list().join(" "))
}

test "a dish that's sent back in a later period is a remake there, and not a sale" {
  log = script("0 order a oven; 5 done a; 6 pickup; 10 remake b of a; 17 done b; 18 pickup")
  expect lines_of(log, Period { to: 10 }).has("a 1 0 0 1 5s 0")

  later = lines_of(log, Period { from: 10 })
  expect later[0] == "Moda, table 12, mains, round 2 (check 1, 1970-01-01)"
  expect later.has("== Moda: 1 course") and later.has("a 0 1 0 1 7s 1")
}

test "a void in a later period still takes the sale away" {
  log = script("0 order a oven; 5 done a; 6 pickup; 10 remake b of a; 11 void b")
  expect lines_of(log, Period { to: 10 }).has("a 0 0 0 1 5s 0")
}

test "a held round goes by its first order, and not by its hold or its fire" {
  log = script("0 hold; 5 order a oven; 20 fire; 25 done a; 26 pickup")
  expect lines_of(log, Period { from: 5, to: 6 }) == lines_of(log, whole_log)
  expect lines_of(log, each(Period { to: 5 }, Period { from: 6 })) == ["No course matches."]
}

test "a log with no orders says so, whatever the period" {
  expect lines_of(script("0 hold"), Period { from: 5 }) == ["There are no orders to report on."]
}

test "a bulk clear of two periods' tickets is found and listed in full for each" {
  log = script("0 order a oven; 20 done a")
    + [event(10, order("a", :oven), check: "2"), event(21, :done("a"), check: "2")]
  lines = lines_of(log, each(Period { to: 10 }, Period { from: 10 }))
  expect lines.has("a 1 0 1 0 - 0")
  expect lines.has("Bulk clear at 1970-01-01 00:00:20: the oven marked 2 plates in 1s.")
}

test "a bulk clear during the period isn't listed if its plates are all from earlier rounds" {
  log = script("0 order a oven; 5 pickup; 10 order b cold; 12 done b; 40 done a")
  expect lines_of(log, Period { to: 10 }).count(line => line.starts_with("Bulk clear")) == 1
  expect lines_of(log, Period { from: 10 }).count(line => line.starts_with("Bulk clear")) == 0
}

fn stories(lines: [Text]) -> List<Text> {
  copy lines[..lines.find_where(line => line.starts_with("==")) else 0]
}

// Adds up Sold, Remakes, Bulk-cleared and Timed over a random log's dishes.
fn counts(lines: [Text]) -> List<Int> {
  rows = lines
    .map(line => line.words().list())
    .filter(row => row is ["Kebap" | "Pide", sold, ..] and sold.to_int() is not none)
  [1, 2, 3, 4].map(column => rows.sum(row => row[column].to_int() else panic("it's a count")))
}

fn clears_listed(lines: [Text]) -> Set<Text> {
  Set.of(lines.filter(line => line.starts_with("Bulk clear")))
}

test "periods that meet have the whole log's stories, counts and clears between them" (
  seed: u32,
  size: u8,
) {
  log = random_log(seed, size, pauses: [0, 1, 2])
  (first, second) = (Int(size) / 4, Int(size) / 2 + 1)
  parts = [Period { to: first }, Period { from: first, to: second }, Period { from: second }].map(
    period => lines_of(log, period)
  )
  whole = lines_of(log, whole_log)
  expect parts.flat_map(lines => stories(lines)) == stories(whole)
  expect counts(parts.join([])) == counts(whole)
  expect clears_listed(parts.join([])) == clears_listed(whole)
}
