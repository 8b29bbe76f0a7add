import ./samples { script }

fn stories(steps: Str) -> List<Text> {
  (past, _) = history.rebuild(script(steps))
  all = rounds.analyze(past, [])
  loads = Loads(past, all)
  all.map(round => tell(past, loads, round, Zone.new_utc()))
}

test "a story joins orders, holds, moves, remakes and pickups" {
  told = stories(
    "0 order Adana grill; 0 order Pide oven; 60 hold; 360 fire; 400 move 7; 600 done Pide;"
      + "700 remake again of Adana; 1200 done again; 1230 pickup"
  )
  expect told.size == 1
  expect told[0] == """
    Moda, table 7, mains (check 1, 1970-01-01)
      00:00:00  ordered       Adana (grill), Pide (oven)
      00:01:00  held          by the server
      00:06:00  released      after 5m
      00:06:40  moved         from table 12 to 7
      00:10:00  done          Pide
      00:11:40  ordered       Adana remake (grill)
      00:20:00  done          Adana remake
      00:20:30  picked up     Pide, Adana remake
      The table waited 20m30s: 15m in the kitchen, 5m on hold, 30s for pickup.
      Held up by Adana remake: the grill cost the table 10m.
      The grill had 1.0 plates on at once, and usually has 1.0.
      Pide sat 10m30s: 10m for other dishes, 30s for pickup.
      Adana remake sat 30s: 30s for pickup.

    """
}

test "a dish that's sent back is told as another round" {
  told = stories("0 order Pide oven; 5 done Pide; 6 pickup; 7 move 3; 8 remake b of Pide; 9 void b")
  expect told[0].starts_with("Moda, table 12, mains (") and not told[0].contains("voided")
  expect told[1].starts_with("Moda, table 3, mains, round 2 (")
  expect told[1].contains("voided        Pide remake\n")
}

test "a story says what the log doesn't show" {
  (steps, words) = each(
    ("5 hold", "Can't tell which dish was last: Pide was never finished."),
    ("5 pickup", "Can't tell which dish was last: Pide went out before it was marked done."),
    ("5 pickup", "The table waited 5s: 5s at most in the kitchen."),
    ("5 done Pide", "A pickup is missing, so it may have been longer."),
  )
  expect stories("0 order Pide oven; {steps}")[0].contains(words)
}
