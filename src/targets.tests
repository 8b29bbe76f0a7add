import ./samples { script }

const header = "station,dish,target\n"

fn complaint(text: Str) -> Text {
  _ = parse("targets", text) catch problem { return problem.text() }
  "accepted"
}

test "a dish has its own target, or else its station's" {
  targets = parse("targets", "{header}cold,,3m\ncold,Ezme,2m\ngrill,Adana,1m30s")
  expect targets.seconds_for(:cold, "Ezme") == 120
  expect targets.seconds_for(:cold, "Adana") == 180
  expect targets.seconds_for(:grill, "Adana") == 90
  expect targets.seconds_for(:grill, "adana") is none
  expect targets.seconds_for(:oven, "Adana") is none
}

test "columns and names are read as in a log" {
  text = "\u{feff}Target; Cook ; DISH ;Station\r\n 12m ;Ali; Ko\u{308}fte ;GRILL\r\n3m;; ;cold\r\n"
  expect parse("targets", text).seconds_for(:grill, "Köfte") == 720
  expect parse("targets", text).seconds_for(:cold, "Ezme") == 180
}

test "a missing column, a bad row or a repeated one is named" {
  expect complaint("") == "targets:1: there's no station column"
  expect complaint("station,target\ncold,3m") == "targets:1: there's no dish column"
  expect complaint("station,dish\n") == "targets:1: there's no target column"
  expect complaint("{header},Pide,9m") == "targets:2: this row needs a value for station"
  expect complaint("{header}wok,Pide,9m") == "targets:2: 'wok' isn't grill, oven or cold"
  expect complaint("{header}oven,Pide,") == "targets:2: this row needs a value for target"
  expect complaint("{header}oven,Pide,9") == "targets:2: '9' isn't a length of time like 90s or 12m"
  expect complaint("{header}oven,Pide").starts_with("targets:2: ")
  expect complaint("{header}oven,Pide,{each("0s", "-1s", "1.5s")}")
    == "targets:2: a target must be whole seconds, from 1s"
  expect complaint("{header}oven,Pide,9m\noven,,9m\n{each("Oven, Pide ,9m", "oven, ,1s")}")
    == "targets:4: an earlier row has the same station and dish"
}

test "a voided order needs a target, and a skipped one doesn't" {
  (past, _) = history.rebuild(script("0 order a grill; 1 order a oven; 2 void a; 3 order b cold"))
  expect parse("targets", "{header}cold,,1s").missing(past.dishes).keys() == [(:grill, "a")]
}
