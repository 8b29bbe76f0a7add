import tzdata

const header = "time,branch,check,event,course,table,item,dish,station,replaces\n"

fn read(log: Str, zone_name: Str = "Europe/Istanbul") -> List<Event> {
  parse("log", log, tzdata.load(zone_name) else panic("that's a zone"))
}

fn action(cells: Str) -> Action { read("{header}2027-01-06 19:00:00,Moda,1,{cells}")[0].action }

fn complaint(log: Str, zone_name: Str = "Europe/Istanbul") -> Text {
  _ = read(log, zone_name) catch problem { return problem.text() }
  "accepted"
}

test "each kind of event is read" {
  expect action("Order,mains,12,a, Çöp şiş ,GRILL,")
    == :order(Order { item: "a", dish: "Çöp şiş", station: :grill, course: "mains", table: "12" })
  expect action("hold,mains,,,,,") == :hold("mains")
  expect action("fire,mains,,,,,") == :fire("mains")
  expect action("done,,,a,,,") == :done("a")
  expect action("remake,,,b,,,a") == :remake("b", "a")
  expect action("void,,,a,,,") == :void("a")
  expect action("move,,7,,,,") == :move("7")
  expect action("pickup,mains,,a,,,") == :pickup_item("a")
  expect action("pickup,mains,,,,,") == :pickup_course("mains")
}

test "a time is local unless it has an offset" {
  time = each("2027-01-06 19:00:00", "2027-01-06T16:00:00.900Z", "2027-01-06T17:00:00+01:00")
  expect read("{header}{time},Moda,1,done,,,a,,,")[0].at == 1_799_251_200
}

test "a spreadsheet's export is read" {
  log = "\u{feff}Event;Item;Cook;Check;Branch;Time\r\n"
    + "done;a;Ali;1;Kadıko\u{308}y;2027-01-06 19:00:00\r\n"
  expect read(log)[0].action == :done("a")
  expect read(log)[0].branch == "Kadıköy"
}

test "a row that can't be read is named" {
  start = "{header}2027-01-06 19:00:00,Moda,1"
  expect complaint("time,branch,event\n") == "log:1: there's no check column"
  expect complaint("") == "log:1: there's no time column"
  expect complaint("{start},remake,,,b,,,") == "log:2: this row needs a value for replaces"
  expect complaint("{start},order,mains,1,a,Pide,wok,") == "log:2: 'wok' isn't grill, oven or cold"
  expect complaint("{start},bump,,,a,,,").starts_with("log:2: 'bump' isn't order, hold")
  expect complaint("{start},done").starts_with("log:2: ")
}

test "a time that's impossible or too coarse is refused" {
  time = each(
    "2027-02-30 19:00:00",
    "2027-01-06",
    "2027-01-06 19:00",
    "2027-01-06T19:00+03:00",
    "20270106T1900+03:00",
    "2027-01-06T19+03:00",
  )
  expect complaint("{header}{time},Moda,1,done,,,a,,,")
    == "log:2: '{time}' isn't a time like 2027-01-06 19:02:00"
}

test "in any form that ISO 8601 allows, a time is read to the second or else refused" {
  date = each("2027-01-06", "20270106", "2027-W01-3", "2027W013", "2027-006", "2027006")
  clock = each("", "T19", "T19:02", "T1902", " 19", " 19:02", "T19:02:07", "T190207", " 19:02:07.5")
  offset = each("", "+03", "+0300", "+03:00", " +03:00", "+03:00:00", "+03:00[Europe/Istanbul]")
  log = read("{header}{date}{clock}{offset},Moda,1,done,,,a,,,") catch _ { return }
  expect log[0].at == 1_799_251_327
}

test "a local time that happens twice is refused" {
  expect complaint("{header}2026-10-25 02:30:00,Mitte,1,done,,,a,,,", "Europe/Berlin")
    == "log:2: the clocks change around 2026-10-25 02:30:00, so it needs a UTC offset"
}
