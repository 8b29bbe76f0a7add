import ./samples { event, order, script }
import ./setup { default_rule }

test "a station's load counts its own branch's plates that aren't held" {
  var log = script("0 order a grill; 10 done a; 0 order b oven; 10 done b; 0 order lost grill")
  log.append([
    event(0, order("a", :grill), check: "2"),
    event(5, :hold("mains"), check: "2"),
    event(20, :fire("mains"), check: "2"),
    event(30, :done("a"), check: "2"),
    event(0, order("a", :grill), branch: "Fatih"),
    event(10, :done("a"), branch: "Fatih"),
  ])
  (past, _) = history.rebuild(log)
  all = rounds.analyze(past, [], default_rule)
  loads = Loads(past, all)
  expect loads.during(past, all[0].course, all[0].attempts[0]).average_plates() == 1.5
  expect loads.usual("Moda", :grill).average_plates() == 1.4
  expect loads.usual("Moda", :cold).average_plates() is none
}

type Tick = Int where 0 <= it <= 20

test "a load agrees with counting each second" (
  plates: List<(Tick, Tick)>,
  from: Tick,
  size: Tick,
) {
  cooking = plates.map(((start, length)) => Span { from: start, to: start + length })
  var expected = 0
  for second in from..from + size {
    expected += cooking.count(span => span.from <= second < span.to)
  }

  expect LoadCurve(cooking).during([Span { from, to: from + size }]).plate_seconds == F64(expected)
}
