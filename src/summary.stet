// Writes a branch's totals as tables.
import unicode
import zone { Zone }
import ./clears { Clear }
import ./events { Station }
import ./load { Loads, Workload }
import ./targets { Targets }
import ./totals { Branch, Tally }
import ./wording { duration }

pub fn write(
  name: Text,
  branch: Branch,
  loads: Loads,
  clears: [Clear],
  local: Zone,
  menu: Targets?,
) -> Text {
  var sections: List<Text> = [
    wording.lines([heading(name, branch, has_targets: menu is not none)]),
    delay_table(name, branch, loads),
    cooking_table(branch, menu),
  ]
  own_clears = clears.filter(clear => clear.branch == name)
  if not own_clears.is_empty() {
    sections.push(wording.lines(own_clears.map(clear => describe_clear(clear, local))))
  }

  sections.join("\n")
}

fn heading(name: Str, branch: Branch, has_targets: Bool) -> Text {
  var text = "== {name}: {branch.courses.size.with_noun("course")}"
  if has_targets {
    text += ", {branch.late.size} late"
    in_doubt = branch.doubtful.difference(branch.late).size
    if in_doubt > 0 { text += ", {in_doubt} in doubt" }
  } else if not branch.unjudged.is_empty() {
    text += ", {branch.unjudged.size} with no known last dish"
  }

  text
}

fn delay_table(name: Text, branch: Branch, loads: Loads) -> Text {
  var rows: List<List<Text>> = [
    ["Station", "Held up", "Delay", "Others sat", "Load then", "Usual load"],
  ]
  for station in Station.all {
    tally = branch.stations.get(station) else continue
    rows.push([
      station.name,
      "{tally.held_up.size}",
      duration(tally.delay),
      duration(tally.others_sat),
      load_cell(tally.load),
      load_cell(loads.usual(name, station)),
    ])
  }

  unicode.format_table(rows, [:left, :right, :right, :right, :right, :right])
}

fn load_cell(load: Workload) -> Text { load.average_plates()?.to_fixed(1) else "-" }

// Each station's dishes are listed under it, with those that held up the most courses first.
fn cooking_table(branch: Branch, menu: Targets?) -> Text {
  var rows: List<List<Text>> = [
    ["Dish", "Sold", "Remakes", "Bulk-cleared", "Timed", "Average", "Held up"],
  ]
  if menu is not none { rows[0].extend(["Target", "Over"]) }

  dishes = branch.dishes.entry_list().sorted_by(dish => (-dish.value.held_up.size, dish.key.0[..]))
  for station in Station.all {
    tally = branch.stations.get(station) else continue
    rows.push(cooking_row(station.name, tally, target: menu.map(_ => "-")))
    for dish in dishes {
      if dish.key.1 != station { continue }
      target = menu?.seconds_for(station, dish.key.0)
      rows.push(cooking_row("  {dish.key.0}", dish.value, target.map(duration)))
    }
  }

  unicode.format_table(rows, [
    :left,
    :right,
    :right,
    :right,
    :right,
    :right,
    :right,
    :right,
    :right,
  ])
}

fn cooking_row(name: Str, tally: Tally, target: Text?) -> List<Text> {
  var cells: List<Text> = [
    name,
    "{tally.sold}",
    "{tally.remakes}",
    "{tally.bulk_cleared}",
    "{tally.cooking.plates}",
    tally.cooking.seconds().map(duration) else "-",
    "{tally.held_up.size}",
  ]
  if target is some(text) { cells.extend([text, "{tally.over}"]) }
  cells
}

fn describe_clear(clear: Clear, local: Zone) -> Text {
  time = local.format("%F %T", Moment.from_seconds(clear.first))
  pace = if clear.last == clear.first {
    "at once"
  } else {
    "in {duration(clear.last - clear.first)}"
  }

  noun = if clear.plates.size == 1 { "plate" } else { "plates" }
  "Bulk clear at {time}: the {clear.station.title} marked {clear.plates.size} {noun} {pace}."
}
