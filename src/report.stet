// Puts the whole report together: each course's story, and then each branch's totals.
import zone { Zone }
import ./clears { Rule }
import ./history { History }
import ./load { Loads }
import ./rounds
import ./story
import ./summary
import ./totals

pub fn write(past: History, rule: Rule, local: Zone) -> Text {
  found = clears.find(past, rule)
  all = rounds.analyze(past, found)
  if all.is_empty() { return "There are no orders to report on.\n" }

  loads = Loads(past, all)
  var sections = all.map(round => story.tell(past, loads, round, local))
  for branch in totals.by_branch(past, loads, all).entry_list().sorted_by(each => each.key[..]) {
    sections.push(summary.write(branch.key, branch.value, loads, found, local))
  }

  sections.join("\n")
}
