// Explains an impossible fair by its shortages: what the projects need, and what limits them.
import ../fair { Fair }
import ../shortage { Limit, Shortage }
import ./hints { exclusions }
import ./words { need, reviews, section }

pub fn shortage_lines(fair: Fair, shortages: [Shortage], scope: [Text]) -> List<Text> {
  var lines: List<Text> = [
    "IMPOSSIBLE: no schedule exists. Each shortage below is enough to rule one out,",
    "and mending them may bring others to light.",
  ]

  lines.extend(scope)
  for at, found in shortages {
    needed = found.needed(fair).with_noun("review is", "reviews are")
    available = found.available(fair)
    lines.extend(["", "Shortage {at + 1}: {needed} needed, but at most {available} can be given."])
    lines.append(section("Projects", found.projects.map(p => need(fair.projects[p]))))
    lines.append(section("What limits them", limit_lines(fair, found.limits)))
    lines.append(exclusions(fair, found.projects, found.limits))
  }

  lines
}

// Limits of one kind on one judge, project or student share a line, which begins with what they add
// up to.
fn limit_lines(fair: Fair, limits: [Limit]) -> List<Text> {
  if limits.is_empty() { return ["No judge can visit."] }
  var lines = List<Text>()
  for group in limits.sorted_by(limit => order(limit)).chunks_by(limit => order(limit).0) {
    total = group.sum(limit => limit.capacity(fair))
    parts = group.map(limit => wording(fair, limit).1).join(", ")
    lines.push("{reviews(total)}: {wording(fair, group[0]).0}{parts}")
  }

  lines
}

// Returns the key of the limit's line, and its place in that line.
table order(limit: Limit) -> ((Int, Int, Text), Int) {
  :workload(judge)             => ((0, judge, ""), 0)
  :judge_slot(judge, slot)     => ((1, judge, ""), slot)
  :pairing(judge, project)     => ((2, judge, ""), project)
  :project_slot(project, slot) => ((3, project, ""), slot)
  :student_slot(student, slot) => ((4, 0, student), slot)
}

// Returns how the limit's line begins, and the limit's own part of it.
fn wording(fair: Fair, limit: Limit) -> (Text, Text) {
  match limit {
    :workload(judge) => ("the maximum workload of ", fair.judges[judge].name)
    :judge_slot(judge, slot) =>
      ("{fair.judges[judge].name} can see one project per slot, in ", fair.slots[slot].name)
    :pairing(judge, project) =>
      ("{fair.judges[judge].name} can give only one review to ", fair.projects[project].name)
    :project_slot(project, slot) =>
      ("{fair.projects[project].name} can see one judge per slot, in ", fair.slots[slot].name)
    :student_slot(student, slot) =>
      ("{student} can see one judge per slot, in ", fair.slots[slot].name)
  }
}
