// Lists what a replan cancels, adds and hands over.
import ../changes { Changes }
import ../fair { Earlier, Fair, Visit }

pub fn change_lines(fair: Fair, changed: Changes, kept: Int, is_fewest: Bool) -> List<Text> {
  var lines: List<Text> = [
    "Changes: {changed.cancelled.size} cancelled, {changed.added.size} added, {kept} kept.",
  ]
  if not is_fewest {
    lines.push("Fewer changes may be possible. Try a larger --effort.")
  }

  for visit in changed.cancelled { lines.push("  Cancel {visit_text(fair, visit)}") }
  for visit in changed.added { lines.push("  Add {visit_text(fair, visit)}") }
  lines
}

pub fn handover_lines(fair: Fair, earlier: Earlier, visits: [Visit]) -> List<Text> {
  pair = earlier.stand_in else return []
  (from, to) = (fair.judges[pair.old_judge].name, fair.judges[pair.new_judge].name)
  handovers = earlier.handovers(fair)
  made = handovers.count(visit => visits.has(visit))
  ["Handed over: {made} of {handovers.size}, from {from} to {to}."]
}

fn visit_text(fair: Fair, visit: Visit) -> Text {
  Visit { judge, project, slot } = visit
  "{fair.slots[slot].name}: {fair.judges[judge].name} at {fair.projects[project].name}"
}
