// Points an organizer to what may lie behind a shortage or a deadlock.
import ../fair { Fair }
import ../rules { Conflict }
import ../shortage { Limit }
import ./words { section }

// Says which judges know a project's subject but can't visit it, and why. It leaves out those whose
// whole workload is among the limits, since they would have nothing more to give anyway.
pub fn exclusions(fair: Fair, projects: [Size], limits: [Limit] = []) -> List<Text> {
  counted = Set.of(limits)
  var lines = List<Text>()
  for p in projects {
    project = fair.projects[p]
    for j, judge in fair.judges {
      if not judge.subjects.has(project.subject) or counted.has(:workload(j)) { continue }
      if project.visitors.has(j) {
        lines.push("{judge.name}, for {project.name}: already visited it")
      } else if rules.find_conflict(judge, project) is some(conflict) {
        lines.push("{judge.name}, for {project.name}: {conflict_text(conflict)}")
      } else if not judge.slots.any(slot => project.slots.has(slot)) {
        lines.push("{judge.name}, for {project.name}: no slot in common")
      }
    }
  }

  section("Judges of the subject who can't help", lines)
}

fn conflict_text(conflict: Conflict) -> Text {
  match conflict {
    :school(student, school) => "shares {school} with {student}"
    :relative(student) => "related to {student}"
    :mentor(student) => "mentored {student}"
  }
}

// Subjects have no file of their own to be checked against, so a misspelled one is only noticed
// here.
pub fn unmatched_subjects(fair: Fair) -> List<Text> {
  wanted = Set.of(fair.projects.map(project => project.subject))
  known = Set.of(fair.judges.flat_map(judge => judge.subjects))
  var lines = List<Text>()
  for subject in wanted {
    if not known.has(subject) { lines.push("  \"{subject}\": no judge lists it") }
  }

  for subject in known {
    if not wanted.has(subject) { lines.push("  \"{subject}\": no project has it") }
  }

  if lines.is_empty() { return [] }
  ["", "Check the spelling of these subjects:"] + lines
}
