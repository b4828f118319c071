// Explains an impossible fair that has no shortage, by all that the projects in the way could get.
import ../fair { Fair }
import ../rules
import ../sharing
import ../solver { Deadlock }
import ./hints { exclusions }
import ./words { need, reviews, section }

pub fn deadlock_lines(fair: Fair, found: Deadlock, scope: [Text]) -> List<Text> {
  projects = found.projects
  var lines: List<Text> = [
    "IMPOSSIBLE: no schedule exists. These projects are short of judges who are free at the right",
    "times. Every way to give them all their reviews fails, even if the other projects are dropped.",
  ]

  lines.extend(scope)
  if not found.is_exact {
    lines.push("Some of these projects may not be at fault. A larger --effort may name fewer.")
  }

  lines.push("")
  for p in projects {
    var offers = List<Text>()
    for visits in rules.possible_visits(fair, p).chunks_by(visit => visit.judge) {
      judge = fair.judges[visits[0].judge]
      slots = visits.map(visit => fair.slots[visit.slot].name).join(", ")
      offers.push("{judge.name} (at most {reviews(judge.max_reviews)} in all), in {slots}")
    }

    lines.append(section("{need(fair.projects[p])}, and can only get", offers))
  }

  lines + shared_students(fair, projects) + exclusions(fair, projects)
}

fn shared_students(fair: Fair, projects: [Size]) -> List<Text> {
  lines = sharing.among(fair, projects).map(busy => {
    "{busy.student}, for {busy.projects.map(p => fair.projects[p].name).join(", ")}"
  })

  section("Students who can be at only one project per slot", lines)
}
