// Words an outcome for the organizer, from the parts that are in report/.
import printf
import time
import ./changes
import ./fair { Earlier, Fair, Visit }
import ./replan { Replanned }
import ./report/change_list { change_lines, handover_lines }
import ./report/deadlocks { deadlock_lines }
import ./report/hints { unmatched_subjects }
import ./report/shortages { shortage_lines }
import ./report/timetables { day_lines }
import ./report/words { clock, reviews, title }
import ./solver { Outcome }

pub fn describe(fair: Fair, outcome: Outcome) -> Text { to_text(answer(fair, outcome)) }

pub fn describe_replan(fair: Fair, earlier: Earlier, replanned: Replanned) -> Text {
  Replanned { outcome, left, is_fewest } = replanned
  :scheduled(visits) = outcome else return to_text(answer(left, outcome, earlier.now))

  changed = changes.between(earlier, visits)
  listed = change_lines(fair, changed, earlier.count_kept(visits), is_fewest)
    + handover_lines(fair, earlier, visits)
  to_text(schedule_lines(fair, visits, listed, moved: changed.cancelled + changed.added))
}

// With `now`, the fair is what's left at that time.
fn answer(fair: Fair, outcome: Outcome, now: time.TimeOfDay? = none) -> List<Text> {
  scope: List<Text> = if now is some(at) {
    ["Only what's left from {clock(at)} is counted."]
  } else {
    []
  }

  match outcome {
    :scheduled(visits) => schedule_lines(fair, visits)
    :short(found) => shortage_lines(fair, found, scope) + unmatched_subjects(fair)
    :deadlocked(found) => deadlock_lines(fair, found, scope) + unmatched_subjects(fair)
    :gave_up(stubborn) => undecided_lines(fair, stubborn)
  }
}

// A replan also has a list of changes, and marks the timetables of the visits that were moved.
fn schedule_lines(
  fair: Fair,
  visits: [Visit],
  listed: [Text] = [],
  moved: [Visit] = [],
) -> List<Text> {
  projects = fair.projects.size.with_noun("project", "projects")
  judges = fair.judges.size.with_noun("judge", "judges")
  var lines: List<Text> = ["SCHEDULED: {reviews(visits.size)} of {projects}, with {judges}."]
  if not listed.is_empty() { lines.append([""] + listed) }
  lines + day_lines(fair, visits, moved)
}

fn undecided_lines(fair: Fair, stubborn: [Size]) -> List<Text> {
  var lines: List<Text> = [
    "UNDECIDED: the search gave up. That doesn't mean that there's no schedule.",
    "Try again with a larger --effort, or add judges or slots.",
    "",
    "These projects were still short of reviews when it stopped, though others may be the cause:",
  ]

  for p in stubborn { lines.push("  {title(fair.projects[p])}") }
  lines
}

fn to_text(lines: [Text]) -> Text {
  // A name might hold a line break or a terminal's escape codes.
  lines.map(line => "{printf.replace_control_chars(line)}\n").join("")
}
