// Words an outcome for the organizer.
import printf
import time
import unicode
import ./fair { Fair, Project, Slot, Visit }
import ./solver { Outcome }

pub fn describe(fair: Fair, outcome: Outcome) -> Text {
  lines = match outcome {
    :scheduled(visits) => schedule(fair, visits)
    :gave_up(stubborn) => undecided(fair, stubborn)
  }

  // A name might hold a line break or a terminal's escape codes.
  lines.map(line => "{printf.replace_control_chars(line)}\n").join("")
}

fn schedule(fair: Fair, visits: [Visit]) -> List<Text> {
  projects = fair.projects.size.with_noun("project", "projects")
  judges = fair.judges.size.with_noun("judge", "judges")
  var lines: List<Text> = ["SCHEDULED: {reviews(visits.size)} of {projects}, with {judges}."]
  in_order = visits.sorted_by(visit => visit.slot)

  lines.extend(["", "Judges' timetables"])
  for j, judge in fair.judges {
    own = in_order.filter(visit => visit.judge == j)
    lines.extend(["", "{judge.name} ({reviews(own.size)}, at most {judge.max_reviews})"])
    lines.append(timetable(fair, own, visit => fair.projects[visit.project].name))
  }

  lines.extend(["", "Projects' visitors"])
  for p, project in fair.projects {
    own = in_order.filter(visit => visit.project == p)
    students = project.students.map(student => student.name).join(", ")
    lines.extend(["", "{title(project)}, by {students}"])
    lines.append(timetable(fair, own, visit => fair.judges[visit.judge].name))
  }

  lines
}

fn timetable(fair: Fair, visits: [Visit], name: fn(Visit) -> Text) -> List<Text> {
  rows: List<List<Text>> = visits.map(visit => {
    [hours(fair.slots[visit.slot]), fair.slots[visit.slot].name, name(visit)]
  })

  unicode.format_table(rows, []).lines().map(line => "  {line}")
}

fn undecided(fair: Fair, stubborn: [Size]) -> List<Text> {
  var lines: List<Text> = [
    "UNDECIDED: the search gave up. That doesn't mean that there's no schedule.",
    "Try again with a larger --effort, or add judges or slots.",
    "",
    "These projects were still short of reviews when it stopped, though others may be the cause:",
  ]

  for p in stubborn { lines.push("  {title(fair.projects[p])}") }
  lines
}

fn title(project: Project) -> Text { "{project.name} ({project.subject})" }

fn reviews(count: Int) -> Text { count.with_noun("review", "reviews") }

fn hours(slot: Slot) -> Text { "{clock(slot.start)}-{clock(slot.end)}" }

fn clock(at: time.TimeOfDay) -> Text { "{at.hour.zero_pad(2)}:{at.minute.zero_pad(2)}" }
