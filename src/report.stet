// Words an outcome for the organizer.
import printf
import time
import unicode
import ./changes { Changes }
import ./fair { Earlier, Fair, Project, Slot, Visit }
import ./past { Breach }
import ./replan { Replanned }
import ./rules { Conflict }
import ./sharing
import ./shortage { Limit, Shortage }
import ./solver { Deadlock, Outcome }
import ./stand_in { Refusal }

pub fn describe(fair: Fair, outcome: Outcome) -> Text { to_text(answer(fair, outcome)) }

pub fn describe_replan(fair: Fair, earlier: Earlier, replanned: Replanned) -> Text {
  :scheduled(visits) =
    replanned.outcome else return to_text(answer(replanned.left, replanned.outcome, earlier.now))

  changed = changes.between(earlier, visits)
  listed = change_lines(fair, changed, earlier.count_kept(visits), replanned.is_fewest)
    + handover_lines(fair, earlier, visits)
  to_text(schedule(fair, visits, listed, moved: changed.cancelled + changed.added))
}

pub fn describe_refusal(refusal: Refusal, earlier_file: Str) -> Text {
  match refusal {
    :unlisted(name) => "\"{name}\" isn't in judges.csv"
    :same_judge(name) => "--replace and --with both name {name}"
    :has_visit(name) => "{name} already has a visit in {earlier_file}, so can't be a stand-in"
  }
}

pub fn describe_breach(fair: Fair, breach: Breach) -> Text {
  match breach {
    :clash(a, b) => "the past visits {clash_text(fair, a, b)}"
    :overworked(j) => {
      judge = fair.judges[j]
      "the past visits take {judge.name} over their maximum of {reviews(judge.max_reviews)}"
    }
    :overreviewed(p) => {
      project = fair.projects[p]
      "the past visits give {project.name} more than its {reviews(project.reviews)}"
    }
  }
}

fn clash_text(fair: Fair, a: Visit, b: Visit) -> Text {
  (judge, project) = (fair.judges[a.judge].name, fair.projects[a.project].name)
  slot = fair.slots[a.slot].name
  if a.slot != b.slot { return "send {judge} to {project} twice" }
  if a.judge == b.judge { return "book {judge} twice in {slot}" }
  if a.project == b.project { return "book {project} twice in {slot}" }
  students = sharing.among(fair, [a.project, b.project]).map(busy => busy.student)
  "have {students.join(", ")} at two projects in {slot}"
}

// With `now`, the fair is what's left at that time.
fn answer(fair: Fair, outcome: Outcome, now: time.TimeOfDay? = none) -> List<Text> {
  scope: List<Text> = if now is some(at) {
    ["Only what's left from {clock(at)} is counted."]
  } else {
    []
  }

  match outcome {
    :scheduled(visits) => schedule(fair, visits)
    :short(shortages) => impossible(fair, shortages, scope) + unmatched_subjects(fair)
    :deadlocked(found) => deadlock(fair, found, scope) + unmatched_subjects(fair)
    :gave_up(stubborn) => undecided(fair, stubborn)
  }
}

fn to_text(lines: [Text]) -> Text {
  // A name might hold a line break or a terminal's escape codes.
  lines.map(line => "{printf.replace_control_chars(line)}\n").join("")
}

// A replan also has a list of changes, and marks the timetables of the visits that were moved.
fn schedule(fair: Fair, visits: [Visit], listed: [Text] = [], moved: [Visit] = []) -> List<Text> {
  projects = fair.projects.size.with_noun("project", "projects")
  judges = fair.judges.size.with_noun("judge", "judges")
  var lines: List<Text> = ["SCHEDULED: {reviews(visits.size)} of {projects}, with {judges}."]
  if not listed.is_empty() { lines.append([""] + listed) }
  lines + day_lines(fair, visits, moved)
}

fn change_lines(fair: Fair, changed: Changes, kept: Int, is_fewest: Bool) -> List<Text> {
  var lines: List<Text> = [
    "Changes: {changed.cancelled.size} cancelled, {changed.added.size} added, {kept} kept.",
  ]
  if not is_fewest {
    lines.push("Fewer changes may be possible. Try a larger --effort.")
  }

  for visit in changed.cancelled { lines.push("  Cancel {visit_text(fair, visit)}") }
  for visit in changed.added { lines.push("  Add {visit_text(fair, visit)}") }
  lines
}

fn handover_lines(fair: Fair, earlier: Earlier, visits: [Visit]) -> List<Text> {
  pair = earlier.stand_in else return []
  (from, to) = (fair.judges[pair.old_judge].name, fair.judges[pair.new_judge].name)
  handovers = earlier.handovers(fair)
  made = handovers.count(visit => visits.has(visit))
  ["Handed over: {made} of {handovers.size}, from {from} to {to}."]
}

fn visit_text(fair: Fair, visit: Visit) -> Text {
  Visit { judge, project, slot } = visit
  "{fair.slots[slot].name}: {fair.judges[judge].name} at {fair.projects[project].name}"
}

// Every visit is printed twice, once from each side.
table Side | title: Str {
  judges   | "Judges' timetables"
  projects | "Projects' visitors"
}

// A judge's or a project's day. Each entry names the project or the judge that they meet.
data Timetable { heading: Text, entries: List<Entry> }
data Entry { slot: Slot, name: Text }

fn day_lines(fair: Fair, visits: [Visit], moved: [Visit]) -> List<Text> {
  var lines = List<Text>()
  for side in Side.all {
    lines.extend(["", side.title])
    for owner, timetable in timetables(fair, visits, side) {
      lines.append(timetable.lines(has_changed: moved.any(visit => side.owner(visit) == owner)))
    }
  }

  lines
}

// Each judge or project has a timetable under their name, with an entry for each of their visits
// and no others. The claims don't use Side's methods, so that a slip in one can't change both.
fn timetables(fair: Fair, visits: [Visit], side: Side) -> List<Timetable> {
  spec is_judges = side is :judges

  claim result.size == if is_judges { fair.judges.size } else { fair.projects.size }
  claim every owner, timetable in result {
    name = if is_judges { fair.judges[owner].name } else { fair.projects[owner].name }
    timetable.heading.starts_with("{name} (")
  }

  claim every owner, timetable in result {
    own = visits
      .sorted_by(visit => visit.slot)
      .filter(visit => owner == if is_judges { visit.judge } else { visit.project })
    timetable.entries.size == own.size
      and (every at, entry in timetable.entries {
        Visit { judge, project, slot } = own[at]
        met = if is_judges {
          fair.projects.get(project)?.name
        } else {
          fair.judges.get(judge)?.name
        }

        fair.slots.get(slot) == entry.slot and met == entry.name
      })
  }

  by_time = visits.sorted_by(visit => visit.slot)
  var found = List<Timetable>()
  for owner in 0..side.count(fair) {
    own = by_time.filter(visit => side.owner(visit) == owner)
    found.push(Timetable {
      heading: side.heading(fair, owner, own.size),
      entries: own.map(visit => Entry {
        slot: fair.slots[visit.slot],
        name: side.met(fair, visit),
      }),
    })
  }

  found
}

fn Side.count(self, fair: Fair) -> Size {
  match self {
    :judges => fair.judges.size
    :projects => fair.projects.size
  }
}

// Returns the position of the judge or project whose timetable has the visit.
fn Side.owner(self, visit: Visit) -> Size {
  match self {
    :judges => visit.judge
    :projects => visit.project
  }
}

// Returns the name of whoever the owner meets.
fn Side.met(self, fair: Fair, visit: Visit) -> Text {
  match self {
    :judges => fair.projects[visit.project].name
    :projects => fair.judges[visit.judge].name
  }
}

fn Side.heading(self, fair: Fair, owner: Size, visit_count: Size) -> Text {
  match self {
    :judges => {
      judge = fair.judges[owner]
      "{judge.name} ({reviews(visit_count)}, at most {judge.max_reviews})"
    }
    :projects => {
      project = fair.projects[owner]
      "{title(project)}, by {project.students.map(student => student.name).join(", ")}"
    }
  }
}

fn Timetable.lines(self, has_changed: Bool) -> List<Text> {
  rows: List<List<Text>> = @entries.map(entry => [hours(entry.slot), entry.slot.name, entry.name])
  mark = if has_changed { " CHANGED" } else { "" }
  ["", "{@heading}{mark}"] + unicode.format_table(rows, []).lines().map(line => "  {line}")
}

fn impossible(fair: Fair, shortages: [Shortage], scope: [Text]) -> List<Text> {
  var lines: List<Text> = [
    "IMPOSSIBLE: no schedule exists. Each shortage below is enough to rule one out,",
    "and mending them may bring others to light.",
  ]

  lines.extend(scope)
  for at, found in shortages {
    needed = found.needed(fair).with_noun("review is", "reviews are")
    available = found.available(fair)
    lines.extend(["", "Shortage {at + 1}: {needed} needed, but at most {available} can be given."])
    lines.append(section("Projects", found.projects.map(p => need(fair.projects[p]))))
    lines.append(section("What limits them", limit_lines(fair, found.limits)))
    lines.append(exclusions(fair, found.projects, found.limits))
  }

  lines
}

fn deadlock(fair: Fair, found: Deadlock, scope: [Text]) -> List<Text> {
  projects = found.projects
  var lines: List<Text> = [
    "IMPOSSIBLE: no schedule exists. These projects are short of judges who are free at the right",
    "times. Every way to give them all their reviews fails, even if the other projects are dropped.",
  ]

  lines.extend(scope)
  if not found.is_exact {
    lines.push("Some of these projects may not be at fault. A larger --effort may name fewer.")
  }

  lines.push("")
  for p in projects {
    var offers = List<Text>()
    for visits in rules.possible_visits(fair, p).chunks_by(visit => visit.judge) {
      judge = fair.judges[visits[0].judge]
      slots = visits.map(visit => fair.slots[visit.slot].name).join(", ")
      offers.push("{judge.name} (at most {reviews(judge.max_reviews)} in all), in {slots}")
    }

    lines.append(section("{need(fair.projects[p])}, and can only get", offers))
  }

  lines + shared_students(fair, projects) + exclusions(fair, projects)
}

fn shared_students(fair: Fair, projects: [Size]) -> List<Text> {
  lines = sharing.among(fair, projects).map(busy => {
    "{busy.student}, for {busy.projects.map(p => fair.projects[p].name).join(", ")}"
  })

  section("Students who can be at only one project per slot", lines)
}

fn section(heading: Str, lines: [Text]) -> List<Text> {
  if lines.is_empty() { return [] }
  ["  {heading}:"] + lines.map(line => "    {line}")
}

fn need(project: Project) -> Text { "{title(project)} needs {reviews(project.reviews)}" }

// Limits of one kind on one judge, project or student share a line, which begins with what they add
// up to.
fn limit_lines(fair: Fair, limits: [Limit]) -> List<Text> {
  if limits.is_empty() { return ["No judge can visit."] }
  var lines = List<Text>()
  for group in limits.sorted_by(limit => order(limit)).chunks_by(limit => order(limit).0) {
    total = group.sum(limit => limit.capacity(fair))
    parts = group.map(limit => wording(fair, limit).1).join(", ")
    lines.push("{reviews(total)}: {wording(fair, group[0]).0}{parts}")
  }

  lines
}

// Returns the key of the limit's line, and its place in that line.
table order(limit: Limit) -> ((Int, Int, Text), Int) {
  :workload(judge)             => ((0, judge, ""), 0)
  :judge_slot(judge, slot)     => ((1, judge, ""), slot)
  :pairing(judge, project)     => ((2, judge, ""), project)
  :project_slot(project, slot) => ((3, project, ""), slot)
  :student_slot(student, slot) => ((4, 0, student), slot)
}

// Returns how the limit's line begins, and the limit's own part of it.
fn wording(fair: Fair, limit: Limit) -> (Text, Text) {
  match limit {
    :workload(judge) => ("the maximum workload of ", fair.judges[judge].name)
    :judge_slot(judge, slot) =>
      ("{fair.judges[judge].name} can see one project per slot, in ", fair.slots[slot].name)
    :pairing(judge, project) =>
      ("{fair.judges[judge].name} can give only one review to ", fair.projects[project].name)
    :project_slot(project, slot) =>
      ("{fair.projects[project].name} can see one judge per slot, in ", fair.slots[slot].name)
    :student_slot(student, slot) =>
      ("{student} can see one judge per slot, in ", fair.slots[slot].name)
  }
}

// Says which judges know a project's subject but can't visit it, and why. It leaves out those whose
// whole workload is among the limits, since they would have nothing more to give anyway.
fn exclusions(fair: Fair, projects: [Size], limits: [Limit] = []) -> List<Text> {
  counted = Set.of(limits)
  var lines = List<Text>()
  for p in projects {
    project = fair.projects[p]
    for j, judge in fair.judges {
      if not judge.subjects.has(project.subject) or counted.has(:workload(j)) { continue }
      if project.visitors.has(j) {
        lines.push("{judge.name}, for {project.name}: already visited it")
      } else if rules.find_conflict(judge, project) is some(conflict) {
        lines.push("{judge.name}, for {project.name}: {conflict_text(conflict)}")
      } else if not judge.slots.any(slot => project.slots.has(slot)) {
        lines.push("{judge.name}, for {project.name}: no slot in common")
      }
    }
  }

  section("Judges of the subject who can't help", lines)
}

fn conflict_text(conflict: Conflict) -> Text {
  match conflict {
    :school(student, school) => "shares {school} with {student}"
    :relative(student) => "related to {student}"
    :mentor(student) => "mentored {student}"
  }
}

// Subjects have no file of their own to be checked against, so a misspelled one is only noticed
// here.
fn unmatched_subjects(fair: Fair) -> List<Text> {
  wanted = Set.of(fair.projects.map(project => project.subject))
  known = Set.of(fair.judges.flat_map(judge => judge.subjects))
  var lines = List<Text>()
  for subject in wanted {
    if not known.has(subject) { lines.push("  \"{subject}\": no judge lists it") }
  }

  for subject in known {
    if not wanted.has(subject) { lines.push("  \"{subject}\": no project has it") }
  }

  if lines.is_empty() { return [] }
  ["", "Check the spelling of these subjects:"] + lines
}

fn undecided(fair: Fair, stubborn: [Size]) -> List<Text> {
  var lines: List<Text> = [
    "UNDECIDED: the search gave up. That doesn't mean that there's no schedule.",
    "Try again with a larger --effort, or add judges or slots.",
    "",
    "These projects were still short of reviews when it stopped, though others may be the cause:",
  ]

  for p in stubborn { lines.push("  {title(fair.projects[p])}") }
  lines
}

fn title(project: Project) -> Text { "{project.name} ({project.subject})" }

fn reviews(count: Int) -> Text { count.with_noun("review", "reviews") }

fn hours(slot: Slot) -> Text { "{clock(slot.start)}-{clock(slot.end)}" }

fn clock(at: time.TimeOfDay) -> Text { "{at.hour.zero_pad(2)}:{at.minute.zero_pad(2)}" }
