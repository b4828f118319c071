// Takes drawn fairs from their files to the printed answer, then reads that answer as an organizer
// would, and checks all that it says against the fair that was drawn.
import random
import ./drawn { Drawn, Typist, draw, draw_with_deadlock }
import ./fair { Earlier, Fair, Judge, Project, Visit }
import ./load
import ./model
import ./replan
import ./report
import ./samples { part_day_fair }
import ./saved
import ./solver

// Matches the text against a pattern, and returns the part that each * stands for.
fn match_fields(text: Str, pattern: Str) -> List<Text>? {
  pieces = pattern.split('*').list()
  var rest = try text.strip_prefix(pieces[0]), found = List<Text>()
  for piece in pieces[1..pieces.size - 1] {
    (field, after) = rest.cut_text(piece)
    found.push(field)
    rest = try after
  }

  found.push(try rest.strip_suffix(pieces[pieces.size - 1]))
  found
}

fn fields_in(line: Str, pattern: Str) -> List<Text> {
  match_fields(line, pattern) else panic("\"{line}\" doesn't match \"{pattern}\"")
}

fn number(text: Str) -> Int {
  text.cut(' ').0.to_int() else panic("\"{text}\" isn't a number")
}

fn judge_called(fair: Fair, name: Str) -> Size {
  fair.judges.find_where(judge => judge.name == name) else panic("no judge is called {name}")
}

fn project_called(fair: Fair, name: Str) -> Size {
  fair.projects.find_where(project => project.name == name)
    else panic("no project is called {name}")
}

fn slot_called(fair: Fair, name: Str) -> Size {
  fair.slots.find_where(slot => slot.name == name) else panic("no slot is called {name}")
}

fn slots_called(fair: Fair, names: Str) -> List<Size> {
  names.split_text(", ").map(name => slot_called(fair, name))
}

// Returns the lines below a heading, without their indentation.
fn section(text: Str, heading: Str) -> List<Text> {
  below = text.cut_text("  {heading}:\n").1 else return []
  var lines = List<Text>()
  for line in below.lines() { lines.push(line.strip_prefix("    ") else break) }
  lines
}

// Returns each line's slot and name.
fn read_timetable(fair: Fair, lines: [Str]) -> List<(Size, Text)> {
  var entries = List<(Size, Text)>()
  for line in lines {
    cells = fields_in(line, "  *-*  *  *")
    at = slot_called(fair, cells[2])
    expect "{fair.slots[at].start}".first_bytes(5) == cells[0]
    expect "{fair.slots[at].end}".first_bytes(5) == cells[1]
    entries.push((at, cells[3].trim()))
  }

  expect entries.is_sorted()
  entries
}

// Returns the visits. Only those that aren't fixed have to be even, in the slots from `from` on.
fn check_schedule(fair: Fair, text: Str, fixed: [Visit] = [], from: Size = 0) -> List<Visit> {
  parts = fields_in(
    text,
    "SCHEDULED: * of *, with *.\n\nJudges' timetables\n\n*\n\nProjects' visitors\n\n*\n",
  )
  timetables = parts[3].split_text("\n\n").map(block => block.lines())
  lists = parts[4].split_text("\n\n").map(block => block.lines())
  expect timetables.size == fair.judges.size and lists.size == fair.projects.size

  var visits = List<Visit>(), visitors = List<Visit>()
  for judge, lines in timetables {
    heading = fields_in(lines[0], "* (*, at most *)")
    expect heading[0] == fair.judges[judge].name and number(heading[1]) == lines.size - 1
    expect number(heading[2]) == fair.judges[judge].max_reviews
    for (slot, name) in read_timetable(fair, lines[1..]) {
      visits.push(Visit { judge, project: project_called(fair, name), slot })
    }
  }

  for project, lines in lists {
    own = fair.projects[project]
    expect fields_in(lines[0], "* (*), by *")
      == [own.name, own.subject, own.students.map(one => one.name).join(", ")]
    for (slot, name) in read_timetable(fair, lines[1..]) {
      visitors.push(Visit { judge: judge_called(fair, name), project, slot })
    }
  }

  expect parts[..3].map(part => number(part)) == [visits.size, fair.projects.size, fair.judges.size]
  expect model.is_schedule(fair, visits) and not model.can_be_evened(fair, visits, fixed, from)
  expect visitors.size == visits.size and Set.of(visitors) == Set.of(visits)
  visits
}

// Reads "Ants (art) needs 2 reviews", and returns the project.
fn read_need(fair: Fair, line: Str) -> Size {
  parts = fields_in(line, "* (*) needs *")
  at = project_called(fair, parts[0])
  expect parts[1] == fair.projects[at].subject and number(parts[2]) == fair.projects[at].reviews
  at
}

// Returns how many reviews a limit allows, and removes the offers that count against it.
fn apply_limit(fair: Fair, limit: Str, edit offers: List<Visit>) -> Int {
  if match_fields(limit, "the maximum workload of *") is some([name]) {
    judge = judge_called(fair, name)
    offers.retain(offer => offer.judge != judge)
    return fair.judges[judge].max_reviews
  }

  if match_fields(limit, "* can see one project per slot, in *") is some([name, listed]) {
    slots = slots_called(fair, listed)
    offers.retain(offer => offer.judge != judge_called(fair, name) or not slots.has(offer.slot))
    return slots.size
  }

  if match_fields(limit, "* can see one judge per slot, in *") is some([name, listed]) {
    slots = slots_called(fair, listed)
    busy =
      fair.every_project().filter(p => fair.projects[p].name == name or model.is_on(fair, name, p))
    expect not busy.is_empty()
    offers.retain(offer => not busy.has(offer.project) or not slots.has(offer.slot))
    return slots.size
  }

  parts = fields_in(limit, "* can give only one review to *")
  projects = parts[1].split_text(", ").map(name => project_called(fair, name))
  offers.retain(
    offer => offer.judge != judge_called(fair, parts[0]) or not projects.has(offer.project)
  )
  projects.size
}

// Returns the shortage's projects.
fn check_shortage(fair: Fair, text: Str) -> List<Size> {
  figures = fields_in(text.lines()[0], "Shortage *: * needed, but at most * can be given.")
  (needed, most) = (number(figures[1]), number(figures[2]))
  projects = section(text, "Projects").map(line => read_need(fair, line))
  expect most < needed and needed == projects.sum(p => Int(fair.projects[p].reviews))

  var offers = model.offers_to(fair, projects), total = 0
  expect not model.can_give(fair, most + 1, offers)
  for line in section(text, "What limits them") {
    if line == "No judge can visit." and offers.is_empty() { continue }
    parts = fields_in(line, "*: *")
    allowed = apply_limit(fair, parts[1], edit offers)
    expect number(parts[0]) == allowed
    total += allowed
  }

  expect total == most and offers.is_empty()
  check_reasons(fair, projects, text)
  projects
}

// Returns every true reason why the judge can't visit the project.
fn true_reasons(judge: Judge, project: Project) -> List<Text> {
  var reasons = List<Text>()
  for student in project.students {
    for school in student.schools {
      if judge.schools.has(school) { reasons.push("shares {school} with {student.name}") }
    }

    if judge.relatives.has(student.name) { reasons.push("related to {student.name}") }
    if judge.mentees.has(student.name) { reasons.push("mentored {student.name}") }
  }

  if project.slots.all(slot => not judge.slots.has(slot)) { reasons.push("no slot in common") }
  reasons
}

// Each judge of the subject who can't visit gets one true reason, unless they're used to the full.
fn check_reasons(fair: Fair, projects: [Size], text: Str) {
  lines = section(text, "Judges of the subject who can't help")
  limits = section(text, "What limits them")
  var expected = 0
  for project in projects.map(p => fair.projects[p]) {
    for j, judge in fair.judges {
      if not judge.subjects.has(project.subject) { continue }
      reasons: List<Text> = if project.visitors.has(j) {
        ["already visited it"]
      } else {
        true_reasons(judge, project)
      }

      is_full = limits.any(limit => limit.ends_with("workload of {judge.name}"))
      if reasons.is_empty() or is_full { continue }
      expect reasons.any(reason => lines.has("{judge.name}, for {project.name}: {reason}"))
      expected += 1
    }
  }

  expect lines.size == expected
}

fn check_deadlock(fair: Fair, text: Str) {
  var projects = List<Size>(), offers = List<Visit>()
  for heading in text.lines() {
    some([need]) = match_fields(heading, "  *, and can only get:") else continue
    project = read_need(fair, need)
    projects.push(project)
    for line in section(text, "{need}, and can only get") {
      parts = fields_in(line, "* (at most * in all), in *")
      judge = judge_called(fair, parts[0])
      expect number(parts[1]) == fair.judges[judge].max_reviews
      if fair.judges[judge].max_reviews == 0 { continue }
      for slot in slots_called(fair, parts[2]) { offers.push(Visit { judge, project, slot }) }
    }
  }

  expect not model.can_serve(fair, projects) and offers == model.offers_to(fair, projects)
  for p in projects {
    expect model.can_serve(fair, projects.filter(other => other != p))
  }

  expect not text.contains("may not be at fault")
  check_shared_students(fair, projects, text)
  check_reasons(fair, projects, text)
}

fn check_shared_students(fair: Fair, projects: [Size], text: Str) {
  var expected = Set<Text>()
  for student in fair.projects.flat_map(project => project.students) {
    own = projects.filter(p => model.is_on(fair, student.name, p)).map(p => fair.projects[p].name)
    if own.size > 1 { expected.add("{student.name}, for {own.join(", ")}") }
  }

  lines = section(text, "Students who can be at only one project per slot")
  expect lines.sorted() == expected.keys().sorted()
}

// Checks that the report ends with just the subjects that only one side has, and returns the rest.
fn check_subjects(fair: Fair, text: Str) -> Text {
  var expected = List<Text>()
  for project in fair.projects {
    if fair.judges.all(judge => not judge.subjects.has(project.subject)) {
      expected.push_unique("  \"{project.subject}\": no judge lists it\n")
    }
  }

  for subject in fair.judges.flat_map(judge => judge.subjects) {
    if fair.projects.all(project => project.subject != subject) {
      expected.push_unique("  \"{subject}\": no project has it\n")
    }
  }

  (rest, listed) = text.cut_text("\nCheck the spelling of these subjects:\n")
  expect if listed is some(lines) { lines == expected.join("") } else { expected.is_empty() }
  expect listed != "" and rest.ends_with("\n") and not rest.ends_with("\n\n")
  rest
}

// Returns the answer that it checked.
fn check_answer(original: Drawn, seed: u64) -> Text {
  var typist = Typist(seed)
  loaded = load.parse_fair(typist.files(original))
  text = report.describe(loaded, solver.solve(loaded, 100_000_000))
  if text.starts_with("IMPOSSIBLE: ") {
    check_impossible(original.fair, text)
  } else {
    _ = check_schedule(original.fair, text)
  }

  text
}

fn check_impossible(fair: Fair, text: Str) {
  causes = check_subjects(fair, text)
  if causes.cut_text("\n\n").1 is some(body) and body.starts_with("Shortage 1: ") {
    named = body.split_text("\n\n").map(one => check_shortage(fair, one)).flat_map(own => own)
    expect Set.of(named).size == named.size
  } else {
    check_deadlock(fair, causes)
  }
}

test "all that's printed about a drawn fair is true" (seed: u64) {
  _ = check_answer(draw(seed).apart(), seed)
  _ = check_answer(draw_with_deadlock(seed).apart(), seed)
  _ = check_answer(draw(seed), seed)
  _ = check_answer(draw_with_deadlock(seed), seed)
}

test "all that's printed is true for every kind of answer, limit and reason" {
  var answers = List<Text>()
  for seed in u64(0)..2_000 { answers.push(check_answer(draw(seed).apart(), seed)) }
  for seed in u64(0)..200 {
    answers.push(check_answer(draw_with_deadlock(seed).apart(), seed))
  }

  outcomes = ["SCHEDULED", "Shortage 2", "can only get", "No judge can visit"]
  limits = ["maximum workload", "one project per slot", "one judge per slot", "only one review"]
  reasons = [": shares ", ": related to ", ": mentored ", "no slot in common"]
  for phrase in outcomes[..] + limits + reasons {
    expect answers.count(text => text.contains(phrase)) >= 20
  }
}

test "all that's printed is true for fairs whose projects share students" {
  var answers = List<Text>()
  for seed in u64(0)..2_000 { answers.push(check_answer(draw(seed), seed)) }
  for seed in u64(0)..200 { answers.push(check_answer(draw_with_deadlock(seed), seed)) }
  for phrase in ["SCHEDULED", "Ada can see one judge per slot", "Students who can be"] {
    expect answers.count(text => text.contains(phrase)) >= 20
  }
}

test "all that's printed is true for fairs of part-day judges" {
  var answers = List<Text>()
  for seed in u64(0)..300 {
    fair = part_day_fair(seed, 2)
    students = fair.projects.flat_map(project => project.students)
    answers.push(check_answer(Drawn { fair, students }, seed))
  }

  // No one flow has all three of these limits, so here a judge's slots stand for their maximum.
  limits = ["one project per slot", "one judge per slot", "only one review"]
  expect answers.count(text => limits.all(limit => text.contains(limit))) >= 10
}

test "all that's printed is true for fairs with mistyped subjects" {
  typos: List<Text> = ["zoolgy", "art, music", "arts"]
  var answers = List<Text>()
  for seed in u64(0)..300 {
    var rng = random.new(seed)
    var original = if seed % 2 == 0 { draw(seed) } else { draw_with_deadlock(seed).apart() }
    for edit project in original.fair.projects {
      if rng.chance(0.2) { project.subject = typos[rng.below(typos.size)] }
    }

    for edit judge in original.fair.judges {
      if rng.chance(0.3) { judge.subjects.insert(0, typos[rng.below(typos.size)]) }
    }

    answers.push(check_answer(original, seed))
  }

  hinted = answers.filter(text => text.contains("Check the spelling"))
  for phrase in ["no judge lists it", "no project has it", "Shortage 1", "can only get"] {
    expect hinted.count(text => text.contains(phrase)) >= 10
  }
}

// Checks the list of changes, and which headings are marked.
fn check_changes(fair: Fair, earlier: Earlier, visits: [Visit], listed: Str, days: Str) {
  var cancelled = List<Text>(), added = List<Text>(), marked = Set<(Int, Int)>()
  for slot, hour in fair.slots {
    for judge, who in fair.judges {
      for project, what in fair.projects {
        visit = Visit { judge, project, slot }
        if earlier.visits.has(visit) == visits.has(visit) { continue }
        line = "{hour.name}: {who.name} at {what.name}"
        if visits.has(visit) {
          added.push("  Add {line}")
        } else {
          cancelled.push("  Cancel {line}")
        }

        marked.extend([(0, judge), (1, project)])
      }
    }
  }

  kept = earlier.visits.size - cancelled.size
  counts: List<Text> = ["Changes: {cancelled.size} cancelled, {added.size} added, {kept} kept."]
  var lines = counts + cancelled + added
  if earlier.stand_in is some(pair) {
    due = model.handovers_of(fair, earlier)
    names = "from {fair.judges[pair.old_judge].name} to {fair.judges[pair.new_judge].name}"
    lines.push("Handed over: {visits.count(visit => due.has(visit))} of {due.size}, {names}.")
  }

  expect listed == lines.join("\n")
  for side, lists in fields_in(days, "Judges' timetables\n\n*\n\nProjects' visitors\n\n*") {
    for at, list in lists.split_text("\n\n").list() {
      expect list.lines()[0].ends_with(" CHANGED") == marked.has((side, at))
    }
  }
}

fn left_of(fair: Fair, from: Size, stood: [Visit]) -> Fair {
  var left = copy fair
  for visit in stood {
    left.judges[visit.judge].max_reviews -= 1
    left.projects[visit.project].reviews -= 1
    left.projects[visit.project].visitors.push(visit.judge)
  }

  for edit judge in left.judges { judge.slots.retain(slot => slot >= from) }
  left
}

// Returns the answer that it checked.
fn check_replan(original: Drawn, earlier: Earlier, seed: u64) -> Text {
  fair = original.fair
  (from, stood) = model.past_of(fair, earlier)
  if model.is_refused(fair, stood) { return "" }
  var typist = Typist(seed)
  loaded = load.parse_fair(typist.files(original))
  read = Earlier {
    ..earlier,
    visits: saved.parse(loaded, "plan.csv", saved.format(fair, earlier.visits.keys())),
  }

  text = report.describe_replan(loaded, read, replan.replan(loaded, read, 100_000_000))
  if text.starts_with("IMPOSSIBLE: ") {
    var lines = text.lines()
    if earlier.now is some(now) {
      expect lines.remove(2) == "Only what's left from {"{now}".first_bytes(5)} is counted."
    }

    expect lines[2] == ""
    check_impossible(left_of(fair, from, stood), "{lines.join("\n")}\n")
    return text
  }

  parts = fields_in(text, "*\n\n*\n\n*")
  plain = "{parts[0]}\n\n{parts[2].replace(" CHANGED\n", "\n")}"
  fixed = earlier.visits.keys() + model.handovers_of(fair, earlier)
  visits = check_schedule(fair, plain, fixed, from)
  check_changes(fair, earlier, visits, parts[1], parts[2])
  text
}

test "all that's printed about a replan is true" {
  var answers = List<Text>()
  for seed in u64(0)..1_000 {
    original = if seed % 5 == 0 { draw_with_deadlock(seed) } else { draw(seed) }
    chosen = if seed % 3 == 0 { original } else { original.apart() }
    answers.push(check_replan(chosen, model.draw_earlier(chosen.fair, seed + 1), seed))
  }

  for phrase in ["  Cancel ", "  Add ", "Only what's left", "already visited it", "can only get"] {
    expect answers.count(text => text.contains(phrase)) >= 20
  }
}

test "all that's printed about a replan with a stand-in is true" {
  var answers = List<Text>()
  for seed in u64(0)..1_000 {
    var original = if seed % 3 == 0 { draw(seed) } else { draw(seed).apart() }
    earlier = model.draw_stand_in(edit original.fair, seed + 1)
    answers.push(check_replan(original, earlier, seed))
  }

  for phrase in ["over: 0 of 0", "over: 0 of 1", "over: 1 of 1", "IMPOSSIBLE"] {
    expect answers.count(text => text.contains(phrase)) >= 10
  }
}
