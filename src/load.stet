// Builds a Fair from the organizer's files. Each school, student, judge and slot is introduced in
// one file and looked up from the others, so a misspelling is refused and can't hide a conflict.
part proofs/load

import ./fair { Fair, Judge, Project, Slot, Student, are_in_sequence }
import ./reading
import ./rules
import ./sheet { Roster, Row }
import ./spelling

// The text of each file.
pub data Files {
  slots: Text,
  schools: Text,
  students: Text,
  judges: Text,
  projects: Text,
  ties: Text,
}

fn Files.slot_rows(self) -> List<Row> {
  sheet.rows("slots.csv", @slots, ["slot", "start", "end"], :no_rows_in_cells)
}

// In a bare list of names, any note with a comma looks like a row. Nothing is at stake there, since
// a school that's lost is refused wherever it's used.
fn Files.school_rows(self) -> List<Row> {
  sheet.rows("schools.csv", @schools, ["school"], :unguarded)
}

fn Files.student_rows(self) -> List<Row> {
  sheet.rows("students.csv", @students, ["student", "schools"], :no_rows_in_cells)
}

fn Files.judge_rows(self) -> List<Row> {
  columns = ["judge", "subjects", "slots", "max_reviews", "schools"]
  sheet.rows("judges.csv", @judges, columns, :no_rows_in_cells)
}

fn Files.project_rows(self) -> List<Row> {
  columns = ["project", "subject", "students", "slots", "reviews"]
  sheet.rows("projects.csv", @projects, columns, :no_rows_in_cells)
}

// Nothing refers to a tie, so one that stray quotes made part of a note would never be missed.
fn Files.tie_rows(self) -> List<Row> {
  sheet.rows("ties.csv", @ties, ["judge", "student", "tie"], :no_line_breaks)
}

pub spec fn Files.rows(self) -> reading.Rows fails sheet.Mistake {
  reading.Rows {
    slots: @slot_rows(),
    schools: @school_rows(),
    students: @student_rows(),
    judges: @judge_rows(),
    projects: @project_rows(),
    ties: @tie_rows(),
  }
}

type Tie = relative | mentor

type Names { slots: Roster, schools: Roster, students: Roster, judges: Roster }

const every_slot = "all"

pub fn parse_fair(files: Files) -> Fair {
  claim if succeeds { are_in_sequence(result.slots) }
  claim if succeeds { files.rows().describe(result) }
  claim if succeeds { files.rows().describe_sharing(result) }
  claim if succeeds { files.rows().have_no_strangers() }
  claim if succeeds { files.rows().have_no_doubles() }

  var names = Names {
    slots: Roster("slots.csv"),
    schools: Roster("schools.csv", alike: :refused("school")),
    students: Roster("students.csv", alike: :refused("student")),
    judges: Roster("judges.csv", alike: :refused("judge")),
  }

  slots = parse_slots(files.slot_rows(), edit names)
  add_schools(files.school_rows(), edit names)
  students = parse_students(files.student_rows(), edit names)
  var judges = parse_judges(files.judge_rows(), edit names)
  spec untied = judges
  add_ties(files.tie_rows(), names, edit judges)
  proof ties_leave_the_rest(judges, untied, files.judge_rows(), names)
  projects = parse_projects(files.project_rows(), names, students)
  fair = Fair { slots, judges, projects }
  proof reading_is_true(fair, files.rows(), names, students)
  proof sharing_is_true(fair, files.rows(), names, students)
  proof strangers_are_refused(fair, files.rows(), names, students)
  fair
}

fn parse_slots(rows: [Row], edit names: Names) -> List<Slot> {
  claim if succeeds { are_in_sequence(result) and reading.are_slots(result, rows) }
  claim if succeeds {
    names.slots.names == old names.slots.names + result.map(slot => slot.name)
  }

  var listed = List<(Slot, Row)>()
  for at, row in rows {
    invariant listed.size == at and every i in 0..at { reading.is_slot(listed[i].0, rows[i]) }

    slot = Slot {
      name: row.name("slot"),
      start: row.time_of_day("start"),
      end: row.time_of_day("end"),
    }

    if is_every_slot(slot.name) { fail row.mistake("a slot can't be called \"{every_slot}\"") }
    if slot.end <= slot.start { fail row.mistake("a slot has to end after it starts") }
    listed.push((slot, row))
  }

  listed.sort_by(((slot, _)) => slot.start.ms_since_midnight())
  var slots = List<Slot>()
  for at, (slot, row) in listed {
    invariant are_in_sequence(slots) and slots == listed[..at].map(pair => pair.0)

    names.slots.add(row, slot.name)

    // With overlapping slots, a judge could be sent to two places at once.
    if slots.last() is some(previous) and slot.start < previous.end {
      fail row.mistake("the slot \"{slot.name}\" overlaps \"{previous.name}\"")
    }

    slots.push(slot)
  }

  slots
}

fn add_schools(rows: [Row], edit names: Names) {
  proved require names.schools.names.is_empty(), names.schools.alike is :refused(_)
  claim if succeeds { are_names(names.schools.names, rows, "school") }
  claim if succeeds { reading.are_distinct(rows, "school") }

  for row in rows { names.schools.add(row, row.name("school")) }
}

fn parse_students(rows: [Row], edit names: Names) -> List<Student> {
  proved require names.students.names.is_empty(), names.students.alike is :refused(_)
  claim if succeeds { are_names(names.students.names, rows, "student") }
  claim if succeeds { reading.are_distinct(rows, "student") }
  claim if succeeds { are_students(result, rows, names.schools.names) }

  var students = List<Student>()
  for row in rows {
    student = Student { name: row.name("student"), schools: schools_in(row, names) }
    if student.schools.is_empty() { fail row.mistake("a student needs a school") }
    names.students.add(row, student.name)
    students.push(student)
  }

  students
}

fn parse_judges(rows: [Row], edit names: Names) -> List<Judge> {
  proved require names.judges.names.is_empty(), names.judges.alike is :refused(_)
  claim if succeeds { are_names(names.judges.names, rows, "judge") }
  claim if succeeds { reading.are_distinct(rows, "judge") }
  claim if succeeds {
    are_judges(result, rows, names.slots.names, names.schools.names)
  }

  claim if succeeds { have_no_ties(result) }

  var judges = List<Judge>()
  for row in rows {
    name = row.name("judge")
    names.judges.add(row, name)
    judges.push(Judge {
      name,
      subjects: row.names("subjects").map(subject => spelling.key(subject)),
      slots: slots_in(row, names),
      max_reviews: row.count("max_reviews"),
      schools: schools_in(row, names),
    })
  }

  judges
}

fn add_ties(rows: [Row], names: Names, edit judges: List<Judge>) {
  proved require have_no_ties(judges), names.judges.names == judges.map(judge => judge.name)
  claim differ_only_in_ties(judges, old judges)
  claim if succeeds {
    every judge in judges { has_ties(judge, rows, names.students.names) }
  }

  claim if succeeds {
    every row in rows { is_known_tie(row, names) }
  }

  for at, row in rows {
    invariant differ_only_in_ties(judges, old judges)
    invariant every one in judges { has_ties(one, rows[..at], names.students.names) }
    invariant every seen in rows[..at] { is_known_tie(seen, names) }

    edit judge = judges[names.judges.find(row, row.name("judge"))]
    student = names.students.names[names.students.find(row, row.name("student"))]
    tie = Tie.from_name(spelling.key(row.name("tie")))
      else fail row.mistake("\"tie\" has to be relative or mentor")
    match tie {
      :relative => judge.relatives.push(student)
      :mentor => judge.mentees.push(student)
    }
  }
}

fn parse_projects(rows: [Row], names: Names, students: [Student]) -> List<Project> {
  proved require names.students.names == students.map(student => student.name)
  claim if succeeds { are_projects(result, rows, names.slots.names, students) }
  claim if succeeds {
    every row in rows { is_known_team(row, names) }
  }

  var projects = List<Project>(), titles = Roster("projects.csv")
  for p, row in rows {
    invariant are_projects(projects, rows[..p], names.slots.names, students)
    invariant every seen in rows[..p] { is_known_team(seen, names) }

    name = row.name("project")
    titles.add(row, name)
    team = team_in(row, names, students)
    if team.is_empty() { fail row.mistake("a project needs a student") }
    projects.push(Project {
      name,
      subject: spelling.key(row.name("subject")),
      students: team,
      slots: slots_in(row, names),
      reviews: row.count("reviews"),
    })
  }

  projects
}

fn team_in(row: Row, names: Names, students: [Student]) -> List<Student> {
  proved require names.students.names == students.map(student => student.name)
  claim if succeeds { is_team(result, row, students) and is_known_team(row, names) }

  names.students.find_all(row, "students").map(at => students[at])
}

// Returns the row's schools as schools.csv spells them.
fn schools_in(row: Row, names: Names) -> List<Text> {
  claim if succeeds { are_schools(result, row, names.schools.names) }

  names.schools.find_all(row, "schools").map(at => names.schools.names[at])
}

fn is_every_slot(name: Str) -> Bool { spelling.key(name) == every_slot }

fn slots_in(row: Row, names: Names) -> List<Size> {
  claim if succeeds { reading.are_attended(result, row, names.slots.names) }

  if row.names("slots") is [only] and is_every_slot(only) {
    return List.filled_by(names.slots.names.size, at => Size(at))
  }

  names.slots.find_all(row, "slots")
}
