// Builds a Fair from the organizer's files. Each school, student, judge and slot is introduced in
// one file and looked up from the others, so a misspelling is refused and can't hide a conflict.
import unicode
import ./fair { Fair, Judge, Project, Slot, Student }
import ./sheet { Roster, Row }

// The text of each file.
pub data Files {
  slots: Text,
  schools: Text,
  students: Text,
  judges: Text,
  projects: Text,
  ties: Text,
}

type Tie = relative | mentor

type Names { slots: Roster, schools: Roster, students: Roster, judges: Roster }

const every_slot = "all"

pub fn parse_fair(files: Files) -> Fair {
  var names = Names {
    slots: Roster("slots.csv"),
    schools: Roster("schools.csv"),
    students: Roster("students.csv"),
    judges: Roster("judges.csv"),
  }

  slots = parse_slots(files.slots, edit names)
  for row in sheet.rows("schools.csv", files.schools, ["school"]) {
    names.schools.add(row, row.name("school"))
  }

  students = parse_students(files.students, edit names)
  var judges = parse_judges(files.judges, edit names)
  add_ties(files.ties, names, edit judges)
  Fair { slots, judges, projects: parse_projects(files.projects, names, students) }
}

fn parse_slots(text: Str, edit names: Names) -> List<Slot> {
  var listed = List<(Slot, Row)>()
  for row in sheet.rows("slots.csv", text, ["slot", "start", "end"]) {
    slot = Slot {
      name: row.name("slot"),
      start: row.time_of_day("start"),
      end: row.time_of_day("end"),
    }

    if is_every_slot(slot.name) { fail row.mistake("a slot can't be called \"{every_slot}\"") }
    if slot.end <= slot.start { fail row.mistake("a slot has to end after it starts") }
    listed.push((slot, row))
  }

  listed.sort_by(((slot, _)) => slot.start.ms_since_midnight())
  var slots = List<Slot>()
  for (slot, row) in listed {
    names.slots.add(row, slot.name)

    // With overlapping slots, a judge could be sent to two places at once.
    if slots.last() is some(earlier) and slot.start < earlier.end {
      fail row.mistake("the slot \"{slot.name}\" overlaps \"{earlier.name}\"")
    }

    slots.push(slot)
  }

  slots
}

fn parse_students(text: Str, edit names: Names) -> List<Student> {
  var students = List<Student>()
  for row in sheet.rows("students.csv", text, ["student", "schools"]) {
    student = Student { name: row.name("student"), schools: schools_in(row, names) }
    if student.schools.is_empty() { fail row.mistake("a student needs a school") }
    names.students.add(row, student.name)
    students.push(student)
  }

  students
}

fn parse_judges(text: Str, edit names: Names) -> List<Judge> {
  var judges = List<Judge>()
  columns = ["judge", "subjects", "slots", "max_reviews", "schools"]
  for row in sheet.rows("judges.csv", text, columns) {
    name = row.name("judge")
    names.judges.add(row, name)
    judges.push(Judge {
      name,
      subjects: row.names("subjects").map(subject => unicode.name_key(subject)),
      slots: slots_in(row, names),
      max_reviews: row.count("max_reviews"),
      schools: schools_in(row, names),
    })
  }

  judges
}

fn add_ties(text: Str, names: Names, edit judges: List<Judge>) {
  for row in sheet.rows("ties.csv", text, ["judge", "student", "tie"]) {
    edit judge = judges[names.judges.find(row, row.name("judge"))]
    student = names.students.names[names.students.find(row, row.name("student"))]
    tie = Tie.from_name(unicode.name_key(row.name("tie")))
      else fail row.mistake("\"tie\" has to be relative or mentor")
    match tie {
      :relative => judge.relatives.push(student)
      :mentor => judge.mentees.push(student)
    }
  }
}

fn parse_projects(text: Str, names: Names, students: [Student]) -> List<Project> {
  var projects = List<Project>(), titles = Roster("projects.csv")
  columns = ["project", "subject", "students", "slots", "reviews"]
  for row in sheet.rows("projects.csv", text, columns) {
    name = row.name("project")
    titles.add(row, name)
    team = names.students.find_all(row, "students")
    if team.is_empty() { fail row.mistake("a project needs a student") }
    projects.push(Project {
      name,
      subject: unicode.name_key(row.name("subject")),
      students: team.map(at => students[at]),
      slots: slots_in(row, names),
      reviews: row.count("reviews"),
    })
  }

  projects
}

// Returns the row's schools as schools.csv spells them.
fn schools_in(row: Row, names: Names) -> List<Text> {
  names.schools.find_all(row, "schools").map(at => names.schools.names[at])
}

fn is_every_slot(name: Str) -> Bool { unicode.name_key(name) == every_slot }

fn slots_in(row: Row, names: Names) -> List<Size> {
  if row.names("slots") is [only] and is_every_slot(only) {
    return List.filled_by(names.slots.names.size, at => Size(at))
  }

  names.slots.find_all(row, "slots")
}
