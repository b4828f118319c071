// Draws small fairs, and types them into files as untidily as an organizer may.
import csv
import random
import time
import unicode
import ./fair { Count, Fair, Judge, Project, Slot, Student }
import ./load { Files }
import ./samples { deadlocked_fair, some_of, with_separate_students }

const slot_names: List<Text> = ["Opening", "Mid-morning", "3", "Après-midi"]
const schools: List<Text> = ["North", "North High", "St. Mary's, East", "École Sud", "West", "Işık"]
const student_names: List<Text> = ["Ada", "Ada Lee", "Zoë", "Park, Cleo", "Dev \"D\" Shah"]
const judge_names: List<Text> = ["Dr. Lin", "Ruiz, José", "Ada", "O'Neil", "李明"]
const project_names: List<Text> = ["Ants", "1,000 Ants", "\"Why\" Bees", "Café Waste"]
const subjects: List<Text> = ["art", "earth science"]

// Some of the students may be on no project.
pub data Drawn { fair: Fair, students: List<Student> }

pub fn draw(seed: u64) -> Drawn {
  var rng = random.new(seed)
  slots = draw_slots(edit rng)
  day = List.filled_by(slots.size, at => Size(at))
  var students = List<Student>(), judges = List<Judge>(), projects = List<Project>()
  for name in student_names {
    attended = some_of(edit rng, schools, 0.15) + [schools[rng.below(schools.size)]]
    students.push(Student { name, schools: schools.filter(school => attended.has(school)) })
  }

  for name in judge_names[..rng.between(3, 5)] {
    judges.push(Judge {
      name,
      subjects: some_of(edit rng, subjects, 0.9),
      slots: some_of(edit rng, day, 0.6),
      max_reviews: Count(rng.between(0, 4)),
      schools: some_of(edit rng, schools, 0.07),
      relatives: some_of(edit rng, student_names, 0.05),
      mentees: some_of(edit rng, student_names, 0.05),
    })
  }

  for name in project_names[..rng.between(2, 4)] {
    team = some_of(edit rng, students, 0.2) + [students[rng.below(students.size)]]
    projects.push(Project {
      name,
      subject: subjects[rng.below(subjects.size)],
      students: students.filter(student => team.has(student)),
      slots: some_of(edit rng, day, 0.7),
      reviews: if rng.chance(0.05) { 0 } else { Count(rng.between(1, 2)) },
    })
  }

  Drawn { fair: Fair { slots, judges, projects }, students }
}

// Deadlocks are too rare to be drawn, so this puts one in the first two judges and projects. The
// other judges know their subject too, but have a tie to each. Other troubles may still come first.
pub fn draw_with_deadlock(seed: u64) -> Drawn {
  var drawn = draw(seed)
  edit fair = drawn.fair
  for at, judge in deadlocked_fair().judges {
    fair.judges[at] = Judge { ..judge, name: fair.judges[at].name }
  }

  for at, project in deadlocked_fair().projects {
    fair.projects[at] = Project {
      ..project,
      name: fair.projects[at].name,
      students: fair.projects[at].students,
    }
  }

  for edit judge in fair.judges[2..] {
    judge.subjects.push(fair.projects[0].subject)
    judge.relatives.push(fair.projects[0].students[0].name)
    judge.mentees.push(fair.projects[1].students[0].name)
  }

  drawn
}

// The same, but no student is on two projects.
pub fn Drawn.apart(self) -> Drawn {
  fair = with_separate_students(@fair)
  Drawn { fair, students: fair.projects.flat_map(project => project.students) + @students }
}

fn draw_slots(edit rng: random.Rng) -> List<Slot> {
  var slots = List<Slot>(), start = rng.between(0, 14 * 60)
  for name in slot_names {
    end = start + rng.between(1, 60)
    slots.push(Slot { name, start: at_minute(start), end: at_minute(end) })
    start = end + if rng.chance(0.5) { 0 } else { rng.between(1, 60) }
  }

  slots
}

fn at_minute(minute: Int) -> time.TimeOfDay {
  time.TimeOfDay.from_ms_since_midnight(minute * 60_000)
}

// Types names as any of their lookalikes, and lists, columns and slots in any order.
pub type Typist {
  rng: random.Rng,
  slip: Int?,                        // The reference to misspell, counting from 0.
  pub readonly references: Int = 0,  // How many times a name from another file has been typed.
}

pub fn Typist.new(seed: u64, slip: Int? = none) -> Typist { Typist { rng: random.new(seed), slip } }

pub fn Typist.files(edit self, drawn: Drawn) -> Files {
  fair = drawn.fair
  var slots = List<List<Text>>(), students = List<List<Text>>(), judges = List<List<Text>>()
  var projects = List<List<Text>>(), ties = List<List<Text>>(), listed = List<List<Text>>()
  for slot in fair.slots {
    slots.push([@paste(slot.name), @clock(slot.start), @clock(slot.end)])
  }

  @rng.shuffle(edit slots)
  for student in drawn.students {
    students.push([@paste(student.name), @list(student.schools)])
  }

  for school in schools { listed.push([@paste(school)]) }
  for judge in fair.judges {
    known = @untidy(judge.subjects.join("; "))
    free = @slot_list(fair, judge.slots)
    judges.push([@paste(judge.name), known, free, "{judge.max_reviews}", @list(judge.schools)])
    for (kind, tied) in [("relative", judge.relatives), ("mentor", judge.mentees)] {
      for student in tied {
        ties.push([@refer(judge.name), @refer(student), @untidy(kind)])
      }
    }
  }

  for project in fair.projects {
    team = @list(project.students.map(student => student.name))
    free = @slot_list(fair, project.slots)
    projects.push([@paste(project.name), @untidy(project.subject), team, free, "{project.reviews}"])
  }

  Files {
    slots: @sheet(["slot", "start", "end"], slots),
    schools: @sheet(["school"], listed),
    students: @sheet(["student", "schools"], students),
    judges: @sheet(["judge", "subjects", "slots", "max_reviews", "schools"], judges),
    projects: @sheet(["project", "subject", "students", "slots", "reviews"], projects),
    ties: @sheet(["judge", "student", "tie"], ties, note: "Ask Ada, or Dr. Lin; North"),
  }
}

// Returns what keyboards, word processors and pasting make of a name. A reader would take each of
// these for the name itself.
pub fn lookalikes(name: Str) -> List<Text> {
  [
    name,
    unicode.upper(name),
    unicode.upper(name.replace("i", "İ")),
    unicode.lower(name),
    unicode.nfd(name),
    " {name}\u{a0}",
    name.replace(" ", "  "),
    name.replace(" ", "\u{a0}"),
    name.replace(" ", "\t"),
    name.replace(" ", " \u{200b} "),
    "\u{200e}{name}\u{feff}",
    name.replace("r", "r\u{ad}"),
    name.replace("'", "’").replace("\"", "”").replace("-", "–"),
    name.replace("'", "´").replace("\"", "“").replace("-", "\u{2011}"),
    name.replace("A", "Ａ").replace("3", "３").replace(" ", "\u{3000}"),
  ]
}

fn Typist.untidy(edit self, name: Str) -> Text {
  spellings = lookalikes(name)
  spellings[@rng.below(spellings.size)]
}

// Types a name in its own file, where it may come with any of the marks that set a text's
// direction.
fn Typist.paste(edit self, name: Str) -> Text {
  marks = "\u{61c}\u{200e}\u{200f}\u{202a}\u{202b}\u{202c}\u{202d}\u{202e}\u{2066}\u{2067}\u{2068}\u{2069}".char_list()
  mark = marks[@rng.below(marks.size)]
  match @rng.below(6) {
    0 => "{mark}{name}{mark}"
    1 => "{mark} {name.replace(" ", " {mark}")} {mark}"
    else => name
  }
}

fn Typist.refer(edit self, name: Str) -> Text {
  is_slip = @slip == @references
  @references += 1
  if is_slip { "{name}x" } else { @untidy(name) }
}

// A list may repeat an item, or have a blank one.
fn Typist.list(edit self, names: [Text]) -> Text {
  var items = List<Text>()
  for name in names { items.push(@refer(name)) }
  items.append(some_of(edit @rng, names + [""], 0.1))
  @rng.shuffle(edit items)
  items.join(";")
}

fn Typist.slot_list(edit self, fair: Fair, slots: [Size]) -> Text {
  if slots.size == fair.slots.size and @rng.chance(0.5) { return @untidy("all") }
  @list(slots.map(at => fair.slots[at].name))
}

fn Typist.clock(edit self, at: time.TimeOfDay) -> Text {
  seconds = if @rng.chance(0.3) { ":00" } else { "" }
  digits = max(@rng.between(1, 2), if 1 <= at.hour <= 6 { 2 } else { 1 })
  "{at.hour.zero_pad(digits)}:{at.minute.zero_pad(2)}{seconds}"
}

// A file may have a column of notes, and blank columns.
fn Typist.sheet(
  edit self,
  columns: List<Text>,
  rows: [List<Text>],
  note: Str = "Ask Ada, or\nDr. Lin; North",
) -> Text {
  var order = List.filled_by(columns.size + @rng.below(2), at => at)
  order.grow_by(@rng.below(3), columns.size + 1)
  @rng.shuffle(edit order)
  var writer = csv.Writer.for_programs(',', if @rng.chance(0.5) { :crlf } else { :lf })
  header = columns + ["notes", ""]
  writer.write_row(order.map(at => @untidy(header[at])))
  for row in rows {
    if @rng.chance(0.1) { writer.write_row(List.filled(order.size, Text())) }
    cells = row + [note, @untidy("")]
    writer.write_row(order.map(at => cells[at]))
  }

  mark = if @rng.chance(0.3) { "\u{feff}" } else { "" }
  "{mark}{writer.take_text()}"
}
