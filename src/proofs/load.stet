// What each file's reader gives the next, and why together they miss no conflict and invent none.
part of load

// Each of the row's schools is a known one, and `schools` has those, as schools.csv spells them.
spec fn are_schools(schools: [Text], row: Row, known: [Text]) -> Bool {
  opaque
  (every item in row.names("schools") { sheet.is_among(item, known) })
    and (every school in schools { known.has(school) and row.lists("schools", school) })
    and (every school in known { schools.has(school) or not row.lists("schools", school) })
}

spec fn are_names(names: [Text], rows: [Row], column: Str) -> Bool {
  names.size == rows.size and (every at, row in rows { names[at] == row.text(column) })
}

spec fn are_students(students: [Student], rows: [Row], schools: [Text]) -> Bool {
  students.size == rows.size
    and (every at, row in rows {
      students[at].name == row.text("student") and are_schools(students[at].schools, row, schools)
    })
}

// All but the judge's ties, which are in a file of their own.
spec fn is_judge(judge: Judge, row: Row, slots: [Text], schools: [Text]) -> Bool {
  reading.is_judge(judge, row, slots)
    and judge.subjects == row.names("subjects").map(subject => spelling.key(subject))
    and are_schools(judge.schools, row, schools)
}

spec fn is_project(project: Project, row: Row, slots: [Text], students: [Student]) -> Bool {
  reading.is_project(project, row, slots)
    and project.subject == spelling.key(row.text("subject"))
    and is_team(project.students, row, students)
}

spec fn is_team(team: [Student], row: Row, known: [Student]) -> Bool {
  opaque
  (every student in team { known.has(student) and row.lists("students", student.name) })
    and (every student in known { team.has(student) or not row.lists("students", student.name) })
}

spec fn are_judges(judges: [Judge], rows: [Row], slots: [Text], schools: [Text]) -> Bool {
  judges.size == rows.size and (every at, row in rows { is_judge(judges[at], row, slots, schools) })
}

spec fn are_projects(projects: [Project], rows: [Row], slots: [Text], students: [Student]) -> Bool {
  projects.size == rows.size
    and (every at, row in rows { is_project(projects[at], row, slots, students) })
}

spec fn is_known_team(row: Row, names: Names) -> Bool {
  every student in row.names("students") { sheet.is_among(student, names.students.names) }
}

spec fn is_known_tie(row: Row, names: Names) -> Bool {
  sheet.is_among(row.text("judge"), names.judges.names)
    and sheet.is_among(row.text("student"), names.students.names)
}

spec fn have_no_ties(judges: [Judge]) -> Bool {
  every judge in judges { judge.relatives.is_empty() and judge.mentees.is_empty() }
}

spec fn differ_only_in_ties(a: [Judge], b: [Judge]) -> Bool {
  a.size == b.size
    and (every at, judge in a {
      judge == Judge { ..b[at], relatives: judge.relatives, mentees: judge.mentees }
    })
}

spec fn has_ties(judge: Judge, rows: [Row], students: [Text]) -> Bool {
  every student: Text {
    (judge.relatives.has(student) or judge.mentees.has(student))
      == (students.has(student) and reading.are_tied(rows, judge.name, student))
  }
}

proof fn schools_match(
  judge: Judge,
  judge_row: Row,
  student: Student,
  student_row: Row,
  known: [Text],
) {
  require are_schools(judge.schools, judge_row, known),
    are_schools(student.schools, student_row, known)
  claim (any school in student.schools { judge.schools.has(school) })
    == reading.share_a_school(judge_row, student_row)
}

proof fn conflicts_match(
  rows: reading.Rows,
  names: Names,
  students: [Student],
  judge: Judge,
  judge_row: Row,
  project: Project,
  project_row: Row,
) {
  require are_students(students, rows.students, names.schools.names)
  require are_names(names.students.names, rows.students, "student")
  require judge.name == judge_row.text("judge"),
    are_schools(judge.schools, judge_row, names.schools.names)
  require has_ties(judge, rows.ties, names.students.names)
  require is_team(project.students, project_row, students)
  claim rules.is_impartial(judge, project) == not rows.show_conflict(judge_row, project_row)

  prove every at, student in students {
    (any school in student.schools { judge.schools.has(school) })
      == reading.share_a_school(judge_row, rows.students[at])
  } by {
    schools_match(judge, judge_row, student, rows.students[at], names.schools.names)
  }

  prove every at, student in students {
    (judge.relatives.has(student.name) or judge.mentees.has(student.name))
      == reading.are_tied(rows.ties, judge_row.text("judge"), rows.students[at].text("student"))
  } by {
    prove names.students.names[at] == student.name
  }

  prove every at, student in students {
    project.students.has(student)
      == project_row.lists("students", rows.students[at].text("student"))
  }
}

proof fn subjects_match(judge: Judge, judge_row: Row, subject: Str) {
  require judge.subjects == judge_row.names("subjects").map(item => spelling.key(item))
  claim judge.subjects.has(spelling.key(subject)) == judge_row.lists("subjects", subject)
}

proof fn ties_leave_the_rest(tied: [Judge], judges: [Judge], rows: [Row], names: Names) {
  require are_judges(judges, rows, names.slots.names, names.schools.names),
    differ_only_in_ties(tied, judges)
  claim are_judges(tied, rows, names.slots.names, names.schools.names)
}

// What the readers claim, taken together.
spec fn is_all_read(fair: Fair, rows: reading.Rows, names: Names, students: [Student]) -> Bool {
  reading.are_slots(fair.slots, rows.slots)
    and names.slots.names == fair.slots.map(slot => slot.name)
    and are_names(names.schools.names, rows.schools, "school")
    and are_names(names.students.names, rows.students, "student")
    and are_names(names.judges.names, rows.judges, "judge")
    and are_students(students, rows.students, names.schools.names)
    and are_judges(fair.judges, rows.judges, names.slots.names, names.schools.names)
    and are_projects(fair.projects, rows.projects, names.slots.names, students)
    and (every judge in fair.judges { has_ties(judge, rows.ties, names.students.names) })
    and (every row in rows.ties { is_known_tie(row, names) })
    and (every row in rows.projects { is_known_team(row, names) })
}

proof fn reading_is_true(fair: Fair, rows: reading.Rows, names: Names, students: [Student]) {
  require is_all_read(fair, rows, names, students)
  claim rows.describe(fair)

  prove every j, judge in fair.judges {
    every p, project in fair.projects {
      judge.subjects.has(project.subject)
        == rows.judges[j].lists("subjects", rows.projects[p].text("subject"))
    }
  } by {
    subjects_match(judge, rows.judges[j], rows.projects[p].text("subject"))
  }

  prove every j, judge in fair.judges {
    every p, project in fair.projects {
      rules.is_impartial(judge, project) == not rows.show_conflict(rows.judges[j], rows.projects[p])
    }
  } by {
    conflicts_match(rows, names, students, judge, rows.judges[j], project, rows.projects[p])
  }
}

proof fn teams_match(fair: Fair, rows: reading.Rows, students: [Student], a: Size, b: Size) {
  require a < fair.projects.size, b < fair.projects.size, fair.projects.size == rows.projects.size
  require students.size == rows.students.size
  require every at, student in students { student.name == rows.students[at].text("student") }
  require is_team(fair.projects[a].students, rows.projects[a], students)
  require is_team(fair.projects[b].students, rows.projects[b], students)
  claim rules.share_a_student(fair, a, b)
    == rows.show_shared_student(rows.projects[a], rows.projects[b])
}

proof fn sharing_is_true(fair: Fair, rows: reading.Rows, names: Names, students: [Student]) {
  require is_all_read(fair, rows, names, students)
  claim rows.describe_sharing(fair)

  prove every a, first in rows.projects {
    every b, second in rows.projects {
      rules.share_a_student(fair, a, b) == rows.show_shared_student(first, second)
    }
  } by {
    teams_match(fair, rows, students, a, b)
  }
}

proof fn known_is_introduced(names: [Text], rows: [Row], column: Str, name: Str) {
  require are_names(names, rows, column), sheet.is_among(name, names)
  claim reading.is_introduced(name, rows, column)
}

proof fn strangers_are_refused(fair: Fair, rows: reading.Rows, names: Names, students: [Student]) {
  require is_all_read(fair, rows, names, students)
  claim rows.have_no_strangers()

  prove every row in rows.students + rows.judges {
    every school in row.names("schools") { reading.is_introduced(school, rows.schools, "school") }
  } by {
    known_is_introduced(names.schools.names, rows.schools, "school", school)
  }
}
