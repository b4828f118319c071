// What it means for a fair to be a true reading of the files' rows. load.stet is proved against it.
import ./fair { Fair, Judge, Project, Slot }
import ./rules
import ./sheet { Row, is_same_name }
import ./spelling

pub data Rows {
  slots: List<Row>,
  schools: List<Row>,
  students: List<Row>,
  judges: List<Row>,
  projects: List<Row>,
  ties: List<Row>,
}

pub spec fn is_slot(slot: Slot, row: Row) -> Bool {
  slot.name == row.text("slot")
    and row.time_of_day("start") returns start
    and row.time_of_day("end") returns end
    and (slot.start, slot.end) == (start, end)
}

// There's a slot for each row, and no others, in any order.
pub spec fn are_slots(slots: [Slot], rows: [Row]) -> Bool {
  slots.size == rows.size
    and (every row in rows {
      any slot in slots { is_slot(slot, row) }
    })
    and (every slot in slots {
      any row in rows { is_slot(slot, row) }
    })
}

// These are the positions of the slots that the row lists, or of all the slots if it says "all".
pub spec fn are_attended(positions: [Size], row: Row, slots: [Text]) -> Bool {
  is_all = row.names("slots") is [only] and spelling.key(only) == "all"
  every at: Size {
    positions.has(at) == (at < slots.size and (is_all or row.lists("slots", slots[at])))
  }
}

pub spec fn is_judge(judge: Judge, row: Row, slots: [Text]) -> Bool {
  judge.name == row.text("judge")
    and parsed_int(row.text("max_reviews")) == judge.max_reviews
    and are_attended(judge.slots, row, slots)
}

pub spec fn is_project(project: Project, row: Row, slots: [Text]) -> Bool {
  project.name == row.text("project")
    and parsed_int(row.text("reviews")) == project.reviews
    and are_attended(project.slots, row, slots)
    and project.visitors.is_empty()
}

pub spec fn share_a_school(judge: Row, student: Row) -> Bool {
  any school in student.names("schools") { judge.lists("schools", school) }
}

pub spec fn are_tied(ties: [Row], judge: Str, student: Str) -> Bool {
  any tie in ties {
    is_same_name(tie.text("judge"), judge) and is_same_name(tie.text("student"), student)
  }
}

// Whether the files give the judge a school or a tie in common with any of the project's students.
pub spec fn Rows.show_conflict(self, judge: Row, project: Row) -> Bool {
  opaque
  any student in @students {
    project.lists("students", student.text("student"))
      and (share_a_school(judge, student)
        or are_tied(@ties, judge.text("judge"), student.text("student")))
  }
}

pub spec fn Rows.show_shared_student(self, a: Row, b: Row) -> Bool {
  opaque
  any student in @students {
    a.lists("students", student.text("student")) and b.lists("students", student.text("student"))
  }
}

// Two projects share a student exactly when both of their rows list one.
pub spec fn Rows.describe_sharing(self, fair: Fair) -> Bool {
  every a, first in @projects {
    every b, second in @projects {
      rules.share_a_student(fair, a, b) == @show_shared_student(first, second)
    }
  }
}

pub spec fn is_introduced(name: Str, rows: [Row], column: Str) -> Bool {
  any row in rows { is_same_name(name, row.text(column)) }
}

// Every name that a conflict depends on is in its own file, so no misspelling can hide one.
pub spec fn Rows.have_no_strangers(self) -> Bool {
  (every row in @students + @judges {
    every school in row.names("schools") { is_introduced(school, @schools, "school") }
  })
    and (every project in @projects {
      every student in project.names("students") { is_introduced(student, @students, "student") }
    })
    and (every tie in @ties {
      is_introduced(tie.text("judge"), @judges, "judge")
        and is_introduced(tie.text("student"), @students, "student")
    })
}

// No two names differ only in spaces, punctuation or accents on Latin letters.
pub spec fn are_distinct(rows: [Row], column: Str) -> Bool {
  every at, row in rows {
    every earlier in 0..at {
      spelling.loose_key(rows[earlier].text(column)) != spelling.loose_key(row.text(column))
    }
  }
}

// No name that a conflict depends on has a second row, which would have none of its conflicts.
pub spec fn Rows.have_no_doubles(self) -> Bool {
  are_distinct(@schools, "school")
    and are_distinct(@students, "student")
    and are_distinct(@judges, "judge")
}

pub spec fn Rows.describe(self, fair: Fair) -> Bool {
  slots = fair.slots.map(slot => slot.name)
  are_slots(fair.slots, @slots)
    and fair.judges.size == @judges.size
    and fair.projects.size == @projects.size
    and (every j, judge in fair.judges { is_judge(judge, @judges[j], slots) })
    and (every p, project in fair.projects { is_project(project, @projects[p], slots) })
    and (every j, judge in fair.judges {
      every p, project in fair.projects {
        judge.subjects.has(project.subject)
            == @judges[j].lists("subjects", @projects[p].text("subject"))
          and rules.is_impartial(judge, project) == not @show_conflict(@judges[j], @projects[p])
      }
    })
}
