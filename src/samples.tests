// Short ways for tests to build a fair.
import time
import ./fair { Count, Fair, Judge, Project, Slot, Student, Visit }

// A biologist with no conflicts.
pub fn judge(name: Str, slots: [Size], max_reviews: Count) -> Judge {
  Judge { name, subjects: ["biology"], slots, max_reviews }
}

// A biology project with one student, who goes to North.
pub fn project(name: Str, slots: [Size], reviews: Count) -> Project {
  students: List<Student> = [Student { name: "{name}'s student", schools: ["North"] }]
  Project { name, subject: "biology", students, slots, reviews }
}

// The slots are called S0, S1 and so on, and last ten minutes each from 09:00.
pub fn fair_of(slot_count: Size, judges: [Judge], projects: [Project]) -> Fair {
  nine = time.TimeOfDay.from_ms_since_midnight(9 * 3_600_000)
  slots = List.filled_by(slot_count, i => {
    Slot { name: "S{i}", start: nine.plus(10m * i), end: nine.plus(10m * (i + 1)) }
  })

  Fair { slots, judges, projects }
}

pub fn visit(judge_at: Size, project_at: Size, slot: Size) -> Visit {
  Visit { judge: judge_at, project: project_at, slot }
}
