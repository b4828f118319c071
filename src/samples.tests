// Short ways for tests to build a fair.
import random
import time
import ./fair { Count, Fair, Judge, Project, Slot, Student, Visit }

// A biologist with no conflicts.
pub fn judge(name: Str, slots: [Size], max_reviews: Count) -> Judge {
  Judge { name, subjects: ["biology"], slots, max_reviews }
}

// A biology project with one student, who goes to North.
pub fn project(name: Str, slots: [Size], reviews: Count) -> Project {
  students: List<Student> = [Student { name: "{name}'s student", schools: ["North"] }]
  Project { name, subject: "biology", students, slots, reviews }
}

// The slots are called S0, S1 and so on, and last ten minutes each from 09:00.
pub fn fair_of(slot_count: Size, judges: [Judge], projects: [Project]) -> Fair {
  nine = time.TimeOfDay.from_ms_since_midnight(9 * 3_600_000)
  slots = List.filled_by(slot_count, i => {
    Slot { name: "S{i}", start: nine.plus(10m * i), end: nine.plus(10m * (i + 1)) }
  })

  Fair { slots, judges, projects }
}

pub fn visit(judge_at: Size, project_at: Size, slot: Size) -> Visit {
  Visit { judge: judge_at, project: project_at, slot }
}

// Gives each project its own copies of its students, with the same schools and ties.
pub fn with_separate_students(fair: Fair) -> Fair {
  var apart = copy fair
  for edit tied in apart.judges {
    tied.relatives = copies_of(fair, tied.relatives)
    tied.mentees = copies_of(fair, tied.mentees)
  }

  var names = Set<Text>()
  for p, edit entry in apart.projects {
    for edit student in entry.students {
      student.name = "{student.name} {p}"
      expect names.add(student.name)
    }
  }

  apart
}

fn copies_of(fair: Fair, names: [Text]) -> List<Text> {
  var copies = List<Text>()
  for p, entry in fair.projects {
    for student in entry.students {
      if names.has(student.name) { copies.push("{student.name} {p}") }
    }
  }

  copies
}

pub fn some_of<T: Copy>(edit rng: random.Rng, items: [T], chance: F64) -> List<T> {
  var chosen = List<T>()
  for item in items {
    if rng.chance(chance) { chosen.push(item) }
  }

  chosen
}

// Builds a fair around a hidden schedule, with nothing to spare: every judge has to work their
// maximum. Beyond what that schedule needs, a judge knows each subject and a project attends each
// slot with the chance `slack`. Every project has a subject of its own.
pub fn tight_fair(seed: u64, slot_count: Size, size: Size, slack: F64) -> Fair {
  var rng = random.new(seed)
  var judges = List.filled_by(size, j => Judge { ..judge("J{j}", [], 0), subjects: [] })
  var projects = List.filled_by(size, p => Project { ..project("P{p}", [], 0), subject: "T{p}" })
  for slot in 0..slot_count {
    var order = List.filled_by(size, p => p)
    rng.shuffle(edit order)
    for j, p in order {
      if judges[j].subjects.has(projects[p].subject) or rng.chance(0.2) { continue }
      judges[j].subjects.push(projects[p].subject)
      judges[j].slots.push(slot)
      judges[j].max_reviews += 1
      projects[p].slots.push(slot)
      projects[p].reviews += 1
    }
  }

  for edit entry in projects {
    for slot in 0..slot_count {
      if rng.chance(slack) { entry.slots.push_unique(slot) }
    }

    for edit expert in judges {
      if rng.chance(slack) { expert.subjects.push_unique(entry.subject) }
    }
  }

  fair_of(slot_count, judges, projects)
}

// Each project needs one review from the many judges who only come for the last slot, and so one
// from each of the others. Some of those have too few slots for that, or too low a maximum.
pub fn part_day_fair(seed: u64, size: Size) -> Fair {
  var rng = random.new(seed), judges = List<Judge>()
  last = size + 2
  day = List.filled_by(last + 1, at => Size(at))
  for j in 0..rng.between(2, 3) {
    slots = some_of(edit rng, day[..last], if j == 0 { 0.9 } else { 0.6 })
    judges.push(judge("J{j}", slots, Count(size + rng.between(-1, 4))))
  }

  projects = List.filled_by(size, p => project("P{p}", day, Count(judges.size + 1)))
  for j in 0..=size {
    judges.push(judge("Late {j}", [last], Count(rng.between(1, 3))))
  }

  fair_of(day.size, judges, projects)
}

// Puts one more student on both projects.
pub fn share(edit fair: Fair, name: Str, a: Size, b: Size) {
  for at in [a, b] {
    fair.projects[at].students.push_unique(Student { name, schools: ["North"] })
  }
}

// A fair with no schedule and no shortage. Ants needs both judges, so it takes Bob's only review in
// S0, and Ann in S1. That leaves Bees with neither.
pub fn deadlocked_fair() -> Fair {
  judges = [judge("Ann", [0, 1], 4), judge("Bob", [0, 2], 1)]
  fair_of(3, judges, [project("Ants", [0, 1], 2), project("Bees", [1, 2], 1)])
}

// The same deadlock, but Bob has two reviews, and a chain of projects with one judge too few takes
// one of them. Without any one project there's a schedule.
pub fn chained_fair(length: Size) -> Fair {
  Fair { judges: pair, projects: rivals, .. } = deadlocked_fair()
  bob = Judge { ..judge("Bob", [0, 2, 3], 2), subjects: ["biology", "craft 0"] }
  var judges: List<Judge> = [pair[0], bob], projects = rivals
  for i in 0..length {
    projects.push(Project { ..project("Link{i}", [3], 1), subject: "craft {i}" })
  }

  for i in 1..length {
    judges.push(Judge { ..judge("C{i}", [3], 1), subjects: ["craft {i - 1}", "craft {i}"] })
  }

  fair_of(4, judges, projects)
}
