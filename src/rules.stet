// What makes a schedule right. The spec functions say so in the terms of SPEC.md, and the code
// below them is proved against those.
import ./fair { Earlier, Fair, Judge, Project, Student, Visit, are_in_sequence }

pub spec fn is_impartial(judge: Judge, project: Project) -> Bool {
  every student in project.students {
    (every school in student.schools { not judge.schools.has(school) })
      and not judge.relatives.has(student.name)
      and not judge.mentees.has(student.name)
  }
}

pub spec fn is_allowed(fair: Fair, visit: Visit) -> Bool {
  visit.judge < fair.judges.size
    and visit.project < fair.projects.size
    and is_impartial(fair.judges[visit.judge], fair.projects[visit.project])
    and fair.judges[visit.judge].subjects.has(fair.projects[visit.project].subject)
    and fair.judges[visit.judge].slots.has(visit.slot)
    and fair.projects[visit.project].slots.has(visit.slot)
    and not fair.projects[visit.project].visitors.has(visit.judge)
}

pub spec fn is_on(fair: Fair, student: Str, project: Size) -> Bool {
  project < fair.projects.size
    and (any member in fair.projects[project].students { member.name == student })
}

pub spec fn share_a_student(fair: Fair, a: Size, b: Size) -> Bool {
  a < fair.projects.size
    and (any student in fair.projects[a].students { is_on(fair, student.name, b) })
}

// Whether two visits book a judge, a project or a student twice in a slot, or send a judge to a
// project twice.
pub spec fn clash(fair: Fair, a: Visit, b: Visit) -> Bool {
  (a.judge == b.judge and a.slot == b.slot)
    or (a.project == b.project and a.slot == b.slot)
    or (share_a_student(fair, a.project, b.project) and a.slot == b.slot)
    or (a.judge == b.judge and a.project == b.project)
}

// The visits break no rule, though they may leave projects short of reviews.
pub spec fn keeps_rules(fair: Fair, visits: [Visit]) -> Bool {
  (every visit in visits { is_allowed(fair, visit) })
    and (every i in 0..visits.size {
      every j in 0..i { not clash(fair, visits[i], visits[j]) }
    })
    and (every j in 0..fair.judges.size {
      visits.count(visit => visit.judge == j) <= fair.judges[j].max_reviews
    })
}

pub spec fn is_reviewed(fair: Fair, visits: [Visit], project: Int) -> Bool {
  0 <= project < fair.projects.size
    and visits.count(visit => visit.project == project) == fair.projects[project].reviews
}

pub spec fn is_schedule(fair: Fair, visits: [Visit]) -> Bool {
  keeps_rules(fair, visits)
    and (every project in 0..fair.projects.size { is_reviewed(fair, visits, project) })
}

// The rules only compare slots' positions. This is why that's enough to keep a judge from being in
// two places at one moment on the clock, and a project from having two judges.
pub proof fn nobody_is_booked_twice_at_once(
  fair: Fair,
  visits: [Visit],
  i: Size,
  j: Size,
  ms: Int,
) {
  require are_in_sequence(fair.slots), keeps_rules(fair, visits), j < i < visits.size
  require visits[i].judge == visits[j].judge or visits[i].project == visits[j].project
  claim if fair.slots.get(visits[i].slot) is some(a) and fair.slots.get(visits[j].slot) is some(b) {
    not (a.covers(ms) and b.covers(ms))
  }
}

// Whatever projects a student is on, no two judges expect them at one moment on the clock.
pub proof fn no_student_is_due_twice_at_once(
  fair: Fair,
  visits: [Visit],
  student: Str,
  i: Size,
  j: Size,
  ms: Int,
) {
  require are_in_sequence(fair.slots), keeps_rules(fair, visits), j < i < visits.size
  require is_on(fair, student, visits[i].project), is_on(fair, student, visits[j].project)
  claim if fair.slots.get(visits[i].slot) is some(a) and fair.slots.get(visits[j].slot) is some(b) {
    not (a.covers(ms) and b.covers(ms))
  }
}

pub spec fn workload(visits: [Visit], judge: Int) -> Int {
  visits.count(visit => visit.judge == judge)
}

// Giving any one review to a judge who has at least two fewer, in any slot to come, would break a
// rule, cancel an earlier visit or undo a handover.
pub spec fn is_even(fair: Fair, earlier: Earlier, visits: [Visit]) -> Bool {
  every at, visit in visits {
    every other: Visit {
      if other.project == visit.project
          and not earlier.is_fixed(fair, visit)
          and not earlier.is_past(fair, other.slot)
          and workload(visits, other.judge) + 2 <= workload(visits, visit.judge) {
        not keeps_rules(fair, visits.with_item_at(at, other))
      }
    }
  }
}

// The visits break no rule and give these projects all their reviews, whatever the others get.
pub spec fn serves(fair: Fair, projects: [Size], visits: [Visit]) -> Bool {
  keeps_rules(fair, visits) and (every project in projects { is_reviewed(fair, visits, project) })
}

// These projects can't all get their reviews, even if every other project is dropped.
pub spec fn cannot_be_served(fair: Fair, projects: [Size]) -> Bool {
  (every project in projects { project < fair.projects.size })
    and (every visits: List<Visit> { not serves(fair, projects, visits) })
}

// Without this one project, the rest could all get their reviews.
pub spec fn is_at_fault(fair: Fair, projects: [Size], project: Size) -> Bool {
  any visits: List<Visit> {
    keeps_rules(fair, visits)
      and (every other in projects { other == project or is_reviewed(fair, visits, other) })
  }
}

// These projects need this many reviews between them, with none of them counted twice.
pub spec fn need_exactly(fair: Fair, projects: [Size], needed: Int) -> Bool {
  projects.all_distinct(project => project)
    and (every project in projects { project < fair.projects.size })
    and needed == projects.sum(project => Int(fair.projects[project].reviews))
}

// No visits that keep the rules give these projects more than this many reviews between them.
pub spec fn can_get_at_most(fair: Fair, projects: [Size], most: Int) -> Bool {
  every visits: List<Visit> {
    if keeps_rules(fair, visits) { visits.count(visit => projects.has(visit.project)) <= most }
  }
}

pub type Conflict = school(student: Text, school: Text) | relative(Text) | mentor(Text)

pub spec fn Conflict.is_between(self, judge: Judge, student: Student) -> Bool {
  match self {
    :school(name, school) =>
      name == student.name and student.schools.has(school) and judge.schools.has(school)
    :relative(name) => name == student.name and judge.relatives.has(name)
    :mentor(name) => name == student.name and judge.mentees.has(name)
  }
}

fn conflict_with(judge: Judge, student: Student) -> Conflict? {
  if student.schools.first_where(school => judge.schools.has(school)) is some(school) {
    return :school(student.name, school)
  }

  if judge.relatives.has(student.name) { return :relative(student.name) }
  if judge.mentees.has(student.name) { return :mentor(student.name) }
  none
}

// Returns the first conflict of interest that keeps the judge from the project.
pub fn find_conflict(judge: Judge, project: Project) -> Conflict? {
  claim (result is none) == is_impartial(judge, project)
  claim if result is some(conflict) {
    any student in project.students { conflict.is_between(judge, student) }
  }

  for student in project.students {
    if conflict_with(judge, student) is some(conflict) { return conflict }
  }

  none
}

pub fn may_review(judge: Judge, project: Project) -> Bool {
  claim result == (judge.subjects.has(project.subject) and is_impartial(judge, project))

  judge.subjects.has(project.subject) and find_conflict(judge, project) is none
}

pub fn check_visit(fair: Fair, visit: Visit) -> Bool {
  claim result == is_allowed(fair, visit)

  judge = fair.judges.get(visit.judge) else return false
  project = fair.projects.get(visit.project) else return false
  may_review(judge, project)
    and judge.slots.has(visit.slot)
    and project.slots.has(visit.slot)
    and not project.visitors.has(visit.judge)
}

fn have_a_student_in_common(fair: Fair, a: Size, b: Size) -> Bool {
  claim result == share_a_student(fair, a, b)

  first = fair.projects.get(a) else return false
  second = fair.projects.get(b) else return false
  first.students.any(student => second.students.any(other => other.name == student.name))
}

pub fn clashes(fair: Fair, a: Visit, b: Visit) -> Bool {
  claim result == clash(fair, a, b)

  Int(a.judge == b.judge) + Int(a.project == b.project) + Int(a.slot == b.slot) >= 2
    or (a.slot == b.slot and have_a_student_in_common(fair, a.project, b.project))
}

fn check_rules(fair: Fair, visits: [Visit]) -> Bool {
  claim result == keeps_rules(fair, visits)

  for i, visit in visits {
    if not check_visit(fair, visit) { return false }
    for j in 0..i {
      if clashes(fair, visit, visits[j]) { return false }
    }
  }

  for j, judge in fair.judges {
    if visits.count(visit => visit.judge == j) > judge.max_reviews { return false }
  }

  true
}

pub fn check_serves(fair: Fair, projects: [Size], visits: [Visit]) -> Bool {
  claim result == serves(fair, projects, visits)

  for p in projects {
    project = fair.projects.get(p) else return false
    if visits.count(visit => visit.project == p) != project.reviews { return false }
  }

  check_rules(fair, visits)
}

pub fn check_schedule(fair: Fair, visits: [Visit]) -> Bool {
  claim result == is_schedule(fair, visits)

  check_serves(fair, fair.every_project(), visits)
}

// Lists every visit that the project could get, in order of judge.
pub fn possible_visits(fair: Fair, project: Size) -> List<Visit> {
  require project < fair.projects.size
  claim every visit: Visit {
    result.has(visit) == (visit.project == project and is_allowed(fair, visit))
  }

  wanted = fair.projects[project]
  var visits = List<Visit>()
  for j, judge in fair.judges {
    invariant every visit: Visit {
      visits.has(visit)
        == (visit.project == project and visit.judge < j and is_allowed(fair, visit))
    }

    if not may_review(judge, wanted) or wanted.visitors.has(j) { continue }
    slots = judge.slots.filter(slot => wanted.slots.has(slot))
    visits.append(slots.map(slot => Visit { judge: j, project, slot }))
  }

  visits
}

// Lists every visit that any of these projects could get.
pub fn visits_to(fair: Fair, projects: [Size]) -> List<Visit> {
  claim every visit: Visit {
    result.has(visit) == (projects.has(visit.project) and is_allowed(fair, visit))
  }

  var visits = List<Visit>()
  for project in projects { visits.append(possible_visits(fair, project)) }

  visits
}
