// Compares the solver with trying everything, on small random fairs. The model is written from
// SPEC.md and NOTES.md, and calls none of the program's code.
import random
import ./cases
import ./fair { Count, Earlier, Fair, Judge, Project, StandIn, Student, Visit }
import ./placer { Placer }
import ./samples { fair_of, some_of, tight_fair, with_separate_students }
import ./solver

pub fn is_on(fair: Fair, student: Str, project: Size) -> Bool {
  fair.projects[project].students.any(member => member.name == student)
}

pub fn may_add(fair: Fair, booked: [Visit], visit: Visit) -> Bool {
  judge = fair.judges[visit.judge]
  project = fair.projects[visit.project]
  for student in project.students {
    if judge.schools.any(school => student.schools.has(school)) { return false }
    if (judge.relatives + judge.mentees).has(student.name) { return false }
    for other in booked {
      if other.slot == visit.slot and is_on(fair, student.name, other.project) { return false }
    }
  }

  own = booked.filter(other => other.judge == visit.judge)
  judge.subjects.has(project.subject)
    and judge.slots.has(visit.slot)
    and project.slots.has(visit.slot)
    and not project.visitors.has(visit.judge)
    and own.size < judge.max_reviews
    and own.all(other => other.slot != visit.slot and other.project != visit.project)
    and booked.all(other => other.project != visit.project or other.slot != visit.slot)
}

// Tries each way to give the first of the projects a review from the judge `first` or a later one.
pub fn can_serve(fair: Fair, projects: [Size], booked: [Visit] = [], first: Size = 0) -> Bool {
  project = projects.first() else return true
  if booked.count(visit => visit.project == project) == fair.projects[project].reviews {
    return can_serve(fair, projects[1..], booked)
  }

  for judge in first..fair.judges.size {
    for slot in 0..fair.slots.size {
      visit = Visit { judge, project, slot }
      if may_add(fair, booked, visit) and can_serve(fair, projects, booked + [visit], judge + 1) {
        return true
      }
    }
  }

  false
}

// Whether this many more reviews can be booked from among the visits on offer.
pub fn can_give(fair: Fair, count: Int, offers: [Visit], booked: [Visit] = []) -> Bool {
  if count <= 0 { return true }
  for at, visit in offers {
    if may_add(fair, booked, visit)
        and can_give(fair, count - 1, offers[at + 1..], booked + [visit]) {
      return true
    }
  }

  false
}

// Lists each visit that these projects could get if nothing else were booked.
pub fn offers_to(fair: Fair, projects: [Size]) -> List<Visit> {
  var offers = List<Visit>()
  for project in projects {
    for judge in 0..fair.judges.size {
      for slot in 0..fair.slots.size { offers.push(Visit { judge, project, slot }) }
    }
  }

  offers.filter(visit => may_add(fair, [], visit))
}

pub fn is_schedule(fair: Fair, visits: [Visit]) -> Bool {
  for at, visit in visits {
    if not may_add(fair, visits[..at], visit) { return false }
  }

  for p, project in fair.projects {
    if visits.count(visit => visit.project == p) != project.reviews { return false }
  }

  true
}

// Whether any one review that isn't fixed could go to a judge who has at least two fewer, in a slot
// from `from` on.
pub fn can_be_evened(fair: Fair, visits: [Visit], fixed: [Visit] = [], from: Size = 0) -> Bool {
  workloads = List.filled_by(fair.judges.size, j => visits.count(visit => visit.judge == j))
  for visit in visits.filter(one => not fixed.has(one)) {
    rest = visits.filter(other => other != visit)
    for offer in offers_to(fair, [visit.project]) {
      is_lighter = workloads[offer.judge] + 2 <= workloads[visit.judge]
      if is_lighter and offer.slot >= from and may_add(fair, rest, offer) { return true }
    }
  }

  false
}

// With only three students to draw from, most of these fairs have one on several projects.
pub fn random_fair(seed: u64, has_sharing: Bool) -> Fair {
  var rng = random.new(seed)
  slots: List<Size> = [0, 1, 2, 3]
  subjects: List<Text> = ["art", "biology"]
  schools: List<Text> = ["North", "South"]
  names: List<Text> = ["Ada", "Ben", "Cleo"]
  var judges = List<Judge>(), projects = List<Project>()
  for j in 0..rng.between(3, 5) {
    judges.push(Judge {
      name: "J{j}",
      subjects: some_of(edit rng, subjects, 0.9),
      slots: some_of(edit rng, slots, 0.6),
      max_reviews: Count(rng.between(0, 4)),
      schools: some_of(edit rng, schools, 0.05),
      relatives: some_of(edit rng, names, 0.03),
      mentees: some_of(edit rng, names, 0.03),
    })
  }

  for p in 0..rng.between(2, 4) {
    var students = List<Student>()
    for name in some_of(edit rng, names, 0.5) {
      students.push(Student { name, schools: some_of(edit rng, schools, 0.5) })
    }

    projects.push(Project {
      name: "P{p}",
      subject: subjects[rng.below(2)],
      students,
      slots: some_of(edit rng, slots, 0.7),
      reviews: Count(rng.between(1, 2)),
    })
  }

  fair = fair_of(slots.size, judges, projects)
  if has_sharing { fair } else { with_separate_students(fair) }
}

// The visits are any at all, or allowed ones, or ones that keep the rules together.
pub fn draw_earlier(fair: Fair, seed: u64) -> Earlier {
  var rng = random.new(seed), visits = List<Visit>()
  var offers = offers_to(fair, fair.every_project())
  rng.shuffle(edit offers)
  is_tidy = rng.chance(0.6)
  for offer in some_of(edit rng, offers, 0.4) {
    is_needed =
      visits.count(one => one.project == offer.project) < fair.projects[offer.project].reviews
    if not is_tidy or (is_needed and may_add(fair, visits, offer)) { visits.push(offer) }
  }

  for _ in 0..rng.below(3) {
    visits.push(Visit {
      judge: rng.below(fair.judges.size),
      project: rng.below(fair.projects.size),
      slot: rng.below(fair.slots.size),
    })
  }

  now = fair.slots[rng.below(fair.slots.size)].start.plus(1m * rng.below(2))
  Earlier { visits: Set.of(visits), now: if rng.chance(0.5) { now } else { none } }
}

// Draws an earlier schedule without the last judge, who then stands in for the busiest one.
pub fn draw_stand_in(edit fair: Fair, seed: u64) -> Earlier {
  var rng = random.new(seed + 1), before = copy fair
  new_judge = Size(fair.judges.size - 1)
  before.judges[new_judge].slots = []
  var earlier = draw_earlier(before, seed)
  earlier.visits.retain(one => one.judge != new_judge)
  workloads = List.filled_by(new_judge, j => earlier.visits.count(one => one.judge == j))
  old_judge = workloads.find_max_by(count => count) else return earlier
  fair.judges[old_judge].slots = some_of(edit rng, before.judges[old_judge].slots, 0.15)
  for slot in some_of(edit rng, before.judges[old_judge].slots, 0.8) {
    fair.judges[new_judge].slots.push_unique(slot)
  }

  fair.judges[new_judge].slots.sort()
  Earlier { ..earlier, stand_in: StandIn { old_judge, new_judge } }
}

// Lists the old judge's visits in slots that they can't attend, as the stand-in would make them.
pub fn handovers_of(fair: Fair, earlier: Earlier) -> List<Visit> {
  pair = earlier.stand_in else return []
  var found = List<Visit>()
  for slot in 0..fair.slots.size {
    if fair.judges[pair.old_judge].slots.has(slot) { continue }
    for project in 0..fair.projects.size {
      if earlier.visits.has(Visit { judge: pair.old_judge, project, slot }) {
        found.push(Visit { judge: pair.new_judge, project, slot })
      }
    }
  }

  found
}

// Returns the first slot that isn't past, and the visits that stand.
pub fn past_of(fair: Fair, earlier: Earlier) -> (Size, List<Visit>) {
  from = Size(fair.slots.count(slot => earlier.now is some(now) and slot.start < now))
  var unlimited = copy fair  // A maximum isn't among the rules that a visit can break by itself.
  for edit judge in unlimited.judges { judge.max_reviews = 1 }
  (from, earlier.visits.keys().filter(one => one.slot < from and may_add(unlimited, [], one)))
}

pub fn is_refused(fair: Fair, stood: [Visit]) -> Bool {
  for at, one in stood {
    reviews = stood.count(other => other.project == one.project)
    if reviews > fair.projects[one.project].reviews or not may_add(fair, stood[..at], one) {
      return true
    }
  }

  false
}

test "every small fair is decided, and rightly" {
  has_sharing = each(false, true)
  var scheduled = 0, short = 0, deadlocked = 0
  for seed in 0..2_000 {
    fair = random_fair(u64(seed), has_sharing)
    match solver.solve(fair, 100_000_000) {
      :scheduled(visits) => {
        expect is_schedule(fair, visits)
        expect not can_be_evened(fair, visits)
        scheduled += 1
      }
      :short(shortages) => {
        expect not shortages.is_empty()
        for found in shortages {
          expect not can_serve(fair, found.projects)
          expect found.available(fair) < found.needed(fair)
          expect not can_give(fair, found.available(fair) + 1, offers_to(fair, found.projects))
        }

        short += 1
      }
      :deadlocked(solver.Deadlock { projects, is_exact }) => {
        expect is_exact
        expect not can_serve(fair, projects)
        for p in projects { expect can_serve(fair, projects.filter(other => other != p)) }
        deadlocked += 1
      }
      :gave_up(_) => panic("gave up on seed {seed}")
    }
  }

  expect scheduled > 500 and short > 500 and deadlocked > 0
}

test "the solver evens out schedules that the search leaves uneven" {
  var uneven = 0
  for seed in 0..100 {
    var fair = tight_fair(u64(seed), 4, 8, 0.3)
    for edit judge in fair.judges {
      judge.slots = [0, 1, 2, 3]
      judge.max_reviews += 1
    }

    var placer = Placer(fair)
    expect placer.run(fair, 1_000_000)
    uneven += Int(can_be_evened(fair, placer.board.visits()))
    outcome = solver.solve(fair, 100_000_000)
    expect outcome is :scheduled(visits)
      and is_schedule(fair, visits)
      and not can_be_evened(fair, visits)
  }

  expect uneven > 20
}

test "the complete search agrees with the model by itself" (seed: u64) {
  fair = random_fair(seed, each(false, true))
  var work = 100_000_000
  match cases.search(fair, fair.every_project(), edit work) {
    :served(visits) => expect is_schedule(fair, visits)
    :refuted => expect not can_serve(fair, fair.every_project())
    :unknown => panic("gave up")
  }
}

test "a student with more reviews than slots is a shortage without any search" {
  var overbooked = 0
  for seed in 0..2_000 {
    var fair = random_fair(u64(seed), true)
    if seed % 2 == 0 {
      // With judges to spare, only the student's slots can be what's short.
      spare = Judge { name: "J", subjects: ["art", "biology"], slots: [0, 1, 2, 3], max_reviews: 4 }
      fair.judges = List.filled(4, spare)
    }

    for name in ["Ada", "Ben", "Cleo"] {
      own = fair.every_project().filter(p => is_on(fair, name, p)).map(p => fair.projects[p])
      if own.sum(one => Int(one.reviews)) > Set.of(own.flat_map(one => one.slots)).size {
        expect solver.solve(fair, 0) is :short(_)
        overbooked += 1
      }
    }
  }

  expect overbooked > 500
}
