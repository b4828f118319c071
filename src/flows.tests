import ./fair { Judge, Project }
import ./samples { fair_of, judge, project, share, tight_fair }

fn shortages_in(judges: [Judge], projects: [Project]) -> List<Shortage> {
  fair = fair_of(3, judges, projects)
  found = find_shortages(fair)
  for one in found { expect one.holds(fair, rules.visits_to(fair, one.projects)) }
  found
}

test "a project with no judges" {
  expect shortages_in([], [project("Ants", [0], 1)]) == [Shortage { projects: [0], limits: [] }]
}

test "a project with too few judges" {
  expect shortages_in([judge("Ann", [0, 1, 2], 9)], [project("Ants", [0, 1, 2], 2)])
    == [Shortage { projects: [0], limits: [:pairing(0, 0)] }]
}

test "a project with too few slots" {
  judges = [judge("Ann", [0, 1], 9), judge("Bob", [0, 1], 9)]
  expect shortages_in(judges, [project("Ants", [1], 2)])
    == [Shortage { projects: [0], limits: [:project_slot(0, 1)] }]
}

test "projects that compete for a judge's workload or time are named, and no others" {
  judges = [judge("Ann", [0, 1], 1), judge("Bob", [2], 1)]
  projects = [project("Ants", [0], 1), project("Bees", [2], 1), project("Cats", [1], 1)]
  expect shortages_in(judges, projects) == [Shortage { projects: [0, 2], limits: [:workload(0)] }]
  expect shortages_in([judge("Ann", [0, 1], 9)], [project("Ants", [0], 1), project("Bees", [0], 1)])
    == [Shortage { projects: [0, 1], limits: [:judge_slot(0, 0)] }]
}

test "shortages that have nothing to do with each other are kept apart" {
  judges = [judge("Ann", [0], 1), judge("Bob", [1], 1)]
  projects = List.filled_by(4, p => project("P{p}", [Size(p % 2)], 1))
  expect shortages_in(judges, projects).map(one => one.projects) == [[0, 2], [1, 3]]
}

test "a fair with nothing to spare has no shortage, until a judge takes one review fewer" (
  seed: u64,
) {
  var fair = tight_fair(seed, 4, 6, 0.3)
  expect find_shortages(fair).is_empty()
  busy = fair.judges.find_where(one => one.max_reviews > 0) else return
  fair.judges[busy].max_reviews -= 1
  found = find_shortages(fair)
  expect not found.is_empty()
  for one in found { expect one.holds(fair, rules.visits_to(fair, one.projects)) }
}

test "a student's shortage names just the projects that compete for their slots" {
  judges = ["Ann", "Bob"].map(name => judge(name, [0, 1, 2], 9))
  projects = [project("Ants", [0, 1], 2), project("Bees", [2], 1), project("Cats", [1], 1)]
  var fair = fair_of(3, judges, projects)
  share(edit fair, "Ada", 0, 1)
  expect find_shortages(fair).is_empty()
  for name in ["Ada", "Ben"] { share(edit fair, name, 0, 2) }
  expect find_shortages(fair)
    == [Shortage { projects: [0, 2], limits: [:student_slot("Ada", 0), :student_slot("Ada", 1)] }]
}
